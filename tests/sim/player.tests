// One session of a simulated Game, with its own record of what it asked for and what came out.
import lockstep { AlreadyLeaving, Delay, DelayRange, Member, Session, TakenInput, Tick }

// A place in `Game.players`. A first member's player has that member's number, and newcomers
// follow.
pub type PlayerId = Int

pub type State =
  | running
  | away      // It does nothing, and the packets for it wait.
  | down      // It has crashed or is frozen. It does nothing, and the packets for it are lost.
  | finished  // It has left, and ended its loop.

pub type Request = fixed(Delay) | range(DelayRange)

// What players do about a pause. The demo sleeps, and sends nothing until its next `advance`.
pub type Pacing = never_pauses | keeps_sending | sleeps

// What a player runs on, in a Game that's timed by the millisecond.
pub data Machine {
  frame: Duration = 1ms,   // It wakes this often, and catches up with its clock.
  most_turns: Int = 1000,  // In one frame. With too few, it can't keep up.
  receives_between_frames: Bool = false,
  next_wake: Duration = 0s,
  next_input: Duration,
  awake_since: Duration = 0s,
}

// How a tick came out.
pub data Release {
  step: Int,
  delay: Delay,
  range: DelayRange?,
  wait: Int?,  // How many calls of `advance` the player's first input for that tick waited for.
}

pub data Player {
  member: Member,
  session: Session,
  first_tick: Int,
  first_delay: Delay,
  first_step: Int,
  last_step: Int = -1,  // The latest in which it was a member, and wasn't down.
  state: State = :running,
  next_due: Duration,  // When its next turn is.
  machine: Machine,
  will_crash: Bool = false,    // The model lets it be dropped, and ignores its ticks.
  patience: Duration? = none,  // Its own, in place of the Game's.
  // What it asked for, by the tick that it was promised.
  inputs: Map<Int, List<List<u8>>> = Map(),
  requests: Map<Int, Request> = Map(),
  invitations: Map<Int, List<Member>> = Map(),
  inputs_given: Int = 0,
  latest_promise: Int = 0,  // The latest tick that its stamps have reached.
  last_tick: Int? = none,
  // What came out.
  released: Map<Int, Tick> = Map(),
  history: List<Release> = [],
  joins: List<(Member, Int)> = [],  // Each newcomer and its first tick, since the match began.
  advances: Int = 0,
  paused_steps: Int = 0,
  has_had_notice: Bool = false,
  given_at: Map<Int, Int> = Map(),  // `advances`, when each waiting tick got its first input.
}

pub fn Player.new(member: Member, take session: Session, step: Int, now: Duration) -> Player {
  first_tick = session.next_tick()
  first_delay = session.delay()
  Player {
    member,
    session,
    first_tick,
    first_delay,
    first_step: step,
    next_due: now,
    machine: Machine { next_input: now },
  }
}

// Nothing is stamped less than a delay ahead, or overtakes what was stamped earlier.
fn Player.promised(edit self, tick: Int) -> Int {
  expect tick >= max(@latest_promise, @session.next_tick() + @session.delay())
  @latest_promise = tick
  tick
}

pub fn Player.give(edit self, input: [u8]) -> Int {
  tick = @promised(@session.add_input(input))
  @inputs.get_or_insert(tick, []).push(copy input)
  @inputs_given += 1
  _ = @given_at.get_or_insert(tick, @advances)
  tick
}

// The call has to return the player's latest input, unless the stamps have moved on from its tick.
pub fn Player.take_back(edit self) -> TakenInput? {
  if @is_leaving() {
    expect @session.take_back_input() fails AlreadyLeaving {}
    return none
  }

  latest = if edit @inputs.get(@latest_promise) is some(inputs) { inputs.pop() } else { none }
  taken = @session.take_back_input()
  expect taken == latest.map(bytes => TakenInput { bytes, tick: @latest_promise })
  taken
}

// This and the next three do nothing once the player has asked to leave.
pub fn Player.set_delay(edit self, delay: Delay) {
  if @is_leaving() { return }
  tick = @promised(@session.set_delay(delay))
  @requests[tick] = :fixed(delay)
}

pub fn Player.set_delay_range(edit self, least: Delay, most: Delay) {
  if @is_leaving() { return }
  tick = @promised(@session.set_delay_range(least, most))
  @requests[tick] = :range(DelayRange { least, most })
}

pub fn Player.invite(edit self, guest: Member) {
  if @is_leaving() { return }
  tick = @promised(@session.invite(guest))
  @invitations.get_or_insert(tick, []).push(guest)
}

pub fn Player.leave(edit self) {
  if not @is_leaving() { @last_tick = @promised(@session.leave()) }
}

pub fn Player.has_stopped(self) -> Bool { @state is :down | :finished }

pub fn Player.is_leaving(self) -> Bool { @last_tick is not none }

pub fn Player.has_left(self) -> Bool { @last_tick is some(last) and @released.has(last) }

// Returns the number of the tick that came out, if one did. None is skipped or repeated.
pub fn Player.advance(edit self, step: Int, now: Duration) -> Int? {
  earlier = @advances
  @advances += 1
  released = @session.advance(now)
  if @session.drop_notice() is not none { @has_had_notice = true }
  tick = try released
  number = tick.number
  expect number == @first_tick + @released.size
  wait = @given_at.swap_remove(number).map(at => earlier - at)
  @history.push(Release { step, delay: tick.delay, range: @session.delay_range(), wait })
  @latest_promise = max(@latest_promise, number + 1 + tick.delay)
  for member in tick.joined { @joins.push((member, number + 1)) }
  @released[number] = tick
  number
}

// When the seat began that a member has on this tick, as this player saw it.
pub fn Player.first_tick_of(self, member: Member, tick: Int) -> Int {
  @joins.last_where(join => join.0 == member and join.1 <= tick)?.1 else 0
}

// The ticks on which someone joined, left or was dropped.
pub fn Player.changes(self) -> List<Tick> {
  @released.values().filter(tick => not (tick.joined + tick.left + tick.dropped).is_empty())
}

// The ticks on which it dropped anyone, and whom.
pub fn Player.drops(self) -> List<(Int, List<Member>)> {
  @released.filter_map((number, tick) => {
    if tick.dropped.is_empty() { none } else { (number, tick.dropped) }
  })
}

pub fn Player.dropped(self) -> List<List<Member>> { @drops().map(drop => drop.1) }
