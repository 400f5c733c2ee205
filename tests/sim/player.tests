// One session of a simulated Game, with its own record of what it asked for and what came out.
import lockstep { Member, Session, Tick }

pub type State =
  | running
  | down  // It has crashed or is frozen. It does nothing, and the packets for it are lost.

// How a tick came out.
pub data Release {
  step: Int,
  wait: Int?,  // How many calls of `advance` the player's first input for that tick waited for.
}

pub data Player {
  member: Member,
  session: Session,
  state: State = :running,
  // What it asked for, by the tick that it was promised.
  inputs: Map<Int, List<List<u8>>> = Map(),
  inputs_given: Int = 0,
  latest_promise: Int = 0,
  // What came out.
  released: Map<Int, Tick> = Map(),
  history: List<Release> = [],
  advances: Int = 0,
  given_at: Map<Int, Int> = Map(),  // `advances`, when each waiting tick got its first input.
}

// An input is at least a delay ahead, and never overtakes an earlier one.
pub fn Player.give(edit self, input: [u8]) -> Int {
  tick = @session.add_input(input)
  expect tick >= max(@latest_promise, @session.next_tick() + @session.delay())
  @latest_promise = tick
  @inputs.get_or_insert(tick, []).push(copy input)
  @inputs_given += 1
  _ = @given_at.get_or_insert(tick, @advances)
  tick
}

// Returns the number of the tick that came out, if one did. None is skipped or repeated.
pub fn Player.advance(edit self, step: Int, now: Duration) -> Int? {
  earlier = @advances
  @advances += 1
  tick = try @session.advance(now)
  number = tick.number
  expect number == @released.size
  @history.push(Release { step, wait: @given_at.swap_remove(number).map(at => earlier - at) })
  @released[number] = tick
  number
}

// Whom each of its ticks dropped, if it dropped anyone.
pub fn Player.dropped(self) -> List<List<Member>> {
  @released.filter_map((_, tick) => if tick.dropped.is_empty() { none } else { tick.dropped })
}
