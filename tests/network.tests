// A simulated network of members, and the rules that their ticks have to keep.
import lockstep {
  AlreadyLeaving, Delay, DelayRange, Member, MemberInputs, Options, Session, Setup, TakenInput,
  Tick,
}
import random
import ./helpers { setup, tick_length }
import ./sim/load { Load }

// Tells one stay from another. A first member's first stay has that member's number.
pub type Stay = Int

pub type Request = fixed(Delay) | range(DelayRange)

// One stay of a member, with its own record of what it asked for, by the tick that it was promised.
pub data Player {
  member: Member,
  session: Session,
  first_tick: Int = 0,
  earlier_joins: Map<Member, Int> = Map(),  // `joins_before(first_tick)`, from whoever welcomed it.
  inputs: Map<Int, List<List<u8>>> = Map(),
  requests: Map<Int, Request> = Map(),
  invitations: Map<Int, List<Member>> = Map(),
  last_tick: Int? = none,
  released: List<Tick> = [],
  ranges: List<DelayRange?> = [],  // What was in force after each of those ticks.
  has_quit: Bool = false,
  will_crash: Bool = false,
  paused_steps: Int = 0,
  next_due: Duration? = none,
}

// The first tick of each newcomer's latest stay, as this player saw it.
pub fn Player.joins_before(self, number: Int) -> Map<Member, Int> {
  var joins = copy @earlier_joins
  for tick in @released[..number - @first_tick] {
    for member in tick.joined { joins[member] = tick.number + 1 }
  }

  joins
}

// What members do about a pause. The demo sleeps, and sends nothing until its next `advance`.
pub type Pacing = never_pauses | keeps_sending | sleeps

fn Player.is_pausing(self, pacing: Pacing, now: Duration) -> Bool {
  match pacing {
    :never_pauses => false
    // This is as of the last step, when the player last advanced, and is rounded to whole steps.
    :keeps_sending => @session.pause(now - tick_length) >= tick_length / 2
    :sleeps => now < (@next_due else now)
  }
}

fn Player.give(edit self, input: List<u8>) -> Int {
  tick = @session.add_input(input)
  @inputs.get_or_insert(tick, []).push(input)
  tick
}

pub data Weather { loss: F64, repeats: F64, damage: F64, latency: Int, jitter: Int }

pub const calm = Weather { loss: 0.0, repeats: 0.0, damage: 0.0, latency: 1, jitter: 0 }
pub const stormy = Weather { loss: 0.3, repeats: 0.2, damage: 0.05, latency: 0, jitter: 9 }

pub data InFlight { from: Member, to: Member, bytes: List<u8>, arrives: Int, is_damaged: Bool }

pub data Welcome { bytes: List<u8>, joins: Map<Member, Int>, has_arrived: Bool = false }

// Time passes in steps of one tick's length.
pub data Network {
  rng: random.Rng,
  weather: Weather,
  setup: Setup,
  players: Map<Stay, Player>,
  welcomes: Map<(Member, Int), Welcome> = Map(),  // By the newcomer and its first tick.
  in_flight: List<InFlight> = [],
  cuts: Set<(Stay, Member)> = Set(),  // Nothing gets from the first of these to the second.
  detours: Map<(Member, Member), Int> = Map(),  // Extra latency, in that direction only.
  // The members take these in turn, for their steady input and packet size.
  loads: List<Load> = [],
  pacing: Pacing = :never_pauses,
  patience: Duration? = none,  // How long a stall lasts before a member gives up.
  host: Stay? = none,  // Who sends the welcomes. Otherwise it's the first to release the join.
  step: Int = 0,
  last_slow_step: Int = -1,  // Someone paused or stalled, or an input took longer than the delay.
}

pub fn Network.new(seed: Int, count: Size, weather: Weather, delay: Delay = 3) -> Network {
  var rng = random.new(seed)
  members = List.filled_by(count, i => i + 1)
  founders = members.map(member => {
    options = Options { packet_size: if rng.chance(0.25) { 120 } else { 1200 } }
    Player { member, session: Session.new(setup(members, delay), member, options) }
  })

  players = Map.of(founders, player => (player.member, player))
  Network { rng, weather, setup: setup(members, delay), players }
}

pub fn Network.with_loads(seed: Int, loads: [Load], weather: Weather, delay: Delay) -> Network {
  var net = Network.new(seed, loads.size, weather, delay)
  net.loads = copy loads
  for member in 1..=loads.size {
    net.players[member].session = Session.new(net.setup, member, net.options_of(member))
  }

  net
}

fn Network.load_of(self, member: Member) -> Load? {
  if @loads.is_empty() { none } else { @loads[(member - 1).floor_mod(@loads.size)] }
}

fn Network.options_of(self, member: Member) -> Options {
  @load_of(member).map(load => Options { packet_size: load.packet_size }) else Options {}
}

// No two members' clocks agree.
pub fn Network.now(self, member: Member) -> Duration { tick_length * @step + 7s * member }

// A member that has come back may still be finishing an earlier stay, and each gets every packet.
fn Network.deliver_to(edit self, member: Member) {
  now = @now(member)
  for _, edit player in @players {
    if player.member != member or player.has_quit { continue }
    for packet in @in_flight {
      if packet.to != member or packet.arrives > @step { continue }
      if packet.is_damaged {
        expect player.session.receive(packet.from, packet.bytes, now) fails :unreadable
      } else {
        player.session.receive(packet.from, packet.bytes, now)
      }
    }
  }

  @in_flight.retain(packet => packet.to != member or packet.arrives > @step)
}

// Runs one member's loop once.
pub fn Network.run_member(edit self, stay: Stay) {
  member = @players[stay].member
  now = @now(member)
  @deliver_to(member)
  edit player = @players[stay]
  if player.has_quit { return }
  if player.is_pausing(@pacing, now) {
    player.paused_steps += 1
    if @pacing == :sleeps { return }
  } else if player.session.advance(now) is some(tick) {
    player.released.push(tick)
    player.ranges.push(player.session.delay_range())
    for newcomer in tick.joined {
      // Its last ticks may not be the survivors', and a welcome from those is no way to join them.
      if player.will_crash { continue }
      if @host is some(host) and host != stay { continue }
      bytes = player.session.welcome() else panic("someone has just joined")
      welcome = Welcome { bytes, joins: player.joins_before(tick.number + 1) }
      _ = @welcomes.get_or_insert((newcomer, tick.number + 1), welcome)
    }
  }

  if @patience is some(limit)
      and player.session.stall(now) is some(stall)
      and stall.duration >= limit {
    player.session.give_up(now)
  }

  if @pacing == :sleeps {
    player.next_due = (player.next_due else now) + tick_length + player.session.pause(now)
  }

  player.has_quit = player.session.is_finished(now)
  outgoing = player.session.outgoing(now)
  for packet in outgoing {
    expect outgoing.count(each => each.to == packet.to) <= 25
    @send(stay, packet.to, packet.bytes)
  }
}

fn Network.send(edit self, stay: Stay, to: Member, wire: [u8]) {
  from = @players[stay].member
  for _ in 0..if @rng.chance(@weather.repeats) { 2 } else { 1 } {
    if @cuts.has((stay, to)) or @rng.chance(@weather.loss) { continue }
    var bytes = copy wire
    is_damaged = @rng.chance(@weather.damage)
    if is_damaged { bytes[@rng.below(wire.size)] ^= 0x10 }
    latency = @weather.latency + (@detours.get((from, to)) else 0)
    arrives = @step + latency + @rng.below(@weather.jitter + 1)
    @in_flight.push(InFlight { from, to, bytes, arrives, is_damaged })
  }
}

// Invites a new number, or more often one that's been used. That member may have gone, or be about
// to, or be staying.
pub fn Network.invite(edit self, sponsor: Stay) {
  going = @players.filter_map((_, player) => {
    if player.has_quit or player.last_tick is not none { player.member } else { none }
  })

  used = @players[@anyone()].member
  guest = match @rng.below(5) {
    0 | 1 => -1 - @step
    2 | 3 => @rng.choice(going) else used
    else => used
  }

  @invite_as(sponsor, guest)
}

pub fn Network.invite_as(edit self, sponsor: Stay, guest: Member) {
  edit player = @players[sponsor]
  if player.last_tick is not none { return }
  player.invitations.get_or_insert(player.session.invite(guest), []).push(guest)
}

// A welcome takes a while to arrive.
fn Network.end_step(edit self) {
  for (member, first_tick) in @welcomes.keys() {
    options = @options_of(member)
    edit welcome = @welcomes[(member, first_tick)]
    if welcome.has_arrived or @rng.chance(0.5) { continue }
    welcome.has_arrived = true
    session = Session.join(welcome.bytes, member, options)
    stay = @players.size + 1
    @players[stay] = Player { member, session, first_tick, earlier_joins: welcome.joins }
  }

  @step += 1
}

pub fn Network.anyone(edit self) -> Stay { @players.key_at(@rng.below(@players.size)) }

pub fn Network.leave(edit self, stay: Stay) {
  edit player = @players[stay]
  if player.last_tick is none { player.last_tick = player.session.leave() }
}

pub fn Network.set_delay(edit self, stay: Stay, delay: Delay) {
  edit player = @players[stay]
  if player.last_tick is none {
    player.requests[player.session.set_delay(delay)] = :fixed(delay)
  }
}

pub fn Network.set_delay_range(edit self, stay: Stay, least: Delay, most: Delay) {
  edit player = @players[stay]
  if player.last_tick is not none { return }
  tick = player.session.set_delay_range(least, most)
  player.requests[tick] = :range(DelayRange { least, most })
}

// The call has to return the player's latest input, unless the stamps have moved on from its tick.
pub fn Network.take_back_input(edit self, stay: Stay) {
  edit player = @players[stay]
  if player.last_tick is not none {
    expect player.session.take_back_input() fails AlreadyLeaving {}
    return
  }

  promised = player.inputs.keys() + player.requests.keys() + player.invitations.keys()
  reached = player.released.map(tick => tick.number + 1 + tick.delay)
  newest = (promised + reached).max() else 0
  latest = if edit player.inputs.get(newest) is some(inputs) { inputs.pop() } else { none }
  expect player.session.take_back_input() == latest.map(bytes => TakenInput { bytes, tick: newest })
}

pub fn Network.give_up(edit self, stay: Stay) {
  now = @now(@players[stay].member)
  @players[stay].session.give_up(now)
}

pub fn Network.cut_off(edit self, member: Member) {
  for stay, from in @players {
    for _, to in @players {
      if from.member == member or to.member == member { @cuts.add((stay, to.member)) }
    }
  }
}

// Each member can still reach an earlier one both ways, so those from 1 to any number stay
// connected.
pub fn Network.break_any_links(edit self) {
  share = @rng.float()
  for member in @setup.members[1..] {
    kept = @rng.between(1, member - 1)
    for other in 1..member {
      if other == kept { continue }
      if @rng.chance(share) { @cuts.add((member, other)) }
      if @rng.chance(share) { @cuts.add((other, member)) }
    }
  }
}

// Which of a member's stays this player shared a tick with.
pub fn Network.stay_of(self, member: Member, player: Player, tick: Int) -> read Player {
  first_tick = player.joins_before(tick).get(member) else 0
  for _, other in @players {
    if other.member == member and other.first_tick == first_tick { return other }
  }

  panic("{member} has inputs on tick {tick}, but never started")
}

pub fn Network.waiting_for(self, member: Member) -> List<Member> {
  @players[member].session.stall(@now(member))?.waiting_for else []
}

pub fn Network.run(edit self, steps: Size) {
  for _ in 0..steps {
    for stay in @players.keys() { @run_member(stay) }
    @end_step()
  }
}

// One step in which members give inputs, change the delay and miss their turns at random.
pub fn Network.play_step(edit self, delay_chance: F64 = 0.04) {
  for stay in @players.keys() {
    edit player = @players[stay]
    while player.last_tick is none and @rng.chance(0.4) {
      _ = player.give(@rng.bytes(@rng.below(6)))
    }

    if @rng.chance(delay_chance) { @set_delay(stay, @rng.between(1, 12)) }
    if @rng.chance(0.9) { @run_member(stay) }
  }

  @end_step()
}

// One step in which everyone gives its load of input, even in a stall or a pause.
pub fn Network.busy_step(edit self) {
  for stay in @players.keys() {
    load = @load_of(@players[stay].member) else panic("this network has no loads")
    edit player = @players[stay]
    if player.has_quit { continue }
    due = player.session.next_tick()
    for i in 0..if player.last_tick is none { load.inputs } else { 0 } {
      tick = player.give(List.filled(load.input_size, u8.wrap(@step + 50 * stay + i)))
      if tick != due + player.session.delay() { @last_slow_step = @step }
    }

    @run_member(stay)
    if @players[stay].session.next_tick() == due and (@players[stay].last_tick else due) >= due {
      @last_slow_step = @step
    }
  }

  @end_step()
}

// Works out each tick from the players' own records, and compares it with what each one released.
pub fn Network.expect_rules(self) {
  var members = copy @setup.members, delay = @setup.delay, range: DelayRange? = none
  for number in 0..(@players.map((_, player) => player.session.next_tick()).max() else 0) {
    ticks = @players.filter_map((_, player) => {
      if player.will_crash { none } else { player.released.get(number - player.first_tick) }
    })

    first = ticks.first() else break
    var expected = @tick_asked_for(number, members, delay, first.dropped)
    requests = expected.members.filter_map(each => {
      @players[@latest_stay(each.member, number)].requests.get(number)
    })

    earlier_range = range
    match winner_of(requests) else range.map(same => Request.range(same)) {
      some(:fixed(asked)) => {
        expected.delay = asked
        range = none
      }
      some(:range(asked)) => {
        // Only a range that's already in force leaves the delay to the links.
        chosen = if asked == earlier_range { max(first.delay, delay - 1) } else { delay }
        expected.delay = chosen.clamp(asked.least, asked.most)
        range = asked
      }
      none => {}
    }

    for tick in ticks { expect tick == expected }
    for _, player in @players {
      if not player.will_crash and player.ranges.get(number - player.first_tick) is some(theirs) {
        expect theirs == range
      }
    }

    members.retain(member => not expected.left.has(member) and not expected.dropped.has(member))
    members = (members + expected.joined).sorted()
    delay = expected.delay
  }
}

fn winner_of(requests: [Request]) -> Request? {
  requests.max_by(request => match request {
    :fixed(delay) => (1, delay, delay)
    :range(range) => (0, range.most, range.least)
  })
}

fn Network.tick_asked_for(
  self,
  number: Size,
  members: [Member],
  delay: Delay,
  dropped: [Member],
) -> Tick {
  var tick = Tick { number, members: [], delay, joined: [], left: [], dropped: [] }
  for member in members {
    player = @players[@latest_stay(member, number)]
    if dropped.has(member) and player.will_crash {
      tick.dropped.push(member)
      continue
    }

    tick.members.push(MemberInputs { member, inputs: player.inputs.get(number) else [] })
    if player.last_tick == number { tick.left.push(member) }
    for guest in player.invitations.get(number) else [] {
      if not members.has(guest) { tick.joined.push_unique(guest) }
    }
  }

  tick.joined.sort()
  tick
}

fn Network.latest_stay(self, member: Member, tick: Int) -> Stay {
  @players.keys().last_where(stay => {
    @players[stay].member == member and @players[stay].first_tick <= tick
  }) else panic("tick {tick} was released before {member} started")
}

// Once packets get through, every input comes out for everyone.
pub fn Network.expect_recovery(edit self) {
  @weather = calm
  @cuts.clear()
  @run(100)
  var last_promised = 0
  for _, player in @players {
    last_promised = max(last_promised, player.inputs.keys().max() else 0)
  }

  for _, player in @players {
    if player.last_tick is some(last) {
      expect player.released.last()?.number == last
    } else {
      expect player.session.next_tick() > last_promised
    }
  }

  @expect_rules()
}
