// A simulated network of members, and the rules that their ticks have to keep.
import lockstep { Delay, Member, Options, Session, Tick }
import random
import ./helpers { setup, tick_length }

// A member, with its own record of what it asked for, by the tick that it was promised.
pub data Player {
  member: Member,
  session: Session,
  first_tick: Int = 0,
  first_delay: Delay,
  inputs: Map<Int, List<List<u8>>> = Map(),
  delays: Map<Int, Delay> = Map(),
  last_tick: Int? = none,
  released: List<Tick> = [],
  has_quit: Bool = false,
  paused_steps: Int = 0,
}

// A pause is as of the last step, when the player last advanced, and is rounded to whole steps.
fn Player.is_pausing(self, now: Duration) -> Bool {
  @session.pause(now - tick_length) >= tick_length / 2
}

pub data Weather { loss: F64, repeats: F64, damage: F64, latency: Int, jitter: Int }

pub const calm = Weather { loss: 0.0, repeats: 0.0, damage: 0.0, latency: 1, jitter: 0 }
pub const stormy = Weather { loss: 0.3, repeats: 0.2, damage: 0.05, latency: 0, jitter: 9 }

pub data InFlight { from: Member, to: Member, bytes: List<u8>, arrives: Int, is_damaged: Bool }

// Time passes in steps of one tick's length.
pub data Network {
  rng: random.Rng,
  weather: Weather,
  players: Map<Member, Player>,
  invitations: Map<Member, Int> = Map(),  // The tick that each newcomer was invited on.
  welcomes: Map<Member, List<u8>> = Map(),
  in_flight: List<InFlight> = [],
  cuts: Set<(Member, Member)> = Set(),  // Nothing gets from the first of these to the second.
  obeys_pauses: Bool = false,
  patience: Duration? = none,  // How long a stall lasts before a member gives up.
  step: Int = 0,
}

pub fn Network.new(seed: Int, count: Size, weather: Weather, delay: Delay = 3) -> Network {
  var rng = random.new(seed)
  members = List.filled_by(count, i => i + 1)
  founders = members.map(member => {
    options = Options { packet_size: if rng.chance(0.25) { 120 } else { 1200 } }
    Player {
      member,
      session: Session.new(setup(members, delay), member, options),
      first_delay: delay,
    }
  })

  Network { rng, weather, players: Map.of(founders, player => (player.member, player)) }
}

// No two members' clocks agree.
pub fn Network.now(self, member: Member) -> Duration { tick_length * @step + 7s * member }

// Runs one member's loop once.
pub fn Network.run_member(edit self, member: Member) {
  now = @now(member)
  edit player = @players[member]
  if player.has_quit { return }
  for packet in @in_flight {
    if packet.to != member or packet.arrives > @step { continue }
    if packet.is_damaged {
      expect player.session.receive(packet.from, packet.bytes, now) fails :unreadable
    } else {
      player.session.receive(packet.from, packet.bytes, now)
    }
  }

  @in_flight.retain(packet => packet.to != member or packet.arrives > @step)
  if @obeys_pauses and player.is_pausing(now) {
    player.paused_steps += 1
  } else if player.session.advance(now) is some(tick) {
    player.released.push(tick)
    for newcomer in tick.joined {
      welcome = player.session.welcome() else panic("someone has just joined")
      if not @welcomes.has(newcomer) { @welcomes[newcomer] = welcome }
    }
  }

  if @patience is some(limit)
      and player.session.stall(now) is some(stall)
      and stall.duration >= limit {
    player.session.give_up(now)
  }

  player.has_quit = player.session.is_finished(now)
  outgoing = player.session.outgoing(now)
  for packet in outgoing { @send(member, packet.to, packet.bytes) }
}

fn Network.send(edit self, from: Member, to: Member, wire: [u8]) {
  if @players.get(to)?.has_quit == true { return }
  for _ in 0..if @rng.chance(@weather.repeats) { 2 } else { 1 } {
    if @cuts.has((from, to)) or @rng.chance(@weather.loss) { continue }
    var bytes = copy wire
    is_damaged = @rng.chance(@weather.damage)
    if is_damaged { bytes[@rng.below(wire.size)] ^= 0x10 }
    arrives = @step + @weather.latency + @rng.below(@weather.jitter + 1)
    @in_flight.push(InFlight { from, to, bytes, arrives, is_damaged })
  }
}

// Invites a member that hasn't been seen before.
pub fn Network.invite(edit self, sponsor: Member) {
  edit player = @players[sponsor]
  if player.last_tick is not none { return }
  newcomer = -1 - @invitations.size
  @invitations[newcomer] = player.session.invite(newcomer)
}

// A welcome takes a while to arrive.
fn Network.end_step(edit self) {
  for member, welcome in @welcomes {
    if @players.has(member) or @rng.chance(0.5) { continue }
    session = Session.join(welcome, member)
    @players[member] = Player {
      member,
      first_tick: session.next_tick(),
      first_delay: session.delay(),
      session,
    }
  }

  @step += 1
}

pub fn Network.anyone(edit self) -> Member { @players.key_at(@rng.below(@players.size)) }

pub fn Network.leave(edit self, member: Member) {
  edit player = @players[member]
  if player.last_tick is none { player.last_tick = player.session.leave() }
}

pub fn Network.cut_off(edit self, member: Member) {
  for other, _ in @players { @cuts.extend([(member, other), (other, member)]) }
}

pub fn Network.waiting_for(self, member: Member) -> List<Member> {
  @players[member].session.stall(@now(member))?.waiting_for else []
}

pub fn Network.run(edit self, steps: Size) {
  for _ in 0..steps {
    for member in @players.keys() { @run_member(member) }
    @end_step()
  }
}

// One step in which members give inputs, change the delay and miss their turns at random.
pub fn Network.play_step(edit self) {
  for member in @players.keys() {
    edit player = @players[member]
    while player.last_tick is none and @rng.chance(0.4) {
      input = @rng.bytes(@rng.below(6))
      player.inputs.get_or_insert(player.session.add_input(input), []).push(input)
    }

    if player.last_tick is none and @rng.chance(0.04) {
      delay = @rng.between(1, 12)
      player.delays[player.session.set_delay(delay)] = delay
    }

    if @rng.chance(0.9) { @run_member(member) }
  }

  @end_step()
}

// Works out each tick from the players' own records, and compares it with what each one released.
pub fn Network.expect_rules(self) {
  for _, player in @players {
    expect player.first_tick == (@invitations.get(player.member) else -1) + 1
    var delay = player.first_delay
    for i, tick in player.released {
      number = player.first_tick + i
      present = @members_on(number)
      expect tick.number == number
      expect tick.members.map(each => each.member) == present
      for each in tick.members {
        expect each.inputs == (@players[each.member].inputs.get(number) else [])
      }

      delay = present.filter_map(member => @players[member].delays.get(number)).max() else delay
      expect tick.delay == delay
      expect tick.left == present.filter(member => @players[member].last_tick == number)
      expect tick.joined == @invitations.filter((_, on) => on == number).keys().sorted()
    }
  }
}

fn Network.members_on(self, tick: Int) -> List<Member> {
  @players.keys().filter(member => @players[member].is_member_on(tick)).sorted()
}

fn Player.is_member_on(self, tick: Int) -> Bool { @first_tick <= tick <= (@last_tick else tick) }

// Once packets get through, every input comes out for everyone.
pub fn Network.expect_recovery(edit self) {
  @weather = calm
  @cuts.clear()
  @run(100)
  var last_promised = 0
  for _, player in @players {
    last_promised = max(last_promised, player.inputs.keys().max() else 0)
  }

  for _, player in @players {
    if player.last_tick is some(last) {
      expect player.released.last()?.number == last
    } else {
      expect player.session.next_tick() > last_promised
    }
  }

  @expect_rules()
}
