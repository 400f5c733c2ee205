// A match in which everyone gives input at a steady rate, even in a stall, and nobody pauses.
import lockstep { Delay, Member, Options, Outgoing, Session, Setup, Tick }
import random

pub const step_length = 16ms

// What one member gives in each step, and the size of packet that it chose.
pub data Load { input_size: Size, inputs: Size = 1, packet_size: Size = 1200 }

// Inputs from a few bytes to more than a packet, and packets that may not even hold their header.
pub fn any_load(edit rng: random.Rng) -> Load {
  Load {
    input_size: rng.below([20, 100, 400, 1500][rng.below(4)]),
    inputs: if rng.chance(0.8) { 1 } else { rng.between(0, 3) },
    packet_size: if rng.chance(0.6) { 1200 } else { rng.below([2, 200, 1500][rng.below(3)]) },
  }
}

// README.md's limit.
pub fn inputs_per_round_trip(input_size: Int, packet_size: Int) -> Int {
  8 * max((packet_size - 160) / (input_size + 8), 1)
}

pub data Given { step: Int, tick: Int }
pub data Arrival { from: Member, bytes: List<u8> }

pub data Player {
  load: Load,
  session: Session,
  arrivals: Map<Int, List<Arrival>> = Map(),  // By the step that they arrive in.
  given: List<Given> = [],
  released: List<Tick> = [],
  seen: Map<Member, Int> = Map(),  // How many of each member's inputs have come out here.
  has_crashed: Bool = false,
}

// The members are numbered from 0.
pub data Game {
  players: List<Player>,
  latency: Int,  // One way, in steps.
  delay: Delay,
  patience: Duration? = none,           // How long a stall lasts before a member gives up.
  cuts: Set<(Member, Member)> = Set(),  // Nothing gets from the first of these to the second.
  reverses: Bool = false,               // Packets that are sent together arrive in reverse order.
  step: Int = 0,
  last_slow_step: Int = -1,
  packets_sent: Int = 0,
  bytes_sent: Int = 0,
  largest_packet: Int = 0,
}

pub fn Game.new(loads: [Load], latency: Int, delay: Delay) -> Game {
  members = List.filled_by(loads.size, i => i)
  setup = Setup { id: "game", members, delay, tick_length: step_length }
  players = members.map(me => Player {
    load: loads[me],
    session: Session.new(setup, me, Options { packet_size: loads[me].packet_size }),
  })

  Game { players, latency, delay }
}

// Runs the steps before this one.
pub fn Game.run_to(edit self, step: Int) {
  while @step < step {
    for me in 0..@players.size {
      if not @players[me].has_crashed { @run_member(me) }
    }

    @step += 1
  }
}

pub fn Game.lose_all_until(edit self, step: Int) {
  for from in 0..@players.size {
    for to in 0..@players.size { @cuts.add((from, to)) }
  }

  @run_to(step)
  @cuts.clear()
}

// Whether, from this step on, everyone has released a tick in each step, and has got its own inputs
// back after just the delay.
pub fn Game.is_at_full_speed_from(self, step: Int) -> Bool { @last_slow_step < step < @step }

// Whom each of member 0's ticks dropped, if it dropped anyone.
pub fn Game.drops(self) -> List<List<Member>> {
  @players[0].released.map(tick => tick.dropped).filter(dropped => not dropped.is_empty())
}

fn Game.run_member(edit self, me: Member) {
  now = step_length * @step
  edit player = @players[me]
  var arrivals = player.arrivals.swap_remove(@step) else []
  if @reverses { arrivals.reverse() }
  for arrival in arrivals { player.session.receive(arrival.from, arrival.bytes, now) }

  for _ in 0..player.load.inputs {
    tick = player.session.add_input(player.load.input(me, player.given.size))
    player.given.push(Given { step: @step, tick })
  }

  released = player.session.advance(now)
  if @patience is some(limit)
      and player.session.stall(now) is some(stall)
      and stall.duration >= limit {
    player.session.give_up(now)
  }

  @send(me, player.session.outgoing(now))
  if released is some(tick) { @check(me, tick) } else { @last_slow_step = @step }
}

fn Load.input(self, member: Member, number: Int) -> List<u8> {
  List.filled(@input_size, u8((number + 50 * member) % 251))
}

fn Game.send(edit self, from: Member, take packets: List<Outgoing>) {
  load = @players[from].load
  largest_input = @players.map(player => player.load.input_size).max() else 0
  for to in 0..@players.size { expect packets.count(packet => packet.to == to) <= 25 }
  for packet in take packets {
    // Only a packet with a single input, and its header, may go over the chosen size.
    expect packet.bytes.size <= max(load.packet_size, largest_input + 200)
    @packets_sent += 1
    @bytes_sent += packet.bytes.size
    @largest_packet = max(@largest_packet, packet.bytes.size)
    if @cuts.has((from, packet.to)) or @players[packet.to].has_crashed { continue }
    edit due = @players[packet.to].arrivals.get_or_insert(@step + @latency, [])
    due.push(Arrival { from, bytes: packet.bytes })
  }
}

// Everyone releases identical ticks, with each input once, in order, on the tick that was promised.
fn Game.check(edit self, me: Member, tick: Tick) {
  for member, other in @players {
    // Before it crashed, a member may have released ticks that the rest release without it.
    if other.has_crashed and not tick.members.any(each => each.member == member) { continue }
    if other.released.get(tick.number) is some(theirs) { expect tick == theirs }
  }

  @players[me].released.push(tick)
  for each in tick.members {
    author = @players[each.member]
    var seen = @players[me].seen.get(each.member) else 0
    for input in each.inputs {
      expect input == author.load.input(each.member, seen)
      expect author.given[seen].tick == tick.number
      if each.member == me and @step != author.given[seen].step + @delay { @last_slow_step = @step }
      seen += 1
    }

    expect author.given.get(seen)?.tick != tick.number
    @players[me].seen[each.member] = seen
  }
}
