// A simulated match. Its members are numbered from 0, and each runs its loop once in a step.
import lockstep { Delay, Member, Options, Outgoing, Session, Setup, Tick }
import ./load { Load }
import ./network { Network, Weather, tick_length, ticks }
import ./player { Player }

pub data Game {
  setup: Setup,
  players: List<Player>,
  loads: List<Load>,
  net: Network,
  patience: Duration? = none,  // How long a stall lasts before a player gives up.
  step: Int = 0,
  last_slow_step: Int = -1,  // Someone stalled, or an input was stamped more than a delay ahead.
}

// There's a member for each load. The latency is in ticks, and nobody gives up.
pub fn Game.with_loads(loads: [Load], latency: Int, delay: Delay) -> Game {
  setup = Setup { id: "game", members: List.filled_by(loads.size, i => i), delay, tick_length }
  players = setup.members.map(member => Player {
    member,
    session: Session.new(setup, member, Options { packet_size: loads[member].packet_size }),
  })

  net = Network { weather: Weather { latency: ticks(latency) } }
  Game { setup, players, loads: copy loads, net }
}

pub fn Game.now(self) -> Duration { ticks(@step) }

// Runs the steps before this one.
pub fn Game.run_to(edit self, step: Int) {
  while @step < step { @run_step() }
}

pub fn Game.run(edit self, steps: Size) { @run_to(@step + steps) }

pub fn Game.run_step(edit self) {
  for id in 0..@players.size { @run_player(id) }
  @step += 1
}

pub fn Game.lose_all_until(edit self, step: Int) {
  for from in 0..@players.size {
    for to in 0..@players.size { @net.cuts.add((from, to)) }
  }

  @run_to(step)
  @net.cuts.clear()
}

// Whether, from this step on, everyone has released a tick in each step, and has got its own inputs
// back after just the first delay.
pub fn Game.is_at_full_speed_from(self, step: Int) -> Bool {
  @last_slow_step < step < @step and @players.all(player => {
    player.history.all(each => each.step < step or each.wait is none or each.wait == @setup.delay)
  })
}

fn Game.run_player(edit self, id: Int) {
  @deliver_to(id)
  if @players[id].state != :running { return }
  @give_load(id)
  @take_turn(id)
}

fn Game.deliver_to(edit self, id: Int) {
  now = @now()
  edit player = @players[id]
  for packet in @net.take_arrivals(player.member, now) {
    if player.state == :running { player.session.receive(packet.from, packet.bytes, now) }
  }
}

fn Game.give_load(edit self, id: Int) {
  edit player = @players[id]
  load = @loads[player.member]
  for _ in 0..load.inputs {
    tick = player.give(load.input(player.member, player.inputs_given))
    if tick != player.session.next_tick() + player.session.delay() { @last_slow_step = @step }
  }
}

fn Game.take_turn(edit self, id: Int) {
  now = @now()
  if @players[id].advance(@step, now) is some(number) {
    @expect_agreement(@players[id].released[number])
  } else {
    @last_slow_step = @step
  }

  edit session = @players[id].session
  if @patience is some(limit) and session.stall(now) is some(stall) and stall.duration >= limit {
    session.give_up(now)
  }

  @send(id, session.outgoing(now))
}

fn Game.send(edit self, id: Int, take packets: List<Outgoing>) {
  from = @players[id].member
  now = @now()

  // Only a packet with a single input, and its header, may go over the chosen size.
  largest_input = @loads.map(load => load.input_size).max() else 0
  size_limit = max(@loads[from].packet_size, largest_input + 200)
  for packet in packets {
    expect packets.count(each => each.to == packet.to) <= 25 and packet.bytes.size <= size_limit
  }

  for packet in take packets { @net.send(from, packet.to, packet.bytes, now) }
}

// Everyone releases identical ticks, with just the inputs that were promised for them.
fn Game.expect_agreement(self, tick: Tick) {
  for each in tick.members {
    expect each.inputs == (@players[each.member].inputs.get(tick.number) else [])
  }

  for other in @players {
    // Before it crashed, a member may have released ticks that the rest release without it.
    if other.state == :down and not tick.members.any(each => each.member == other.member) {
      continue
    }

    if other.released.get(tick.number) is some(theirs) { expect tick == theirs }
  }
}
