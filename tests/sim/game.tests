// A simulated match. Its members are numbered from 0, and each runs its loop once in a step.
import lockstep { Delay, Member, Options, Outgoing, Session, Setup }
import random
import ./load { Load }
import ./model { expect_no_split, expect_true_tick }
import ./network { Network, Weather, tick_length, ticks }
import ./player { Player, PlayerId }

pub data Sent { from: Member, to: Member, bytes: List<u8> }

pub data Game {
  setup: Setup,
  players: List<Player>,
  loads: List<Load>,  // The members take these in turn, so a newcomer has one too.
  net: Network,
  rng: random.Rng = random.new(0),
  patience: Duration? = none,  // How long a stall lasts before a player gives up.
  linger: Duration = Options {}.linger,
  may_split: Bool = false,  // Whether a player that's still running may be dropped.
  step: Int = 0,
  just_sent: List<Sent> = [],  // In the last step, whether or not it was lost.
  last_slow_step: Int = -1,    // Someone stalled, or an input was stamped more than a delay ahead.
}

// Everyone gives a small input on each tick, links take 3 ticks, and a stall of 2 s is given up on.
pub fn Game.new(count: Size, delay: Delay = 6) -> Game {
  var game = Game.with_loads(List.filled(count, Load { input_size: 8 }), 3, delay)
  game.patience = 2s
  game
}

// The same, but member 0 asks for this range in the first step.
pub fn Game.with_range(count: Size, least: Delay = 2, most: Delay = 30) -> Game {
  var game = Game.new(count)
  expect game.players[0].set_delay_range(least, most) == 6
  game
}

// There's a member for each load. The latency is in ticks, and nobody gives up.
pub fn Game.with_loads(loads: [Load], latency: Int, delay: Delay) -> Game {
  setup = Setup { id: "game", members: List.filled_by(loads.size, i => i), delay, tick_length }
  net = Network { weather: Weather { latency: ticks(latency) } }
  var game = Game { setup, players: [], loads: copy loads, net }
  game.start()
  game
}

// Starts the first members, or starts them afresh if their options have changed.
pub fn Game.start(edit self) {
  expect @step == 0
  @players = @setup.members.map(member => {
    Player.new(member, Session.new(@setup, member, @options_of(member)), 0)
  })
}

pub fn Game.ids(self) -> List<PlayerId> { List.filled_by(@players.size, id => id) }

pub fn Game.set_load(edit self, load: Load) { @loads = List.filled(@loads.size, load) }

fn Game.load_of(self, member: Member) -> Load { @loads[member.floor_mod(@loads.size)] }

fn Game.options_of(self, member: Member) -> Options {
  Options { packet_size: @load_of(member).packet_size, linger: @linger }
}

pub fn Game.now(self) -> Duration { ticks(@step) }

// Runs the steps before this one.
pub fn Game.run_to(edit self, step: Int) {
  while @step < step { @run_step() }
}

pub fn Game.run(edit self, steps: Size) { @run_to(@step + steps) }

pub fn Game.run_step(edit self) {
  @just_sent.clear()
  for id in 0..@players.size { @run_player(id) }
  @step += 1
}

// Runs until the host has released a join, and then starts the newcomer as the last player.
pub fn Game.run_to_join(edit self, host: PlayerId, newcomer: Member) {
  loop {
    @run_step()
    welcome = @players[host].session.welcome() else continue
    session = Session.join(welcome, newcomer, @options_of(newcomer))
    @players.push(Player { ..Player.new(newcomer, session, @step), joins: @players[host].joins })
    return
  }
}

pub fn Game.lose_all_until(edit self, step: Int) {
  usual = replace(edit @net.weather.loss, 1.0)
  @run_to(step)
  @net.weather.loss = usual
}

// These players have just each other, and go on releasing the same ticks.
pub fn Game.expect_together(edit self, ids: [PlayerId]) {
  goal = @players[ids[0]].session.next_tick() + 10
  @run(100)
  members = ids.map(id => @players[id].member)
  for id in ids {
    expect @players[id].session.members() == members and @players[id].session.next_tick() >= goal
    for number, tick in @players[id].released {
      if @players[ids[0]].released.get(number) is some(theirs) { expect tick == theirs }
    }
  }
}

// Whether, from this step on, everyone has released a tick in each step, and has got its own inputs
// back after just the first delay.
pub fn Game.is_at_full_speed_from(self, step: Int) -> Bool {
  @last_slow_step < step < @step and @players.all(player => {
    player.history.all(each => each.step < step or each.wait is none or each.wait == @setup.delay)
  })
}

fn Game.run_player(edit self, id: PlayerId) {
  edit player = @players[id]
  if player.state != :down and not player.has_left() { player.last_step = @step }
  if player.state == :away { return }
  @deliver_to(@players[id].member)
  if @players[id].state != :running { return }
  @give_load(id)
  @take_turn(id)
}

// A member that has come back may still be finishing in an earlier seat, and each gets every
// packet.
fn Game.deliver_to(edit self, member: Member) {
  now = @now()
  for packet in @net.take_arrivals(member, now) {
    for edit player in @players {
      if player.member != member or player.state != :running { continue }
      player.session.receive(packet.from, packet.bytes, now)
    }
  }
}

fn Game.give_load(edit self, id: PlayerId) {
  load = @load_of(@players[id].member)
  edit player = @players[id]
  if player.is_leaving() { return }
  for _ in 0..load.inputs {
    tick = player.give(load.input(player.member, player.inputs_given))
    if tick != player.session.next_tick() + player.session.delay() { @last_slow_step = @step }
  }
}

fn Game.take_turn(edit self, id: PlayerId) {
  now = @now()
  if @players[id].advance(@step, now) is some(number) {
    expect_true_tick(@players, @players[id], number)
    if not @may_split { expect_no_split(@players, @players[id].released[number]) }
  } else if not @players[id].has_left() {
    @last_slow_step = @step
  }

  patience = @players[id].patience else @patience
  edit session = @players[id].session
  if patience is some(limit) and session.stall(now) is some(stall) and stall.duration >= limit {
    session.give_up(now)
  }

  @send(id, session.outgoing(now))
}

fn Game.send(edit self, id: PlayerId, take packets: List<Outgoing>) {
  from = @players[id].member
  now = @now()

  // Only a packet with a single input, and its header, may go over the chosen size.
  largest_input = @loads.map(load => load.input_size).max() else 0
  size_limit = max(@load_of(from).packet_size, largest_input + 200)
  for packet in packets {
    expect packets.count(each => each.to == packet.to) <= 25 and packet.bytes.size <= size_limit
    @just_sent.push(Sent { from, to: packet.to, bytes: packet.bytes })
  }

  for packet in take packets { @net.send(from, packet.to, packet.bytes, now, edit @rng) }
}
