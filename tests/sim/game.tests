// The tests' one simulated match. Its first members are numbered from 0. Choose how to start it by
// what the test is about:
// - `new` and `with_range` are for exact steps and ticks, on steady links.
// - `with_loads` is for how much input a match can carry.
// - `lifelike` and `lifelike_with_loads` are for bad links, and members that come and go at random.
// - `timed` is for what happens within a tick: frames, uplinks and latencies of any length.
//
// A step is a tick long unless the Game is timed. As it runs, it checks each tick against the
// players' own records, and each packet against README.md's limits.
import lockstep { Delay, Member, Options, Outgoing, Session, Setup }
import random
import ./load { Load, idle }
import ./model { expect_no_split, expect_true_tick }
import ./network { Network, Weather, tick_length, ticks }
import ./player { Pacing, Player, PlayerId }

pub data Sent { from: Member, to: Member, bytes: List<u8> }

// `joins` are those that its sender has seen.
pub data Welcome { bytes: List<u8>, joins: List<(Member, Int)>, has_arrived: Bool = false }

pub data Game {
  setup: Setup,
  players: List<Player>,
  net: Network,
  rng: random.Rng = random.new(0),
  is_timed: Bool = false,
  step: Int = 0,
  // How the players behave.
  loads: List<Load>,           // The members take these in turn, so a newcomer has one too.
  patience: Duration? = none,  // How long a stall lasts before a player gives up.
  pacing: Pacing = :never_pauses,
  linger: Duration = Options {}.linger,
  clock_gap: Duration = 0s,  // Each member's clock is this far ahead of the one before.
  stops_when_finished: Bool = false,
  sends_welcomes: Bool = false,  // Otherwise a newcomer only starts by `run_to_join`.
  host: PlayerId? = none,  // Who sends them. Otherwise it's the first to release the join.
  // What the checks allow.
  max_header: Size? = 200,  // In a packet that goes over its chosen size.
  may_split: Bool = false,  // Whether a player that's still running may be dropped.
  // What has happened.
  welcomes: Map<(Member, Int), Welcome> = Map(),  // By the newcomer and its first tick.
  just_sent: List<Sent> = [],  // In the last step, whether or not it was lost.
  // Someone paused or stalled, or an input was stamped more than a delay ahead.
  last_slow_step: Int = -1,
}

// Everyone gives a small input on each tick, links take 3 ticks, and a stall of 2 s is given up on.
pub fn Game.new(count: Size, delay: Delay = 6) -> Game {
  var game = Game.with_loads(List.filled(count, Load { input_size: 8 }), 3, delay)
  game.patience = 2s
  game
}

// The same, but member 0 asks for this range in the first step.
pub fn Game.with_range(count: Size, least: Delay = 2, most: Delay = 30) -> Game {
  var game = Game.new(count)
  game.players[0].set_delay_range(least, most)
  expect game.players[0].latest_promise == 6
  game
}

// There's a member for each load. The latency is in ticks, and nobody gives up.
pub fn Game.with_loads(loads: [Load], latency: Int, delay: Delay) -> Game {
  setup = Setup { id: "game", members: List.filled_by(loads.size, i => i), delay, tick_length }
  net = Network { weather: Weather { latency: ticks(latency) } }
  var game = Game { setup, players: [], loads: copy loads, net }
  game.start()
  game
}

// Clocks differ, welcomes take a while, and players stop once they've finished. Some choose small
// packets. Nobody gives a load of input, or gives up.
pub fn Game.lifelike(seed: Int, count: Size, weather: Weather, delay: Delay = 3) -> Game {
  var rng = random.new(seed)
  loads = List.filled_by(count, _ => {
    Load { ..idle, packet_size: if rng.chance(0.25) { 120 } else { 1200 } }
  })

  Game { ..Game.lifelike_with_loads(seed, loads, weather, delay), rng }
}

pub fn Game.lifelike_with_loads(seed: Int, loads: [Load], weather: Weather, delay: Delay) -> Game {
  Game {
    ..Game.with_loads(loads, 0, delay),
    net: Network { weather },
    rng: random.new(seed),
    clock_gap: 7s,
    stops_when_finished: true,
    sends_welcomes: true,
    max_header: none,
    may_split: true,
  }
}

// A step is a millisecond, and everyone runs the demo's loop on a Machine, though nobody stops at a
// notice. Links take 20 ms, and nobody gives a load of input.
pub fn Game.timed(count: Size, delay: Delay = 3, tick: Duration = tick_length) -> Game {
  var game = Game { ..Game.new(count, delay), is_timed: true, pacing: :sleeps }
  game.setup.tick_length = tick
  game.net.weather.latency = 20ms
  game.set_load(idle)
  game.start()
  game
}

// Starts the first members, or starts them afresh if the setup or their options have changed.
pub fn Game.start(edit self) {
  expect @step == 0
  @players = @setup.members.map(member => {
    Player.new(member, Session.new(@setup, member, @options_of(member)), 0, 0s)
  })
}

pub fn Game.ids(self) -> List<PlayerId> { List.filled_by(@players.size, id => id) }

pub fn Game.set_load(edit self, load: Load) { @loads = List.filled(@loads.size, load) }

pub fn Game.stop_inputs(edit self) {
  for edit load in @loads { load.inputs = 0 }
}

fn Game.load_of(self, member: Member) -> Load { @loads[member.floor_mod(@loads.size)] }

fn Game.options_of(self, member: Member) -> Options {
  Options { packet_size: @load_of(member).packet_size, linger: @linger }
}

pub fn Game.now(self) -> Duration {
  if @is_timed { 1ms * @step } else { ticks(@step) }
}

pub fn Game.clock_of(self, id: PlayerId) -> Duration { @now() + @clock_gap * @players[id].member }

pub fn Game.give_up(edit self, id: PlayerId) {
  now = @clock_of(id)
  @players[id].session.give_up(now)
}

pub fn Game.waiting_for(self, id: PlayerId) -> List<Member> {
  @players[id].session.stall(@clock_of(id))?.waiting_for else []
}

pub fn Game.cut_off(edit self, member: Member) {
  for id, from in @players {
    for to in @players {
      if from.member == member or to.member == member { @net.cuts.add((id, to.member)) }
    }
  }
}

// Runs the steps before this one.
pub fn Game.run_to(edit self, step: Int) {
  while @step < step { @run_step() }
}

pub fn Game.run(edit self, steps: Size) { @run_to(@step + steps) }

pub fn Game.run_until(edit self, time: Duration) {
  while @now() < time { @run_step() }
}

pub fn Game.run_for(edit self, span: Duration) { @run_until(@now() + span) }

pub fn Game.run_step(edit self) {
  @just_sent.clear()
  for id in 0..@players.size { @run_player(id) }
  @step += 1
  @deliver_welcomes()
}

// Runs until the host has released a join, and then starts the newcomer as the last player.
pub fn Game.run_to_join(edit self, host: PlayerId, newcomer: Member) {
  loop {
    @run_step()
    bytes = @players[host].session.welcome() else continue
    @start_newcomer(newcomer, Welcome { bytes, joins: @players[host].joins })
    return
  }
}

fn Game.start_newcomer(edit self, member: Member, welcome: Welcome) {
  session = Session.join(welcome.bytes, member, @options_of(member))
  @players.push(Player { ..Player.new(member, session, @step, @now()), joins: welcome.joins })
}

fn Game.send_welcomes(edit self, id: PlayerId, number: Int) {
  player = @players[id]

  // Its last ticks may not be the survivors', and a welcome from those is no way to join them.
  if player.will_crash or (@host else id) != id { return }
  for newcomer in player.released[number].joined {
    bytes = player.session.welcome() else panic("someone has just joined")
    _ = @welcomes.get_or_insert((newcomer, number + 1), Welcome { bytes, joins: player.joins })
  }
}

fn Game.deliver_welcomes(edit self) {
  for key in @welcomes.keys() {
    if @welcomes[key].has_arrived or @rng.chance(0.5) { continue }
    @welcomes[key].has_arrived = true
    @start_newcomer(key.0, @welcomes[key])
  }
}

pub fn Game.lose_all_for(edit self, outage: Duration) {
  usual = replace(edit @net.weather.loss, 1.0)
  @run_for(outage)
  @net.weather.loss = usual
}

// These players have just each other, and go on releasing the same ticks.
pub fn Game.expect_together(edit self, ids: [PlayerId]) {
  goal = @players[ids[0]].session.next_tick() + 10
  @run(100)
  members = ids.map(id => @players[id].member)
  for id in ids {
    expect @players[id].session.members() == members and @players[id].session.next_tick() >= goal
    for number, tick in @players[id].released {
      if @players[ids[0]].released.get(number) is some(theirs) { expect tick == theirs }
    }
  }
}

// Whether, from this step on, everyone has released a tick in each step, and has got its own inputs
// back after just the first delay.
pub fn Game.is_at_full_speed_from(self, step: Int) -> Bool {
  @last_slow_step < step < @step and @players.all(player => {
    player.history.all(each => each.step < step or each.wait is none or each.wait == @setup.delay)
  })
}

// Calling this between steps gives a player a head start.
pub fn Game.run_player(edit self, id: PlayerId) {
  edit player = @players[id]
  if player.state != :down and not player.has_left() { player.last_step = @step }
  match @players[id].state {
    :away => {}
    :down | :finished => @deliver_to(id)
    :running if @is_timed => @run_machine(id)
    :running => {
      if @pacing != :sleeps { @players[id].next_due = @now() }
      @deliver_to(id)
      @give_load(id)
      @take_turn(id)
    }
  }
}

fn Game.run_machine(edit self, id: PlayerId) {
  now = @now()
  is_awake = now >= @players[id].machine.next_wake
  if is_awake or @players[id].machine.receives_between_frames { @deliver_to(id) }
  if not is_awake { return }
  @players[id].machine.next_wake = now + @players[id].machine.frame
  while @players[id].machine.next_input <= now {
    @give_load(id)
    @players[id].machine.next_input += @setup.tick_length
  }

  for _ in 0..@players[id].machine.most_turns {
    edit player = @players[id]
    if now < player.next_due { break }
    if @patience is some(limit) and now - player.next_due >= limit / 2 {
      player.machine.awake_since = now
      player.next_due = now
    }

    @take_turn(id)
  }
}

// A member that has come back may still be finishing in an earlier seat, and each gets every
// packet.
fn Game.deliver_to(edit self, id: PlayerId) {
  member = @players[id].member
  now = @clock_of(id)
  for packet in @net.take_arrivals(member, @now()) {
    for edit player in @players {
      if player.member != member or player.has_stopped() { continue }
      if packet.is_damaged {
        expect player.session.receive(packet.from, packet.bytes, now) fails :unreadable
      } else {
        player.session.receive(packet.from, packet.bytes, now)
      }
    }
  }
}

fn Game.give_load(edit self, id: PlayerId) {
  load = @load_of(@players[id].member)
  edit player = @players[id]
  if player.is_leaving() { return }
  for _ in 0..load.inputs {
    tick = player.give(load.input(player.member, player.inputs_given))
    if tick != player.session.next_tick() + player.session.delay() { @last_slow_step = @step }
  }
}

fn Game.take_turn(edit self, id: PlayerId) {
  now = @clock_of(id)
  if @is_pausing(id) {
    @players[id].paused_steps += 1
    if not @players[id].has_left() { @last_slow_step = @step }
    if @pacing == :sleeps { return }
  } else {
    @advance(id)
  }

  time_awake = @now() - @players[id].machine.awake_since
  edit player = @players[id]
  if (player.patience else @patience) is some(limit)
      and player.session.stall(now) is some(stall)
      and min(stall.duration, time_awake) >= limit {
    player.session.give_up(now)
  }

  player.next_due += @setup.tick_length
    + if @pacing == :sleeps { player.session.pause(now) } else { 0s }
  if @stops_when_finished and player.session.is_finished(now) { player.state = :finished }
  @send(id, player.session.outgoing(now))
}

fn Game.is_pausing(self, id: PlayerId) -> Bool {
  match @pacing {
    :never_pauses => false
    // This is as of the last step, when the player last advanced, and is rounded to whole steps.
    :keeps_sending => @players[id].session.pause(@clock_of(id) - tick_length) >= tick_length / 2
    :sleeps => @now() < @players[id].next_due
  }
}

fn Game.advance(edit self, id: PlayerId) {
  now = @clock_of(id)
  number = @players[id].advance(@step, now) else {
    if not @players[id].has_left() { @last_slow_step = @step }
    return
  }

  expect_true_tick(@players, @players[id], number)
  if not @may_split { expect_no_split(@players, @players[id].released[number]) }
  if @sends_welcomes { @send_welcomes(id, number) }
}

fn Game.send(edit self, id: PlayerId, take packets: List<Outgoing>) {
  from = @players[id].member
  @expect_within_limits(from, packets)
  now = @now()
  for packet in take packets {
    @net.send(id, from, packet, now, edit @rng)
    @just_sent.push(Sent { from, to: packet.to, bytes: packet.bytes })
  }
}

fn Game.expect_within_limits(self, from: Member, packets: [Outgoing]) {
  for packet in packets { expect packets.count(each => each.to == packet.to) <= 25 }

  // Only a packet with a single input, and its header, may go over the chosen size.
  header = @max_header else return
  largest_input = @loads.map(load => load.input_size).max() else 0
  size_limit = max(@load_of(from).packet_size, largest_input + header)
  for packet in packets { expect packet.bytes.size <= size_limit }
}
