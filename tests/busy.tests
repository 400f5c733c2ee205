// Drawn matches with everything at once: as much input as README.md allows, bad links, pauses,
// changes of delay, and members that come and go.
import lockstep { Delay }
import random
import ./sim/chance { anyone, invite_anyone }
import ./sim/game { Game }
import ./sim/load { Load, any_load, inputs_per_round_trip }
import ./sim/model { expect_rules }
import ./sim/network { Weather, calm, tick_length, ticks }
import ./sim/player { Pacing, PlayerId }

// A load for each member, of which some are right at the limit for this round trip.
fn any_loads(edit rng: random.Rng, count: Size, round_trip: Int) -> List<Load> {
  loop {
    var loads = List.filled_by(count, _ => any_load(edit rng))
    smallest = loads.map(load => load.packet_size).min() else panic("there are members")
    for edit load in loads {
      most = inputs_per_round_trip(load.input_size, smallest) / round_trip
      load.inputs = min(most, if rng.chance(0.5) { 10 } else { 1 })
    }

    if loads.all(load => load.inputs > 0) { return loads }
  }
}

fn any_weather(edit rng: random.Rng, max_loss: F64) -> Weather {
  Weather {
    loss: max_loss * rng.float(),
    repeats: 0.1,
    damage: 0.02,
    latency: ticks(rng.between(1, 4)),
    jitter: rng.below(3),
  }
}

fn any_pacing(edit rng: random.Rng) -> Pacing { Pacing.all[rng.below(Pacing.all.size)] }

// Member 0 stays, so that there's always a match.
fn run_with_changes(edit game: Game, steps: Size, min_delay: Delay, max_delay: Delay) {
  for _ in 0..steps {
    id = anyone(edit game)
    if not game.players[id].has_stopped() {
      if game.rng.chance(0.04) {
        game.players[id].set_delay(game.rng.between(min_delay, max_delay))
      }

      if game.rng.chance(0.04) { invite_anyone(edit game, id) }
      if game.rng.chance(0.03) and id != 0 { game.players[id].leave() }
    }

    game.run_step()
  }
}

test "a busy match gets back to full speed, whatever happened to it" (seed: Int) {
  set_time_limit(120s)
  var rng = random.new(seed)
  weather = any_weather(edit rng, max_loss: 0.6)
  latency = weather.latency / tick_length
  max_delay = if rng.chance(0.3) { 60 } else { 12 }
  loads = any_loads(edit rng, rng.between(2, 3), 2 * latency)
  var game = Game.lifelike_with_loads(seed, loads, weather, delay: rng.between(latency, max_delay))
  game.pacing = any_pacing(edit rng)
  for _ in 0..3 {
    game.net.cuts.clear()
    if rng.chance(0.3) { game.cut_off(game.players[anyone(edit game)].member) }
    run_with_changes(edit game, rng.below(40), latency, max_delay)
  }

  game.net.cuts.clear()
  game.net.weather = Weather { ..calm, latency: weather.latency }
  deadline = 3 * game.step + 20 * latency + 4 * max_delay
  while game.step < deadline + 30 { game.run_step() }
  expect game.last_slow_step < deadline
  expect_rules(game)
}

test "a busy match with a range gets back to full speed, at a delay that suits it" (seed: Int) {
  set_time_limit(120s)
  var rng = random.new(seed)
  weather = any_weather(edit rng, max_loss: 0.6)
  latency = weather.latency / tick_length
  loads = any_loads(edit rng, 2, 2 * latency)
  var game = Game.lifelike_with_loads(seed, loads, weather, delay: rng.between(1, 12))
  game.pacing = any_pacing(edit rng)
  game.players[0].set_delay_range(1, 12)
  game.run(rng.below(120))
  game.cut_off(0)
  game.run(rng.below(40))

  game.net.cuts.clear()
  game.net.weather = Weather { ..calm, latency: weather.latency }
  deadline = 3 * game.step + 20 * latency + 800
  while game.players[0].session.delay() > latency + 2 or game.step <= game.last_slow_step + 100 {
    expect game.step < deadline
    game.run_step()
  }

  expect_rules(game)
}

fn survivors(game: Game) -> List<PlayerId> {
  game.ids().filter(id => {
    not game.players[id].will_crash and game.players[id].last_tick is none
  })
}

test "a busy match on bad links drops only those that crashed" (seed: Int) {
  set_time_limit(120s)
  var rng = random.new(seed)
  weather = any_weather(edit rng, max_loss: 0.3)
  round_trip = weather.round_trip()
  max_delay = if rng.chance(0.3) { 80 } else { 12 }
  loads = any_loads(edit rng, rng.between(3, 4), round_trip)
  var game = Game.lifelike_with_loads(seed, loads, weather, delay: rng.between(1, max_delay))
  game.pacing = any_pacing(edit rng)
  game.patience = tick_length * max((10 + loads.size) * round_trip, max_delay + 1)
  for victim in 2..loads.size { game.players[victim].will_crash = true }
  for victim in 2..loads.size {
    run_with_changes(edit game, rng.below(60), 1, max_delay)
    for id in survivors(game) {
      if rng.chance(0.4) { game.net.cuts.add((victim, game.players[id].member)) }
    }

    run_with_changes(edit game, rng.below(10 + 2 * max_delay), 1, max_delay)
    game.players[victim].state = :down
    game.net.cuts.clear()
  }

  expect_survivors_go_on(edit game, 3 * max_delay)
}

// The wait goes by the most, which is what README.md advises.
test "a busy match whose delay is moving within a range drops only those that crashed" (seed: Int) {
  set_time_limit(120s)
  var rng = random.new(seed)
  weather = any_weather(edit rng, max_loss: 0.3)
  round_trip = weather.round_trip()
  most = rng.between(1, 40)
  var game = Game.lifelike_with_loads(seed, any_loads(edit rng, 3, round_trip), weather, delay: 1)
  game.pacing = any_pacing(edit rng)
  game.patience = tick_length * max((10 + 4) * round_trip, most + 1)
  game.players[2].will_crash = true
  game.players[rng.below(3)].set_delay_range(rng.between(1, most), most)
  game.run(rng.between(50, 150))
  if rng.chance(0.5) { game.players[0].invite(3) }
  if rng.chance(0.5) { game.net.cuts.add((2, 1)) }
  game.run(rng.below(10 + 2 * most))
  game.players[2].state = :down
  expect_survivors_go_on(edit game, 3 * most)
}

test "whoever is behind at a crash is waited for, whoever can see it catch up" (seed: Int) {
  set_time_limit(120s)
  var rng = random.new(seed)
  count = rng.between(3, 5)
  victim = count - 1
  round_trip = calm.round_trip()
  delay = rng.between(1, 40)
  var game = Game.lifelike_with_loads(seed, any_loads(edit rng, count, round_trip), calm, delay)
  game.pacing = any_pacing(edit rng)
  game.host = rng.below(victim)
  game.players[victim].will_crash = true
  game.net.cuts.add((victim, rng.below(victim)))
  game.run(rng.below(200))

  // Nobody relies on the last survivor to pass things on, so that's the one that may leave.
  sponsor = victim - 1
  game.players[sponsor].invite(count)
  if rng.chance(0.5) { game.players[sponsor].leave() }
  while not game.players[sponsor].session.members().has(count) { game.run_step() }

  if rng.chance(0.5) { game.net.break_any_links(count, edit rng) }
  game.players[victim].state = :down
  game.patience = ticks((10 + count + 1) * round_trip)
  game.stop_inputs()
  expect_survivors_go_on(edit game, 3 * delay)
}

fn expect_survivors_go_on(edit game: Game, more_ticks: Int) {
  goal = game.players[0].session.next_tick() + more_ticks
  while survivors(game).any(id => game.players[id].session.next_tick() < goal) {
    expect game.step < 3000
    game.run_step()
  }

  // Those rules let a tick drop only a player that was marked to crash.
  expect_rules(game)
}

// Member 2 crashes just as member 0 lets in member 3. Member 1 still lacks a backlog of 2's inputs.
fn join_during_a_crash(host: PlayerId, does_0_leave: Bool = false) -> Game {
  loads = List.filled(3, Load { input_size: 1000, inputs: 4 })
  var game = Game.lifelike_with_loads(0, loads, calm, delay: 12)
  game.patience = ticks(42)
  game.pacing = each(Pacing.all)
  game.host = host
  game.players[2].will_crash = true
  game.net.cuts.add((2, 1))
  game.run(200)
  game.players[0].invite(3)
  if does_0_leave { game.players[0].leave() }
  while not game.players[0].session.members().has(3) { game.run_step() }
  game.players[2].state = :down
  game.run(300)
  game
}

test "a newcomer doesn't drop a member that's still catching up to its join" {
  game = join_during_a_crash(host: 0)
  for id in [0, 1, 3] { expect game.players[id].session.members() == [0, 1, 3] }
}

test "nor does it if the member that welcomed it has left" {
  game = join_during_a_crash(host: 0, does_0_leave: true)
  for id in [1, 3] { expect game.players[id].session.members() == [1, 3] }
}

test "a newcomer isn't dropped while the member that will welcome it is catching up" {
  game = join_during_a_crash(host: 1)
  for id in [0, 1, 3] { expect game.players[id].session.members() == [0, 1, 3] }
}
