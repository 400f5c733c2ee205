// How much input a match can carry at full speed, and how it gets back to that after trouble.
import random
import ./sim/chance { any_pacing, any_weather, anyone, run_with_changes }
import ./sim/game { Game }
import ./sim/load { Load, any_load, any_loads, inputs_per_round_trip }
import ./sim/model { expect_rules }
import ./sim/network { Weather, calm, tick_length, ticks }

fn two_members(input_size: Size, latency: Int, delay: Int) -> Game {
  Game.with_loads(List.filled(2, Load { input_size }), latency, delay)
}

// They're on the same tick too, so each gets the other's inputs after just the delay.
fn expect_level_at_full_speed(edit game: Game, from: Int) {
  game.run_to(3000)
  expect game.is_at_full_speed_from(from)
  expect game.players[0].session.next_tick() == game.players[1].session.next_tick()
}

test "a match gets back to full speed after half a second of lost packets" {
  var game = each(two_members(64, latency: 6, delay: 10), two_members(128, latency: 3, delay: 6))
  game.run_to(600)
  game.lose_all_for(ticks(30))
  expect_level_at_full_speed(edit game, from: 900)
}

test "a match on a slow link gets back to full speed after two seconds of lost packets" {
  var game = two_members(32, latency: 10, delay: 14)
  game.run_to(600)
  game.lose_all_for(ticks(120))
  expect_level_at_full_speed(edit game, from: 1000)
}

test "a match gets back to full speed after ten seconds of lost packets" {
  var game = two_members(64, latency: 3, delay: 6)
  game.run_to(600)
  game.lose_all_for(ticks(600))
  expect_level_at_full_speed(edit game, from: 1700)
}

test "a match runs at full speed although a round trip's inputs don't fit in one packet" {
  var game = two_members(128, latency: 6, delay: 10)
  expect_level_at_full_speed(edit game, from: 300)
}

test "a light match on a good link sends one small packet at a time" {
  var game = two_members(8, latency: 3, delay: 6)
  expect_level_at_full_speed(edit game, from: 20)
  expect game.net.packets_sent == 6000 and game.net.bytes_sent <= 1_100_000
}

// The totals are from before packets could ask how far a member has got, or tell of a drop.
test "a light match on good links doesn't pay for what only other matches have to say" {
  (inputs, latency, earlier_total) = each((1, 3, 2_173_908), (0, 1, 1_262_916))
  var game = Game.with_loads(List.filled(4, Load { input_size: 8, inputs }), latency, delay: 6)
  game.run_to(1000)
  expect game.net.packets_sent == 12_000 and game.net.bytes_sent <= earlier_total * 102 / 100
}

test "a large light match sends one packet at a time, even as it waits for its first tick" {
  var game = Game.with_loads(List.filled(48, Load { input_size: 8 }), latency: 2, delay: 10)
  game.run_to(8)
  expect game.players[0].released.size == 6
  expect game.net.packets_sent == 8 * 48 * 47
}

test "a match right at the limit runs at full speed, and gets back to it" {
  (input_size, packet_size) =
    each((8, 1200), (512, 1200), (1000, 1200), (1120, 1200), (3000, 1200), (8, 200), (8, 0))
  latency = each(1, 4)
  inputs = inputs_per_round_trip(input_size, packet_size) / (2 * latency)
  var game = Game.with_loads(
    List.filled(2, Load { input_size, inputs, packet_size }),
    latency,
    delay: latency,
  )
  game.run_to(80)
  expect game.is_at_full_speed_from(40)
  game.lose_all_for(ticks(40))
  game.run_to(250)
  expect game.is_at_full_speed_from(200)
}

// Each would wait for the other's backlog, and gather as large a one of its own meanwhile.
test "members don't go on stalling in turn after an outage each way" {
  (input_size, packet_size) = each((600, 1200), (1000, 1200), (18, 93))
  var game =
    Game.with_loads(List.filled(2, Load { input_size, inputs: 4, packet_size }), 1, delay: 1)
  game.run_to(10)
  for cut in [(0, 1), (1, 0)] {
    game.net.cuts.add(cut)
    game.run(each(1..10))
    game.net.cuts.clear()
  }

  game.run_to(100)
  expect game.is_at_full_speed_from(80)
}

test "the inputs in README.md's table run at full speed" {
  (round_trip, input_size) = each((8, 5000), (16, 512), (32, 252), (64, 122))
  var game = two_members(input_size, latency: round_trip / 2, delay: round_trip / 2)
  game.run_to(400)
  expect game.is_at_full_speed_from(2 * round_trip)
}

// Everyone gives as many inputs in each step as the pattern says, over and over.
fn run_pattern(edit game: Game, pattern: [Size], until: Int) {
  while game.step < until {
    for edit load in game.loads { load.inputs = pattern[game.step % pattern.size] }
    game.run_step()
  }
}

test "large inputs run at full speed with idle ticks between them" {
  var game = two_members(1300, latency: 8, delay: 10)
  run_pattern(edit game, [1, 0], until: 400)
  expect game.is_at_full_speed_from(50)
}

test "the limit on input holds however a round trip's inputs are spread over its ticks" (
  seed: Int,
) {
  set_time_limit(120s)
  var rng = random.new(seed)
  packet_size = if rng.chance(0.5) { 1200 } else { rng.between(160, 1500) }
  input_size = if rng.chance(0.5) { packet_size - rng.below(160) } else { rng.between(100, 2000) }
  latency = rng.between(1, 16)
  var pattern = List<Size>.filled(2 * latency, 0)
  for _ in 0..inputs_per_round_trip(input_size, packet_size) {
    pattern[rng.below(pattern.size)] += 1
  }

  var game =
    Game.with_loads(List.filled(2, Load { input_size, packet_size }), latency, delay: latency)
  run_pattern(edit game, pattern, until: 16 * latency)
  expect game.is_at_full_speed_from(10 * latency)

  outage = rng.between(1, 40)
  game.net.cuts.add((0, 1))
  run_pattern(edit game, pattern, until: game.step + outage)
  game.net.cuts.clear()
  deadline = game.step + 2 * outage + 20 * latency
  run_pattern(edit game, pattern, until: deadline + 4 * latency)
  expect game.is_at_full_speed_from(deadline)
}

test "the limit on input holds on a link that was once much faster" (seed: Int) {
  set_time_limit(120s)
  var rng = random.new(seed)
  (latency, input_size) = [(4, 1032), (8, 512), (16, 252)][rng.below(3)]
  var game = two_members(input_size, latency: 1, delay: latency)
  game.run_to(10)
  game.net.weather.latency = ticks(latency)
  game.run(rng.below(100))
  outage = rng.between(1, 100)
  game.lose_all_for(ticks(outage))
  deadline = game.step + 2 * outage + 20 * latency
  game.run_to(deadline + 4 * latency)
  expect game.is_at_full_speed_from(deadline)
}

test "a match that's far beyond the limit goes on slowly, and speeds up once it eases off" {
  var game =
    Game.with_loads(List.filled(2, Load { input_size: 1000, inputs: 8 }), latency: 3, delay: 6)
  game.patience = 400ms
  game.run_to(200)
  expect 25 < game.players[0].released.size < 50
  for edit load in game.loads { load.inputs = 1 }
  game.run_to(1000)
  expect game.is_at_full_speed_from(950) and game.players[0].dropped().is_empty()
}

test "an input that fits in a packet of its own never makes a packet too large" {
  (input_size, packet_size) = each((8, 140), (64, 160), (1100, 1200))
  var game = Game.with_loads(List.filled(3, Load { input_size, packet_size }), latency: 3, delay: 6)
  game.run_to(50)
  game.lose_all_for(ticks(50))
  game.run_to(250)
  expect game.net.largest_packet <= packet_size and game.is_at_full_speed_from(200)
}

test "a silent peer is sent no more packets however long it's silent" {
  var game = two_members(1000, latency: 3, delay: 6)
  game.players[1].state = :down
  game.run_to(each(50, 500))
  expect game.players[0].session.outgoing(game.now()).size == 16
}

test "any match that ran at full speed before an outage gets back to it" (seed: Int) {
  set_time_limit(120s)
  var rng = random.new(seed)
  var game = any_game_at_full_speed(edit rng)
  var undisturbed = copy game
  outage = rng.between(1, 100)
  if rng.chance(0.5) {
    game.lose_all_for(ticks(outage))
  } else {
    for to in 1..game.players.size { game.net.cuts.add((0, to)) }
    game.run(outage)
    game.net.cuts.clear()
  }

  deadline = game.step + 2 * outage + 20 * (game.net.weather.latency / tick_length)
  game.run_to(deadline + 50)

  // Headers grow with the tick's number, so a match beyond the limit may slow down by itself.
  undisturbed.run_to(game.step)
  expect game.is_at_full_speed_from(deadline) or not undisturbed.is_at_full_speed_from(200)
}

fn any_game_at_full_speed(edit rng: random.Rng) -> Game {
  loop {
    loads = List.filled_by(rng.between(2, 3), _ => any_load(edit rng))
    latency = rng.between(1, 6)
    var game = Game.with_loads(loads, latency, delay: latency + rng.below(4))
    game.net.reverses = rng.chance(0.5)
    while game.step < 200 and game.last_slow_step < 50 { game.run_step() }
    if game.is_at_full_speed_from(50) { return game }
  }
}

// Everything at once: as much input as README.md allows, bad links, pauses, changes of delay, and
// members that come and go.

test "a busy match gets back to full speed, whatever happened to it" (seed: Int) {
  set_time_limit(120s)
  var rng = random.new(seed)
  weather = any_weather(edit rng, max_loss: 0.6)
  latency = weather.latency / tick_length
  max_delay = if rng.chance(0.3) { 60 } else { 12 }
  loads = any_loads(edit rng, rng.between(2, 3), 2 * latency)
  var game = Game.lifelike_with_loads(seed, loads, weather, delay: rng.between(latency, max_delay))
  game.pacing = any_pacing(edit rng)
  for _ in 0..3 {
    game.net.cuts.clear()
    if rng.chance(0.3) { game.cut_off(game.players[anyone(edit game)].member) }
    run_with_changes(edit game, rng.below(40), latency, max_delay)
  }

  game.net.cuts.clear()
  game.net.weather = Weather { ..calm, latency: weather.latency }
  deadline = 3 * game.step + 20 * latency + 4 * max_delay
  while game.step < deadline + 30 { game.run_step() }
  expect game.last_slow_step < deadline
  expect_rules(game)
}

test "a busy match with a range gets back to full speed, at a delay that suits it" (seed: Int) {
  set_time_limit(120s)
  var rng = random.new(seed)
  weather = any_weather(edit rng, max_loss: 0.6)
  latency = weather.latency / tick_length
  loads = any_loads(edit rng, 2, 2 * latency)
  var game = Game.lifelike_with_loads(seed, loads, weather, delay: rng.between(1, 12))
  game.pacing = any_pacing(edit rng)
  game.players[0].set_delay_range(1, 12)
  game.run(rng.below(120))
  game.cut_off(0)
  game.run(rng.below(40))

  game.net.cuts.clear()
  game.net.weather = Weather { ..calm, latency: weather.latency }
  deadline = 3 * game.step + 20 * latency + 800
  while game.players[0].session.delay() > latency + 2 or game.step <= game.last_slow_step + 100 {
    expect game.step < deadline
    game.run_step()
  }

  expect_rules(game)
}
