// Matches on uplinks that can't carry all that a session might send.
import random
import ./sim/game { Game }
import ./sim/history { expect_full_speed, expect_no_drops, longest_wait, ticks_in }
import ./sim/load { Load }
import ./sim/network { Uplink, Weather }

fn on_a_megabit(count: Size, input_size: Size) -> Game {
  var game = Game.timed(count, delay: 6)
  game.net.weather.latency = 40ms
  game.net.uplink = Uplink { bits_per_second: 1_000_000 }
  game.set_load(Load { input_size })
  game
}

test "a match on narrow uplinks is as it was after a second's outage" {
  set_time_limit(120s)
  var game = each(on_a_megabit(2, input_size: 64), on_a_megabit(4, input_size: 16))
  game.run_until(5s)
  settled = game.step
  game.run_until(10s)
  usual_wait = longest_wait(game, from: settled)
  game.lose_all_for(1s)
  game.run_until(30s)
  recovered = game.step
  expect_full_speed(edit game, from: 30s, span: 30s)
  expect longest_wait(game, from: recovered) == usual_wait
  expect_no_drops(game)
}

test "a match on narrow uplinks gets back to full speed with a range too" {
  set_time_limit(120s)
  var game = each(on_a_megabit(2, input_size: 64), on_a_megabit(4, input_size: 16))
  game.players[0].set_delay_range(2, 60)
  game.run_until(10s)
  game.lose_all_for(1s)
  expect_full_speed(edit game, from: 30s, span: 30s)
  expect_no_drops(game)
}

// README.md's advice, for one input on each tick of 16 ms.
fn bits_per_second_needed(count: Size, input_size: Size, latency: Duration) -> Int {
  round_trip = max((2 * latency.ms()).ceil_div(16) + 2, 6)
  inputs = round_trip * (input_size + 8)
  ordinary = (count - 1) * (inputs + inputs.ceil_div(1040) * (120 + 28))
  2 * ordinary * 8 * 1000 / 16
}

// Its uplinks have just the bandwidth that it needs.
fn any_narrow_match(edit rng: random.Rng) -> Game {
  count = rng.between(2, 4)
  input_size = rng.below([20, 100, 300][rng.below(3)])
  latency = 1ms * rng.between(1, 120)
  spare_delay = rng.below(if rng.chance(0.2) { 30 } else { 4 })
  var game = Game.timed(count, delay: latency.ms().ceil_div(16) + 2 + spare_delay)
  game.net.weather.latency = latency
  game.net.uplink = Uplink {
    bits_per_second: bits_per_second_needed(count, input_size, latency),
    queue: [64ms, 100ms, 250ms, 500ms, 1s][rng.below(5)],
  }

  game.set_load(Load { input_size })
  if rng.chance(0.3) { game.players[0].set_delay_range(2, 60) }
  game
}

fn expect_full_speed_within(edit game: Game, limit: Duration) {
  deadline = game.now() + limit
  while ticks_in(edit game, 2s) < 125 { expect game.now() <= deadline }
  expect_no_drops(game)
}

test "any match with the bandwidth that it needs starts, and recovers from trouble" (seed: Int) {
  set_time_limit(120s)
  var rng = random.new(seed)
  var game = any_narrow_match(edit rng)
  uplink = game.net.uplink else panic("it's narrow")
  trouble = 1ms * rng.between(100, 2500)
  game.patience = trouble + 2s + 2 * uplink.queue
  expect_full_speed_within(edit game, 4s)
  match rng.below(4) {
    0 => game.net.weather.loss = 1.0
    1 => game.net.cuts.extend([(1, 0), (2, 0), (3, 0)])
    2 => game.players[0].machine.next_wake += trouble
    else => game.net.uplink = Uplink { ..uplink, bits_per_second: uplink.bits_per_second / 8 }
  }

  game.run_for(trouble)
  game.net.weather.loss = 0.0
  game.net.cuts.clear()
  game.net.uplink = uplink
  expect_full_speed_within(edit game, 30s)
}

test "a backlog doesn't keep filling a deep queue on a short link" {
  set_time_limit(120s)
  (count, latency, delay, input_size, outage) =
    each((6, 27ms, 5, 93, 1395ms), (4, 12ms, 3, 253, 9402ms))
  var game = Game.timed(count, delay)
  bits_per_second = bits_per_second_needed(count, input_size, latency)
  game.net.weather.latency = latency
  game.net.uplink = Uplink { bits_per_second, queue: 1s }
  game.patience = 60s
  game.set_load(Load { input_size })
  game.run_until(7s)
  game.lose_all_for(outage)
  expect_full_speed_within(edit game, 20s)
}

// It looks just like a full queue, but repeating less would only make each loss cost more.
test "a lossy link that has got slower is soon as good as one that always was" {
  set_time_limit(120s)
  loss = each(0.05, 0.25)
  counts = [20ms, 160ms].map(first_latency => {
    var game = Game.timed(2, delay: 12)
    game.net.weather.latency = first_latency
    game.run_until(1s)
    game.net.weather = Weather { latency: 160ms, loss }
    game.run_until(6s)
    ticks_in(edit game, 30s)
  })

  expect counts[0] * 100 >= counts[1] * 99
}
