// How soon and how far the delay moves, on drawn links.
import random
import ./sim/game { Game }
import ./sim/history { delay_changes, expect_delays, largest_fall }
import ./sim/load { idle }
import ./sim/network { ticks }
import ./sim/player { State }

// In steps of 16 ms.
const two_seconds = 125
const five_seconds = 313
const ten_seconds = 625

// The links between three members, as the steps that each direction takes.
fn draw_links(edit game: Game, edit rng: random.Rng, slowest: Int) {
  for (a, b) in [(0, 1), (0, 2), (1, 2)] {
    game.net.set_latency(a, b, ticks(rng.between(1, slowest)))
  }

  a = rng.below(3)
  b = (a + 1) % 3
  skew = if rng.chance(0.5) { 0 } else { rng.below(slowest) }
  game.net.slow_links[(a, b)] = ticks(slowest + skew)
  game.net.slow_links[(b, a)] = ticks(slowest - skew)
}

test "the delay rises in time, stays put, and falls in time" (seed: Int) {
  set_time_limit(120s)
  var rng = random.new(seed)
  fast = rng.between(1, 8)
  slow = fast + rng.between(3, 24)
  var game = Game.new(3, delay: fast + 1)
  game.set_load(idle)
  game.players[0].set_delay_range(1, 255)
  draw_links(edit game, edit rng, fast)
  fast_links = copy game.net.slow_links
  game.run_to(rng.between(100, 150))

  risen = game.step + two_seconds + 3 * 2 * slow
  draw_links(edit game, edit rng, slow)
  game.run_to(risen + 150)
  eased = game.step
  game.net.slow_links = fast_links
  game.run_to(eased + five_seconds)
  expect_delays(game, slow, slow + 2, from: risen)
  expect delay_changes(game, 0, from: eased).is_empty()

  var deadline = eased + ten_seconds
  while game.players[0].session.delay() > fast + 2 {
    expect game.step < deadline
    delay = game.players[0].session.delay()
    game.run_step()
    if game.players[0].session.delay() < delay { deadline = game.step + 31 }
  }

  expect largest_fall(game) == 1
}

test "the wait before a fall is as long however long the delay, and whoever eased the need" {
  var game = Game.new(3, delay: 101)
  game.players[0].set_delay_range(1, 255)
  game.net.set_latency(1, 2, ticks(100))
  game.patience = 20s
  game.run_to(1000)
  var eased = 1000
  if each(false, true) {
    game.net.slow_links.clear()
  } else {
    game.players[2].leave()
    while game.players[0].session.members().has(2) { game.run_step() }
    eased = game.step
  }

  game.run_to(eased + ten_seconds)
  expect delay_changes(game, 0, from: 0).first() is some((step, -1))
    and step >= eased + five_seconds
}

test "hiccups that keep coming neither raise the delay nor stop it from falling" {
  var game = Game.new(3, delay: 10)
  game.players[0].set_delay_range(1, 30)
  (loss, state) = each((1.0, State.running), (0.0, State.away), (0.0, State.down))
  for step in 0..1500 {
    is_hiccup = step % 100 >= 85
    game.net.weather.loss = if is_hiccup { loss } else { 0.0 }
    game.players[2].state = if is_hiccup { state } else { :running }
    game.run_step()
  }

  expect delay_changes(game, 0, from: 0).all(change => change.1 < 0)
  expect_delays(game, 3, 5, from: 1200)
}

test "a link that breaks, even just one way, stops a fall until it's mended" {
  var game = Game.new(3, delay: 20)
  game.players[0].set_delay_range(1, 30)
  while game.players[0].session.delay() > 15 { game.run_step() }
  game.net.cuts.add((0, 1))
  if each(false, true) { game.net.cuts.add((1, 0)) }
  broken = game.step
  game.run_to(broken + 1000)

  // The news takes a delay to get round.
  expect delay_changes(game, 2, from: broken + 50).is_empty()
  expect_delays(game, 13, 15, from: broken + 10)
  game.net.cuts.clear()
  game.run_to(broken + 1400)
  expect_delays(game, 3, 5, from: broken + 1300)
}
