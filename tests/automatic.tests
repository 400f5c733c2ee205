// How the delay follows the links.
import lockstep { DelayRange }
import random
import ./sim/game { Game }
import ./sim/history {
  expect_delays, expect_no_drops, fewest_ticks, largest_fall, most_delay_changes,
}
import ./sim/load { Load }
import ./sim/network { Weather, ticks }
import ./sim/player { State }

// Packets that are sent in steps 1,000 to 2,999 take 10 steps.
fn run_slow_spell(edit game: Game, until: Int) {
  while game.step < until {
    game.net.weather.latency = ticks(if 1000 <= game.step < 3000 { 10 } else { 3 })
    game.run_step()
  }
}

test "the delay rises with the latency, and falls again a tick at a time" {
  var game = Game.with_range(4)
  input_size = each(8, 200)
  game.set_load(Load { input_size })
  run_slow_spell(edit game, until: 5000)
  expect_delays(game, 3, 5, from: 900, until: 1000)
  expect_delays(game, 10, 12, from: 1200, until: 3300)
  expect_delays(game, 3, 5, from: 4000)
  expect largest_fall(game) == 1
  expect fewest_ticks(game, from: 1250) == 3750
}

test "without a range, the delay stays and the match slows down" {
  var game = Game.new(4)
  run_slow_spell(edit game, until: 3000)
  expect_delays(game, 6, 6, from: 0)
  for player in game.players {
    expect player.history.count(each => each.step >= 1000) == 1200
  }
}

test "the slowest link decides, until one of its members leaves or crashes" {
  var game = Game.with_range(4)
  game.net.set_latency(2, 3, ticks(12))
  game.run_to(3000)
  expect_delays(game, 12, 14, from: 300)
  expect most_delay_changes(game, from: 300) <= 2
  crashes = each(false, true)
  if crashes { game.players[3].state = :down } else { game.players[3].leave() }
  game.run_to(5000)
  expect_delays(game, 3, 5, from: 4200)
  for player in game.players[..3] {
    expect player.dropped() == if crashes { [[3]] } else { [] }
  }
}

test "an outage, a freeze and a slow machine aren't taken for latency" {
  var game = Game.with_range(4)
  for step in 0..4500 {
    game.net.weather.loss = if 1000 <= step < 1060 { 1.0 } else { 0.0 }
    is_away = 2000 <= step < 2060 or (3000 <= step < 4000 and step % 5 == 0)
    game.players[3].state = if is_away { :away } else { :running }
    game.run_step()
  }

  expect_delays(game, 3, 5, from: 900)
  expect_no_drops(game)
}

fn run_uneven(take game: Game, seed: Int) -> Game {
  game.net.weather = Weather { ..game.net.weather, jitter: 6, loss: 0.05 }
  game.rng = random.new(seed)
  game.run_to(5000)
  game
}

test "jitter and scattered loss count, so that such links seldom stall" {
  game = run_uneven(Game.with_range(4), seed: each(0..8))
  expect fewest_ticks(game, from: 1000) >= 3920
  expect_delays(game, 2, 12, from: 1000)
  expect most_delay_changes(game, from: 1000) <= 8
}

test "a fixed delay of 6 loses a fifth of its ticks on those links" {
  expect 3100 < fewest_ticks(run_uneven(Game.new(4), seed: 0), from: 1000) < 3300
}

test "the delay stops at the most" {
  var game = Game.with_range(4)
  game.net.set_latency(2, 3, ticks(40))
  game.run_to(1500)
  expect_delays(game, 2, 30, from: 0)
  expect_delays(game, 30, 30, from: 500)
}

test "the delay stays at the least if the links need less" {
  var game = Game.with_range(4, least: 10)
  game.run_to(1500)
  for player in game.players {
    for number, tick in player.released {
      expect tick.delay == if number < 6 { 6 } else { 10 }
    }
  }
}

test "no automatic change follows a fixed delay, even one that's on its way" {
  set_time_limit(120s)
  var game = Game.with_range(4)
  for step in 1000..=1200 {
    run_slow_spell(edit game, until: step)
    var fixed = copy game
    fixed.net.weather.latency = ticks(10)
    fixed_at = fixed.players[1].session.set_delay(8)
    fixed.run_to(if step % 50 == 0 { 2000 } else { step + 150 })
    for player in fixed.players {
      expect player.released.has(fixed_at)
      for number, tick in player.released { expect number < fixed_at or tick.delay == 8 }
      expect player.session.delay_range() is none and player.session.delay_need() is none
    }
  }
}

test "a distant newcomer raises the delay, and the wait for it to load doesn't" {
  var game = Game.with_range(4)
  latency = each(12, 3)
  for member in 0..4 { game.net.set_latency(member, 4, ticks(latency)) }
  game.run_to(1000)
  game.players[0].invite(4)
  game.players[0].leave()
  game.run_to_join(1, newcomer: 4)
  expect game.players[4].session.delay_range() == DelayRange { least: 2, most: 30 }

  // The packets that are sent to it meanwhile may be lost, or may wait.
  game.players[4].state = each(State.down, :away)
  game.run(59)
  game.players[4].state = :running
  game.run_to(2500)
  if latency == 12 {
    expect_delays(game, 12, 14, from: 1400)
  } else {
    expect_delays(game, 3, 5, from: 900)
  }

  expect_no_drops(game)
}

test "while two members can't reach each other, the delay neither rises nor falls" {
  var game = Game.with_range(4)
  game.run_to(50)
  game.net.separate([0], [1])
  game.run_to(2000)
  game.net.cuts.clear()
  game.run_to(3500)
  expect_delays(game, 6, 6, from: 0, until: 2001)
  expect_delays(game, 3, 5, from: 2900)
  expect_no_drops(game)
}

test "a member that's alone needs only the least" {
  var game = Game.with_range(1, least: 1)
  game.run_to(700)
  expect_delays(game, 6, 6, from: 0, until: 320)
  expect_delays(game, 1, 1, from: 600)
}

test "asking for the same range on every tick doesn't hold the delay still" {
  var game = Game.new(2)
  game.net.weather.latency = ticks(10)
  for _ in 0..300 {
    game.players[0].set_delay_range(2, 30)
    game.run_step()
  }

  expect_delays(game, 10, 12, from: 200)
}
