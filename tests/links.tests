// Crashes in matches whose members can't all hear each other, and so rely on what others pass on.
import random
import ./sim/game { Game }
import ./sim/model { expect_rules }
import ./sim/network { Weather, calm, ticks }
import ./sim/player { PlayerId }

fn expect_members(game: Game, members: [PlayerId]) {
  for id in members { expect game.players[id].session.members() == members }
}

test "a crash doesn't split a match in which nobody can reach everyone" {
  var game = Game.lifelike(0, 5, calm)
  game.patience = ticks(50)
  game.net.separate([0], [1])
  game.net.separate([2], [3])
  game.run(100)
  game.players[4].state = :down
  game.run(300)
  expect_members(game, [0, 1, 2, 3])
}

test "a second crash doesn't part two members that reach each other through a third" {
  var game = Game.lifelike(0, 5, calm)
  game.net.separate([0], [1])
  game.run(100)
  for victim in [4, 3] {
    game.players[victim].state = :down
    game.run(50)
  }

  // Member 3's inputs for the tick are there, so it's only named when it doesn't answer the vote.
  for _ in 0..2 {
    game.give_up(0)
    game.run(50)
  }

  expect_members(game, [0, 1, 2])
}

test "a member that's catching up isn't dropped by one at the far end of a chain" {
  var game = Game.lifelike(0, 5, calm, delay: 200)
  game.patience = ticks(50)
  game.run(10)
  game.players[0].state = :away
  game.run(150)
  game.players[0].state = :running

  for (a, b) in [(0, 2), (0, 3), (1, 3)] { game.net.separate([a], [b]) }
  game.players[4].state = :down
  game.run(600)
  expect_members(game, [0, 1, 2, 3])
}

test "whichever links are broken, survivors that are connected keep each other" (seed: Int) {
  set_time_limit(120s)
  var rng = random.new(seed)
  count = rng.between(4, 7)
  weather = Weather { ..calm, loss: 0.2 * rng.float(), jitter: rng.below(2) }
  var game = Game.lifelike(seed, count, weather, delay: rng.between(1, 8))
  game.patience = ticks((10 + count) * weather.round_trip())
  expect_survivors_keep_each_other(edit game, edit rng)
}

test "they do so on links that were once much faster too" (seed: Int) {
  set_time_limit(120s)
  var rng = random.new(seed)
  count = rng.between(4, 6)
  var game = Game.lifelike(seed, count, calm, delay: rng.between(1, 8))
  game.run(5)
  game.net.weather = Weather { ..calm, loss: 0.2 * rng.float(), latency: ticks(rng.between(3, 5)) }
  game.patience = ticks((10 + count) * game.net.weather.round_trip())
  expect_survivors_keep_each_other(edit game, edit rng)
}

fn expect_survivors_keep_each_other(edit game: Game, edit rng: random.Rng) {
  count = game.setup.members.size
  game.net.break_any_links(count, edit rng)
  for victim in reverse rng.between(3, count - 1)..count {
    game.run(rng.below(60))
    game.players[victim].will_crash = true
    game.players[victim].state = :down
  }

  survivors = game.setup.members.filter(member => not game.players[member].has_stopped())
  while survivors.any(id => game.players[id].session.members().size > survivors.size) {
    expect game.step < 2000
    game.run_step()
  }

  expect_members(game, survivors)
  expect_rules(game)
}
