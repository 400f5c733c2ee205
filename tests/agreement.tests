// Whole matches agree with the model, whatever happens in them.
import ./sim/chance { anyone, invite_anyone, play_step }
import ./sim/game { Game }
import ./sim/model { expect_recovery }
import ./sim/network { Weather, calm, stormy, ticks }

type Count = Int where 1 <= it <= 5

test "everyone releases the same ticks, whatever the network does" (seed: Int, count: Count) {
  var game = Game.lifelike(seed, count, stormy)
  for _ in 0..150 { play_step(edit game) }
  expect_recovery(edit game)
}

test "everyone agrees while members come and go" (seed: Int, count: Count) {
  var game = Game.lifelike(seed, count, stormy)
  for _ in 0..150 {
    if game.rng.chance(0.03) { game.players[anyone(edit game)].leave() }
    if game.rng.chance(0.06) { invite_anyone(edit game, anyone(edit game)) }
    play_step(edit game)
  }

  expect_recovery(edit game)
}

test "everyone agrees while members keep leaving and coming straight back" (seed: Int) {
  var game = Game.lifelike(seed, 3, stormy)
  while game.players.size < 9 {
    expect game.step < 2000
    id = anyone(edit game)
    if id != 0 { game.players[id].leave() }
    game.players[anyone(edit game)].invite(game.rng.between(1, 2))
    play_step(edit game)
  }

  expect_recovery(edit game)
}

// Long quiet spells let the delay rise and fall by itself, and requests come in bunches, to clash.
test "everyone agrees on the range and the delay, as links change and members come and go" (
  seed: Int,
) {
  set_time_limit(120s)
  var game = Game.lifelike(seed, 2, stormy, delay: 12)
  game.players[0].set_delay_range(1, 30)
  for _ in 0..700 {
    if game.rng.chance(0.004) {
      game.net.weather = if game.rng.chance(0.4) { stormy } else { calm }
      game.net.weather.latency = ticks(game.rng.below(8))
    }

    for _ in 0..if game.rng.chance(0.004) { game.rng.between(1, 4) } else { 0 } {
      least = game.rng.between(1, 8)
      if game.rng.chance(0.2) {
        game.players[anyone(edit game)].set_delay(least)
      } else {
        game.players[anyone(edit game)].set_delay_range(least, least + 10 * game.rng.below(3))
      }
    }

    if game.rng.chance(0.002) { game.players[anyone(edit game)].leave() }
    if game.rng.chance(0.003) { invite_anyone(edit game, anyone(edit game)) }
    play_step(edit game, delay_chance: 0.0)
  }

  expect_recovery(edit game)
}

test "nobody waits when the delay covers the latency" {
  var game = Game.lifelike(0, 3, Weather { ..calm, latency: ticks(4) }, delay: 4)
  game.run(104)
  expect game.players.all(player => player.released.size == 100)
}
