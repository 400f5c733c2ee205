import random
import ./helpers { sessions }
import ./sim/game { Game }
import ./sim/load { Load }
import ./sim/network { Weather, calm, tick_length, ticks }
import ./sim/player { Pacing }

// Member 0 gets a head start, which the long delay would let it keep.
fn with_head_start(lead: Size) -> Game {
  var game = Game.lifelike(0, 3, Weather { ..calm, latency: ticks(5) }, delay: 30)
  game.run(20)
  for _ in 0..lead { game.run_player(0) }
  game.run(20)
  game
}

// What a member is told just after its last `advance`.
fn pause_of(game: Game, member: Int) -> Duration {
  game.players[member].session.pause(game.clock_of(member) - tick_length)
}

test "nobody pauses before anything is heard" {
  expect sessions(2)[0].pause(1s) == 0s
  expect sessions(2)[0].round_trip(1) is none
}

test "only the member that's ahead is told to pause, for all but one tick of its lead" {
  lead = each(0, 1, 2, 8)
  game = with_head_start(lead)
  expect pause_of(game, 0) == tick_length * max(lead - 1, 0)
  expect pause_of(game, 1) == 0s and pause_of(game, 2) == 0s
}

test "pausing uses up the lead, and doesn't overshoot" {
  var game = with_head_start(8)
  game.pacing = :keeps_sending
  game.run(100)
  expect game.players.map(player => player.paused_steps) == [7, 0, 0]
}

test "a long lead is used up a round trip at a time" {
  var game = with_head_start(24)
  expect pause_of(game, 0) == ticks(10)
  game.pacing = each(Pacing.keeps_sending, :sleeps)
  game.run(100)
  expect game.players.map(player => player.paused_steps) == [23, 0, 0]
}

test "pauses bring members with any leads to within a tick of the slowest" (seed: Int) {
  var rng = random.new(seed)
  var game =
    Game.lifelike(seed, 4, Weather { ..calm, latency: ticks(rng.between(1, 6)) }, delay: 30)
  game.run(20)
  for id in 1..4 {
    for _ in 0..rng.below(20) { game.run_player(id) }
  }

  game.run(20)
  game.pacing = if rng.chance(0.5) { :keeps_sending } else { :sleeps }
  slowest = game.players[0].released.size + 100
  game.run(100)
  expect game.players[0].released.size == slowest
  expect game.players.all(player => slowest <= player.released.size <= slowest + 1)
}

test "a peer that has long been silent doesn't stop a member from pausing for another" {
  var game = Game.lifelike(0, 3, calm, delay: 100)
  game.run(20)
  game.net.cuts.add((1, 0))
  game.run(5)
  game.step += 50
  for _ in 0..8 { game.run_player(0) }
  game.run(20)
  expect pause_of(game, 0) == ticks(2)
}

test "the inputs that gather in a pause don't keep a match slow" {
  loads = [Load { input_size: 1000, inputs: 2 }, Load { input_size: 8 }]
  var game =
    Game.lifelike_with_loads(0, loads, Weather { ..calm, latency: ticks(2) }, delay: each(7, 40))
  game.pacing = each(Pacing.keeps_sending, :sleeps)
  outage = each(10, 25, 60)
  for step in 0..400 {
    if step == 20 { game.net.cuts.add((0, 1)) }
    if step == 20 + outage { game.net.cuts.clear() }
    game.run_step()
  }

  expect game.last_slow_step < 300
}

test "a pause comes to an end even if the peers fall silent" {
  game = with_head_start(8)
  expect game.players[0].session.pause(game.clock_of(0) + ticks(6)) == 0s
}

test "loss and jitter don't slow down members that keep time" (seed: Int) {
  var game = Game.lifelike(seed, 3, Weather { ..calm, latency: ticks(5) }, delay: 30)
  game.run(20)
  game.net.weather = Weather { ..calm, loss: 0.2, latency: ticks(5), jitter: 3 }
  game.pacing = :keeps_sending
  game.run(200)
  expect game.players.map(player => player.paused_steps) == [0, 0, 0]
}

fn expect_pauses_to_end(edit game: Game) {
  game.run(400)
  earlier = game.players.map(player => player.released.size)
  game.run(100)
  expect game.players.map(player => player.released.size) == earlier.map(count => count + 100)
}

test "a link that's slower one way doesn't keep three members pausing in turn" {
  var game = Game.lifelike(0, 3, calm, delay: 30)
  game.pacing = each(Pacing.keeps_sending, :sleeps)
  game.net.slow_links[(0, 1)] = ticks(16)
  expect_pauses_to_end(edit game)
}

test "pauses come to an end, whatever each link's latency is each way" (seed: Int) {
  set_time_limit(120s)
  var rng = random.new(seed)
  count = rng.between(2, 5)
  var game = Game.lifelike(seed, count, calm, delay: 60)
  game.pacing = if rng.chance(0.5) { :keeps_sending } else { :sleeps }
  for from in 0..count {
    for to in 0..count {
      if rng.chance(0.5) { game.net.slow_links[(from, to)] = ticks(rng.between(1, 20)) }
    }
  }

  game.run(40)
  for _ in 0..rng.below(20) { game.run_player(0) }
  expect_pauses_to_end(edit game)
}

test "a round trip is measured although the clocks differ" {
  session = with_head_start(0).players[0].session
  expect session.round_trip(1) == ticks(10)
  expect session.round_trip(0) is none and session.round_trip(9) is none
}

test "nobody pauses for a member that has left" {
  var game = Game.lifelike(0, 2, calm)
  game.run(5)
  game.players[1].leave()
  game.run(20)
  expect game.players[1].has_stopped() and pause_of(game, 0) == 0s
}
