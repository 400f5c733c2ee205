import random
import ./sim/game { Game }
import ./sim/load { Load, any_load, idle }
import ./sim/network { tick_length, ticks }

// Member 2 crashes, and its last packets reach only member 0.
fn expect_only_2_is_dropped(loads: [Load]) {
  var game = Game.with_loads(loads, latency: 3, delay: 6)
  game.patience = 2s
  game.run_to(95)
  game.net.cuts.add((2, 1))
  game.run_to(100)
  game.players[2].state = :down
  game.run_to(3000)
  expect game.players[0].dropped() == [[2]] and game.is_at_full_speed_from(1000)
}

test "busy members drop only the one that crashed" {
  expect_only_2_is_dropped(List.filled(3, Load { input_size: 300 }))
}

test "a very small packet size doesn't get a healthy member dropped" {
  light = Load { input_size: 8 }
  expect_only_2_is_dropped([Load { ..light, packet_size: 16 }, light, light])
}

test "a member with a backlog of its own still passes on a crashed member's inputs" {
  light = Load { input_size: 8, inputs: 20 }
  heavy = Load { input_size: 1500, inputs: 8, packet_size: each(1200, 16) }
  var game = Game.with_loads([heavy, light, light], latency: 3, delay: 6)
  game.run_to(10)
  game.net.cuts.add((2, 1))
  game.run_to(20)
  game.players[2].state = :down
  game.run_to(400)
  expect game.players[1].session.next_tick() == game.players[0].session.next_tick()
}

test "a member that's far behind isn't dropped while it catches up" {
  var game = Game.with_loads(List.filled(3, Load { input_size: 1000 }), latency: 2, delay: 200)
  game.patience = 40 * tick_length
  game.net.cuts.add((2, 1))
  game.run_to(700)
  game.players[2].state = :down
  game.run_to(1500)
  expect game.players[0].dropped() == [[2]] and game.players[1].session.members() == [0, 1]
}

test "whatever the load, those who outlive a crash keep each other" (seed: Int) {
  set_time_limit(120s)
  var rng = random.new(seed)
  count = rng.between(3, 4)
  latency = rng.between(1, 4)
  delay = rng.between(1, if rng.chance(0.3) { 255 } else { 12 })
  var game = Game.with_loads(List.filled_by(count, _ => any_load(edit rng)), latency, delay)
  game.patience = tick_length * 2 * latency * rng.between(10, 20)
  game.net.reverses = rng.chance(0.5)

  // A second crash may come during the vote on the first. Each is heard by some for longer.
  var survivors = List.filled_by(count, i => i)
  for _ in 0..rng.between(1, count - 2) {
    victim = survivors.remove(rng.below(survivors.size))
    game.run(rng.below(60))
    for member in rng.sample(survivors, rng.below(survivors.size)) {
      game.net.cuts.add((victim, member))
    }

    game.run(rng.below(10 + 2 * delay))
    game.players[victim].state = :down
  }

  while survivors.any(member => game.players[member].session.members() != survivors) {
    expect game.step < 3000
    game.run_step()
  }
}

// Only 2 gives inputs, and 1 has to get them from 0. Then 0 invites 3 and leaves, and as it
// releases that tick, 2 crashes.
fn expect_newcomer_waits(edit game: Game, input_size: Size, patience: Duration, leaves_at: Int) {
  game.patience = patience
  game.loads = [idle, idle, Load { input_size }]
  game.net.cuts.add((2, 1))
  game.run_to(leaves_at)
  game.players[0].invite(3)
  game.players[0].leave()
  game.run_to_join(0, newcomer: 3)
  game.players[2].state = :down
  game.run(1500)
  game.expect_together([1, 3])
  for me in [1, 3] { expect game.players[me].dropped() == [[2]] }
}

test "a newcomer waits for a member whose catching up only a host that has left can see" {
  var game = Game.new(3, delay: 200)
  expect_newcomer_waits(edit game, input_size: 500, patience: 4s, leaves_at: 1000)
}

test "it waits whatever the delay and the load, if only a host that has left can see" (seed: Int) {
  set_time_limit(120s)
  var rng = random.new(seed)
  delay = rng.between(1, 120)
  var game = Game.new(3, delay)
  patience = max((10 + 4) * 2 * game.net.weather.latency, ticks(delay + 1))
  expect_newcomer_waits(edit game, rng.below(1000), patience, rng.between(delay, 6 * delay))
}
