// Members that outlive a crash drop only those that crashed. dropping.tests has the vote itself.
import random
import ./sim/chance { any_pacing, any_weather, run_with_changes }
import ./sim/game { Game }
import ./sim/load { Load, any_load, any_loads, idle }
import ./sim/model { expect_rules }
import ./sim/network { Weather, calm, tick_length, ticks }
import ./sim/player { Pacing, PlayerId }

// Member 2 crashes, and its last packets reach only member 0.
fn expect_only_2_is_dropped(loads: [Load]) {
  var game = Game.with_loads(loads, latency: 3, delay: 6)
  game.patience = 2s
  game.run_to(95)
  game.net.cuts.add((2, 1))
  game.run_to(100)
  game.players[2].state = :down
  game.run_to(3000)
  expect game.players[0].dropped() == [[2]] and game.is_at_full_speed_from(1000)
}

test "busy members drop only the one that crashed" {
  expect_only_2_is_dropped(List.filled(3, Load { input_size: 300 }))
}

test "a very small packet size doesn't get a healthy member dropped" {
  light = Load { input_size: 8 }
  expect_only_2_is_dropped([Load { ..light, packet_size: 16 }, light, light])
}

test "a member with a backlog of its own still passes on a crashed member's inputs" {
  light = Load { input_size: 8, inputs: 20 }
  heavy = Load { input_size: 1500, inputs: 8, packet_size: each(1200, 16) }
  var game = Game.with_loads([heavy, light, light], latency: 3, delay: 6)
  game.run_to(10)
  game.net.cuts.add((2, 1))
  game.run_to(20)
  game.players[2].state = :down
  game.run_to(400)
  expect game.players[1].session.next_tick() == game.players[0].session.next_tick()
}

test "a member that's far behind isn't dropped while it catches up" {
  var game = Game.with_loads(List.filled(3, Load { input_size: 1000 }), latency: 2, delay: 200)
  game.patience = 40 * tick_length
  game.net.cuts.add((2, 1))
  game.run_to(700)
  game.players[2].state = :down
  game.run_to(1500)
  expect game.players[0].dropped() == [[2]] and game.players[1].session.members() == [0, 1]
}

test "whatever the load, those who outlive a crash keep each other" (seed: Int) {
  set_time_limit(120s)
  var rng = random.new(seed)
  count = rng.between(3, 4)
  latency = rng.between(1, 4)
  delay = rng.between(1, if rng.chance(0.3) { 255 } else { 12 })
  var game = Game.with_loads(List.filled_by(count, _ => any_load(edit rng)), latency, delay)
  game.patience = tick_length * 2 * latency * rng.between(10, 20)
  game.net.reverses = rng.chance(0.5)

  // A second crash may come during the vote on the first. Each is heard by some for longer.
  var survivors = List.filled_by(count, i => i)
  for _ in 0..rng.between(1, count - 2) {
    victim = survivors.remove(rng.below(survivors.size))
    game.run(rng.below(60))
    for member in rng.sample(survivors, rng.below(survivors.size)) {
      game.net.cuts.add((victim, member))
    }

    game.run(rng.below(10 + 2 * delay))
    game.players[victim].state = :down
  }

  while survivors.any(member => game.players[member].session.members() != survivors) {
    expect game.step < 3000
    game.run_step()
  }
}

// Only 2 gives inputs, and 1 has to get them from 0. Then 0 invites 3 and leaves, and as it
// releases that tick, 2 crashes.
fn expect_newcomer_waits(edit game: Game, input_size: Size, patience: Duration, leaves_at: Int) {
  game.patience = patience
  game.loads = [idle, idle, Load { input_size }]
  game.net.cuts.add((2, 1))
  game.run_to(leaves_at)
  game.players[0].invite(3)
  game.players[0].leave()
  game.run_to_join(0, newcomer: 3)
  game.players[2].state = :down
  game.run(1500)
  game.expect_together([1, 3])
  for me in [1, 3] { expect game.players[me].dropped() == [[2]] }
}

test "a newcomer waits for a member whose catching up only a host that has left can see" {
  var game = Game.new(3, delay: 200)
  expect_newcomer_waits(edit game, input_size: 500, patience: 4s, leaves_at: 1000)
}

test "at any delay and load, a newcomer waits for catching up that only its departed host can see" (
  seed: Int,
) {
  set_time_limit(120s)
  var rng = random.new(seed)
  delay = rng.between(1, 120)
  var game = Game.new(3, delay)
  patience = max((10 + 4) * 2 * game.net.weather.latency, ticks(delay + 1))
  expect_newcomer_waits(edit game, rng.below(1000), patience, rng.between(delay, 6 * delay))
}

// Matches whose members can't all hear each other, and so rely on what others pass on.

fn expect_members(game: Game, members: [PlayerId]) {
  for id in members { expect game.players[id].session.members() == members }
}

test "a crash doesn't split a match in which nobody can reach everyone" {
  var game = Game.lifelike(0, 5, calm)
  game.patience = ticks(50)
  game.net.separate([0], [1])
  game.net.separate([2], [3])
  game.run(100)
  game.players[4].state = :down
  game.run(300)
  expect_members(game, [0, 1, 2, 3])
}

test "a second crash doesn't part two members that reach each other through a third" {
  var game = Game.lifelike(0, 5, calm)
  game.net.separate([0], [1])
  game.run(100)
  for victim in [4, 3] {
    game.players[victim].state = :down
    game.run(50)
  }

  // Member 3's inputs for the tick are there, so it's only named when it doesn't answer the vote.
  for _ in 0..2 {
    game.give_up(0)
    game.run(50)
  }

  expect_members(game, [0, 1, 2])
}

test "a member that's catching up isn't dropped by one at the far end of a chain" {
  var game = Game.lifelike(0, 5, calm, delay: 200)
  game.patience = ticks(50)
  game.run(10)
  game.players[0].state = :away
  game.run(150)
  game.players[0].state = :running

  for (a, b) in [(0, 2), (0, 3), (1, 3)] { game.net.separate([a], [b]) }
  game.players[4].state = :down
  game.run(600)
  expect_members(game, [0, 1, 2, 3])
}

test "whichever links are broken, survivors that are connected keep each other" (seed: Int) {
  set_time_limit(120s)
  var rng = random.new(seed)
  count = rng.between(4, 7)
  weather = Weather { ..calm, loss: 0.2 * rng.float(), jitter: rng.below(2) }
  var game = Game.lifelike(seed, count, weather, delay: rng.between(1, 8))
  game.patience = ticks((10 + count) * weather.round_trip())
  expect_survivors_keep_each_other(edit game, edit rng)
}

test "survivors that are connected keep each other on links that were once much faster" (
  seed: Int,
) {
  set_time_limit(120s)
  var rng = random.new(seed)
  count = rng.between(4, 6)
  var game = Game.lifelike(seed, count, calm, delay: rng.between(1, 8))
  game.run(5)
  game.net.weather = Weather { ..calm, loss: 0.2 * rng.float(), latency: ticks(rng.between(3, 5)) }
  game.patience = ticks((10 + count) * game.net.weather.round_trip())
  expect_survivors_keep_each_other(edit game, edit rng)
}

fn expect_survivors_keep_each_other(edit game: Game, edit rng: random.Rng) {
  count = game.setup.members.size
  game.net.break_any_links(count, edit rng)
  for victim in reverse rng.between(3, count - 1)..count {
    game.run(rng.below(60))
    game.players[victim].will_crash = true
    game.players[victim].state = :down
  }

  survivors = game.setup.members.filter(member => not game.players[member].has_stopped())
  while survivors.any(id => game.players[id].session.members().size > survivors.size) {
    expect game.step < 2000
    game.run_step()
  }

  expect_members(game, survivors)
  expect_rules(game)
}

// Matches with as much input as README.md allows, bad links, pauses and changes.

fn surviving_players(game: Game) -> List<PlayerId> {
  game.ids().filter(id => {
    not game.players[id].will_crash and game.players[id].last_tick is none
  })
}

test "a busy match on bad links drops only those that crashed" (seed: Int) {
  set_time_limit(120s)
  var rng = random.new(seed)
  weather = any_weather(edit rng, max_loss: 0.3)
  round_trip = weather.round_trip()
  max_delay = if rng.chance(0.3) { 80 } else { 12 }
  loads = any_loads(edit rng, rng.between(3, 4), round_trip)
  var game = Game.lifelike_with_loads(seed, loads, weather, delay: rng.between(1, max_delay))
  game.pacing = any_pacing(edit rng)
  game.patience = tick_length * max((10 + loads.size) * round_trip, max_delay + 1)
  for victim in 2..loads.size { game.players[victim].will_crash = true }
  for victim in 2..loads.size {
    run_with_changes(edit game, rng.below(60), 1, max_delay)
    for id in surviving_players(game) {
      if rng.chance(0.4) { game.net.cuts.add((victim, game.players[id].member)) }
    }

    run_with_changes(edit game, rng.below(10 + 2 * max_delay), 1, max_delay)
    game.players[victim].state = :down
    game.net.cuts.clear()
  }

  expect_survivors_go_on(edit game, 3 * max_delay)
}

// The wait goes by the most, which is what README.md advises.
test "a busy match whose delay is moving within a range drops only those that crashed" (seed: Int) {
  set_time_limit(120s)
  var rng = random.new(seed)
  weather = any_weather(edit rng, max_loss: 0.3)
  round_trip = weather.round_trip()
  most = rng.between(1, 40)
  var game = Game.lifelike_with_loads(seed, any_loads(edit rng, 3, round_trip), weather, delay: 1)
  game.pacing = any_pacing(edit rng)
  game.patience = tick_length * max((10 + 4) * round_trip, most + 1)
  game.players[2].will_crash = true
  game.players[rng.below(3)].set_delay_range(rng.between(1, most), most)
  game.run(rng.between(50, 150))
  if rng.chance(0.5) { game.players[0].invite(3) }
  if rng.chance(0.5) { game.net.cuts.add((2, 1)) }
  game.run(rng.below(10 + 2 * most))
  game.players[2].state = :down
  expect_survivors_go_on(edit game, 3 * most)
}

test "whoever is behind at a crash is waited for, whoever can see it catch up" (seed: Int) {
  set_time_limit(120s)
  var rng = random.new(seed)
  count = rng.between(3, 5)
  victim = count - 1
  round_trip = calm.round_trip()
  delay = rng.between(1, 40)
  var game = Game.lifelike_with_loads(seed, any_loads(edit rng, count, round_trip), calm, delay)
  game.pacing = any_pacing(edit rng)
  game.host = rng.below(victim)
  game.players[victim].will_crash = true
  game.net.cuts.add((victim, rng.below(victim)))
  game.run(rng.below(200))

  // Nobody relies on the last survivor to pass things on, so that's the one that may leave.
  sponsor = victim - 1
  game.players[sponsor].invite(count)
  if rng.chance(0.5) { game.players[sponsor].leave() }
  while not game.players[sponsor].session.members().has(count) { game.run_step() }

  if rng.chance(0.5) { game.net.break_any_links(count, edit rng) }
  game.players[victim].state = :down
  game.patience = ticks((10 + count + 1) * round_trip)
  game.stop_inputs()
  expect_survivors_go_on(edit game, 3 * delay)
}

fn expect_survivors_go_on(edit game: Game, more_ticks: Int) {
  goal = game.players[0].session.next_tick() + more_ticks
  while surviving_players(game).any(id => game.players[id].session.next_tick() < goal) {
    expect game.step < 3000
    game.run_step()
  }

  // Those rules let a tick drop only a player that was marked to crash.
  expect_rules(game)
}

// Member 2 crashes just as member 0 lets in member 3. Member 1 still lacks a backlog of 2's inputs.
fn join_during_a_crash(host: PlayerId, does_0_leave: Bool = false) -> Game {
  loads = List.filled(3, Load { input_size: 1000, inputs: 4 })
  var game = Game.lifelike_with_loads(0, loads, calm, delay: 12)
  game.patience = ticks(42)
  game.pacing = each(Pacing.all)
  game.host = host
  game.players[2].will_crash = true
  game.net.cuts.add((2, 1))
  game.run(200)
  game.players[0].invite(3)
  if does_0_leave { game.players[0].leave() }
  while not game.players[0].session.members().has(3) { game.run_step() }
  game.players[2].state = :down
  game.run(300)
  game
}

test "a newcomer doesn't drop a member that's still catching up to its join" {
  game = join_during_a_crash(host: 0)
  for id in [0, 1, 3] { expect game.players[id].session.members() == [0, 1, 3] }
}

test "a newcomer whose host has left doesn't drop a member that's still catching up to its join" {
  game = join_during_a_crash(host: 0, does_0_leave: true)
  for id in [1, 3] { expect game.players[id].session.members() == [1, 3] }
}

test "a newcomer isn't dropped while the member that will welcome it is catching up" {
  game = join_during_a_crash(host: 1)
  for id in [0, 1, 3] { expect game.players[id].session.members() == [0, 1, 3] }
}

// Matches that are as large as README.md allows with the default packet size.

test "four survivors of a large match drop all the rest, with no packet too large" {
  set_time_limit(120s)
  (count, first) = each((50, 76561197960265728), (75, 0))
  members = List.filled_by(count, i => first + i)
  var game = Game.timed(count)
  game.setup.members = members
  game.start()
  game.run_until(300ms)
  for edit player in game.players[4..] { player.state = :down }
  game.run_until(5s)
  expect game.net.largest_packet <= 1200
  for player in game.players[..4] {
    expect player.drops() == [(20, copy members[4..])] and player.session.members() == members[..4]
  }
}
