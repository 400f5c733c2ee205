// Taking back an input.
import lockstep { AlreadyLeaving, Delay, TakenInput }
import random
import ./helpers { inputs_of }
import ./sim/chance { anyone, invite_anyone, play_step }
import ./sim/game { Game }
import ./sim/load { Load, any_load, idle }
import ./sim/model { expect_recovery }
import ./sim/network { calm, stormy, ticks }

// Two members that give no input of their own accord. A packet takes one step.
fn quiet_pair(delay: Delay = 3) -> Game {
  var game = Game.new(2, delay)
  game.net.weather.latency = ticks(1)
  game.set_load(idle)
  game
}

fn taken(input: [u8], tick: Int) -> TakenInput { TakenInput { bytes: copy input, tick } }

// Runs on, and checks that both members get just these inputs from member 0, on these ticks.
fn expect_inputs(edit game: Game, expected: [(Int, Text)]) {
  game.expect_together([0, 1])
  for other in game.players {
    var released = List<(Int, Text)>()
    for number, tick in other.released {
      for input in inputs_of(tick, 0) { released.push((number, input.utf8_lossy())) }
    }

    expect released == expected
  }
}

test "the latest input is taken back, and the rest come out in order" {
  var game = quiet_pair()
  edit player = game.players[0]
  _ = player.give("a")
  _ = player.give("b")
  expect player.take_back() == taken("b", 3)
  _ = player.give("c")
  expect_inputs(edit game, [(3, "a"), (3, "c")])
}

test "taking back again takes the input before, and an empty input counts" {
  var game = quiet_pair()
  edit player = game.players[0]
  _ = player.give("a")
  _ = player.give("")
  expect player.take_back() == taken("", 3)
  expect player.take_back() == taken("a", 3)
  expect player.take_back() is none
  expect_inputs(edit game, [])
}

test "taking back an input leaves the requests that were made after it" {
  is_fixed = each(true, false)
  var game = quiet_pair()
  edit player = game.players[0]
  _ = player.give("a")
  if is_fixed { player.set_delay(5) } else { player.set_delay_range(4, 30) }
  player.invite(2)
  expect player.take_back() == taken("a", 3)
  expect player.take_back() is none
  game.run_to(10)
  for other in game.players {
    tick = other.released[3]
    expect inputs_of(tick, 0).is_empty() and tick.joined == [2]
    expect tick.delay == if is_fixed { 5 } else { 4 }
  }
}

// With a range, a report of the silent link comes after the inputs.
test "an input that's given in a stall can be taken back much later" {
  var game = quiet_pair()
  if each(true, false) { game.players[0].set_delay_range(3, 3) }
  game.run_to(200)
  game.net.separate([0], [1])
  game.run_to(205)
  _ = game.players[0].give("a")
  game.run_to(206)
  _ = game.players[0].give("b")
  game.run_to(250)
  expect game.players[0].take_back() == taken("b", 205)
  game.run_to(300)
  game.net.cuts.clear()
  game.run_to(304)
  expect game.players.all(other => not other.released.has(205))
  game.run_step()
  expect game.players.all(other => other.released.has(205))
  expect_inputs(edit game, [(205, "a")])
}

test "an input can be taken back for longer just after the delay is lowered" {
  var game = quiet_pair(delay: 10)
  game.players[0].set_delay(2)
  game.run_to(12)
  _ = game.players[0].give("a")
  game.run_to(16)
  expect game.players[0].take_back() == taken("a", 20)
  expect_inputs(edit game, [])
}

test "an input that was taken back doesn't fill its tick" {
  large = "x".repeat(1000)
  var game = quiet_pair()
  edit player = game.players[0]
  for _ in 0..100 {
    expect player.give(large) == 3
    expect player.take_back() == taken(large, 3)
  }

  for _ in 0..16 { expect player.give(large) == 3 }
  expect player.give(large) == 4
  expect_inputs(edit game, List.filled(16, (3, large)) + [(4, large)])
}

test "a member that has asked to leave can't take back an input" {
  var game = quiet_pair()
  edit player = game.players[0]
  _ = player.give("a")
  player.leave()
  expect player.session.take_back_input() fails AlreadyLeaving {}
  game.run_to(10)
  for other in game.players {
    expect inputs_of(other.released[3], 0) == [['a']] and other.released[3].left == [0]
  }

  expect game.players[0].session.take_back_input() fails AlreadyLeaving {}
}

// It's sent in step 1, and comes out in step 4.
test "an input that has been sent can't be taken back, whether or not it has come out" {
  var game = quiet_pair()
  _ = game.players[0].give("a")
  game.run_to(each(2..=10))
  expect game.players[0].take_back() is none
  expect_inputs(edit game, [(3, "a")])
}

test "an input can't be taken back if it has come out for a peer, though not yet here" {
  var game = quiet_pair()
  _ = game.players[0].give("a")
  game.run_to(2)
  game.players[0].state = :away
  game.run_to(10)
  expect game.players[1].released.has(3) and not game.players[0].released.has(3)
  game.players[0].state = :running
  expect game.players[0].take_back() is none
  expect_inputs(edit game, [(3, "a")])
}

test "a tick that was sealed for being full keeps its inputs" {
  large = "x".repeat(1000)
  var game = quiet_pair()
  edit player = game.players[0]
  for _ in 0..17 { _ = player.give(large) }

  // No tick has been released, and yet these carry tick 3.
  sent = player.session.outgoing(0s)
  expect player.take_back() == taken(large, 4)
  expect player.take_back() is none
  expect player.session.outgoing(0s) == sent
  expect player.give("a") == 4
  for packet in sent { game.players[1].session.receive(0, packet.bytes, 0s) }
  expect_inputs(edit game, List.filled(16, (3, large)) + [(4, "a")])
}

test "everyone agrees on what was taken back, on bad links, as members come and go" (seed: Int) {
  var game = Game.lifelike(seed, 3, stormy)
  for _ in 0..150 {
    if game.rng.chance(0.01) { game.players[anyone(edit game)].leave() }
    if game.rng.chance(0.02) { invite_anyone(edit game, anyone(edit game)) }
    if game.rng.chance(0.04) { game.players[anyone(edit game)].set_delay_range(1, 12) }
    while game.rng.chance(0.5) { _ = game.players[anyone(edit game)].take_back() }
    play_step(edit game)
  }

  expect_recovery(edit game)
}

test "everyone agrees on what was taken back from the ticks that an outage fills" (seed: Int) {
  var rng = random.new(seed)
  loads = List.filled_by(2, _ => Load { ..any_load(edit rng), inputs: 3 })
  var game = Game.lifelike_with_loads(seed, loads, calm, delay: 3)
  game.stop_inputs()
  game.run(rng.below(10))
  game.loads = loads
  game.net.cuts.add((0, 1))
  for step in 0..40 {
    if step == 30 { game.net.cuts.clear() }
    game.run_step()
    while rng.chance(0.7) { _ = game.players[anyone(edit game)].take_back() }
  }

  expect_recovery(edit game)
}
