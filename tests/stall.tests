// Whom a stall names, how it is timed, and how inputs get round a broken link.
import lockstep { Stall }
import ./helpers { deliver, inputs_of, packet_to, sessions }
import ./sim/chance { play_step }
import ./sim/game { Game }
import ./sim/model { expect_recovery, expect_rules }
import ./sim/network { calm, stormy }

test "a stall names everyone whose input is missing, and says for how long" {
  var all = sessions(3)
  expect all[0].stall(1s) is none
  expect all[0].advance(1s) is none and all[0].advance(2s) is none
  expect all[0].stall(3s) == Stall { waiting_for: [1, 2], duration: 2s }
  deliver(edit all, 2, 0)
  expect all[0].stall(4s) == Stall { waiting_for: [1], duration: 3s }
  deliver(edit all, 1, 0)
  expect all[0].stall(5s) is none
}

test "each stall is timed afresh" {
  var all = sessions(2, delay: 1)
  _ = all[0].advance(1s)
  deliver(edit all, 1, 0)
  expect all[0].advance(2s) is not none
  expect all[0].stall(3s) is none
  _ = all[0].advance(4s)
  expect all[0].stall(5s) == Stall { waiting_for: [1], duration: 1s }
}

test "a stall is timed afresh as each part of a large frame comes, but not for a repeat" {
  var all = sessions(2, delay: 1)
  for _ in 0..3 { _ = all[0].add_input(List.filled(1000, 0)) }
  deliver(edit all, 1, 0)
  _ = all[0].advance(0s)
  packets = all[0].outgoing(0s)
  all[1].receive(0, packets[0].bytes, 0s)
  expect all[1].advance(0s) is not none and all[1].advance(0s) is none
  for now in [2s, 4s] { all[1].receive(0, packets[1].bytes, now) }
  expect all[1].stall(5s) == Stall { waiting_for: [0], duration: 3s }
}

test "when a member falls silent, the rest stop at one tick and name only that one" (seed: Int) {
  var game = Game.lifelike(seed, 4, stormy)
  for _ in 0..40 { play_step(edit game) }
  game.cut_off(1)
  game.net.weather = calm
  game.run(60)
  for member in [0, 2, 3] {
    expect game.waiting_for(member) == [1]
    expect game.players[member].session.next_tick() == game.players[0].session.next_tick()
  }

  expect_recovery(edit game)
}

test "two members that can't reach each other go on through a third" {
  var game = Game.lifelike(0, 3, calm)
  game.net.separate([0], [1])
  game.run(100)
  expect game.players.all(player => player.released.size >= 50)
  expect_rules(game)
}

test "the inputs that gather in a long stall still travel in small packets" {
  var all = sessions(2), released = List<List<u8>>()
  inputs = List.filled_by(250, i => List.filled(100, u8(i)))
  for input in inputs { _ = all[0].add_input(input) }
  for _ in 0..60 {
    expect packet_to(all[0], 1).size <= 1200
    deliver(edit all, 0, 1)
    deliver(edit all, 1, 0)
    _ = all[0].advance(0s)
    if all[1].advance(0s) is some(tick) { released.append(inputs_of(tick, 0)) }
  }

  expect released == inputs
}
