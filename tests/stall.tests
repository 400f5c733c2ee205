import lockstep { Stall }
import ./helpers { deliver, inputs_of, packet_to, sessions }
import ./network { Network, calm, stormy }

test "a stall names everyone whose input is missing, and says for how long" {
  var all = sessions(3)
  expect all[0].stall(1s) is none
  expect all[0].advance(1s) is none and all[0].advance(2s) is none
  expect all[0].stall(3s) == Stall { waiting_for: [2, 3], duration: 2s }
  deliver(edit all, 3, 1)
  expect all[0].stall(4s) == Stall { waiting_for: [2], duration: 3s }
  deliver(edit all, 2, 1)
  expect all[0].stall(5s) is none
}

test "each stall is timed afresh" {
  var all = sessions(2, delay: 1)
  _ = all[0].advance(1s)
  deliver(edit all, 2, 1)
  expect all[0].advance(2s) is not none
  expect all[0].stall(3s) is none
  _ = all[0].advance(4s)
  expect all[0].stall(5s) == Stall { waiting_for: [2], duration: 1s }
}

test "a stall is timed afresh as each part of a large frame comes, but not for a repeat" {
  var all = sessions(2, delay: 1)
  for _ in 0..3 { _ = all[0].add_input(List.filled(1000, 0)) }
  deliver(edit all, 2, 1)
  _ = all[0].advance(0s)
  packets = all[0].outgoing(0s)
  all[1].receive(1, packets[0].bytes, 0s)
  expect all[1].advance(0s) is not none and all[1].advance(0s) is none
  for now in [2s, 4s] { all[1].receive(1, packets[1].bytes, now) }
  expect all[1].stall(5s) == Stall { waiting_for: [1], duration: 3s }
}

test "when a member falls silent, the rest stop at one tick and name only that one" (seed: Int) {
  var net = Network.new(seed, 4, stormy)
  for _ in 0..40 { net.play_step() }
  net.cut_off(2)
  net.weather = calm
  net.run(60)
  for member in [1, 3, 4] {
    expect net.waiting_for(member) == [2]
    expect net.players[member].session.next_tick() == net.players[1].session.next_tick()
  }

  net.expect_recovery()
}

test "two members that can't reach each other go on through a third" {
  var net = Network.new(0, 3, calm)
  net.cuts.extend([(1, 2), (2, 1)])
  net.run(100)
  expect net.players.all((_, player) => player.released.size >= 50)
  net.expect_rules()
}

test "the inputs that gather in a long stall still travel in small packets" {
  var all = sessions(2), released = List<List<u8>>()
  inputs = List.filled_by(250, i => List.filled(100, u8(i)))
  for input in inputs { _ = all[0].add_input(input) }
  for _ in 0..60 {
    expect packet_to(all[0], 2).size <= 1200
    deliver(edit all, 1, 2)
    deliver(edit all, 2, 1)
    _ = all[0].advance(0s)
    if all[1].advance(0s) is some(tick) { released.append(inputs_of(tick, 1)) }
  }

  expect released == inputs
}
