// Crashes in matches whose members can't all hear each other, and so rely on what others pass on.
import random
import ./helpers { tick_length }
import ./network { Network, Stay, Weather, calm }

fn break_link(edit net: Network, a: Stay, b: Stay) { net.cuts.extend([(a, b), (b, a)]) }

fn expect_members(net: Network, members: [Stay]) {
  for stay in members { expect net.players[stay].session.members() == members }
}

test "a crash doesn't split a match in which nobody can reach everyone" {
  var net = Network.new(0, 5, calm)
  net.patience = 50 * tick_length
  break_link(edit net, 1, 2)
  break_link(edit net, 3, 4)
  net.run(100)
  net.players[5].has_quit = true
  net.run(300)
  expect_members(net, [1, 2, 3, 4])
}

test "a second crash doesn't part two members that reach each other through a third" {
  var net = Network.new(0, 5, calm)
  break_link(edit net, 1, 2)
  net.run(100)
  for victim in [5, 4] {
    net.players[victim].has_quit = true
    net.run(50)
  }

  // Member 4's inputs for the tick are there, so it's only named when it doesn't answer the vote.
  for _ in 0..2 {
    net.give_up(1)
    net.run(50)
  }

  expect_members(net, [1, 2, 3])
}

test "a member that's catching up isn't dropped by one at the far end of a chain" {
  var net = Network.new(0, 5, calm, delay: 200)
  net.patience = 50 * tick_length
  net.run(10)
  for _ in 0..150 {
    for stay in 2..=5 { net.run_member(stay) }
    net.step += 1
  }

  for (a, b) in [(1, 3), (1, 4), (2, 4)] { break_link(edit net, a, b) }
  net.players[5].has_quit = true
  net.run(600)
  expect_members(net, [1, 2, 3, 4])
}

test "whichever links are broken, survivors that are connected keep each other" (seed: Int) {
  set_time_limit(120s)
  var rng = random.new(seed)
  count = rng.between(4, 7)
  weather = Weather { ..calm, loss: 0.2 * rng.float(), jitter: rng.below(2) }
  var net = Network.new(seed, count, weather, delay: rng.between(1, 8))
  round_trip = 2 * (weather.latency + weather.jitter) + 1
  net.patience = tick_length * (10 + count) * round_trip
  expect_survivors_keep_each_other(edit net, edit rng)
}

test "they do so on links that were once much faster too" (seed: Int) {
  set_time_limit(120s)
  var rng = random.new(seed)
  count = rng.between(4, 6)
  var net = Network.new(seed, count, calm, delay: rng.between(1, 8))
  net.run(5)
  net.weather = Weather { ..calm, loss: 0.2 * rng.float(), latency: rng.between(3, 5) }
  net.patience = tick_length * (10 + count) * (2 * net.weather.latency + 1)
  expect_survivors_keep_each_other(edit net, edit rng)
}

fn expect_survivors_keep_each_other(edit net: Network, edit rng: random.Rng) {
  count = net.setup.members.size
  net.break_any_links()
  for victim in reverse rng.between(4, count)..count + 1 {
    net.run(rng.below(60))
    net.players[victim].will_crash = true
    net.players[victim].has_quit = true
  }

  survivors = net.setup.members.filter(member => not net.players[member].has_quit)
  while survivors.any(stay => net.players[stay].session.members().size > survivors.size) {
    expect net.step < 2000
    net.run(1)
  }

  expect_members(net, survivors)
  net.expect_rules()
}
