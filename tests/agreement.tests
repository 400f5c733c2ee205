import ./network { Network, Weather, calm, stormy }

type Count = Int where 1 <= it <= 5

test "everyone releases the same ticks, whatever the network does" (seed: Int, count: Count) {
  var net = Network.new(seed, count, stormy)
  for _ in 0..150 { net.play_step() }
  net.expect_recovery()
}

test "everyone agrees while members come and go" (seed: Int, count: Count) {
  var net = Network.new(seed, count, stormy)
  for _ in 0..150 {
    if net.rng.chance(0.03) { net.leave(net.anyone()) }
    if net.rng.chance(0.06) { net.invite(net.anyone()) }
    net.play_step()
  }

  net.expect_recovery()
}

test "everyone agrees while members keep leaving and coming straight back" (seed: Int) {
  var net = Network.new(seed, 3, stormy)
  while net.players.size < 9 {
    expect net.step < 2000
    stay = net.anyone()
    if stay != 1 { net.leave(stay) }
    net.invite_as(net.anyone(), net.rng.between(2, 3))
    net.play_step()
  }

  net.expect_recovery()
}

test "nobody waits when the delay covers the latency" {
  var net = Network.new(0, 3, Weather { ..calm, latency: 4 }, delay: 4)
  net.run(104)
  expect net.players.all((_, player) => player.released.size == 100)
}
