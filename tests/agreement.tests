import ./network { Network, Weather, calm, stormy }

type Count = Int where 1 <= it <= 5

test "everyone releases the same ticks, whatever the network does" (seed: Int, count: Count) {
  var net = Network.new(seed, count, stormy)
  for _ in 0..150 { net.play_step() }
  net.expect_recovery()
}

test "everyone agrees while members come and go" (seed: Int, count: Count) {
  var net = Network.new(seed, count, stormy)
  for _ in 0..150 {
    if net.rng.chance(0.03) { net.leave(net.anyone()) }
    if net.rng.chance(0.06) { net.invite(net.anyone()) }
    net.play_step()
  }

  net.expect_recovery()
}

test "everyone agrees while members keep leaving and coming straight back" (seed: Int) {
  var net = Network.new(seed, 3, stormy)
  while net.players.size < 9 {
    expect net.step < 2000
    stay = net.anyone()
    if stay != 1 { net.leave(stay) }
    net.invite_as(net.anyone(), net.rng.between(2, 3))
    net.play_step()
  }

  net.expect_recovery()
}

// Long quiet spells let the delay rise and fall by itself, and requests come in bunches, to clash.
test "everyone agrees on the range and the delay, as links change and members come and go" (
  seed: Int,
) {
  set_time_limit(120s)
  var net = Network.new(seed, 2, stormy, delay: 12)
  net.set_delay_range(1, 1, 30)
  for _ in 0..700 {
    if net.rng.chance(0.004) {
      net.weather = if net.rng.chance(0.4) { stormy } else { calm }
      net.weather.latency = net.rng.below(8)
    }

    for _ in 0..if net.rng.chance(0.004) { net.rng.between(1, 4) } else { 0 } {
      least = net.rng.between(1, 8)
      if net.rng.chance(0.2) {
        net.set_delay(net.anyone(), least)
      } else {
        net.set_delay_range(net.anyone(), least, least + 10 * net.rng.below(3))
      }
    }

    if net.rng.chance(0.002) { net.leave(net.anyone()) }
    if net.rng.chance(0.003) { net.invite(net.anyone()) }
    net.play_step(delay_chance: 0.0)
  }

  net.expect_recovery()
}

test "nobody waits when the delay covers the latency" {
  var net = Network.new(0, 3, Weather { ..calm, latency: 4 }, delay: 4)
  net.run(104)
  expect net.players.all((_, player) => player.released.size == 100)
}
