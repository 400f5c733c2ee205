import random
import ./sim/load { Load }
import ./helpers { sessions, tick_length }
import ./network { Network, Pacing, Weather, calm }

// Member 1 gets a head start, which the long delay would let it keep.
fn with_head_start(ticks: Size) -> Network {
  var net = Network.new(0, 3, Weather { ..calm, latency: 5 }, delay: 30)
  net.run(20)
  for _ in 0..ticks { net.run_member(1) }
  net.run(20)
  net
}

// What a member is told just after its last `advance`.
fn pause_of(net: Network, member: Int) -> Duration {
  net.players[member].session.pause(net.now(member) - tick_length)
}

test "nobody pauses before anything is heard" {
  expect sessions(2)[0].pause(1s) == 0s
  expect sessions(2)[0].round_trip(2) is none
}

test "only the member that's ahead is told to pause, for all but one tick of its lead" {
  lead = each(0, 1, 2, 8)
  net = with_head_start(lead)
  expect pause_of(net, 1) == tick_length * max(lead - 1, 0)
  expect pause_of(net, 2) == 0s and pause_of(net, 3) == 0s
}

test "pausing uses up the lead, and doesn't overshoot" {
  var net = with_head_start(8)
  net.pacing = :keeps_sending
  net.run(100)
  expect net.players.map((_, player) => player.paused_steps) == [7, 0, 0]
}

test "a long lead is used up a round trip at a time" {
  var net = with_head_start(24)
  expect pause_of(net, 1) == 10 * tick_length
  net.pacing = each(Pacing.keeps_sending, :sleeps)
  net.run(100)
  expect net.players.map((_, player) => player.paused_steps) == [23, 0, 0]
}

test "pauses bring members with any leads to within a tick of the slowest" (seed: Int) {
  var rng = random.new(seed)
  var net = Network.new(seed, 4, Weather { ..calm, latency: rng.between(1, 6) }, delay: 30)
  net.run(20)
  for stay in 2..=4 {
    for _ in 0..rng.below(20) { net.run_member(stay) }
  }

  net.run(20)
  net.pacing = if rng.chance(0.5) { :keeps_sending } else { :sleeps }
  slowest = net.players[1].released.size + 100
  net.run(100)
  expect net.players[1].released.size == slowest
  expect net.players.all((_, player) => slowest <= player.released.size <= slowest + 1)
}

test "a peer that has long been silent doesn't stop a member from pausing for another" {
  var net = Network.new(0, 3, calm, delay: 100)
  net.run(20)
  net.cuts.add((2, 1))
  net.run(5)
  net.step += 50
  for _ in 0..8 { net.run_member(1) }
  net.run(20)
  expect pause_of(net, 1) == 2 * tick_length
}

test "the inputs that gather in a pause don't keep a match slow" {
  loads = [Load { input_size: 1000, inputs: 2 }, Load { input_size: 8 }]
  var net = Network.with_loads(0, loads, Weather { ..calm, latency: 2 }, delay: each(7, 40))
  net.pacing = each(Pacing.keeps_sending, :sleeps)
  outage = each(10, 25, 60)
  for step in 0..400 {
    if step == 20 { net.cuts.add((1, 2)) }
    if step == 20 + outage { net.cuts.clear() }
    net.busy_step()
  }

  expect net.last_slow_step < 300
}

test "a pause comes to an end even if the peers fall silent" {
  net = with_head_start(8)
  expect net.players[1].session.pause(net.now(1) + 6 * tick_length) == 0s
}

test "loss and jitter don't slow down members that keep time" (seed: Int) {
  var net = Network.new(seed, 3, Weather { ..calm, latency: 5 }, delay: 30)
  net.run(20)
  net.weather = Weather { ..calm, loss: 0.2, latency: 5, jitter: 3 }
  net.pacing = :keeps_sending
  net.run(200)
  expect net.players.map((_, player) => player.paused_steps) == [0, 0, 0]
}

fn expect_pauses_to_end(edit net: Network) {
  net.run(400)
  earlier = net.players.map((_, player) => player.released.size)
  net.run(100)
  expect net.players.map((_, player) => player.released.size) == earlier.map(count => count + 100)
}

test "a link that's slower one way doesn't keep three members pausing in turn" {
  var net = Network.new(0, 3, calm, delay: 30)
  net.pacing = each(Pacing.keeps_sending, :sleeps)
  net.detours[(1, 2)] = 15
  expect_pauses_to_end(edit net)
}

test "pauses come to an end, whatever each link's latency is each way" (seed: Int) {
  set_time_limit(120s)
  var rng = random.new(seed)
  count = rng.between(2, 5)
  var net = Network.new(seed, count, calm, delay: 60)
  net.pacing = if rng.chance(0.5) { :keeps_sending } else { :sleeps }
  for from in 1..=count {
    for to in 1..=count {
      if rng.chance(0.5) { net.detours[(from, to)] = rng.below(20) }
    }
  }

  net.run(40)
  for _ in 0..rng.below(20) { net.run_member(1) }
  expect_pauses_to_end(edit net)
}

test "a round trip is measured although the clocks differ" {
  session = with_head_start(0).players[1].session
  expect session.round_trip(2) == 10 * tick_length
  expect session.round_trip(1) is none and session.round_trip(9) is none
}

test "nobody pauses for a member that has left" {
  var net = Network.new(0, 2, calm)
  net.run(5)
  net.leave(2)
  net.run(20)
  expect net.players[2].has_quit and pause_of(net, 1) == 0s
}
