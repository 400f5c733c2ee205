const me = Seat { member: 1, key: 7 }
const peer = Seat { member: 2, key: 7 }
const tick = 16ms

// One link, whose far end has a clock that's an hour ahead. Times are in steps.
data Bench {
  gauge: Gauge = Gauge.new(tick, 0s),
  latency: Int = 3,
  in_flight: List<(Int, Status)> = [],
  peer_tick: Size = 0,
  step: Int = 0,
}

type Trouble = no_trouble | lost | late(Int) | peer_is_away | we_are_away

fn Bench.run_step(edit self, trouble: Trouble) {
  now = tick * @step
  if trouble is not :peer_is_away {
    @peer_tick += 1
    status = Status { next_tick: @peer_tick, sent_at: now + 1h, transit: tick * @latency + 1h }
    extra = if trouble is :late(steps) { steps } else { 0 }
    if trouble is not :lost { @in_flight.push((@step + @latency + extra, status)) }
  }

  if trouble is not :we_are_away {
    for (arrives, status) in @in_flight {
      if arrives <= @step { @gauge.hear(peer, status, now) }
    }

    @in_flight.retain(((arrives, _)) => arrives > @step)
    @gauge.run([me, peer], batch_wait: 0s, now: now)
  }

  @step += 1
}

fn Bench.report(self) -> Report { @gauge.report(me, [me, peer], tick * (@step - 1)) }

// The most that's reported, if the first `length` steps of each `cycle` have this trouble.
fn most_needed(trouble: Trouble, length: Int, cycle: Int) -> Int {
  var bench = Bench {}, most = 0
  while bench.step < 1000 {
    bench.run_step(if bench.step % cycle < length { trouble } else { :no_trouble })
    most = max(most, bench.report().ticks)
  }

  most
}

test "a steady link needs a tick more than half its round trip, once it has been measured" {
  var bench = Bench { latency: each(0, 1, 3, 40, 300) }
  expect bench.report() == Report { ticks: 0, peer: 1, is_complete: false }
  for _ in 0..bench.latency + 120 { bench.run_step(:no_trouble) }
  expect bench.report() == Report { ticks: bench.latency + 1, peer: 2, is_complete: true }
}

test "up to seven lost packets in a row count if that keeps happening, and more are an outage" {
  length = each(1..=20)
  expect most_needed(:lost, length, cycle: 48) == if length <= 7 { 4 + length } else { 4 }
  expect most_needed(:lost, length, cycle: 200) == 4
}

test "a late packet only counts until a later one overtakes it" {
  expect most_needed(:late(50), length: 1, cycle: 10) == 5
  expect most_needed(:late(2), length: 5, cycle: 10) == 6
}

test "time that either end spends away isn't taken for latency" {
  (length, cycle) = each((1, 5), (1, 2), (3, 4), (7, 20), (60, 200))
  expect most_needed(each(Trouble.peer_is_away, Trouble.we_are_away), length, cycle) <= 4
}

test "a link that has fallen silent is left out" {
  var bench = Bench {}
  for _ in 0..200 { bench.run_step(:no_trouble) }
  for _ in 0..12 { bench.run_step(:lost) }
  expect bench.report() == Report { ticks: 0, peer: 1, is_complete: false }
  for _ in 0..4 { bench.run_step(:no_trouble) }
  expect bench.report() == Report { ticks: 4, peer: 2, is_complete: true }
}

test "the need stays put through a lull on an uneven link, and falls once the link is steady" {
  var bench = Bench {}
  for (length, ticks) in [(2, 6), (1, 6), (0, 4)] {
    for _ in 0..400 {
      bench.run_step(if bench.step % 48 < length { :lost } else { :no_trouble })
    }

    expect bench.report().ticks == ticks
  }
}
