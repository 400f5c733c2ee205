// Matches on uplinks that can't carry all that a session might send.
import random
import ./arena { Arena, Uplink }

fn on_a_megabit(count: Size, input_size: Size) -> Arena {
  var arena = Arena.new(count, delay: 6)
  arena.latency = 40ms
  arena.uplink = Uplink { bits_per_second: 1_000_000 }
  for edit machine in arena.machines { machine.input_size = input_size }
  arena
}

// The most steps that an input has taken to come out since this was last asked.
fn take_longest_wait(edit arena: Arena) -> Int {
  var longest = 0
  for edit machine in arena.machines {
    longest = max(longest, replace(edit machine.longest_wait, 0))
  }

  longest
}

fn expect_no_drops(arena: Arena) {
  for machine in arena.machines { expect machine.changes.is_empty() }
}

test "a match on narrow uplinks is as it was after a second's outage" {
  set_time_limit(120s)
  var arena = each(on_a_megabit(2, input_size: 64), on_a_megabit(4, input_size: 16))
  arena.run_to(5s)
  _ = take_longest_wait(edit arena)
  arena.run_to(10s)
  usual_wait = take_longest_wait(edit arena)
  arena.lose_all_for(1s)
  arena.run_to(30s)
  _ = take_longest_wait(edit arena)
  arena.expect_full_speed(from: 30s, span: 30s)
  expect take_longest_wait(edit arena) == usual_wait
  expect_no_drops(arena)
}

test "a match on narrow uplinks gets back to full speed with a range too" {
  set_time_limit(120s)
  var arena = each(on_a_megabit(2, input_size: 64), on_a_megabit(4, input_size: 16))
  arena.set_delay_range(2, 60)
  arena.run_to(10s)
  arena.lose_all_for(1s)
  arena.expect_full_speed(from: 30s, span: 30s)
  expect_no_drops(arena)
}

// README.md's advice, for one input on each tick of 16 ms.
fn bits_per_second_needed(count: Size, input_size: Size, latency: Duration) -> Int {
  round_trip = max((2 * latency.ms()).ceil_div(16) + 2, 6)
  inputs = round_trip * (input_size + 8)
  ordinary = (count - 1) * (inputs + inputs.ceil_div(1040) * (120 + 28))
  2 * ordinary * 8 * 1000 / 16
}

// Its uplinks have just the bandwidth that it needs.
fn any_narrow_match(edit rng: random.Rng) -> Arena {
  count = rng.between(2, 4)
  input_size = rng.below([20, 100, 300][rng.below(3)])
  latency = 1ms * rng.between(1, 120)
  spare_delay = rng.below(if rng.chance(0.2) { 30 } else { 4 })
  var arena = Arena.new(count, delay: latency.ms().ceil_div(16) + 2 + spare_delay)
  arena.latency = latency
  arena.uplink = Uplink {
    bits_per_second: bits_per_second_needed(count, input_size, latency),
    queue: [64ms, 100ms, 250ms, 500ms, 1s][rng.below(5)],
  }

  for edit machine in arena.machines { machine.input_size = input_size }
  if rng.chance(0.3) { arena.set_delay_range(2, 60) }
  arena
}

fn expect_full_speed_within(edit arena: Arena, limit: Duration) {
  deadline = arena.now + limit
  while arena.ticks_in(2s) < 125 { expect arena.now <= deadline }
  expect_no_drops(arena)
}

test "any match with the bandwidth that it needs starts, and recovers from trouble" (seed: Int) {
  set_time_limit(120s)
  var rng = random.new(seed)
  var arena = any_narrow_match(edit rng)
  uplink = arena.uplink else panic("it's narrow")
  trouble = 1ms * rng.between(100, 2500)
  arena.patience = trouble + 2s + 2 * uplink.queue
  expect_full_speed_within(edit arena, 4s)
  match rng.below(4) {
    0 => arena.loss = 1.0
    1 => arena.cuts.extend([(1, 0), (2, 0), (3, 0)])
    2 => arena.machines[0].next_wake += trouble
    else => arena.uplink = Uplink { ..uplink, bits_per_second: uplink.bits_per_second / 8 }
  }

  arena.run_to(arena.now + trouble)
  arena = Arena { ..arena, loss: 0.0, cuts: Set(), uplink }
  expect_full_speed_within(edit arena, 30s)
}

test "a backlog doesn't keep filling a deep queue on a short link" {
  set_time_limit(120s)
  (count, latency, delay, input_size, outage) =
    each((6, 27ms, 5, 93, 1395ms), (4, 12ms, 3, 253, 9402ms))
  var arena = Arena.new(count, delay)
  bits_per_second = bits_per_second_needed(count, input_size, latency)
  arena = Arena { ..arena, latency, uplink: Uplink { bits_per_second, queue: 1s }, patience: 60s }
  for edit machine in arena.machines { machine.input_size = input_size }
  arena.run_to(7s)
  arena.lose_all_for(outage)
  expect_full_speed_within(edit arena, 20s)
}

// It looks just like a full queue, but repeating less would only make each loss cost more.
test "a lossy link that has got slower is soon as good as one that always was" {
  set_time_limit(120s)
  loss = each(0.05, 0.25)
  counts = [20ms, 160ms].map(first_latency => {
    var arena = Arena.new(2, delay: 12)
    arena.latency = first_latency
    arena.run_to(1s)
    arena = Arena { ..arena, latency: 160ms, loss }
    arena.run_to(6s)
    arena.ticks_in(30s)
  })

  expect counts[0] * 100 >= counts[1] * 99
}
