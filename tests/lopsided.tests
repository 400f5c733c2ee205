// Links that are much slower one way, at a delay that doesn't cover the slow direction.
import lockstep { Delay, Member }
import random
import ./arena { Arena }

fn slow_from_0_to_1(latency: Duration, count: Size = 3, delay: Delay = 3) -> Arena {
  var arena = Arena.new(count, delay)
  arena.slow_links[(0, 1)] = latency
  arena
}

test "three members run at full speed on half a round trip, if one link is slow one way" {
  var arena = slow_from_0_to_1(400ms, delay: each(15, 16))
  arena.expect_full_speed(from: 20s, span: 40s)
}

test "so they do at the delay that a range chooses" {
  var arena = slow_from_0_to_1(each(400ms, 300ms))
  arena.set_delay_range(1, 255)
  for start in 2..6 {
    arena.expect_full_speed(from: 10s * start)
    expect arena.machines[0].session.delay() <= 17
  }
}

test "and so they do if they run several ticks in a frame" {
  var arena = slow_from_0_to_1(526ms)
  arena.latency = 52ms
  arena.set_delay_range(1, 255)
  for me, frame in [26ms, 15ms, 44ms] { arena.machines[me].frame = frame }
  arena.machines[0].receives_between_frames = true
  arena.machines[1].next_due = each(0ms, 4ms, 8ms, 12ms)
  arena.expect_full_speed(from: 20s, span: 20s)
}

test "a ring of slow directions runs at full speed if the delay or the least covers them" {
  has_range = each(false, true)
  var arena = Arena.new(4, delay: if has_range { 3 } else { 12 })
  if has_range { arena.set_delay_range(12, 30) }
  arena.latency = 96ms
  for member in 0..4 {
    next = (member + 1) % 4
    arena.slow_links[(member, next)] = 160ms
    arena.slow_links[(next, member)] = 32ms
  }

  arena.expect_full_speed(from: 10s, span: 30s)
}

fn any_lopsided_match(edit rng: random.Rng) -> Arena {
  count = rng.between(3, 5)
  var links = Map<(Member, Member), Duration>()
  for from in 0..count {
    for to in 0..count { links[(from, to)] = 1ms * rng.between(1, 60) }
  }

  for _ in 0..rng.between(1, 3) {
    from = rng.below(count)
    links[(from, (from + rng.between(1, count - 1)) % count)] = 1ms * rng.between(100, 600)
  }

  round_trips = links.map((pair, latency) => latency + links[(pair.1, pair.0)])
  longest = round_trips.max() else panic("there are links")
  var arena = Arena.new(count, delay: longest.ms().ceil_div(32) + rng.between(1, 3))
  arena.slow_links = links
  arena.patience = 20s
  arena
}

test "pauses cost no ticks in the end, on any links where a match without them loses none" (
  seed: Int,
) {
  set_time_limit(120s)
  var rng = random.new(seed)
  loop {
    var arena = any_lopsided_match(edit rng)
    for edit machine in arena.machines { machine.next_due = 1ms * rng.below(300) }
    var unpaused = Arena { ..arena, obeys_pauses: false }
    unpaused.run_to(3s)
    if unpaused.ticks_in(4s) < 250 { continue }
    arena.run_to(12s)
    expect arena.ticks_in(4s) == 250
    return
  }
}

fn lead_over(arena: Arena, member: Member) -> Int {
  ticks = arena.machines.map(machine => machine.session.next_tick())
  (ticks.max() else panic("there are members")) - ticks[member]
}

test "pauses use up a real lead, but for what a link's being slower one way can hide" {
  way_back = each(20ms, 400ms)
  var arena = slow_from_0_to_1(400ms, count: 4, delay: 60)
  arena.slow_links[(1, 0)] = way_back
  late = each(0..4)
  arena.run_to(3s)
  arena.machines[late].next_due += 600ms
  arena.run_to(15s)
  expect lead_over(arena, late) <= 1 + (400ms - way_back).ms().ceil_div(32)
}
