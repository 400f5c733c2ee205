// Links that are much slower one way, at a delay that doesn't cover the slow direction.
import lockstep { Delay }
import ./arena { Arena }

fn slow_from_0_to_1(latency: Duration, count: Size = 3, delay: Delay = 3) -> Arena {
  var arena = Arena.new(count, delay)
  arena.slow_links[(0, 1)] = latency
  arena
}

test "three members run at full speed on half a round trip, if one link is slow one way" {
  var arena = slow_from_0_to_1(400ms, delay: each(15, 16))
  arena.expect_full_speed(from: 20s, span: 40s)
}

test "so they do at the delay that a range chooses" {
  var arena = slow_from_0_to_1(each(400ms, 300ms))
  arena.set_delay_range(1, 255)
  for start in 2..6 {
    arena.expect_full_speed(from: 10s * start)
    expect arena.machines[0].session.delay() <= 17
  }
}

test "a ring of slow directions runs at full speed if the delay or the least covers them" {
  has_range = each(false, true)
  var arena = Arena.new(4, delay: if has_range { 3 } else { 12 })
  if has_range { arena.set_delay_range(12, 30) }
  arena.latency = 96ms
  for member in 0..4 {
    next = (member + 1) % 4
    arena.slow_links[(member, next)] = 160ms
    arena.slow_links[(next, member)] = 32ms
  }

  arena.expect_full_speed(from: 10s, span: 30s)
}
