// Matches on uplinks that can't carry all that a session might send.
import ./arena { Arena, Uplink }

fn on_a_megabit(count: Size, input_size: Size) -> Arena {
  var arena = Arena.new(count, delay: 6)
  arena.latency = 40ms
  arena.uplink = Uplink { bits_per_second: 1_000_000 }
  for edit machine in arena.machines { machine.input_size = input_size }
  arena
}

// The longest that an input has taken to come out since this was last asked.
fn take_longest_wait(edit arena: Arena) -> Duration {
  var longest = 0s
  for edit machine in arena.machines {
    longest = max(longest, replace(edit machine.longest_wait, 0s))
  }

  longest
}

fn expect_no_drops(arena: Arena) {
  for machine in arena.machines { expect machine.changes.is_empty() }
}

test "a match on narrow uplinks is as it was after a second's outage" {
  set_time_limit(120s)
  var arena = each(on_a_megabit(2, input_size: 64), on_a_megabit(4, input_size: 16))
  arena.run_to(5s)
  _ = take_longest_wait(edit arena)
  arena.run_to(10s)
  usual_wait = take_longest_wait(edit arena)
  arena.lose_all_for(1s)
  arena.run_to(30s)
  _ = take_longest_wait(edit arena)
  arena.expect_full_speed(from: 30s, span: 30s)
  expect take_longest_wait(edit arena) <= usual_wait
  expect_no_drops(arena)
}

test "a match on narrow uplinks gets back to full speed with a range too" {
  set_time_limit(120s)
  var arena = each(on_a_megabit(2, input_size: 64), on_a_megabit(4, input_size: 16))
  arena.set_delay_range(2, 60)
  arena.run_to(10s)
  arena.lose_all_for(1s)
  arena.expect_full_speed(from: 30s, span: 30s)
  expect_no_drops(arena)
}
