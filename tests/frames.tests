// Games that run several ticks in a frame.
import ./arena { Arena }

fn two_waking_every(frame: Duration, tick_length: Duration = 16ms) -> Arena {
  var arena = Arena.new(2, tick_length: tick_length)
  arena.set_delay_range(1, 255)
  for edit machine in arena.machines { machine.frame = frame }
  arena.machines[1].next_wake = 7ms
  arena
}

test "a range gives full speed to a game that runs several ticks in a frame" {
  (frame, tick_length, most) =
    each((50ms, 16ms, 7), (40ms, 16ms, 7), (33ms, 16ms, 7), (33ms, 8ms, 10))
  var arena = two_waking_every(frame, tick_length)
  for start in 2..12 {
    arena.expect_full_speed(from: 10s * start)
    for machine in arena.machines {
      expect machine.session.delay() <= most
      expect machine.session.delay_need()?.ticks == machine.session.delay()
    }
  }
}

test "a game that runs one tick in a frame needs no more than its link does" {
  var arena = two_waking_every(16ms)
  arena.expect_full_speed(from: 20s)
  expect arena.machines[0].session.delay() == 3
}
