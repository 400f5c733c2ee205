// Games that run several ticks in a frame.
import random
import ./arena { Arena }

fn two_waking_every(frame: Duration, tick_length: Duration = 16ms) -> Arena {
  var arena = Arena.new(2, tick_length: tick_length)
  arena.set_delay_range(1, 255)
  for edit machine in arena.machines { machine.frame = frame }
  arena.machines[1].next_wake = 7ms
  arena
}

test "a range gives full speed to a game that runs several ticks in a frame" {
  (frame, tick_length, most) =
    each((50ms, 16ms, 7), (40ms, 16ms, 7), (33ms, 16ms, 7), (33ms, 8ms, 10))
  var arena = two_waking_every(frame, tick_length)
  for start in 2..12 {
    arena.expect_full_speed(from: 10s * start)
    for machine in arena.machines {
      expect machine.session.delay() <= most
      expect machine.session.delay_need()?.ticks == machine.session.delay()
    }
  }
}

test "a game that runs one tick in a frame needs no more than its link does" {
  var arena = two_waking_every(16ms)
  arena.expect_full_speed(from: 20s)
  expect arena.machines[0].session.delay() == 3
}

// Each member's frames take up to this long, and at least this percentage of that.
fn run_frames(edit arena: Arena, longest: [Duration], percent: Int, until: Duration) {
  while arena.now < until {
    for me, edit machine in arena.machines {
      machine.frame = longest[me] * arena.rng.between(percent, 100) / 100
    }

    arena.run_to(arena.now + 20ms)
  }
}

test "a range gives full speed to any loops that keep up, with frames short of an outage" (
  seed: Int,
) {
  set_time_limit(120s)
  var rng = random.new(seed)
  var arena = Arena.new(rng.between(2, 4), delay: 1)
  arena.latency = 1ms * rng.between(1, 100)
  arena.set_delay_range(1, 255)
  usual = rng.between(1, 127)
  frames = arena.machines.map(_ => 1ms * if rng.chance(0.6) { usual } else { rng.between(1, 127) })
  for edit machine in arena.machines {
    machine.next_wake = 1ms * rng.below(usual)
    machine.receives_between_frames = rng.chance(0.3)
  }

  percent = if rng.chance(0.6) { 100 } else { rng.between(50, 99) }
  run_frames(edit arena, frames, percent, until: 6s)
  earlier = arena.machines.map(machine => machine.session.next_tick())
  run_frames(edit arena, frames, percent, until: 16s)
  for me, machine in arena.machines {
    // It may be about to run a frame's ticks.
    expect machine.session.next_tick() - earlier[me] + frames[me] / 16ms >= 620
    expect machine.session.delay_need() is not none
  }
}

test "the frames of a machine that can't keep up don't count" {
  (frame, most_steps) = each((20ms, 1), (50ms, 1), (50ms, 2), (60ms, 3), (100ms, 5))
  var arena = two_waking_every(frame)
  for edit machine in arena.machines { machine.most_steps = most_steps }
  for second in 1..=20 {
    arena.run_to(1s * second)
    expect arena.machines[0].session.delay() <= 3
  }
}

test "nor do freezes that keep coming, though the loop catches up after each" {
  var arena = two_waking_every(1ms)
  freeze = each(150ms, 400ms)
  for _ in 0..30 {
    arena.machines[1].next_wake += freeze
    arena.run_to(arena.now + freeze + 450ms)
    expect arena.machines[0].session.delay() <= 3
  }
}
