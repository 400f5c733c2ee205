// Games that run several ticks in a frame.
import random
import ./sim/game { Game }
import ./sim/history { expect_full_speed }

fn two_waking_every(frame: Duration, tick: Duration = 16ms) -> Game {
  var game = Game.timed(2, tick: tick)
  game.players[0].set_delay_range(1, 255)
  for edit player in game.players { player.machine.frame = frame }
  game.players[1].machine.next_wake = 7ms
  game
}

test "a range gives full speed to a game that runs several ticks in a frame" {
  (frame, tick, most) = each((50ms, 16ms, 7), (40ms, 16ms, 7), (33ms, 16ms, 7), (33ms, 8ms, 10))
  var game = two_waking_every(frame, tick)
  for start in 2..12 {
    expect_full_speed(edit game, from: 10s * start)
    for player in game.players {
      expect player.session.delay() <= most
      expect player.session.delay_need()?.ticks == player.session.delay()
    }
  }
}

test "a game that runs one tick in a frame needs no more than its link does" {
  var game = two_waking_every(16ms)
  expect_full_speed(edit game, from: 20s)
  expect game.players[0].session.delay() == 3
}

// Each member's frames take up to this long, and at least this percentage of that.
fn run_frames(edit game: Game, longest: [Duration], percent: Int, until: Duration) {
  while game.now() < until {
    for me, edit player in game.players {
      player.machine.frame = longest[me] * game.rng.between(percent, 100) / 100
    }

    game.run_for(20ms)
  }
}

test "a range gives full speed to any loops that keep up, with frames short of an outage" (
  seed: Int,
) {
  set_time_limit(120s)
  var rng = random.new(seed)
  var game = Game.timed(rng.between(2, 4), delay: 1)
  game.net.weather.latency = 1ms * rng.between(1, 100)
  game.players[0].set_delay_range(1, 255)
  usual = rng.between(1, 127)
  frames = game.players.map(_ => 1ms * if rng.chance(0.6) { usual } else { rng.between(1, 127) })
  for edit player in game.players {
    player.machine.next_wake = 1ms * rng.below(usual)
    player.machine.receives_between_frames = rng.chance(0.3)
  }

  percent = if rng.chance(0.6) { 100 } else { rng.between(50, 99) }
  run_frames(edit game, frames, percent, until: 6s)
  earlier = game.players.map(player => player.session.next_tick())
  run_frames(edit game, frames, percent, until: 16s)
  for me, player in game.players {
    // It may be about to run a frame's ticks.
    expect player.session.next_tick() - earlier[me] + frames[me] / 16ms >= 620
    expect player.session.delay_need() is not none
  }
}

test "the frames of a machine that can't keep up don't count" {
  (frame, most_turns) = each((20ms, 1), (50ms, 1), (50ms, 2), (60ms, 3), (100ms, 5))
  var game = two_waking_every(frame)
  for edit player in game.players { player.machine.most_turns = most_turns }
  for second in 1..=20 {
    game.run_until(1s * second)
    expect game.players[0].session.delay() <= 3
  }
}

test "nor do freezes that keep coming, though the loop catches up after each" {
  var game = two_waking_every(1ms)
  freeze = each(150ms, 400ms)
  for _ in 0..30 {
    game.players[1].machine.next_wake += freeze
    game.run_for(freeze + 450ms)
    expect game.players[0].session.delay() <= 3
  }
}
