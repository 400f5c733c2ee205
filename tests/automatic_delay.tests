// How the delay follows the links while a range is in force. delay.tests has asking for one.
import lockstep { DelayNeed, DelayRange }
import random
import ./sim/game { Game }
import ./sim/history {
  delay_changes, expect_delays, expect_full_speed, expect_no_drops, fewest_ticks, largest_fall,
  most_delay_changes,
}
import ./sim/load { Load, idle }
import ./sim/network { Weather, tick_length, ticks }
import ./sim/player { State }

// Packets that are sent in steps 1,000 to 2,999 take 10 steps.
fn run_slow_spell(edit game: Game, until: Int) {
  while game.step < until {
    game.net.weather.latency = ticks(if 1000 <= game.step < 3000 { 10 } else { 3 })
    game.run_step()
  }
}

test "the delay rises with the latency, and falls again a tick at a time" {
  var game = Game.with_range(4)
  input_size = each(8, 200)
  game.set_load(Load { input_size })
  run_slow_spell(edit game, until: 5000)
  expect_delays(game, 3, 5, from: 900, until: 1000)
  expect_delays(game, 10, 12, from: 1200, until: 3300)
  expect_delays(game, 3, 5, from: 4000)
  expect largest_fall(game) == 1
  expect fewest_ticks(game, from: 1250) == 3750
}

test "without a range, the delay stays and the match slows down" {
  var game = Game.new(4)
  run_slow_spell(edit game, until: 3000)
  expect_delays(game, 6, 6, from: 0)
  for player in game.players {
    expect player.history.count(each => each.step >= 1000) == 1200
  }
}

test "the slowest link decides the delay, until one of its members leaves or crashes" {
  var game = Game.with_range(4)
  game.net.set_latency(2, 3, ticks(12))
  game.run_to(3000)
  expect_delays(game, 12, 14, from: 300)
  expect most_delay_changes(game, from: 300) <= 2
  crashes = each(false, true)
  if crashes { game.players[3].state = :down } else { game.players[3].leave() }
  game.run_to(5000)
  expect_delays(game, 3, 5, from: 4200)
  for player in game.players[..3] {
    expect player.dropped() == if crashes { [[3]] } else { [] }
  }
}

test "an outage, a freeze and a slow machine aren't taken for latency" {
  var game = Game.with_range(4)
  for step in 0..4500 {
    game.net.weather.loss = if 1000 <= step < 1060 { 1.0 } else { 0.0 }
    is_away = 2000 <= step < 2060 or (3000 <= step < 4000 and step % 5 == 0)
    game.players[3].state = if is_away { :away } else { :running }
    game.run_step()
  }

  expect_delays(game, 3, 5, from: 900)
  expect_no_drops(game)
}

fn run_uneven(take game: Game, seed: Int) -> Game {
  game.net.weather = Weather { ..game.net.weather, jitter: 6, loss: 0.05 }
  game.rng = random.new(seed)
  game.run_to(5000)
  game
}

test "a range allows for jitter and scattered loss, so that such links seldom stall" {
  game = run_uneven(Game.with_range(4), seed: each(0..8))
  expect fewest_ticks(game, from: 1000) >= 3920
  expect_delays(game, 2, 12, from: 1000)
  expect most_delay_changes(game, from: 1000) <= 8
}

test "a fixed delay of 6 loses a fifth of its ticks on links with jitter and scattered loss" {
  expect 3100 < fewest_ticks(run_uneven(Game.new(4), seed: 0), from: 1000) < 3300
}

test "the delay stops at the range's most" {
  var game = Game.with_range(4)
  game.net.set_latency(2, 3, ticks(40))
  game.run_to(1500)
  expect_delays(game, 2, 30, from: 0)
  expect_delays(game, 30, 30, from: 500)
}

test "the delay stays at the range's least if the links need less" {
  var game = Game.with_range(4, least: 10)
  game.run_to(1500)
  for player in game.players {
    for number, tick in player.released {
      expect tick.delay == if number < 6 { 6 } else { 10 }
    }
  }
}

test "no automatic change follows a fixed delay, even one that's on its way" {
  set_time_limit(120s)
  var game = Game.with_range(4)
  for step in 1000..=1200 {
    run_slow_spell(edit game, until: step)
    var fixed = copy game
    fixed.net.weather.latency = ticks(10)
    fixed_at = fixed.players[1].session.set_delay(8)
    fixed.run_to(if step % 50 == 0 { 2000 } else { step + 150 })
    for player in fixed.players {
      expect player.released.has(fixed_at)
      for number, tick in player.released { expect number < fixed_at or tick.delay == 8 }
      expect player.session.delay_range() is none and player.session.delay_need() is none
    }
  }
}

test "a distant newcomer raises the delay, and the wait for it to load doesn't" {
  var game = Game.with_range(4)
  latency = each(12, 3)
  for member in 0..4 { game.net.set_latency(member, 4, ticks(latency)) }
  game.run_to(1000)
  game.players[0].invite(4)
  game.players[0].leave()
  game.run_to_join(1, newcomer: 4)
  expect game.players[4].session.delay_range() == DelayRange { least: 2, most: 30 }

  // The packets that are sent to it meanwhile may be lost, or may wait.
  game.players[4].state = each(State.down, :away)
  game.run(59)
  game.players[4].state = :running
  game.run_to(2500)
  if latency == 12 {
    expect_delays(game, 12, 14, from: 1400)
  } else {
    expect_delays(game, 3, 5, from: 900)
  }

  expect_no_drops(game)
}

test "while two members can't reach each other, the delay neither rises nor falls" {
  var game = Game.with_range(4)
  game.run_to(50)
  game.net.separate([0], [1])
  game.run_to(2000)
  game.net.cuts.clear()
  game.run_to(3500)
  expect_delays(game, 6, 6, from: 0, until: 2001)
  expect_delays(game, 3, 5, from: 2900)
  expect_no_drops(game)
}

test "a member that's alone needs only the range's least delay" {
  var game = Game.with_range(1, least: 1)
  game.run_to(700)
  expect_delays(game, 6, 6, from: 0, until: 320)
  expect_delays(game, 1, 1, from: 600)
}

test "asking for the same range on every tick doesn't hold the delay still" {
  var game = Game.new(2)
  game.net.weather.latency = ticks(10)
  for _ in 0..300 {
    game.players[0].set_delay_range(2, 30)
    game.run_step()
  }

  expect_delays(game, 10, 12, from: 200)
}

// How soon and how far it moves.

// In steps of 16 ms.
const two_seconds = 125
const five_seconds = 313
const ten_seconds = 625

// The links between three members, as the steps that each direction takes.
fn draw_links(edit game: Game, edit rng: random.Rng, slowest: Int) {
  for (a, b) in [(0, 1), (0, 2), (1, 2)] {
    game.net.set_latency(a, b, ticks(rng.between(1, slowest)))
  }

  a = rng.below(3)
  b = (a + 1) % 3
  skew = if rng.chance(0.5) { 0 } else { rng.below(slowest) }
  game.net.slow_links[(a, b)] = ticks(slowest + skew)
  game.net.slow_links[(b, a)] = ticks(slowest - skew)
}

test "the delay rises in time, stays put, and falls in time" (seed: Int) {
  set_time_limit(120s)
  var rng = random.new(seed)
  fast = rng.between(1, 8)
  slow = fast + rng.between(3, 24)
  var game = Game.new(3, delay: fast + 1)
  game.set_load(idle)
  game.players[0].set_delay_range(1, 255)
  draw_links(edit game, edit rng, fast)
  fast_links = copy game.net.slow_links
  game.run_to(rng.between(100, 150))

  risen = game.step + two_seconds + 3 * 2 * slow
  draw_links(edit game, edit rng, slow)
  game.run_to(risen + 150)
  eased = game.step
  game.net.slow_links = fast_links
  game.run_to(eased + five_seconds)
  expect_delays(game, slow, slow + 2, from: risen)
  expect delay_changes(game, 0, from: eased).is_empty()

  var deadline = eased + ten_seconds
  while game.players[0].session.delay() > fast + 2 {
    expect game.step < deadline
    delay = game.players[0].session.delay()
    game.run_step()
    if game.players[0].session.delay() < delay { deadline = game.step + 31 }
  }

  expect largest_fall(game) == 1
}

test "the wait before the delay falls is the same for a long delay, and after a departure" {
  var game = Game.new(3, delay: 101)
  game.players[0].set_delay_range(1, 255)
  game.net.set_latency(1, 2, ticks(100))
  game.patience = 20s
  game.run_to(1000)
  var eased = 1000
  if each(false, true) {
    game.net.slow_links.clear()
  } else {
    game.players[2].leave()
    while game.players[0].session.members().has(2) { game.run_step() }
    eased = game.step
  }

  game.run_to(eased + ten_seconds)
  expect delay_changes(game, 0, from: 0).first() is some((step, -1))
    and step >= eased + five_seconds
}

test "hiccups that keep coming neither raise the delay nor stop it from falling" {
  var game = Game.new(3, delay: 10)
  game.players[0].set_delay_range(1, 30)
  (loss, state) = each((1.0, State.running), (0.0, State.away), (0.0, State.down))
  for step in 0..1500 {
    is_hiccup = step % 100 >= 85
    game.net.weather.loss = if is_hiccup { loss } else { 0.0 }
    game.players[2].state = if is_hiccup { state } else { :running }
    game.run_step()
  }

  expect delay_changes(game, 0, from: 0).all(change => change.1 < 0)
  expect_delays(game, 3, 5, from: 1200)
}

test "a link that breaks, even just one way, stops the delay from falling until it's mended" {
  var game = Game.new(3, delay: 20)
  game.players[0].set_delay_range(1, 30)
  while game.players[0].session.delay() > 15 { game.run_step() }
  game.net.cuts.add((0, 1))
  if each(false, true) { game.net.cuts.add((1, 0)) }
  broken = game.step
  game.run_to(broken + 1000)

  // The news takes a delay to get round.
  expect delay_changes(game, 2, from: broken + 50).is_empty()
  expect_delays(game, 13, 15, from: broken + 10)
  game.net.cuts.clear()
  game.run_to(broken + 1400)
  expect_delays(game, 3, 5, from: broken + 1300)
}

// What members say that the links need.

fn expect_everyone_says(game: Game, need: DelayNeed?) {
  for player in game.players { expect player.session.delay_need() == need }
}

test "everyone names the slowest link, and what it needs even beyond the most" {
  latency = each(12, 40, 300)
  var game = Game.with_range(4)
  game.net.set_latency(3, 2, ticks(latency))
  game.run_to(max(500, 3 * latency))
  expect_everyone_says(game, DelayNeed { ticks: latency + 1, between: (2, 3) })
}

test "of links that need the same delay, `delay_need` names the lowest pair" {
  var game = Game.with_range(4)
  game.run_to(200)
  expect_everyone_says(game, DelayNeed { ticks: 4, between: (0, 1) })
  for (a, b) in [(2, 3), (1, 3), (1, 2)] { game.net.set_latency(a, b, ticks(5)) }
  game.run_to(400)
  expect_everyone_says(game, DelayNeed { ticks: 6, between: (1, 2) })
}

test "`delay_need` is none without a range, a peer or a measurement" {
  (game, steps) = each((Game.new(4), 300), (Game.with_range(1), 300), (Game.with_range(4), 20))
  var running = game
  running.run_to(steps)
  expect_everyone_says(running, none)
}

test "`delay_need` never names a member that has left, and still has an answer" {
  var game = Game.with_range(3)
  for member in [0, 1] { game.net.set_latency(member, 2, ticks(12)) }
  game.run_to(300)
  game.players[2].leave()
  while game.step < 400 {
    game.run_step()
    for player in game.players[..2] {
      expect player.session.delay_need()
        == if player.session.members().has(2) {
          DelayNeed { ticks: 13, between: (0, 2) }
        } else {
          DelayNeed { ticks: 4, between: (0, 1) }
        }
    }
  }

  game.players[1].leave()
  game.run_to(500)
  expect_everyone_says(game, none)
}

test "the highest and lowest member numbers are in order, in ticks and in `delay_need`" {
  (lowest, highest) = (Int.min_value(), Int.max_value())
  var game = Game.with_loads([idle], latency: 1, delay: 3)
  game.setup.members = [highest, lowest, -1]
  game.start()
  game.players[0].set_delay_range(1, 30)
  game.run(300)
  for player in game.players {
    for _, tick in player.released {
      expect tick.members.map(each => each.member) == [lowest, -1, highest]
    }
  }

  expect_everyone_says(game, DelayNeed { ticks: 2, between: (lowest, -1) })
}

fn light_match(load: Load, latency: Int) -> Game {
  var game = Game.new(4, delay: 4)
  game.net.weather.latency = ticks(latency)
  game.set_load(load)
  game
}

test "a light match with a range sends one packet at a time, and each is at most a tenth larger" {
  var fixed = light_match(each(Load { input_size: 8 }, idle), latency: each(1, 3))
  var ranged = copy fixed
  ranged.players[0].set_delay_range(4, 4)
  while fixed.step < 500 {
    fixed.run_step()
    ranged.run_step()
    expect ranged.just_sent.size == 12
    for i, packet in ranged.just_sent {
      expect packet.bytes.size * 10 <= fixed.just_sent[i].bytes.size * 11
    }
  }
}

// README.md's limit on input, with a range in force.

// With one input on each tick, these take all 8 packets of a round trip.
fn at_the_limit(spare_delay: Int) -> Game {
  (latency, input_size) = each((4, 1032), (4, 1120), (4, 3000), (8, 512), (16, 252))
  var game = Game.new(3, delay: latency + spare_delay)
  game.net.weather.latency = ticks(latency)
  game.set_load(Load { input_size })
  game.players[0].set_delay_range(1, 30)
  game
}

fn latency_of(game: Game) -> Int { game.net.weather.latency / tick_length }

test "a match right at the limit runs at full speed as the delay falls" {
  var game = at_the_limit(spare_delay: 10)
  game.run_to(900)
  expect game.players[0].session.delay() == latency_of(game) + 1
  expect fewest_ticks(game, from: 100) == 800
}

test "a match at the limit gets back to full speed after an outage, and its range keeps the delay" {
  var game = at_the_limit(spare_delay: 1)
  game.run_to(200)
  game.lose_all_for(ticks(60))
  game.run_to(900)
  delay = latency_of(game) + 1
  expect_delays(game, delay, delay, from: 0)
  expect fewest_ticks(game, from: 700) == 200
  for edit player in game.players {
    expect player.give("x") == player.session.next_tick() + delay
  }
}

// Another link keeps changing, so member 0's reports do.
test "reports don't use up a busy member's packets" {
  var game = Game.new(3, delay: 4)
  game.net.weather.latency = ticks(4)
  game.loads[0].input_size = 3000
  game.players[0].set_delay_range(4, 4)
  for step in 0..1500 {
    game.net.set_latency(0, 1, ticks(if step % 600 < 300 { 4 } else { 2 }))
    game.run_step()
  }

  expect fewest_ticks(game, from: 50) == 1450
}

// Games that run several ticks in a frame.

fn two_waking_every(frame: Duration, tick: Duration = 16ms) -> Game {
  var game = Game.timed(2, tick: tick)
  game.players[0].set_delay_range(1, 255)
  for edit player in game.players { player.machine.frame = frame }
  game.players[1].machine.next_wake = 7ms
  game
}

test "a range gives full speed to a game that runs several ticks in a frame" {
  (frame, tick, most) = each((50ms, 16ms, 7), (40ms, 16ms, 7), (33ms, 16ms, 7), (33ms, 8ms, 10))
  var game = two_waking_every(frame, tick)
  for start in 2..12 {
    expect_full_speed(edit game, from: 10s * start)
    for player in game.players {
      expect player.session.delay() <= most
      expect player.session.delay_need()?.ticks == player.session.delay()
    }
  }
}

test "a game that runs one tick in a frame needs no more than its link does" {
  var game = two_waking_every(16ms)
  expect_full_speed(edit game, from: 20s)
  expect game.players[0].session.delay() == 3
}

// Each member's frames take up to this long, and at least this percentage of that.
fn run_frames(edit game: Game, longest: [Duration], percent: Int, until: Duration) {
  while game.now() < until {
    for me, edit player in game.players {
      player.machine.frame = longest[me] * game.rng.between(percent, 100) / 100
    }

    game.run_for(20ms)
  }
}

test "a range gives full speed to any loops that keep up, with frames short of an outage" (
  seed: Int,
) {
  set_time_limit(120s)
  var rng = random.new(seed)
  var game = Game.timed(rng.between(2, 4), delay: 1)
  game.net.weather.latency = 1ms * rng.between(1, 100)
  game.players[0].set_delay_range(1, 255)
  usual = rng.between(1, 127)
  frames = game.players.map(_ => 1ms * if rng.chance(0.6) { usual } else { rng.between(1, 127) })
  for edit player in game.players {
    player.machine.next_wake = 1ms * rng.below(usual)
    player.machine.receives_between_frames = rng.chance(0.3)
  }

  percent = if rng.chance(0.6) { 100 } else { rng.between(50, 99) }
  run_frames(edit game, frames, percent, until: 6s)
  earlier = game.players.map(player => player.session.next_tick())
  run_frames(edit game, frames, percent, until: 16s)
  for me, player in game.players {
    // It may be about to run a frame's ticks.
    expect player.session.next_tick() - earlier[me] + frames[me] / 16ms >= 620
    expect player.session.delay_need() is not none
  }
}

test "the long frames of a machine that can't keep up don't raise the delay" {
  (frame, most_turns) = each((20ms, 1), (50ms, 1), (50ms, 2), (60ms, 3), (100ms, 5))
  var game = two_waking_every(frame)
  for edit player in game.players { player.machine.most_turns = most_turns }
  for second in 1..=20 {
    game.run_until(1s * second)
    expect game.players[0].session.delay() <= 3
  }
}

test "freezes that keep coming don't raise the delay, though the loop catches up after each" {
  var game = two_waking_every(1ms)
  freeze = each(150ms, 400ms)
  for _ in 0..30 {
    game.players[1].machine.next_wake += freeze
    game.run_for(freeze + 450ms)
    expect game.players[0].session.delay() <= 3
  }
}
