// Links that are much slower one way, at a delay that doesn't cover the slow direction.
import lockstep { Delay, Member }
import random
import ./sim/game { Game }
import ./sim/history { expect_full_speed, ticks_in }

fn slow_from_0_to_1(latency: Duration, count: Size = 3, delay: Delay = 3) -> Game {
  var game = Game.timed(count, delay)
  game.net.slow_links[(0, 1)] = latency
  game
}

test "three members run at full speed on half a round trip, if one link is slow one way" {
  var game = slow_from_0_to_1(400ms, delay: each(15, 16))
  expect_full_speed(edit game, from: 20s, span: 40s)
}

test "so they do at the delay that a range chooses" {
  var game = slow_from_0_to_1(each(400ms, 300ms))
  game.players[0].set_delay_range(1, 255)
  for start in 2..6 {
    expect_full_speed(edit game, from: 10s * start)
    expect game.players[0].session.delay() <= 17
  }
}

test "and so they do if they run several ticks in a frame" {
  var game = slow_from_0_to_1(526ms)
  game.net.weather.latency = 52ms
  game.players[0].set_delay_range(1, 255)
  for me, frame in [26ms, 15ms, 44ms] { game.players[me].machine.frame = frame }
  game.players[0].machine.receives_between_frames = true
  game.players[1].next_due = each(0ms, 4ms, 8ms, 12ms)
  expect_full_speed(edit game, from: 20s, span: 20s)
}

test "a ring of slow directions runs at full speed if the delay or the least covers them" {
  has_range = each(false, true)
  var game = Game.timed(4, delay: if has_range { 3 } else { 12 })
  if has_range { game.players[0].set_delay_range(12, 30) }
  game.net.weather.latency = 96ms
  for member in 0..4 {
    next = (member + 1) % 4
    game.net.slow_links[(member, next)] = 160ms
    game.net.slow_links[(next, member)] = 32ms
  }

  expect_full_speed(edit game, from: 10s, span: 30s)
}

fn any_lopsided_match(edit rng: random.Rng) -> Game {
  count = rng.between(3, 5)
  var links = Map<(Member, Member), Duration>()
  for from in 0..count {
    for to in 0..count { links[(from, to)] = 1ms * rng.between(1, 60) }
  }

  for _ in 0..rng.between(1, 3) {
    from = rng.below(count)
    links[(from, (from + rng.between(1, count - 1)) % count)] = 1ms * rng.between(100, 600)
  }

  round_trips = links.map((pair, latency) => latency + links[(pair.1, pair.0)])
  longest = round_trips.max() else panic("there are links")
  var game = Game.timed(count, delay: longest.ms().ceil_div(32) + rng.between(1, 3))
  game.net.slow_links = links
  game.patience = 20s
  game
}

test "pauses cost no ticks in the end, on any links where a match without them loses none" (
  seed: Int,
) {
  set_time_limit(120s)
  var rng = random.new(seed)
  loop {
    var game = any_lopsided_match(edit rng)
    for edit player in game.players { player.next_due = 1ms * rng.below(300) }
    var unpaused = Game { ..game, pacing: :never_pauses }
    unpaused.run_until(3s)
    if ticks_in(edit unpaused, 4s) < 250 { continue }
    game.run_until(12s)
    expect ticks_in(edit game, 4s) == 250
    return
  }
}

fn lead_over(game: Game, member: Member) -> Int {
  ticks = game.players.map(player => player.session.next_tick())
  (ticks.max() else panic("there are members")) - ticks[member]
}

test "pauses use up a real lead, but for what a link's being slower one way can hide" {
  way_back = each(20ms, 400ms)
  var game = slow_from_0_to_1(400ms, count: 4, delay: 60)
  game.net.slow_links[(1, 0)] = way_back
  late = each(0..4)
  game.run_until(3s)
  game.players[late].next_due += 600ms
  game.run_until(15s)
  expect lead_over(game, late) <= 1 + (400ms - way_back).ms().ceil_div(32)
}
