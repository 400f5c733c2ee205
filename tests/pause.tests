// Who is told to pause, and for how long.
import lockstep { Delay, Member }
import random
import ./helpers { sessions }
import ./sim/game { Game }
import ./sim/history { expect_full_speed, ticks_in }
import ./sim/load { Load }
import ./sim/network { Weather, calm, tick_length, ticks }
import ./sim/player { Pacing }

// Member 0 gets a head start, which the long delay would let it keep.
fn with_head_start(lead: Size) -> Game {
  var game = Game.lifelike(0, 3, Weather { ..calm, latency: ticks(5) }, delay: 30)
  game.run(20)
  for _ in 0..lead { game.run_player(0) }
  game.run(20)
  game
}

// What a member is told just after its last `advance`.
fn pause_of(game: Game, member: Int) -> Duration {
  game.players[member].session.pause(game.clock_of(member) - tick_length)
}

test "nobody pauses before anything is heard" {
  expect sessions(2)[0].pause(1s) == 0s
  expect sessions(2)[0].round_trip(1) is none
}

test "only the member that's ahead is told to pause, for all but one tick of its lead" {
  lead = each(0, 1, 2, 8)
  game = with_head_start(lead)
  expect pause_of(game, 0) == tick_length * max(lead - 1, 0)
  expect pause_of(game, 1) == 0s and pause_of(game, 2) == 0s
}

test "pausing uses up the lead, and doesn't overshoot" {
  var game = with_head_start(8)
  game.pacing = :keeps_sending
  game.run(100)
  expect game.players.map(player => player.paused_steps) == [7, 0, 0]
}

test "a long lead is used up a round trip at a time" {
  var game = with_head_start(24)
  expect pause_of(game, 0) == ticks(10)
  game.pacing = each(Pacing.keeps_sending, :sleeps)
  game.run(100)
  expect game.players.map(player => player.paused_steps) == [23, 0, 0]
}

test "pauses bring members with any leads to within a tick of the slowest" (seed: Int) {
  var rng = random.new(seed)
  var game =
    Game.lifelike(seed, 4, Weather { ..calm, latency: ticks(rng.between(1, 6)) }, delay: 30)
  game.run(20)
  for id in 1..4 {
    for _ in 0..rng.below(20) { game.run_player(id) }
  }

  game.run(20)
  game.pacing = if rng.chance(0.5) { :keeps_sending } else { :sleeps }
  slowest = game.players[0].released.size + 100
  game.run(100)
  expect game.players[0].released.size == slowest
  expect game.players.all(player => slowest <= player.released.size <= slowest + 1)
}

test "a peer that has long been silent doesn't stop a member from pausing for another" {
  var game = Game.lifelike(0, 3, calm, delay: 100)
  game.run(20)
  game.net.cuts.add((1, 0))
  game.run(5)
  game.step += 50
  for _ in 0..8 { game.run_player(0) }
  game.run(20)
  expect pause_of(game, 0) == ticks(2)
}

test "the inputs that gather in a pause don't keep a match slow" {
  loads = [Load { input_size: 1000, inputs: 2 }, Load { input_size: 8 }]
  var game =
    Game.lifelike_with_loads(0, loads, Weather { ..calm, latency: ticks(2) }, delay: each(7, 40))
  game.pacing = each(Pacing.keeps_sending, :sleeps)
  outage = each(10, 25, 60)
  for step in 0..400 {
    if step == 20 { game.net.cuts.add((0, 1)) }
    if step == 20 + outage { game.net.cuts.clear() }
    game.run_step()
  }

  expect game.last_slow_step < 300
}

test "a pause comes to an end even if the peers fall silent" {
  game = with_head_start(8)
  expect game.players[0].session.pause(game.clock_of(0) + ticks(6)) == 0s
}

test "loss and jitter don't slow down members that keep time" (seed: Int) {
  var game = Game.lifelike(seed, 3, Weather { ..calm, latency: ticks(5) }, delay: 30)
  game.run(20)
  game.net.weather = Weather { ..calm, loss: 0.2, latency: ticks(5), jitter: 3 }
  game.pacing = :keeps_sending
  game.run(200)
  expect game.players.map(player => player.paused_steps) == [0, 0, 0]
}

fn expect_pauses_to_end(edit game: Game) {
  game.run(400)
  earlier = game.players.map(player => player.released.size)
  game.run(100)
  expect game.players.map(player => player.released.size) == earlier.map(count => count + 100)
}

test "a link that's slower one way doesn't keep three members pausing in turn" {
  var game = Game.lifelike(0, 3, calm, delay: 30)
  game.pacing = each(Pacing.keeps_sending, :sleeps)
  game.net.slow_links[(0, 1)] = ticks(16)
  expect_pauses_to_end(edit game)
}

test "pauses come to an end, whatever each link's latency is each way" (seed: Int) {
  set_time_limit(120s)
  var rng = random.new(seed)
  count = rng.between(2, 5)
  var game = Game.lifelike(seed, count, calm, delay: 60)
  game.pacing = if rng.chance(0.5) { :keeps_sending } else { :sleeps }
  for from in 0..count {
    for to in 0..count {
      if rng.chance(0.5) { game.net.slow_links[(from, to)] = ticks(rng.between(1, 20)) }
    }
  }

  game.run(40)
  for _ in 0..rng.below(20) { game.run_player(0) }
  expect_pauses_to_end(edit game)
}

test "a round trip is measured although the clocks differ" {
  session = with_head_start(0).players[0].session
  expect session.round_trip(1) == ticks(10)
  expect session.round_trip(0) is none and session.round_trip(9) is none
}

test "nobody pauses for a member that has left" {
  var game = Game.lifelike(0, 2, calm)
  game.run(5)
  game.players[1].leave()
  game.run(20)
  expect game.players[1].has_stopped() and pause_of(game, 0) == 0s
}

// Links that are much slower one way, at a delay that doesn't cover the slow direction.

fn slow_from_0_to_1(latency: Duration, count: Size = 3, delay: Delay = 3) -> Game {
  var game = Game.timed(count, delay)
  game.net.slow_links[(0, 1)] = latency
  game
}

test "three members run at full speed on half a round trip, if one link is slow one way" {
  var game = slow_from_0_to_1(400ms, delay: each(15, 16))
  expect_full_speed(edit game, from: 20s, span: 40s)
}

test "three members run at full speed with a range, if one link is slow one way" {
  var game = slow_from_0_to_1(each(400ms, 300ms))
  game.players[0].set_delay_range(1, 255)
  for start in 2..6 {
    expect_full_speed(edit game, from: 10s * start)
    expect game.players[0].session.delay() <= 17
  }
}

test "three members with several ticks in a frame run at full speed, if one link is slow one way" {
  var game = slow_from_0_to_1(526ms)
  game.net.weather.latency = 52ms
  game.players[0].set_delay_range(1, 255)
  for me, frame in [26ms, 15ms, 44ms] { game.players[me].machine.frame = frame }
  game.players[0].machine.receives_between_frames = true
  game.players[1].next_due = each(0ms, 4ms, 8ms, 12ms)
  expect_full_speed(edit game, from: 20s, span: 20s)
}

test "a ring of slow directions runs at full speed if the delay or the least covers them" {
  has_range = each(false, true)
  var game = Game.timed(4, delay: if has_range { 3 } else { 12 })
  if has_range { game.players[0].set_delay_range(12, 30) }
  game.net.weather.latency = 96ms
  for member in 0..4 {
    next = (member + 1) % 4
    game.net.slow_links[(member, next)] = 160ms
    game.net.slow_links[(next, member)] = 32ms
  }

  expect_full_speed(edit game, from: 10s, span: 30s)
}

fn any_lopsided_match(edit rng: random.Rng) -> Game {
  count = rng.between(3, 5)
  var links = Map<(Member, Member), Duration>()
  for from in 0..count {
    for to in 0..count { links[(from, to)] = 1ms * rng.between(1, 60) }
  }

  for _ in 0..rng.between(1, 3) {
    from = rng.below(count)
    links[(from, (from + rng.between(1, count - 1)) % count)] = 1ms * rng.between(100, 600)
  }

  round_trips = links.map((pair, latency) => latency + links[(pair.1, pair.0)])
  longest = round_trips.max() else panic("there are links")
  var game = Game.timed(count, delay: longest.ms().ceil_div(32) + rng.between(1, 3))
  game.net.slow_links = links
  game.patience = 20s
  game
}

test "pauses cost no ticks in the end, on any links where a match without them loses none" (
  seed: Int,
) {
  set_time_limit(120s)
  var rng = random.new(seed)
  loop {
    var game = any_lopsided_match(edit rng)
    for edit player in game.players { player.next_due = 1ms * rng.below(300) }
    var unpaused = Game { ..game, pacing: :never_pauses }
    unpaused.run_until(3s)
    if ticks_in(edit unpaused, 4s) < 250 { continue }
    game.run_until(12s)
    expect ticks_in(edit game, 4s) == 250
    return
  }
}

fn lead_over(game: Game, member: Member) -> Int {
  ticks = game.players.map(player => player.session.next_tick())
  (ticks.max() else panic("there are members")) - ticks[member]
}

test "pauses use up a real lead, but for what a link's being slower one way can hide" {
  way_back = each(20ms, 400ms)
  var game = slow_from_0_to_1(400ms, count: 4, delay: 60)
  game.net.slow_links[(1, 0)] = way_back
  late = each(0..4)
  game.run_until(3s)
  game.players[late].next_due += 600ms
  game.run_until(15s)
  expect lead_over(game, late) <= 1 + (400ms - way_back).ms().ceil_div(32)
}
