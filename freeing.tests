// What a Session keeps, and what it frees.
import random
import ./tests/sim/game { Game }
import ./tests/sim/load { Load }
import ./tests/sim/network { ticks }
import ./tests/sim/player { State }

// The first tick for which it holds anyone's frame.
fn Session.oldest_held(self) -> Int {
  var tick = @outbox.sealed.start
  while @peers.any((seat, _) => @inbox.get(seat, tick - 1) is not none) { tick -= 1 }
  tick
}

fn Session.ticks_held(self) -> Int {
  latest = @peers.map((seat, _) => @inbox.end(seat)).max() else 0
  max(latest, @outbox.open_tick() + 1) - @oldest_held()
}

fn with_large_inputs(count: Size) -> Game {
  var game = Game.new(count)
  game.set_load(Load { input_size: 200 })
  game
}

fn expect_little_held(edit game: Game, until: Int) {
  while game.step < until {
    game.run_step()
    for player in game.players { expect player.session.ticks_held() <= 100 }
  }
}

test "inputs are freed while a link is broken, and it's at full speed once that's mended" {
  var game = with_large_inputs(3)
  game.net.separate([0], [1])
  expect_little_held(edit game, until: 5000)
  game.net.cuts.clear()
  expect_little_held(edit game, until: 5500)
  counts = game.players.map(player => player.released.size)
  expect_little_held(edit game, until: 6000)
  for me, player in game.players { expect player.released.size == counts[me] + 500 }
}

test "inputs are freed if everyone reaches just one member, and a crash drops nobody else" {
  var game = with_large_inputs(4)
  game.net.separate([1, 2, 3], [1, 2, 3])
  expect_little_held(edit game, until: 5000)
  game.players[3].state = :down
  expect_little_held(edit game, until: 5500)
  game.expect_together([0, 1, 2])
  for me in 0..3 { expect game.players[me].dropped() == [[3]] }
}

// The first tick that some member has yet to release.
fn slowest_tick(game: Game) -> Int {
  playing =
    game.players.filter_map(each => if each.has_left() { none } else { each.session.next_tick() })
  playing.min() else panic("member 0 stays")
}

// Everyone can pass on all the frames of each tick that it has released and someone else hasn't.
fn expect_needed_held(game: Game) {
  slowest = slowest_tick(game)
  for me, player in game.players {
    session = player.session
    for number in slowest..session.next_tick() {
      tick = player.released.get(number) else continue
      expect session.outbox.sealed.get(number) is not none
      for each in tick.members {
        expect each.member == me or session.peers.any((seat, _) => {
          seat.member == each.member and session.inbox.get(seat, number) is not none
        })
      }
    }
  }
}

test "whichever links are broken, just the inputs that everyone has released are freed" (
  seed: Int,
) {
  set_time_limit(120s)
  var rng = random.new(seed)
  count = rng.between(3, 7)
  var game = Game.new(count, delay: rng.between(1, 12))
  game.net.weather.latency = ticks(rng.between(1, 3))
  game.run_to(rng.below(30))
  game.net.break_any_links(count + 1, edit rng)

  // Nobody relies on the last member to pass things on, so that's the one that may leave.
  change = rng.below(3)
  if change == 1 {
    game.players[count - 1].leave()
  } else if change == 2 {
    host = rng.below(count)
    game.players[host].invite(count)
    game.run_to_join(host, newcomer: count)
  }

  // One member falls behind for a while, but not for long enough to be dropped.
  sleeper = rng.below(count)
  for state in [State.down, :running] {
    game.players[sleeper].state = state
    for _ in 0..40 {
      game.run_step()
      expect_needed_held(game)
    }
  }

  // This ends well within `linger`, so that a member that has left isn't just timed out.
  released = slowest_tick(game)
  for _ in 0..150 {
    game.run_step()
    expect_needed_held(game)
  }

  expect slowest_tick(game) > released
  for player in game.players {
    expect player.drops().is_empty()
    expect player.session.has_left() or player.session.oldest_held() >= released
  }
}
