// Word of a drop from someone who is no longer in the match.
import lockstep { Member }
import ./sim/game { Game }
import ./sim/player { PlayerId }

// Member 0 invites the newcomer, and welcomes it as soon as it can.
fn bring_in(edit game: Game, newcomer: Member) {
  game.players[0].invite(newcomer)
  game.run_to_join(0, newcomer)
}

// These have just each other at 70 s, and have never had word of a drop.
fn expect_playing_on(edit game: Game, ids: [PlayerId]) {
  game.run_until(70s)
  members = ids.map(id => game.players[id].member)
  for id in ids {
    player = game.players[id]
    expect not player.has_had_notice
    expect player.session.members() == members and player.session.stall(game.now()) is none
  }
}

test "a leaver that hears nothing and gives up on the rest leaves them no word" {
  (count, comes_back) = each((3, true), (3, false), (2, false))
  var game = Game.timed(count)
  game.may_split = true
  game.run_until(1s)
  game.players[1].leave()
  game.net.cuts.extend([(0, 1), (2, 1)])
  game.run_until(4s)
  game.net.cuts.clear()
  expect game.players[0].changes().map(tick => (tick.number, tick.left)) == [(64, [1])]
  expect game.players[1].changes().any(tick => tick.dropped.has(0))

  game.run_until(10s)
  if comes_back { bring_in(edit game, 1) }
  game.run_until(60s)
  if count == 3 { game.players[2].leave() }
  expect_playing_on(edit game, if comes_back { [0, 3] } else { [0] })
  expect count == 2 or not game.players[2].has_had_notice
}

test "nor does a newcomer that ends up apart from the rest" {
  var game = Game.timed(3)
  game.may_split = true
  game.run_until(1s)
  game.net.cuts.extend([(0, 1), (0, 2)])
  bring_in(edit game, 3)
  expect game.players[0].changes().map(tick => (tick.number, tick.joined)) == [(64, [3])]
  game.run_until(1100ms)
  game.players[0].state = :down

  game.run_until(60s)
  expect game.players[1].changes().map(tick => (tick.number, tick.dropped)) == [(64, [0])]
  expect game.players[3].changes().map(tick => (tick.number, tick.dropped)) == [(67, [0, 1, 2])]
  game.players[2].leave()
  expect_playing_on(edit game, [1])
}
