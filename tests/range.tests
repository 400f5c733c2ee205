// Asking for a range, and which request wins.
import lockstep { AlreadyLeaving, DelayRange, EmptyRange, Session }
import ./helpers { setup }
import ./sim/game { Game }

fn expect_everyone_has(game: Game, delay: Int, range: DelayRange?) {
  for player in game.players {
    expect player.session.delay() == delay and player.session.delay_range() == range
  }
}

test "a range applies after the tick that's returned, which moves the delay to its nearer end" {
  (least, most, delay) = each((10, 30, 10), (1, 4, 4), (2, 30, 6), (255, 255, 255))
  var game = Game.new(4)
  expect game.players[0].session.set_delay_range(least, most) == 6
  game.run_to(9)
  expect game.players[0].session.next_tick() == 6
  expect_everyone_has(game, 6, none)
  game.run_step()
  for player in game.players { expect player.released[6].delay == delay }
  expect_everyone_has(game, delay, DelayRange { least, most })
}

test "a range is refused if it's empty or the member is leaving, and nothing changes" {
  var session = Session.new(setup([0]), 0)
  expect session.set_delay_range(9, 8) fails EmptyRange {}
  _ = session.leave()
  expect session.set_delay_range(8, 9) fails AlreadyLeaving {}
  while session.advance(0s) is some(tick) { expect tick.delay == 2 }
  expect session.delay_range() is none
}

test "of ranges, the highest most wins, and then the highest least" {
  (least, most, winner) = each(
    (4, 20, DelayRange { least: 2, most: 30 }),
    (4, 30, DelayRange { least: 4, most: 30 }),
    (1, 30, DelayRange { least: 2, most: 30 }),
    (1, 31, DelayRange { least: 1, most: 31 }),
  )

  var game = Game.new(4)
  game.players[0].set_delay_range(2, 30)
  game.players[1].set_delay_range(least, most)
  game.run_to(10)
  expect_everyone_has(game, 6, winner)
}

test "a fixed delay beats other members' ranges, for good" {
  var game = Game.new(4)
  game.players[0].set_delay_range(2, 30)
  game.players[1].set_delay_range(4, 20)
  game.players[2].set_delay(7)
  game.run_to(9)
  while game.step < 1000 {
    game.run_step()
    expect_everyone_has(game, 7, none)
  }
}

test "of one member's requests of either kind, the last counts" {
  var game = Game.new(2)
  game.players[0].set_delay(20)
  game.players[0].set_delay_range(9, 40)
  game.players[0].set_delay_range(8, 10)
  game.run_to(20)
  expect_everyone_has(game, 8, DelayRange { least: 8, most: 10 })
  game.players[1].set_delay_range(9, 40)
  game.players[1].set_delay(5)
  game.run_to(40)
  expect_everyone_has(game, 5, none)
}

test "a range outlasts whoever asked, and binds a newcomer" {
  var game = Game.with_range(2)
  game.players[0].leave()
  game.run_to(30)
  game.players[1].invite(2)
  game.run_to_join(1, newcomer: 2)
  expect game.players[2].session.delay_range() == DelayRange { least: 2, most: 30 }
}
