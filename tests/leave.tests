import lockstep { AlreadyLeaving, Session }
import ./helpers { inputs_of, setup }
import ./sim/game { Game }
import ./sim/model { expect_recovery }
import ./sim/network { calm, tick_length }

test "a member's inputs up to its departure come out, and it can give no more" {
  var session = Session.new(setup([0]), 0)
  _ = session.add_input([7])
  expect session.leave() == 2
  expect session.add_input([8]) fails AlreadyLeaving {}
  expect session.set_delay(9) fails AlreadyLeaving {}
  expect session.leave() fails AlreadyLeaving {}

  for _ in 0..2 { _ = session.advance(0s) }
  expect not session.is_finished(0s)
  expect session.advance(0s) is some(tick) and tick.left == [0] and inputs_of(tick, 0) == [[7]]
  expect session.is_finished(0s) and session.advance(0s) is none and session.stall(1s) is none
}

test "a member that leaves stays until the others have its last tick" {
  var game = Game.lifelike(0, 3, calm)
  game.run(5)
  game.players[0].leave()
  game.net.cuts.extend([(0, 1), (0, 2)])
  game.run(50)
  expect game.players[0].released.values().last()?.left == [0] and not game.players[0].has_stopped()
  expect game.waiting_for(1) == [0]

  expect_recovery(edit game)
  expect game.players[0].has_stopped() and game.players[1].session.members() == [1, 2]
}

test "after a departure, neither side waits longer than `linger` to hear from the other" {
  var game = Game.lifelike(0, 2, calm)
  game.run(5)
  game.players[0].leave()
  game.run(3)
  game.cut_off(0)
  game.run(9s / tick_length)
  expect not game.players[0].has_stopped()
    and game.players[1].session.outgoing(game.clock_of(1)).size == 1
  game.run(2s / tick_length)
  expect game.players[0].has_stopped()
    and game.players[1].session.outgoing(game.clock_of(1)).is_empty()
}
