import lockstep { AlreadyLeaving, Session }
import ./helpers { inputs_of, setup }
import ./network { Network, calm }

test "a member's inputs up to its departure come out, and it can give no more" {
  var session = Session.new(setup([1]), 1)
  _ = session.add_input([7])
  expect session.leave() == 2
  expect session.add_input([8]) fails AlreadyLeaving {}
  expect session.set_delay(9) fails AlreadyLeaving {}
  expect session.leave() fails AlreadyLeaving {}

  for _ in 0..2 { _ = session.advance(0s) }
  expect not session.is_finished(0s)
  expect session.advance(0s) is some(tick) and tick.left == [1] and inputs_of(tick, 1) == [[7]]
  expect session.is_finished(0s) and session.advance(0s) is none and session.stall(1s) is none
}

test "a member that leaves stays until the others have its last tick" {
  var net = Network.new(0, 3, calm)
  net.run(5)
  net.leave(1)
  net.cuts.extend([(1, 2), (1, 3)])
  net.run(50)
  expect net.players[1].released.last()?.left == [1] and not net.players[1].has_quit
  expect net.waiting_for(2) == [1]

  net.expect_recovery()
  expect net.players[1].has_quit and net.players[2].session.members() == [2, 3]
}

test "after a departure, neither side waits longer than `linger` to hear from the other" {
  var net = Network.new(0, 2, calm)
  net.run(5)
  net.leave(1)
  net.run(3)
  net.cut_off(1)
  net.run(900)
  expect not net.players[1].has_quit and net.players[2].session.outgoing(net.now(2)).size == 1
  net.run(200)
  expect net.players[1].has_quit and net.players[2].session.outgoing(net.now(2)).is_empty()
}
