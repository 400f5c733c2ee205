// Starting a session, and the packets that it sends and refuses.
import codec
import lockstep { Session, Setup }
import ./helpers { deliver, inputs_of, packet_to, sessions, setup }

test "a tick waits for everyone" {
  var all = sessions(3)
  expect all[0].advance(0s) is none
  deliver(edit all, 1, 0)
  expect all[0].advance(0s) is none
  deliver(edit all, 2, 0)
  expect all[0].advance(0s)?.number == 0
  expect all[0].advance(0s)?.number == 1
  expect all[0].advance(0s) is none
}

test "an input is repeated until it's confirmed" {
  var all = sessions(2)
  deliver(edit all, 1, 0)
  expect all[0].add_input("jump") == 2
  expect not packet_to(all[0], 1).contains("jump")
  _ = all[0].advance(0s)
  expect packet_to(all[0], 1).contains("jump")
  _ = all[0].advance(0s)
  deliver(edit all, 0, 1)
  expect packet_to(all[0], 1).contains("jump")
  deliver(edit all, 1, 0)
  expect not packet_to(all[0], 1).contains("jump")

  for _ in 0..2 { _ = all[1].advance(0s) }
  expect all[1].advance(0s) is some(tick) and inputs_of(tick, 0) == [copy "jump".bytes]
}

test "a setup has to list me, and nobody twice" {
  expect Session.new(setup([0, 1]), 2) fails :not_a_member(2)
  expect Session.new(setup([]), 2) fails :not_a_member(2)
  expect Session.new(setup([1, 0, 1]), 0) fails :listed_twice(1)
}

test "setups have to match, apart from the order of their members" {
  var ann = Session.new(setup([0, 1]), 0)
  expect ann.receive(1, packet_to(Session.new(setup([1, 0]), 1), 0), 0s) succeeds

  other = each(setup([0, 1, 2]), setup([0, 1], delay: 3), Setup { ..setup([0, 1]), id: "next" })
  expect ann.receive(1, packet_to(Session.new(other, 1), 0), 0s) fails :unreadable
}

test "a packet from or for someone else is refused" {
  var all = sessions(3)
  expect all[0].receive(2, packet_to(all[1], 0), 0s) fails :misaddressed
  expect all[0].receive(1, packet_to(all[1], 2), 0s) fails :misaddressed
}

test "a member that starts over can't change what it has sent" {
  var all = sessions(2), restarted = Session.new(setup([0, 1]), 0)
  restarted.receive(1, packet_to(all[1], 0), 0s)
  deliver(edit all, 1, 0)
  _ = all[0].add_input("left")
  _ = all[0].advance(0s)
  deliver(edit all, 0, 1)
  expect restarted.receive(1, packet_to(all[1], 0), 0s) fails :confirms_unsent

  _ = restarted.add_input("right")
  _ = restarted.advance(0s)
  expect all[1].receive(0, packet_to(restarted, 1), 0s) fails :changed_input(0, 2)
  for _ in 0..2 { _ = all[1].advance(0s) }
  expect all[1].advance(0s) is some(tick) and inputs_of(tick, 0) == [copy "left".bytes]
}

test "each error says in words what went wrong" {
  var session = Session.new(setup([0, 1], delay: 3), 0), texts = List<Text>()
  _ = session.leave()
  _ = session.set_delay_range(9, 8) catch e { texts.push("{e}") }
  _ = session.invite(2) catch e { texts.push("{e}") }
  _ = Session.new(setup([0, 1], delay: 3), 7) catch e { texts.push("{e}") }
  _ = Session.join([], 0) catch e { texts.push("{e}") }
  session.receive(1, [], 0s) catch e { texts.push("{e}") }
  expect texts == [
    "the least delay is above the most",
    "this member has already asked to leave the session",
    "7 isn't one of the members that start on this tick",
    "the welcome is damaged",
    "the packet is damaged, or is from a session with another setup",
  ]
}

test "a member's first packet has just the bytes that its peers' versions expect" {
  session = Session.new(Setup { ..setup([0, 1], delay: 3), id: "m" }, 0)
  hex = "85610ab815ae57a4cd09f78279a026cb1bac53325b018279a026cb1bac53325b0000890a04851769"
    + "2f0334dc3ff38694a543aaf3b4e00000606060400060a105380c3e49f4617b6799cb8279a026cb1b"
    + "ac53325b00636060600000001c1c3229"
  expect session.outgoing(0s).map(packet => (packet.to, codec.hex(packet.bytes))) == [(1, hex)]
}
