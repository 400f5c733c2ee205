import lockstep { Session }
import ./helpers { deliver, inputs_of, packet_to, setup }

// Member 0 starts alone, and lets in member 1 on tick 1.
fn with_newcomer() -> List<Session> {
  var host = Session.new(setup([0], delay: 1), 0)
  expect host.invite(1) == 1
  expect host.advance(0s)?.joined == [] and host.welcome() is none
  expect host.advance(0s)?.joined == [1]
  newcomer = welcomed(host, 1)
  [host, newcomer]
}

fn welcomed(host: Session, member: Int) -> Session {
  Session.join(host.welcome() else panic("someone has just joined"), member)
}

fn advance_both(edit all: List<Session>) {
  deliver(edit all, 0, 1)
  deliver(edit all, 1, 0)
  tick = all[0].advance(0s)
  expect tick is not none and all[1].advance(0s) == tick
}

test "the tick after a join waits for the newcomer" {
  var all = with_newcomer()
  expect all[1].next_tick() == 2 and all[1].members() == [0, 1] and all[1].delay() == 1
  expect all[0].advance(0s) is none and all[0].stall(0s)?.waiting_for == [1]
  advance_both(edit all)
  expect all[0].welcome() is none
}

test "a newcomer that's invited twice joins once, and a member doesn't join again" {
  var all = with_newcomer()
  for edit session in all {
    for member in [2, 0, -1] { _ = session.invite(member) }
  }

  for _ in 0..2 { advance_both(edit all) }
  expect all[0].members() == [-1, 0, 1, 2] and all[0].welcome() == all[1].welcome()
}

test "a welcome is only for its newcomers, and has to be whole" {
  welcome = with_newcomer()[0].welcome() else panic("someone has just joined")
  expect Session.join(welcome, 0) fails :not_a_member(0)
  expect Session.join(welcome, 2) fails :not_a_member(2)
  expect Session.join(welcome[1..], 1) fails :unreadable_welcome
}

test "a member can come back, and the packets of its earlier stay count for nothing" {
  var all = with_newcomer()
  expect all[1].leave() == 3
  advance_both(edit all)
  expect all[0].invite(1) == 4
  advance_both(edit all)
  earlier = copy all[1]
  expect all[0].advance(0s)?.joined == [1]

  all[1] = welcomed(all[0], 1)
  all[0].receive(1, packet_to(earlier, 0), 0s)
  expect all[0].advance(0s) is none
  expect all[1].add_input([7]) == 6
  for packet in all[0].outgoing(0s) { all[1].receive(0, packet.bytes, 0s) }
  expect all[1].advance(0s)?.number == 5
  deliver(edit all, 1, 0)
  expect all[0].advance(0s)?.number == 5
  expect all[0].advance(0s) is some(tick) and inputs_of(tick, 1) == [[7]]
}
