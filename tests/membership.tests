// Members that join, leave and come back.
import lockstep { AlreadyLeaving, Session }
import ./helpers { deliver, inputs_of, packet_to, sessions, setup }
import ./sim/game { Game }
import ./sim/model { expect_recovery }
import ./sim/network { calm, tick_length }

// Member 0 starts alone, and lets in member 1 on tick 1.
fn with_newcomer() -> List<Session> {
  var host = Session.new(setup([0], delay: 1), 0)
  expect host.invite(1) == 1
  expect host.advance(0s)?.joined == [] and host.welcome() is none
  expect host.advance(0s)?.joined == [1]
  newcomer = welcomed(host, 1)
  [host, newcomer]
}

fn welcomed(host: Session, member: Int) -> Session {
  Session.join(host.welcome() else panic("someone has just joined"), member)
}

fn advance_both(edit all: List<Session>) {
  deliver(edit all, 0, 1)
  deliver(edit all, 1, 0)
  tick = all[0].advance(0s)
  expect tick is not none and all[1].advance(0s) == tick
}

test "the tick after a join waits for the newcomer" {
  var all = with_newcomer()
  expect all[1].next_tick() == 2 and all[1].members() == [0, 1] and all[1].delay() == 1
  expect all[0].advance(0s) is none and all[0].stall(0s)?.waiting_for == [1]
  advance_both(edit all)
  expect all[0].welcome() is none
}

test "a newcomer that's invited twice joins once, and a member doesn't join again" {
  var all = with_newcomer()
  for edit session in all {
    for member in [2, 0, -1] { _ = session.invite(member) }
  }

  for _ in 0..2 { advance_both(edit all) }
  expect all[0].members() == [-1, 0, 1, 2] and all[0].welcome() == all[1].welcome()
}

test "a welcome is only for its newcomers, and has to be whole" {
  welcome = with_newcomer()[0].welcome() else panic("someone has just joined")
  expect Session.join(welcome, 0) fails :not_a_member(0)
  expect Session.join(welcome, 2) fails :not_a_member(2)
  expect Session.join(welcome[1..], 1) fails :unreadable_welcome
}

test "a member can come back, and the packets of its earlier seat count for nothing" {
  var all = with_newcomer()
  expect all[1].leave() == 3
  advance_both(edit all)
  expect all[0].invite(1) == 4
  advance_both(edit all)
  earlier = copy all[1]
  expect all[0].advance(0s)?.joined == [1]

  all[1] = welcomed(all[0], 1)
  all[0].receive(1, packet_to(earlier, 0), 0s)
  expect all[0].advance(0s) is none
  expect all[1].add_input([7]) == 6
  for packet in all[0].outgoing(0s) { all[1].receive(0, packet.bytes, 0s) }
  expect all[1].advance(0s)?.number == 5
  deliver(edit all, 1, 0)
  expect all[0].advance(0s)?.number == 5
  expect all[0].advance(0s) is some(tick) and inputs_of(tick, 1) == [[7]]
}

test "a member's inputs up to its departure come out, and it can give no more" {
  var session = Session.new(setup([0]), 0)
  _ = session.add_input([7])
  expect session.leave() == 2
  expect session.add_input([8]) fails AlreadyLeaving {}
  expect session.set_delay(9) fails AlreadyLeaving {}
  expect session.leave() fails AlreadyLeaving {}

  for _ in 0..2 { _ = session.advance(0s) }
  expect not session.is_finished(0s)
  expect session.advance(0s) is some(tick) and tick.left == [0] and inputs_of(tick, 0) == [[7]]
  expect session.is_finished(0s) and session.advance(0s) is none and session.stall(1s) is none
}

test "a member that leaves stays until the others have its last tick" {
  var game = Game.lifelike(0, 3, calm)
  game.run(5)
  game.players[0].leave()
  game.net.cuts.extend([(0, 1), (0, 2)])
  game.run(50)
  expect game.players[0].released.values().last()?.left == [0] and not game.players[0].has_stopped()
  expect game.waiting_for(1) == [0]

  expect_recovery(edit game)
  expect game.players[0].has_stopped() and game.players[1].session.members() == [1, 2]
}

test "after a departure, neither side waits longer than `linger` to hear from the other" {
  var game = Game.lifelike(0, 2, calm)
  game.run(5)
  game.players[0].leave()
  game.run(3)
  game.cut_off(0)
  game.run(9s / tick_length)
  expect not game.players[0].has_stopped()
    and game.players[1].session.outgoing(game.clock_of(1)).size == 1
  game.run(2s / tick_length)
  expect game.players[0].has_stopped()
    and game.players[1].session.outgoing(game.clock_of(1)).is_empty()
}

test "a member can be invited again on the tick after its last, but not on that one" {
  (invited_at, joins) = each((1s, false), (1016ms, true))
  var game = Game.timed(3)
  game.run_until(1s)
  game.players[2].leave()
  game.run_until(invited_at)
  game.players[0].invite(2)
  game.run_until(2s)
  for player in game.players[..2] {
    changes = player.changes().map(tick => (tick.number, tick.left, tick.joined))
    expect changes == if joins { [(64, [2], []), (65, [], [2])] } else { [(64, [2], [])] }
  }
}

// A member that has come back has several seats at once, which share its packets.

// Member 0 is the host. The guests are member 1's seats, and the last is the current one.
data Visits { host: Session, guests: List<Session>, now: Duration = 0s }

fn Visits.new() -> Visits {
  all = sessions(2, delay: 1)
  Visits { host: all[0], guests: [all[1]] }
}

// The host releases a tick, and the guest hears nothing of it.
fn Visits.advance_host(edit self) {
  @now += tick_length
  for packet in @guests[@guests.size - 1].outgoing(@now) { @host.receive(1, packet.bytes, @now) }
  expect @host.advance(@now) is not none
}

fn Visits.fill_16_packets(edit self) {
  for _ in 0..16 { _ = @host.add_input(List.filled(1000, 0)) }
}

// The guest is back before it has had the host's inputs for its last tick.
fn Visits.leave_and_return(edit self) {
  edit guest = @guests[@guests.size - 1]
  _ = guest.leave()
  for packet in @host.outgoing(@now) { guest.receive(0, packet.bytes, @now) }
  expect guest.advance(@now) is not none

  @fill_16_packets()
  @advance_host()
  _ = @host.invite(1)
  for _ in 0..2 { @advance_host() }
  @guests.push(Session.join(@host.welcome() else panic("1 has just joined"), 1))
}

// Runs the host and these seats. The others are silent.
fn Visits.run(edit self, seats: [Int], steps: Size) {
  for _ in 0..steps {
    @now += tick_length
    _ = @host.advance(@now)
    packets = @host.outgoing(@now)
    expect packets.size <= 25
    for seat in seats {
      edit guest = @guests[seat]
      for packet in packets { guest.receive(0, packet.bytes, @now) }
      _ = guest.advance(@now)
      for packet in guest.outgoing(@now) { @host.receive(1, packet.bytes, @now) }
    }
  }
}

test "a member gets 25 packets for all its seats, and silent ones don't hold up the others" {
  var visits = Visits.new()
  returns = each(1, 2, 30)
  for _ in 0..returns { visits.leave_and_return() }
  visits.fill_16_packets()
  visits.advance_host()
  expect visits.host.advance(visits.now) is none
  expect visits.host.outgoing(visits.now).size == 25

  earlier = each(0, returns - 1)
  visits.run([earlier], 4)
  expect visits.guests[earlier].is_finished(visits.now)

  first_tick = visits.guests[returns].next_tick()
  visits.run([returns], 10)
  expect visits.guests[returns].next_tick() == first_tick + 10
}

// The guest never hears that it was dropped, and runs on beside its next seat.
fn Visits.drop_and_invite(edit self) {
  @now += tick_length
  while @host.members().has(1) {
    if @host.advance(@now) is none { @host.give_up(@now) }
  }

  _ = @host.invite(1)
  for _ in 0..2 { _ = @host.advance(@now) }
  @guests.push(Session.join(@host.welcome() else panic("1 has just joined"), 1))
}

test "a dropped seat is told at once, even if the member's other seats could fill all 25 packets" {
  var visits = Visits.new()
  drops = each(1, 2, 30)
  for _ in 0..drops { visits.drop_and_invite() }
  visits.leave_and_return()
  visits.fill_16_packets()
  visits.advance_host()
  expect visits.host.advance(visits.now) is none
  expect visits.host.outgoing(visits.now).size == 25

  dropped = each(0, drops - 1)
  visits.run([dropped], 2)
  expect visits.guests[dropped].drop_notice()?.kept == [0]

  current = drops + 1
  first_tick = visits.guests[current].next_tick()
  visits.run([dropped, drops, current], 10)
  expect visits.guests[drops].is_finished(visits.now)
  expect visits.guests[current].next_tick() == first_tick + 10
  expect visits.guests[current].drop_notice() is none
}
