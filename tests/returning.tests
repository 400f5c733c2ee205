// A member that has left and come back has several stays at once, which share its packets.
import lockstep { Session }
import ./helpers { sessions }
import ./sim/network { tick_length }

// Member 0 is the host. The guests are member 1's stays, and the last is the current one.
data Visits { host: Session, guests: List<Session>, now: Duration = 0s }

fn Visits.new() -> Visits {
  all = sessions(2, delay: 1)
  Visits { host: all[0], guests: [all[1]] }
}

// The host releases a tick, and the guest hears nothing of it.
fn Visits.advance_host(edit self) {
  @now += tick_length
  for packet in @guests[@guests.size - 1].outgoing(@now) { @host.receive(1, packet.bytes, @now) }
  expect @host.advance(@now) is not none
}

fn Visits.fill_16_packets(edit self) {
  for _ in 0..16 { _ = @host.add_input(List.filled(1000, 0)) }
}

// The guest is back before it has had the host's inputs for its last tick.
fn Visits.leave_and_return(edit self) {
  edit guest = @guests[@guests.size - 1]
  _ = guest.leave()
  for packet in @host.outgoing(@now) { guest.receive(0, packet.bytes, @now) }
  expect guest.advance(@now) is not none

  @fill_16_packets()
  @advance_host()
  _ = @host.invite(1)
  for _ in 0..2 { @advance_host() }
  @guests.push(Session.join(@host.welcome() else panic("1 has just joined"), 1))
}

// Runs the host and these stays. The others are silent.
fn Visits.run(edit self, stays: [Int], steps: Size) {
  for _ in 0..steps {
    @now += tick_length
    _ = @host.advance(@now)
    packets = @host.outgoing(@now)
    expect packets.size <= 25
    for stay in stays {
      edit guest = @guests[stay]
      for packet in packets { guest.receive(0, packet.bytes, @now) }
      _ = guest.advance(@now)
      for packet in guest.outgoing(@now) { @host.receive(1, packet.bytes, @now) }
    }
  }
}

test "a member gets 25 packets for all its stays, and silent ones don't hold up the others" {
  var visits = Visits.new()
  returns = each(1, 2, 30)
  for _ in 0..returns { visits.leave_and_return() }
  visits.fill_16_packets()
  visits.advance_host()
  expect visits.host.advance(visits.now) is none
  expect visits.host.outgoing(visits.now).size == 25

  earlier = each(0, returns - 1)
  visits.run([earlier], 4)
  expect visits.guests[earlier].is_finished(visits.now)

  first_tick = visits.guests[returns].next_tick()
  visits.run([returns], 10)
  expect visits.guests[returns].next_tick() == first_tick + 10
}

// The guest never hears that it was dropped, and runs on beside its next stay.
fn Visits.drop_and_invite(edit self) {
  @now += tick_length
  while @host.members().has(1) {
    if @host.advance(@now) is none { @host.give_up(@now) }
  }

  _ = @host.invite(1)
  for _ in 0..2 { _ = @host.advance(@now) }
  @guests.push(Session.join(@host.welcome() else panic("1 has just joined"), 1))
}

test "a dropped stay is told at once, even if the member's other stays could fill all 25 packets" {
  var visits = Visits.new()
  drops = each(1, 2, 30)
  for _ in 0..drops { visits.drop_and_invite() }
  visits.leave_and_return()
  visits.fill_16_packets()
  visits.advance_host()
  expect visits.host.advance(visits.now) is none
  expect visits.host.outgoing(visits.now).size == 25

  dropped = each(0, drops - 1)
  visits.run([dropped], 2)
  expect visits.guests[dropped].drop_notice()?.kept == [0]

  current = drops + 1
  first_tick = visits.guests[current].next_tick()
  visits.run([dropped, drops, current], 10)
  expect visits.guests[drops].is_finished(visits.now)
  expect visits.guests[current].next_tick() == first_tick + 10
  expect visits.guests[current].drop_notice() is none
}
