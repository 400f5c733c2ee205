// These tests look inside a Session. Those in tests/ only use what a program can.
import ./core/log { Position }
import ./core/packet { Run }

fn started(members: [Member], me: Member) -> Session {
  Session.new(Setup { id: "test", members: copy members, delay: 2, tick_length: 10ms }, me)
}

type Step = hear(Bool, Size, Status, List<Run>) | advance | give_up

test "no packet with a good checksum causes a panic" (steps: List<(Step, Duration)>) {
  var session = started([0, 1, 2], 0)
  seats = copy session.roster.seats
  for (step, now) in steps {
    match step {
      :hear(is_first, confirmed, status, runs) => {
        from = seats[if is_first { 1 } else { 2 }]
        aimed = runs.map(run => Run { ..run, seat: seats[run.seat.member.floor_mod(3)] })
        message = Packet { from, to: seats[0], confirmed, status, runs: aimed }
        session.receive(from.member, message.encode(session.key), now) catch _ {}
      }
      :advance => _ = session.advance(now)
      :give_up => session.give_up(now)
    }

    _ = (session.outgoing(now), session.stall(now), session.round_trip(1))
    expect session.pause(now) >= 0s
  }
}

test "a position that no frame has doesn't cause a panic" {
  var session = started([1, 2], 1)
  [me, from] = session.roster.seats else panic("there are two members")
  partway: List<(Seat, Position)> = [
    (me, Position { tick: 0, index: each(-1, 1, Int.max_value()) }),
  ]
  status = Status { next_tick: 0, sent_at: 0s, partway }
  runs = [Run { seat: from, start: 0, frames: [[:leave, :leave]], skipped: 1 << 56 }]
  session.receive(2, Packet { from, to: me, confirmed: 0, status, runs }.encode(session.key), 0s)
  expect session.advance(0s) is none and session.outgoing(0s).size == 1
}

test "a position that a passed-on frame doesn't have doesn't cause a panic" {
  var session = started([1, 2, 3], 1)
  [me, from, third] = session.roster.seats else panic("there are three members")
  session.receive(3, started([1, 2, 3], 3).outgoing(0s)[0].bytes, 0s)
  partway: List<(Seat, Position)> = [(third, Position { tick: 0, index: 1 })]
  status = Status { next_tick: 0, sent_at: 0s, missing: [third, third], partway }
  session.receive(2, Packet { from, to: me, confirmed: 2, status }.encode(session.key), 0s)
  expect session.outgoing(0s).size == 2
}

fn welcome_at(next_tick: Size) -> List<u8> {
  // A Roster's fields are private, but it reads from any record that has their names.
  forged = bytes.encode(RosterFields {
    next_tick,
    delay: 2,
    seats: [Seat { member: 1, key: 0 }],
    lineage: 0,
  })

  first = bytes.try_decode<Roster>(forged) else panic("it has a roster's fields")
  checksum.with_checksum(
    bytes.encode(Welcome { key: 0, tick_length: 10ms, roster: first, newcomers: [1] }),
    0,
  )
}

data RosterFields is Bytes { next_tick: Size, delay: Delay, seats: List<Seat>, lineage: u32 }

test "a welcome is refused if it's malformed, or its ticks would run out" {
  expect Session.join(checksum.with_checksum([1, 2], 0), 1) fails :unreadable_welcome
  expect Session.join(welcome_at(1 << 56), 1) fails :unreadable_welcome
  var session = Session.join(welcome_at(1 << 40), 1)
  expect session.advance(0s)?.number == 1 << 40
}

test "a peer can't make us hold frames without limit" {
  var session = started([1, 2], 1)
  [me, from] = session.roster.seats else panic("there are two members")
  runs = [Run { seat: from, start: 0, frames: List.filled(5000, []) }]
  message = Packet {
    from,
    to: me,
    confirmed: 0,
    status: Status { next_tick: 0, sent_at: 0s },
    runs,
  }

  session.receive(2, message.encode(session.key), 0s)
  expect session.inbox.end(from) == 510
}

test "a long session forgets old frames, and a member that left and fell silent" {
  var all = [1, 2, 3].map(me => started([1, 2, 3], me))
  expect all[2].leave() == 2
  for step in 0..1500 {
    now = 10ms * step
    present = if step < 4 { 3 } else { 2 }
    for i in 0..present {
      _ = all[i].advance(now)
      for sent in all[i].outgoing(now) { all[sent.to - 1].receive(i + 1, sent.bytes, now) }
    }
  }

  expect all[0].next_tick() > 1490 and all[0].peers.size == 1
  expect all[0].outbox.sealed.frames.size <= 4
  expect all[0].inbox.get(all[1].seat, all[0].next_tick() - 3) is none
}

test "errors name the member and the tick" {
  expect "{PacketError.changed_input(4, 90)}" == "the packet changes member 4's input for tick 90"
  expect "{SetupError.listed_twice(4)}" == "member 4 is listed twice"
}
