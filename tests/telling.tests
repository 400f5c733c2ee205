// A dropped member is told that the others have gone on without it.
import lockstep { DropNotice, Member }
import ./game { step_length }
import ./party { Guest, Party, Sent }

const without_3 = DropNotice { tick: 103, kept: [0, 1, 2] }

fn notice_of(party: Party, member: Member) -> DropNotice? {
  party.guests[member].session.drop_notice()
}

// Runs the steps before this one, in which these members are told nothing, and returns their
// packets.
fn run_untold(edit party: Party, members: [Member], until: Int) -> List<Sent> {
  var sent = List<Sent>()
  while party.step < until {
    party.run_step()
    sent.extend(party.just_sent)
    for member in members { expect notice_of(party, member) is none }
  }

  sent
}

fn with_3_frozen() -> Party {
  var party = Party.new(4)
  party.run_to(100)
  party.guests[3].is_frozen = true
  party
}

test "a member that was dropped while it was frozen is told when it wakes" {
  var party = with_3_frozen()
  _ = run_untold(edit party, [0, 1, 2, 3], until: 300)
  for me in 0..3 { expect party.guests[me].drops() == [(103, [3])] }
  party.guests[3].is_frozen = false
  _ = run_untold(edit party, [0, 1, 2], until: 310)
  expect notice_of(party, 3) == without_3

  // If it takes no notice, it drops the others in turn.
  _ = run_untold(edit party, [0, 1, 2], until: 600)
  expect party.guests[3].session.members() == [3] and notice_of(party, 3) is none
}

test "nobody is dropped or told after a short freeze" {
  var party = with_3_frozen()
  _ = run_untold(edit party, [0, 1, 2, 3], until: 160)
  party.guests[3].is_frozen = false
  _ = run_untold(edit party, [0, 1, 2, 3], until: 600)
  party.expect_together([0, 1, 2, 3])
}

test "a member is told however long it was away, and isn't sent packets all that time" {
  var party = with_3_frozen()
  party.run_to(1000)
  sent = run_untold(edit party, [0, 1, 2, 3], until: 4000)
  expect sent.all(packet => packet.to != 3)
  party.guests[3].is_frozen = false
  party.run_to(4010)
  expect notice_of(party, 3) == without_3
}

test "a member that joins again is never told about its earlier stay" {
  var party = with_3_frozen()
  var sent = run_untold(edit party, [0, 1, 2], until: 300)
  party.guests[3].is_frozen = false
  sent.append(run_untold(edit party, [0, 1, 2], until: 310))
  expect notice_of(party, 3) == without_3

  party.guests[3].is_frozen = true
  _ = party.guests[0].session.invite(3)
  var session = party.run_to_join(0, newcomer: 3)
  for packet in sent {
    if packet.to == 3 {
      session.receive(packet.from, packet.bytes, step_length * party.step)
    }
  }

  party.guests[3] = Guest { session }
  _ = run_untold(edit party, [0, 1, 2, 3], until: 1200)
  party.expect_together([0, 1, 2, 3])
}

test "those that a rash member drops are told, until they drop it in their own time" {
  var party = Party.new(4)
  party.guests[3].patience = 500ms
  party.run_to(100)
  party.separate([3], [0, 1, 2])
  _ = run_untold(edit party, [0, 1, 2, 3], until: 160)
  expect party.guests[3].drops() == [(103, [0, 1, 2])]

  var still_apart = copy party
  party.cuts.clear()
  _ = run_untold(edit party, [3], until: 170)
  while party.guests[0].drops().is_empty() {
    for me in 0..3 {
      expect notice_of(party, me) == DropNotice { tick: 103, kept: [3] }
    }

    _ = run_untold(edit party, [3], until: party.step + 1)
  }

  _ = run_untold(edit party, [0, 1, 2, 3], until: 1200)
  still_apart.run_to(1200)
  for me in 0..3 {
    expect party.guests[me].drops() == [(103, [3])]
    expect party.guests[me].released == still_apart.guests[me].released
  }
}

test "two sides that drop each other are never told, and stop sending to each other" {
  var party = Party.new(4)
  party.run_to(100)
  party.separate([0, 1], [2, 3])
  _ = run_untold(edit party, [0, 1, 2, 3], until: 400)
  party.cuts.clear()
  _ = run_untold(edit party, [0, 1, 2, 3], until: 2000)
  sent = run_untold(edit party, [0, 1, 2, 3], until: 3000)
  expect sent.all(packet => (packet.from < 2) == (packet.to < 2))
  for me in [0, 1] { expect party.guests[me].drops() == [(103, [2, 3])] }
  for me in [2, 3] { expect party.guests[me].drops() == [(103, [0, 1])] }
  party.expect_together([0, 1])
  party.expect_together([2, 3])
}
