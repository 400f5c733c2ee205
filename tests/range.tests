// Asking for a range, and which request wins.
import lockstep { AlreadyLeaving, DelayRange, EmptyRange, Session }
import ./helpers { setup }
import ./party { Party }

fn expect_everyone_has(party: Party, delay: Int, range: DelayRange?) {
  for guest in party.guests {
    expect guest.session.delay() == delay and guest.session.delay_range() == range
  }
}

test "a range applies after the tick that's returned, which moves the delay to its nearer end" {
  (least, most, delay) = each((10, 30, 10), (1, 4, 4), (2, 30, 6), (255, 255, 255))
  var party = Party.new(4)
  expect party.guests[0].session.set_delay_range(least, most) == 6
  party.run_to(9)
  expect party.guests[0].session.next_tick() == 6
  expect_everyone_has(party, 6, none)
  party.run_step()
  for guest in party.guests { expect guest.released[6].delay == delay }
  expect_everyone_has(party, delay, DelayRange { least, most })
}

test "a range is refused if it's empty or the member is leaving, and nothing changes" {
  var session = Session.new(setup([1]), 1)
  expect session.set_delay_range(9, 8) fails EmptyRange {}
  _ = session.leave()
  expect session.set_delay_range(8, 9) fails AlreadyLeaving {}
  while session.advance(0s) is some(tick) { expect tick.delay == 2 }
  expect session.delay_range() is none
}

test "of ranges, the highest most wins, and then the highest least" {
  (least, most, winner) = each(
    (4, 20, DelayRange { least: 2, most: 30 }),
    (4, 30, DelayRange { least: 4, most: 30 }),
    (1, 30, DelayRange { least: 2, most: 30 }),
    (1, 31, DelayRange { least: 1, most: 31 }),
  )

  var party = Party.new(4)
  _ = party.guests[0].session.set_delay_range(2, 30)
  _ = party.guests[1].session.set_delay_range(least, most)
  party.run_to(10)
  expect_everyone_has(party, 6, winner)
}

test "a fixed delay beats other members' ranges, for good" {
  var party = Party.new(4)
  _ = party.guests[0].session.set_delay_range(2, 30)
  _ = party.guests[1].session.set_delay_range(4, 20)
  _ = party.guests[2].session.set_delay(7)
  party.run_to(9)
  while party.step < 1000 {
    party.run_step()
    expect_everyone_has(party, 7, none)
  }
}

test "of one member's requests of either kind, the last counts" {
  var party = Party.new(2)
  _ = party.guests[0].session.set_delay(20)
  _ = party.guests[0].session.set_delay_range(9, 40)
  _ = party.guests[0].session.set_delay_range(8, 10)
  party.run_to(20)
  expect_everyone_has(party, 8, DelayRange { least: 8, most: 10 })
  _ = party.guests[1].session.set_delay_range(9, 40)
  _ = party.guests[1].session.set_delay(5)
  party.run_to(40)
  expect_everyone_has(party, 5, none)
}

test "a range outlasts whoever asked, and binds a newcomer" {
  var party = Party.with_range(2)
  party.leave(0)
  party.run_to(30)
  _ = party.guests[1].session.invite(2)
  expect party.run_to_join(1, newcomer: 2).delay_range() == DelayRange { least: 2, most: 30 }
}
