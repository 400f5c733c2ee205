// What a Session keeps, and what it frees.
import random
import ./tests/party { Guest, Party }

// The first tick for which it holds anyone's frame.
fn Session.oldest_held(self) -> Int {
  var tick = @outbox.sealed.start
  while @peers.any((seat, _) => @inbox.get(seat, tick - 1) is not none) { tick -= 1 }
  tick
}

fn Session.ticks_held(self) -> Int {
  latest = @peers.map((seat, _) => @inbox.end(seat)).max() else 0
  max(latest, @outbox.open_tick() + 1) - @oldest_held()
}

fn with_large_inputs(count: Size) -> Party {
  var party = Party.new(count)
  for edit guest in party.guests { guest.input_size = 200 }
  party
}

fn expect_little_held(edit party: Party, until: Int) {
  while party.step < until {
    party.run_step()
    for guest in party.guests { expect guest.session.ticks_held() <= 100 }
  }
}

test "inputs are freed while a link is broken, and it's at full speed once that's mended" {
  var party = with_large_inputs(3)
  party.separate([0], [1])
  expect_little_held(edit party, until: 5000)
  party.cuts.clear()
  expect_little_held(edit party, until: 5500)
  counts = party.guests.map(guest => guest.released.size)
  expect_little_held(edit party, until: 6000)
  for me, guest in party.guests { expect guest.released.size == counts[me] + 500 }
}

test "inputs are freed if everyone reaches just one member, and a crash drops nobody else" {
  var party = with_large_inputs(4)
  party.separate([1, 2, 3], [1, 2, 3])
  expect_little_held(edit party, until: 5000)
  party.guests[3].is_frozen = true
  expect_little_held(edit party, until: 5500)
  party.expect_together([0, 1, 2])
  for me in 0..3 { expect party.guests[me].drops().map(drop => drop.1) == [[3]] }
}

// The first tick that some member has yet to release.
fn slowest_tick(party: Party) -> Int {
  party.guests
      .filter_map(guest => if guest.session.has_left() { none } else { guest.session.next_tick() })
      .min()
    else panic("member 0 stays")
}

// Everyone can pass on all the frames of each tick that it has released and someone else hasn't.
fn expect_needed_held(party: Party) {
  slowest = slowest_tick(party)
  for me, guest in party.guests {
    session = guest.session
    for number in slowest..session.next_tick() {
      tick = guest.released.get(number) else continue
      expect session.outbox.sealed.get(number) is not none
      for each in tick.members {
        expect each.member == me or session.peers.any((seat, _) => {
          seat.member == each.member and session.inbox.get(seat, number) is not none
        })
      }
    }
  }
}

test "whichever links are broken, just the inputs that everyone has released are freed" (
  seed: Int,
) {
  set_time_limit(120s)
  var rng = random.new(seed)
  count = rng.between(3, 7)
  var party = Party.new(count, delay: rng.between(1, 12))
  party.latency = rng.between(1, 3)
  party.run_to(rng.below(30))
  party.break_any_links(edit rng, count + 1)

  // Nobody relies on the last member to pass things on, so that's the one that may leave.
  change = rng.below(3)
  if change == 1 {
    party.guests[count - 1].input_size = none
    _ = party.guests[count - 1].session.leave()
  } else if change == 2 {
    host = rng.below(count)
    _ = party.guests[host].session.invite(count)
    session = party.run_to_join(host, newcomer: count)
    party.guests.push(Guest { session })
  }

  // One member falls behind for a while, but not for long enough to be dropped.
  sleeper = rng.below(count)
  for is_frozen in [true, false] {
    party.guests[sleeper].is_frozen = is_frozen
    for _ in 0..40 {
      party.run_step()
      expect_needed_held(party)
    }
  }

  // This ends well within `linger`, so that a member that has left isn't just timed out.
  released = slowest_tick(party)
  for _ in 0..150 {
    party.run_step()
    expect_needed_held(party)
  }

  expect slowest_tick(party) > released
  for guest in party.guests {
    expect guest.drops().is_empty()
    expect guest.session.has_left() or guest.session.oldest_held() >= released
  }
}
