// What a Session keeps, and what it frees.
import ./tests/party { Party }

// The first tick for which it holds anyone's frame.
fn Session.oldest_held(self) -> Int {
  var tick = @outbox.sealed.start
  while @peers.any((seat, _) => @inbox.get(seat, tick - 1) is not none) { tick -= 1 }
  tick
}

fn Session.ticks_held(self) -> Int {
  latest = @peers.map((seat, _) => @inbox.end(seat)).max() else 0
  max(latest, @outbox.open_tick() + 1) - @oldest_held()
}

fn with_large_inputs(count: Size) -> Party {
  var party = Party.new(count)
  for edit guest in party.guests { guest.input_size = 200 }
  party
}

fn expect_little_held(edit party: Party, until: Int) {
  while party.step < until {
    party.run_step()
    for guest in party.guests { expect guest.session.ticks_held() <= 100 }
  }
}

test "inputs are freed while a link is broken, and it's at full speed once that's mended" {
  var party = with_large_inputs(3)
  party.separate([0], [1])
  expect_little_held(edit party, until: 5000)
  party.cuts.clear()
  expect_little_held(edit party, until: 5500)
  counts = party.guests.map(guest => guest.released.size)
  expect_little_held(edit party, until: 6000)
  for me, guest in party.guests { expect guest.released.size == counts[me] + 500 }
}

test "inputs are freed if everyone reaches just one member, and a crash drops nobody else" {
  var party = with_large_inputs(4)
  party.separate([1, 2, 3], [1, 2, 3])
  expect_little_held(edit party, until: 5000)
  party.guests[3].is_frozen = true
  expect_little_held(edit party, until: 5500)
  party.expect_together([0, 1, 2])
  for me in 0..3 { expect party.guests[me].drops().map(drop => drop.1) == [[3]] }
}
