// README.md's limit on input, with a range in force.
import ./party { Party }
import ./watch { Watch }

// With one input on each tick, these take all 8 packets of a round trip.
fn at_the_limit(spare_delay: Int) -> Watch {
  (latency, input_size) = each((4, 1032), (4, 1120), (4, 3000), (8, 512), (16, 252))
  var party = Party.new(3, delay: latency + spare_delay)
  party.latency = latency
  for edit guest in party.guests { guest.input_size = input_size }
  _ = party.guests[0].session.set_delay_range(1, 30)
  Watch.of(party)
}

test "a match right at the limit runs at full speed as the delay falls" {
  var watch = at_the_limit(spare_delay: 10)
  watch.run_to(900)
  expect watch.party.guests[0].session.delay() == watch.party.latency + 1
  expect watch.fewest_ticks(from: 100) == 800
}

test "it gets back to full speed after an outage, with the delay that it had" {
  var watch = at_the_limit(spare_delay: 1)
  watch.run_to(200)
  watch.party.loss = 1.0
  watch.run_to(260)
  watch.party.loss = 0.0
  watch.run_to(900)
  delay = watch.party.latency + 1
  watch.expect_delays(delay, delay, from: 0)
  expect watch.fewest_ticks(from: 700) == 200
  for edit guest in watch.party.guests {
    expect guest.session.add_input("x") == guest.session.next_tick() + delay
  }
}

// Another link keeps changing, so member 0's reports do.
test "reports don't use up a busy member's packets" {
  var party = Party.new(3, delay: 4)
  party.latency = 4
  party.guests[0].input_size = 3000
  _ = party.guests[0].session.set_delay_range(4, 4)
  var watch = Watch.of(party)
  for step in 0..1500 {
    watch.party.set_latency(0, 1, if step % 600 < 300 { 4 } else { 2 })
    watch.run_step()
  }

  expect watch.fewest_ticks(from: 50) == 1450
}
