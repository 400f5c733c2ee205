// How soon and how far the delay moves, on drawn links.
import random
import ./party { Party }
import ./watch { Watch }

// In steps of 16 ms.
const two_seconds = 125
const five_seconds = 313
const ten_seconds = 625

// The links between three members, as the steps that each direction takes.
fn draw_links(edit party: Party, edit rng: random.Rng, slowest: Int) {
  for (a, b) in [(0, 1), (0, 2), (1, 2)] { party.set_latency(a, b, rng.between(1, slowest)) }
  a = rng.below(3)
  b = (a + 1) % 3
  skew = if rng.chance(0.5) { 0 } else { rng.below(slowest) }
  party.slow_links[(a, b)] = slowest + skew
  party.slow_links[(b, a)] = slowest - skew
}

test "the delay rises in time, stays put, and falls in time" (seed: Int) {
  set_time_limit(120s)
  var rng = random.new(seed)
  fast = rng.between(1, 8)
  slow = fast + rng.between(3, 24)
  var party = Party.new(3, delay: fast + 1)
  for edit guest in party.guests { guest.input_size = none }
  _ = party.guests[0].session.set_delay_range(1, 255)
  draw_links(edit party, edit rng, fast)
  fast_links = copy party.slow_links
  var watch = Watch.of(party)
  watch.run_to(rng.between(100, 150))

  risen = watch.party.step + two_seconds + 3 * 2 * slow
  draw_links(edit watch.party, edit rng, slow)
  watch.run_to(risen + 150)
  eased = watch.party.step
  watch.party.slow_links = fast_links
  watch.run_to(eased + five_seconds)
  watch.expect_delays(slow, slow + 2, from: risen)
  expect watch.changes(0, from: eased).is_empty()

  var deadline = eased + ten_seconds
  while watch.party.guests[0].session.delay() > fast + 2 {
    expect watch.party.step < deadline
    delay = watch.party.guests[0].session.delay()
    watch.run_step()
    if watch.party.guests[0].session.delay() < delay { deadline = watch.party.step + 31 }
  }

  expect watch.largest_fall() == 1
}

test "the wait before a fall is as long however long the delay, and whoever eased the need" {
  var party = Party.new(3, delay: 101)
  _ = party.guests[0].session.set_delay_range(1, 255)
  party.set_latency(1, 2, 100)
  for edit guest in party.guests { guest.patience = 20s }
  var watch = Watch.of(party)
  watch.run_to(1000)
  var eased = 1000
  if each(false, true) {
    watch.party.slow_links.clear()
  } else {
    watch.party.leave(2)
    while watch.party.guests[0].session.members().has(2) { watch.run_step() }
    eased = watch.party.step
  }

  watch.run_to(eased + ten_seconds)
  expect watch.changes(0, from: 0).first() is some((step, -1)) and step >= eased + five_seconds
}

test "hiccups that keep coming neither raise the delay nor stop it from falling" {
  var party = Party.new(3, delay: 10)
  _ = party.guests[0].session.set_delay_range(1, 30)
  var watch = Watch.of(party)
  kind = each(0..3)
  for step in 0..1500 {
    is_hiccup = step % 100 >= 85
    watch.party.loss = if kind == 0 and is_hiccup { 1.0 } else { 0.0 }
    watch.party.guests[2].is_away = kind == 1 and is_hiccup
    watch.party.guests[2].is_frozen = kind == 2 and is_hiccup
    watch.run_step()
  }

  expect watch.changes(0, from: 0).all(change => change.1 < 0)
  watch.expect_delays(3, 5, from: 1200)
}

test "a link that breaks, even just one way, stops a fall until it's mended" {
  var party = Party.new(3, delay: 20)
  _ = party.guests[0].session.set_delay_range(1, 30)
  var watch = Watch.of(party)
  while watch.party.guests[0].session.delay() > 15 { watch.run_step() }
  watch.party.cuts.add((0, 1))
  if each(false, true) { watch.party.cuts.add((1, 0)) }
  broken = watch.party.step
  watch.run_to(broken + 1000)

  // The news takes a delay to get round.
  expect watch.changes(2, from: broken + 50).is_empty()
  watch.expect_delays(13, 15, from: broken + 10)
  watch.party.cuts.clear()
  watch.run_to(broken + 1400)
  watch.expect_delays(3, 5, from: broken + 1300)
}
