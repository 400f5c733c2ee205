// How the delay follows the links.
import lockstep { DelayRange, Session }
import random
import ./party { Guest, Party }
import ./watch { Watch }

// Packets that are sent in steps 1,000 to 2,999 take 10 steps.
fn run_slow_spell(edit watch: Watch, until: Int) {
  while watch.party.step < until {
    watch.party.latency = if 1000 <= watch.party.step < 3000 { 10 } else { 3 }
    watch.run_step()
  }
}

test "the delay rises with the latency, and falls again a tick at a time" {
  var watch = Watch.of(Party.with_range(4))
  input_size = each(8, 200)
  for edit guest in watch.party.guests { guest.input_size = input_size }
  run_slow_spell(edit watch, until: 5000)
  watch.expect_delays(3, 5, from: 900, until: 1000)
  watch.expect_delays(10, 12, from: 1200, until: 3300)
  watch.expect_delays(3, 5, from: 4000)
  expect watch.largest_fall() == 1
  expect watch.fewest_ticks(from: 1250) == 3750
}

test "without a range, the delay stays and the match slows down" {
  var watch = Watch.of(Party.new(4))
  run_slow_spell(edit watch, until: 3000)
  watch.expect_delays(6, 6, from: 0)
  for steps in watch.steps.values() {
    expect steps[1000..].count(step => step.has_released) == 1200
  }
}

test "the slowest link decides, until one of its members leaves or crashes" {
  var watch = Watch.of(Party.with_range(4))
  watch.party.set_latency(2, 3, 12)
  watch.run_to(3000)
  watch.expect_delays(12, 14, from: 300)
  expect watch.most_changes(from: 300) <= 2
  crashes = each(false, true)
  if crashes { watch.party.guests[3].is_frozen = true } else { watch.party.leave(3) }
  watch.run_to(5000)
  watch.expect_delays(3, 5, from: 4200)
  for guest in watch.party.guests[..3] {
    expect guest.drops().map(drop => drop.1) == if crashes { [[3]] } else { [] }
  }
}

test "an outage, a freeze and a slow machine aren't taken for latency" {
  var watch = Watch.of(Party.with_range(4))
  for step in 0..4500 {
    watch.party.loss = if 1000 <= step < 1060 { 1.0 } else { 0.0 }
    watch.party.guests[3].is_away = 2000 <= step < 2060 or (3000 <= step < 4000 and step % 5 == 0)
    watch.run_step()
  }

  watch.expect_delays(3, 5, from: 900)
  watch.expect_no_drops()
}

fn run_uneven(take party: Party, seed: Int) -> Watch {
  var watch = Watch.of(Party { ..party, jitter: 6, loss: 0.05, rng: random.new(seed) })
  watch.run_to(5000)
  watch
}

test "jitter and scattered loss count, so that such links seldom stall" {
  watch = run_uneven(Party.with_range(4), seed: each(0..8))
  expect watch.fewest_ticks(from: 1000) >= 3920
  watch.expect_delays(2, 12, from: 1000)
  expect watch.most_changes(from: 1000) <= 8
}

test "a fixed delay of 6 loses a fifth of its ticks on those links" {
  expect 3100 < run_uneven(Party.new(4), seed: 0).fewest_ticks(from: 1000) < 3300
}

test "the delay stops at the most" {
  var watch = Watch.of(Party.with_range(4))
  watch.party.set_latency(2, 3, 40)
  watch.run_to(1500)
  watch.expect_delays(2, 30, from: 0)
  watch.expect_delays(30, 30, from: 500)
}

test "the delay stays at the least if the links need less" {
  var party = Party.with_range(4, least: 10)
  party.run_to(1500)
  for guest in party.guests {
    for number, tick in guest.released {
      expect tick.delay == if number < 6 { 6 } else { 10 }
    }
  }
}

test "no automatic change follows a fixed delay, even one that's on its way" {
  set_time_limit(120s)
  var watch = Watch.of(Party.with_range(4))
  for step in 1000..=1200 {
    run_slow_spell(edit watch, until: step)
    var party = copy watch.party
    party.latency = 10
    fixed_at = party.guests[1].session.set_delay(8)
    party.run_to(if step % 50 == 0 { 2000 } else { step + 150 })
    for guest in party.guests {
      expect guest.released.has(fixed_at)
      for number, tick in guest.released { expect number < fixed_at or tick.delay == 8 }
      expect guest.session.delay_range() is none and guest.session.delay_need() is none
    }
  }
}

test "a distant newcomer raises the delay, and the wait for it to load doesn't" {
  var watch = Watch.of(Party.with_range(4))
  latency = each(12, 3)
  for member in 0..4 { watch.party.set_latency(member, 4, latency) }
  watch.run_to(1000)
  _ = watch.party.guests[0].session.invite(4)
  watch.party.leave(0)
  while watch.party.guests[1].session.welcome() is none { watch.run_step() }
  session = Session.join(watch.party.guests[1].session.welcome() else [], 4)
  expect session.delay_range() == DelayRange { least: 2, most: 30 }

  // The packets that are sent to it meanwhile may be lost, or may wait.
  is_away = each(false, true)
  watch.party.guests.push(Guest { session, is_away, is_frozen: not is_away })
  watch.run_to(watch.party.step + 59)
  watch.party.guests[4] = Guest { session }
  watch.run_to(2500)
  if latency == 12 {
    watch.expect_delays(12, 14, from: 1400)
  } else {
    watch.expect_delays(3, 5, from: 900)
  }

  watch.expect_no_drops()
}

test "while two members can't reach each other, the delay neither rises nor falls" {
  var watch = Watch.of(Party.with_range(4))
  watch.run_to(50)
  watch.party.separate([0], [1])
  watch.run_to(2000)
  watch.party.cuts.clear()
  watch.run_to(3500)
  watch.expect_delays(6, 6, from: 0, until: 2001)
  watch.expect_delays(3, 5, from: 2900)
  watch.expect_no_drops()
}

test "a member that's alone needs only the least" {
  var watch = Watch.of(Party.with_range(1, least: 1))
  watch.run_to(700)
  watch.expect_delays(6, 6, from: 0, until: 320)
  watch.expect_delays(1, 1, from: 600)
}

test "asking for the same range on every tick doesn't hold the delay still" {
  var watch = Watch.of(Party.new(2))
  watch.party.latency = 10
  for _ in 0..300 {
    _ = watch.party.guests[0].session.set_delay_range(2, 30)
    watch.run_step()
  }

  watch.expect_delays(10, 12, from: 200)
}
