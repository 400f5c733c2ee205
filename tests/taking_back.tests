// Taking back an input.
import lockstep { AlreadyLeaving, Delay, Session, TakenInput }
import random
import ./sim/load { Load, any_load }
import ./helpers { inputs_of }
import ./network { Network, calm, stormy }
import ./party { Party }

// Two members that give no input of their own accord. A packet takes one step.
fn quiet_pair(delay: Delay = 3) -> Party {
  var party = Party.new(2, delay)
  party.latency = 1
  for edit guest in party.guests { guest.input_size = none }
  party
}

fn taken(input: [u8], tick: Int) -> TakenInput { TakenInput { bytes: copy input, tick } }

// Runs on, and checks that both members get just these inputs from member 0, on these ticks.
fn expect_inputs(edit party: Party, expected: [(Int, Text)]) {
  party.expect_together([0, 1])
  for guest in party.guests {
    var released = List<(Int, Text)>()
    for number, tick in guest.released {
      for input in inputs_of(tick, 0) { released.push((number, input.utf8_lossy())) }
    }

    expect released == expected
  }
}

test "the latest input is taken back, and the rest come out in order" {
  var party = quiet_pair()
  edit session = party.guests[0].session
  _ = session.add_input("a")
  _ = session.add_input("b")
  expect session.take_back_input() == taken("b", 3)
  _ = session.add_input("c")
  expect_inputs(edit party, [(3, "a"), (3, "c")])
}

test "each call takes back the one before, and an empty input counts" {
  var party = quiet_pair()
  edit session = party.guests[0].session
  _ = session.add_input("a")
  _ = session.add_input("")
  expect session.take_back_input() == taken("", 3)
  expect session.take_back_input() == taken("a", 3)
  expect session.take_back_input() is none
  expect_inputs(edit party, [])
}

test "requests that were made after the input stay" {
  is_fixed = each(true, false)
  var party = quiet_pair()
  edit session = party.guests[0].session
  _ = session.add_input("a")
  _ = if is_fixed { session.set_delay(5) } else { session.set_delay_range(4, 30) }
  _ = session.invite(2)
  expect session.take_back_input() == taken("a", 3)
  expect session.take_back_input() is none
  party.run_to(10)
  for guest in party.guests {
    tick = guest.released[3]
    expect inputs_of(tick, 0).is_empty() and tick.joined == [2]
    expect tick.delay == if is_fixed { 5 } else { 4 }
  }
}

// With a range, a report of the silent link comes after the inputs.
test "an input that's given in a stall can be taken back much later" {
  var party = quiet_pair()
  if each(true, false) { _ = party.guests[0].session.set_delay_range(3, 3) }
  party.run_to(200)
  party.separate([0], [1])
  party.run_to(205)
  _ = party.guests[0].session.add_input("a")
  party.run_to(206)
  _ = party.guests[0].session.add_input("b")
  party.run_to(250)
  expect party.guests[0].session.take_back_input() == taken("b", 205)
  party.run_to(300)
  party.cuts.clear()
  party.run_to(304)
  expect party.guests.all(guest => not guest.released.has(205))
  party.run_step()
  expect party.guests.all(guest => guest.released.has(205))
  expect_inputs(edit party, [(205, "a")])
}

test "an input can be taken back for longer just after the delay is lowered" {
  var party = quiet_pair(delay: 10)
  _ = party.guests[0].session.set_delay(2)
  party.run_to(12)
  _ = party.guests[0].session.add_input("a")
  party.run_to(16)
  expect party.guests[0].session.take_back_input() == taken("a", 20)
  expect_inputs(edit party, [])
}

test "an input that was taken back doesn't fill its tick" {
  large = "x".repeat(1000)
  var party = quiet_pair()
  edit session = party.guests[0].session
  for _ in 0..100 {
    expect session.add_input(large) == 3
    expect session.take_back_input() == taken(large, 3)
  }

  for _ in 0..16 { expect session.add_input(large) == 3 }
  expect session.add_input(large) == 4
  expect_inputs(edit party, List.filled(16, (3, large)) + [(4, large)])
}

test "a member that has asked to leave is refused" {
  var party = quiet_pair()
  edit session = party.guests[0].session
  _ = session.add_input("a")
  _ = session.leave()
  expect session.take_back_input() fails AlreadyLeaving {}
  party.run_to(10)
  for guest in party.guests {
    expect inputs_of(guest.released[3], 0) == [['a']] and guest.released[3].left == [0]
  }

  expect party.guests[0].session.take_back_input() fails AlreadyLeaving {}
}

// It's sent in step 1, and comes out in step 4.
test "an input that has been sent stays, whether or not it has come out" {
  var party = quiet_pair()
  _ = party.guests[0].session.add_input("a")
  party.run_to(each(2..=10))
  expect party.guests[0].session.take_back_input() is none
  expect_inputs(edit party, [(3, "a")])
}

test "an input stays if it has come out for a peer, though not yet here" {
  var party = quiet_pair()
  _ = party.guests[0].session.add_input("a")
  party.run_to(2)
  party.guests[0].is_away = true
  party.run_to(10)
  expect party.guests[1].released.has(3) and not party.guests[0].released.has(3)
  party.guests[0].is_away = false
  expect party.guests[0].session.take_back_input() is none
  expect_inputs(edit party, [(3, "a")])
}

test "a tick that was sealed for being full keeps its inputs" {
  large = "x".repeat(1000)
  var party = quiet_pair()
  edit session = party.guests[0].session
  for _ in 0..17 { _ = session.add_input(large) }

  // No tick has been released, and yet these carry tick 3.
  sent = session.outgoing(0s)
  expect session.take_back_input() == taken(large, 4)
  expect session.take_back_input() is none
  expect session.outgoing(0s) == sent
  expect session.add_input("a") == 4
  for packet in sent { party.guests[1].session.receive(0, packet.bytes, 0s) }
  expect_inputs(edit party, List.filled(16, (3, large)) + [(4, "a")])
}

test "everyone agrees on what was taken back, on bad links, as members come and go" (seed: Int) {
  var net = Network.new(seed, 3, stormy)
  for _ in 0..150 {
    if net.rng.chance(0.01) { net.leave(net.anyone()) }
    if net.rng.chance(0.02) { net.invite(net.anyone()) }
    if net.rng.chance(0.04) { net.set_delay_range(net.anyone(), 1, 12) }
    while net.rng.chance(0.5) { net.take_back_input(net.anyone()) }
    net.play_step()
  }

  net.expect_recovery()
}

test "everyone agrees on what was taken back from the ticks that an outage fills" (seed: Int) {
  var rng = random.new(seed)
  loads = List.filled_by(2, _ => Load { ..any_load(edit rng), inputs: 3 })
  var net = Network.with_loads(seed, loads, calm, delay: 3)
  net.run(rng.below(10))
  net.cuts.add((1, 2))
  for step in 0..40 {
    if step == 30 { net.cuts.clear() }
    net.busy_step()
    while rng.chance(0.7) { net.take_back_input(net.anyone()) }
  }

  net.expect_recovery()
}
