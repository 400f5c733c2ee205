// What members say that the links need.
import lockstep { DelayNeed }
import ./party { Party }

fn expect_everyone_says(party: Party, need: DelayNeed?) {
  for guest in party.guests { expect guest.session.delay_need() == need }
}

test "everyone names the slowest link, and what it needs even beyond the most" {
  latency = each(12, 40, 300)
  var party = Party.with_range(4)
  party.set_latency(3, 2, latency)
  party.run_to(max(500, 3 * latency))
  expect_everyone_says(party, DelayNeed { ticks: latency + 1, between: (2, 3) })
}

test "on a tie it's the lowest pair" {
  var party = Party.with_range(4)
  party.run_to(200)
  expect_everyone_says(party, DelayNeed { ticks: 4, between: (0, 1) })
  for (a, b) in [(2, 3), (1, 3), (1, 2)] { party.set_latency(a, b, 5) }
  party.run_to(400)
  expect_everyone_says(party, DelayNeed { ticks: 6, between: (1, 2) })
}

test "there's no need without a range, a peer or a measurement" {
  (party, steps) = each((Party.new(4), 300), (Party.with_range(1), 300), (Party.with_range(4), 20))
  var running = party
  running.run_to(steps)
  expect_everyone_says(running, none)
}

test "a member that has left is never named, and the rest still have an answer" {
  var party = Party.with_range(3)
  for member in [0, 1] { party.set_latency(member, 2, 12) }
  party.run_to(300)
  party.leave(2)
  while party.step < 400 {
    party.run_step()
    for guest in party.guests[..2] {
      expect guest.session.delay_need()
        == if guest.session.members().has(2) {
          DelayNeed { ticks: 13, between: (0, 2) }
        } else {
          DelayNeed { ticks: 4, between: (0, 1) }
        }
    }
  }

  party.leave(1)
  party.run_to(500)
  expect_everyone_says(party, none)
}

fn light_party(input_size: Size?, latency: Int) -> Party {
  var party = Party.new(4, delay: 4)
  party.latency = latency
  for edit guest in party.guests { guest.input_size = input_size }
  party
}

test "a light match with a range sends one packet at a time, and each is at most a tenth larger" {
  var fixed = light_party(each(some(8), none), latency: each(1, 3))
  var ranged = copy fixed
  _ = ranged.guests[0].session.set_delay_range(4, 4)
  while fixed.step < 500 {
    fixed.run_step()
    ranged.run_step()
    expect ranged.just_sent.size == 12
    for i, packet in ranged.just_sent {
      expect packet.bytes.size * 10 <= fixed.just_sent[i].bytes.size * 11
    }
  }
}
