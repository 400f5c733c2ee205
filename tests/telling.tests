// A dropped member is told that the others have gone on without it.
import lockstep { DropNotice, Member, Options }
import random
import ./sim/network { tick_length }
import ./party { Guest, Party, Sent }

const without_3 = DropNotice { tick: 103, kept: [0, 1, 2] }

fn notice_of(party: Party, member: Member) -> DropNotice? {
  party.guests[member].session.drop_notice()
}

// Runs the steps before this one, in which these members are told nothing, and returns their
// packets.
fn run_untold(edit party: Party, members: [Member], until: Int) -> List<Sent> {
  var sent = List<Sent>()
  while party.step < until {
    party.run_step()
    sent.extend(party.just_sent)
    for member in members { expect notice_of(party, member) is none }
  }

  sent
}

fn with_3_frozen() -> Party {
  var party = Party.new(4)
  party.run_to(100)
  party.guests[3].is_frozen = true
  party
}

test "a member that was dropped while it was frozen is told when it wakes" {
  var party = with_3_frozen()
  _ = run_untold(edit party, [0, 1, 2, 3], until: 300)
  for me in 0..3 { expect party.guests[me].drops() == [(103, [3])] }
  party.guests[3].is_frozen = false
  _ = run_untold(edit party, [0, 1, 2], until: 310)
  expect notice_of(party, 3) == without_3

  // If it takes no notice, it drops the others in turn.
  _ = run_untold(edit party, [0, 1, 2], until: 600)
  expect party.guests[3].session.members() == [3] and notice_of(party, 3) is none
}

test "nobody is dropped or told after a short freeze" {
  var party = with_3_frozen()
  _ = run_untold(edit party, [0, 1, 2, 3], until: 160)
  party.guests[3].is_frozen = false
  _ = run_untold(edit party, [0, 1, 2, 3], until: 600)
  party.expect_together([0, 1, 2, 3])
}

test "a member is told however long it was away, and isn't sent packets all that time" {
  var party = with_3_frozen()
  party.run_to(1000)
  sent = run_untold(edit party, [0, 1, 2, 3], until: 4000)
  expect sent.all(packet => packet.to != 3)
  party.guests[3].is_frozen = false
  party.run_to(4010)
  expect notice_of(party, 3) == without_3
}

test "a member that joins again is never told about its earlier stay" {
  var party = with_3_frozen()
  var sent = run_untold(edit party, [0, 1, 2], until: 300)
  party.guests[3].is_frozen = false
  sent.append(run_untold(edit party, [0, 1, 2], until: 310))
  expect notice_of(party, 3) == without_3

  party.guests[3].is_frozen = true
  _ = party.guests[0].session.invite(3)
  var session = party.run_to_join(0, newcomer: 3)
  for packet in sent {
    if packet.to == 3 {
      session.receive(packet.from, packet.bytes, tick_length * party.step)
    }
  }

  party.guests[3] = Guest { session }
  _ = run_untold(edit party, [0, 1, 2, 3], until: 1200)
  party.expect_together([0, 1, 2, 3])
}

test "those that a rash member drops are told, until they drop it in their own time" {
  var party = Party.new(4)
  party.guests[3].patience = 500ms
  party.run_to(100)
  party.separate([3], [0, 1, 2])
  _ = run_untold(edit party, [0, 1, 2, 3], until: 160)
  expect party.guests[3].drops() == [(103, [0, 1, 2])]

  var still_apart = copy party
  party.cuts.clear()
  _ = run_untold(edit party, [3], until: 170)
  while party.guests[0].drops().is_empty() {
    for me in 0..3 {
      expect notice_of(party, me) == DropNotice { tick: 103, kept: [3] }
    }

    _ = run_untold(edit party, [3], until: party.step + 1)
  }

  _ = run_untold(edit party, [0, 1, 2, 3], until: 1200)
  still_apart.run_to(1200)
  for me in 0..3 {
    expect party.guests[me].drops() == [(103, [3])]
    expect party.guests[me].released == still_apart.guests[me].released
  }
}

test "two sides that drop each other are never told, and stop sending to each other" {
  var party = Party.new(4)
  party.run_to(100)
  party.separate([0, 1], [2, 3])
  _ = run_untold(edit party, [0, 1, 2, 3], until: 400)
  party.cuts.clear()
  _ = run_untold(edit party, [0, 1, 2, 3], until: 2000)
  sent = run_untold(edit party, [0, 1, 2, 3], until: 3000)
  expect sent.all(packet => (packet.from < 2) == (packet.to < 2))
  for me in [0, 1] { expect party.guests[me].drops() == [(103, [2, 3])] }
  for me in [2, 3] { expect party.guests[me].drops() == [(103, [0, 1])] }
  party.expect_together([0, 1])
  party.expect_together([2, 3])
}

test "a member that left in an outage is told that it was dropped first, and finishes no sooner" {
  var party = Party.new(2)
  party.run_to(100)
  party.guests[1].input_size = none
  _ = party.guests[1].session.leave()
  party.cuts.add((1, 0))
  party.run_to(300)
  expect party.guests[1].released[103].left == [1]
  expect notice_of(party, 1) == DropNotice { tick: 103, kept: [0] }
  expect not party.guests[1].session.is_finished(tick_length * party.step)
}

test "a member that leaves doesn't wait for one that it's still telling" {
  var party = with_3_frozen()
  party.run_to(300)
  party.guests[3].is_frozen = false
  party.guests[0].input_size = none
  _ = party.guests[0].session.leave()
  party.run_to(330)
  expect party.just_sent.any(packet => packet.from == 0 and packet.to == 3)
  expect party.guests[0].session.is_finished(tick_length * party.step)
}

test "word from a member that was dropped and has come back counts again" {
  var party = Party.new(2)
  party.guests[1].is_frozen = true
  party.run_to(200)
  _ = party.guests[0].session.invite(1)
  session = party.run_to_join(0, newcomer: 1)
  party.guests[1] = Guest { session }
  party.guests[0].is_frozen = true
  party.run_to(400)
  party.guests[0].is_frozen = false
  party.run_to(410)
  expect notice_of(party, 0)?.kept == [1]
}

// What an onlooker knows of one member's dropping another, from their ticks and packets alone.
data Drop {
  notice: DropNotice,
  step: Int,
  last_heard: Int,  // When the dropped member's latest packet arrived, if that's since the drop.
  steps_in_touch: Int = 0,
  is_due: Bool = false,  // The word has had time to arrive.
}

// The key is the member that did the dropping, and then the one that it dropped.
type Drops = Map<(Member, Member), Drop>

fn watch_step(edit party: Party, edit drops: Drops) {
  step = party.step
  for packet in party.in_flight {
    if packet.step + party.latency != step or party.guests[packet.to].is_frozen { continue }
    if edit drops.get((packet.to, packet.from)) is some(drop) { drop.last_heard = step }
  }

  party.run_step()
  for me, guest in party.guests {
    tick = guest.released.get(guest.session.next_tick() - 1) else continue
    notice = DropNotice { tick: tick.number, kept: tick.members.map(each => each.member) }
    for member in tick.dropped {
      _ = drops.get_or_insert((me, member), Drop { notice, step, last_heard: step })
    }
  }

  for (a, b), edit drop in drops {
    is_apart = party.cuts.has((a, b))
      or party.cuts.has((b, a))
      or party.guests[a].is_frozen
      or party.guests[b].is_frozen
    drop.steps_in_touch = if is_apart { 0 } else { drop.steps_in_touch + 1 }
    if drop.steps_in_touch >= 2 * party.latency + 4 { drop.is_due = true }
  }
}

fn expect_right_words(party: Party, drops: Drops) {
  for me, guest in party.guests {
    words = drops.filter_map((pair, drop) => {
      is_stale = guest.released.has(drop.notice.tick) and not guest.session.members().has(pair.0)
      if pair.1 == me and not drops.has((me, pair.0)) and not is_stale { drop } else { none }
    })

    given = notice_of(party, me)
    expect given is none or words.any(word => word.notice == given)
    for word in words.filter(word => word.is_due) {
      kept = word.notice.kept
      expect given is some(best) and (-best.kept.size, best.kept[0]) <= (-kept.size, kept[0])
    }
  }
}

fn expect_few_packets(party: Party, drops: Drops, linger_steps: Int) {
  for (from, to), drop in drops {
    sent = party.just_sent.filter(packet => packet.from == from and packet.to == to)
    expect sent.size <= 1
    for packet in sent {
      expect not packet.bytes.contains("iiiiiiii") and packet.step < drop.last_heard + linger_steps
      if drops.get((to, from)) is some(theirs) {
        expect packet.step < max(drop.step, theirs.step + party.latency) + linger_steps
      }
    }
  }
}

test "however a match splits, members get the right word in time, and it changes nothing" (
  seed: Int,
) {
  set_time_limit(120s)
  var rng = random.new(seed)
  count = rng.between(2, 6)
  linger_steps = rng.between(1, 80)
  var party = Party.new(count, rng.between(1, 8), Options { linger: tick_length * linger_steps })
  party.latency = rng.between(1, 3)
  for edit guest in party.guests {
    guest.patience = tick_length * [5, 20, 40, 1000][rng.below(4)]
  }

  // In this copy of the match, nothing passes between two members once one has dropped the other.
  var untold = copy party, drops: Drops = Map()
  for _ in 0..6 {
    sides = List.filled_by(count, _ => rng.below(3))
    share = [0.0, 0.7, 1.0][rng.below(3)]
    party.cuts.clear()
    for a in 0..count {
      party.guests[a].is_frozen = rng.chance(0.15)
      untold.guests[a].is_frozen = party.guests[a].is_frozen
      for b in 0..count {
        if sides[a] != sides[b] and rng.chance(share) { party.cuts.add((a, b)) }
      }
    }

    untold.cuts = party.cuts
    for _ in 0..rng.below(80) {
      watch_step(edit party, edit drops)
      expect_right_words(party, drops)
      expect_few_packets(party, drops, linger_steps)

      untold.run_step()
      untold.in_flight.retain(packet => {
        is_word = drops.get((packet.from, packet.to)) is some(drop) and packet.step >= drop.step
        not is_word and not drops.has((packet.to, packet.from))
      })

      now = tick_length * party.step
      for me, guest in party.guests {
        twin = untold.guests[me].session
        expect guest.session.stall(now) == twin.stall(now)
        expect guest.session.pause(now) == twin.pause(now)
      }
    }
  }

  for me, guest in party.guests { expect guest.released == untold.guests[me].released }
}
