// A dropped member gets a notice that the others have gone on without it.
import lockstep { DropNotice, Member }
import random
import ./sim/game { Game, Sent }
import ./sim/network { tick_length, ticks }
import ./sim/player { PlayerId }

const without_3 = DropNotice { tick: 103, kept: [0, 1, 2] }

fn notice_of(game: Game, id: PlayerId) -> DropNotice? { game.players[id].session.drop_notice() }

// Runs the steps before this one, in which these players are told nothing, and returns their
// packets.
fn run_untold(edit game: Game, ids: [PlayerId], until: Int) -> List<Sent> {
  var sent = List<Sent>()
  while game.step < until {
    game.run_step()
    sent.extend(game.just_sent)
    for id in ids { expect notice_of(game, id) is none }
  }

  sent
}

fn with_3_frozen() -> Game {
  var game = Game.new(4)
  game.run_to(100)
  game.players[3].state = :down
  game
}

test "a member that was dropped while it was frozen is told when it wakes" {
  var game = with_3_frozen()
  _ = run_untold(edit game, [0, 1, 2, 3], until: 300)
  for me in 0..3 { expect game.players[me].drops() == [(103, [3])] }
  game.players[3].state = :running
  _ = run_untold(edit game, [0, 1, 2], until: 310)
  expect notice_of(game, 3) == without_3

  // If it takes no notice, it drops the others in turn.
  game.may_split = true
  _ = run_untold(edit game, [0, 1, 2], until: 600)
  expect game.players[3].session.members() == [3] and notice_of(game, 3) is none
}

test "nobody is dropped or told after a short freeze" {
  var game = with_3_frozen()
  _ = run_untold(edit game, [0, 1, 2, 3], until: 160)
  game.players[3].state = :running
  _ = run_untold(edit game, [0, 1, 2, 3], until: 600)
  game.expect_together([0, 1, 2, 3])
}

test "a member is told however long it was away, and isn't sent packets all that time" {
  var game = with_3_frozen()
  game.run_to(1000)
  sent = run_untold(edit game, [0, 1, 2, 3], until: 4000)
  expect sent.all(packet => packet.to != 3)
  game.players[3].state = :running
  game.run_to(4010)
  expect notice_of(game, 3) == without_3
}

test "a member that joins again is never told about its earlier seat" {
  var game = with_3_frozen()
  var sent = run_untold(edit game, [0, 1, 2], until: 300)
  game.players[3].state = :running
  sent.append(run_untold(edit game, [0, 1, 2], until: 310))
  expect notice_of(game, 3) == without_3

  game.players[3].state = :down
  game.players[0].invite(3)
  game.run_to_join(0, newcomer: 3)
  for packet in sent {
    if packet.to == 3 {
      game.players[4].session.receive(packet.from, packet.bytes, game.now())
    }
  }

  _ = run_untold(edit game, [0, 1, 2, 4], until: 1200)
  game.expect_together([0, 1, 2, 4])
}

test "those that a rash member drops are told, until they drop it in their own time" {
  var game = Game.new(4)
  game.may_split = true
  game.players[3].patience = 500ms
  game.run_to(100)
  game.net.separate([3], [0, 1, 2])
  _ = run_untold(edit game, [0, 1, 2, 3], until: 160)
  expect game.players[3].drops() == [(103, [0, 1, 2])]

  var still_apart = copy game
  game.net.cuts.clear()
  _ = run_untold(edit game, [3], until: 170)
  while game.players[0].drops().is_empty() {
    for me in 0..3 {
      expect notice_of(game, me) == DropNotice { tick: 103, kept: [3] }
    }

    _ = run_untold(edit game, [3], until: game.step + 1)
  }

  _ = run_untold(edit game, [0, 1, 2, 3], until: 1200)
  still_apart.run_to(1200)
  for me in 0..3 {
    expect game.players[me].drops() == [(103, [3])]
    expect game.players[me].released == still_apart.players[me].released
  }
}

test "two sides that drop each other are never told, and stop sending to each other" {
  var game = Game.new(4)
  game.may_split = true
  game.run_to(100)
  game.net.separate([0, 1], [2, 3])
  _ = run_untold(edit game, [0, 1, 2, 3], until: 400)
  game.net.cuts.clear()
  _ = run_untold(edit game, [0, 1, 2, 3], until: 2000)
  sent = run_untold(edit game, [0, 1, 2, 3], until: 3000)
  expect sent.all(packet => (packet.from < 2) == (packet.to < 2))
  for me in [0, 1] { expect game.players[me].drops() == [(103, [2, 3])] }
  for me in [2, 3] { expect game.players[me].drops() == [(103, [0, 1])] }
  game.expect_together([0, 1])
  game.expect_together([2, 3])
}

test "a member that left in an outage is told that it was dropped first, and finishes no sooner" {
  var game = Game.new(2)
  game.may_split = true
  game.run_to(100)
  game.players[1].leave()
  game.net.cuts.add((1, 0))
  game.run_to(300)
  expect game.players[1].released[103].left == [1]
  expect notice_of(game, 1) == DropNotice { tick: 103, kept: [0] }
  expect not game.players[1].session.is_finished(game.now())
}

test "a member that leaves doesn't wait for one that it's still telling" {
  var game = with_3_frozen()
  game.run_to(300)
  game.players[3].state = :running
  game.players[0].leave()
  game.run_to(330)
  expect game.just_sent.any(packet => packet.from == 0 and packet.to == 3)
  expect game.players[0].session.is_finished(game.now())
}

test "a notice from a member that was dropped and has come back counts again" {
  var game = Game.new(2)
  game.players[1].state = :down
  game.run_to(200)
  game.players[0].invite(1)
  game.run_to_join(0, newcomer: 1)
  game.players[0].state = :down
  game.run_to(400)
  game.players[0].state = :running
  game.run_to(410)
  expect notice_of(game, 0)?.kept == [1]
}

// What an onlooker knows of one member's dropping another, from their ticks and packets alone.
data Drop {
  notice: DropNotice,
  step: Int,
  last_heard: Int,  // When the dropped member's latest packet arrived, if that's since the drop.
  steps_in_touch: Int = 0,
  is_due: Bool = false,  // The notice has had time to arrive.
}

// The key is the member that did the dropping, and then the one that it dropped.
type Drops = Map<(Member, Member), Drop>

fn watch_step(edit game: Game, edit drops: Drops, latency: Int) {
  step = game.step
  for to, packets in game.net.in_flight {
    for packet in packets {
      if packet.arrives != game.now() or game.players[to].state == :down { continue }
      if edit drops.get((to, packet.from)) is some(drop) { drop.last_heard = step }
    }
  }

  game.run_step()
  for me, player in game.players {
    tick = player.released.get(player.session.next_tick() - 1) else continue
    notice = DropNotice { tick: tick.number, kept: tick.members.map(each => each.member) }
    for member in tick.dropped {
      _ = drops.get_or_insert((me, member), Drop { notice, step, last_heard: step })
    }
  }

  for (a, b), edit drop in drops {
    is_apart = game.net.cuts.has((a, b))
      or game.net.cuts.has((b, a))
      or game.players[a].state == :down
      or game.players[b].state == :down
    drop.steps_in_touch = if is_apart { 0 } else { drop.steps_in_touch + 1 }
    if drop.steps_in_touch >= 2 * latency + 4 { drop.is_due = true }
  }
}

fn expect_right_notices(game: Game, drops: Drops) {
  for me, player in game.players {
    counted = drops.filter_map((pair, drop) => {
      is_stale = player.released.has(drop.notice.tick) and not player.session.members().has(pair.0)
      if pair.1 == me and not drops.has((me, pair.0)) and not is_stale { drop } else { none }
    })

    given = notice_of(game, me)
    expect given is none or counted.any(drop => drop.notice == given)
    for due in counted.filter(drop => drop.is_due) {
      kept = due.notice.kept
      expect given is some(best) and (-best.kept.size, best.kept[0]) <= (-kept.size, kept[0])
    }
  }
}

fn expect_few_packets(game: Game, drops: Drops, latency: Int) {
  step = game.step - 1
  linger_steps = game.linger / tick_length
  for (from, to), drop in drops {
    sent = game.just_sent.filter(packet => packet.from == from and packet.to == to)
    expect sent.size <= 1
    for packet in sent {
      expect not packet.bytes.contains("iiiiiii") and step < drop.last_heard + linger_steps
      if drops.get((to, from)) is some(theirs) {
        expect step < max(drop.step, theirs.step + latency) + linger_steps
      }
    }
  }
}

test "however a match splits, members get the right notice in time, and it changes nothing" (
  seed: Int,
) {
  set_time_limit(120s)
  var rng = random.new(seed)
  count = rng.between(2, 6)
  latency = rng.between(1, 3)
  var game = Game.new(count, rng.between(1, 8))
  game.net.weather.latency = ticks(latency)
  game.may_split = true
  game.linger = ticks(rng.between(1, 80))
  game.start()
  for edit player in game.players {
    player.patience = tick_length * [5, 20, 40, 1000][rng.below(4)]
  }

  // In this copy of the match, nothing passes between two members once one has dropped the other.
  var untold = copy game, drops: Drops = Map()
  for _ in 0..6 {
    sides = List.filled_by(count, _ => rng.below(3))
    share = [0.0, 0.7, 1.0][rng.below(3)]
    game.net.cuts.clear()
    for a in 0..count {
      game.players[a].state = if rng.chance(0.15) { :down } else { :running }
      untold.players[a].state = game.players[a].state
      for b in 0..count {
        if sides[a] != sides[b] and rng.chance(share) { game.net.cuts.add((a, b)) }
      }
    }

    untold.net.cuts = game.net.cuts
    for _ in 0..rng.below(80) {
      watch_step(edit game, edit drops, latency)
      expect_right_notices(game, drops)
      expect_few_packets(game, drops, latency)

      untold.run_step()
      for to, edit packets in untold.net.in_flight {
        packets.retain(packet => {
          is_notice =
            drops.get((packet.from, to)) is some(drop) and packet.sent_at >= ticks(drop.step)
          not is_notice and not drops.has((to, packet.from))
        })
      }

      now = game.now()
      for me, player in game.players {
        twin = untold.players[me].session
        expect player.session.stall(now) == twin.stall(now)
        expect player.session.pause(now) == twin.pause(now)
      }
    }
  }

  for me, player in game.players { expect player.released == untold.players[me].released }
}

// Notices from someone who is no longer in the match.

// Member 0 invites the newcomer, and welcomes it as soon as it can.
fn bring_in(edit game: Game, newcomer: Member) {
  game.players[0].invite(newcomer)
  game.run_to_join(0, newcomer)
}

// These have just each other at 70 s, and have never had a notice.
fn expect_playing_on(edit game: Game, ids: [PlayerId]) {
  game.run_until(70s)
  members = ids.map(id => game.players[id].member)
  for id in ids {
    player = game.players[id]
    expect not player.has_had_notice
    expect player.session.members() == members and player.session.stall(game.now()) is none
  }
}

test "a leaver that hears nothing and gives up on the rest leaves them no notice" {
  (count, comes_back) = each((3, true), (3, false), (2, false))
  var game = Game.timed(count)
  game.may_split = true
  game.run_until(1s)
  game.players[1].leave()
  game.net.cuts.extend([(0, 1), (2, 1)])
  game.run_until(4s)
  game.net.cuts.clear()
  expect game.players[0].changes().map(tick => (tick.number, tick.left)) == [(64, [1])]
  expect game.players[1].changes().any(tick => tick.dropped.has(0))

  game.run_until(10s)
  if comes_back { bring_in(edit game, 1) }
  game.run_until(60s)
  if count == 3 { game.players[2].leave() }
  expect_playing_on(edit game, if comes_back { [0, 3] } else { [0] })
  expect count == 2 or not game.players[2].has_had_notice
}

test "a newcomer that ends up apart from the rest leaves them no notice" {
  var game = Game.timed(3)
  game.may_split = true
  game.run_until(1s)
  game.net.cuts.extend([(0, 1), (0, 2)])
  bring_in(edit game, 3)
  expect game.players[0].changes().map(tick => (tick.number, tick.joined)) == [(64, [3])]
  game.run_until(1100ms)
  game.players[0].state = :down

  game.run_until(60s)
  expect game.players[1].changes().map(tick => (tick.number, tick.dropped)) == [(64, [0])]
  expect game.players[3].changes().map(tick => (tick.number, tick.dropped)) == [(67, [0, 1, 2])]
  game.players[2].leave()
  expect_playing_on(edit game, [1])
}
