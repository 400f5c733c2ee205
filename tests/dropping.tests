import lockstep { Member, Session }
import ./helpers { deliver, inputs_of, packet_to, sessions }
import ./network { Network, Player, calm, stormy }

// Members 1 and 2 have each other's first inputs, and are stalled on tick 0 by member 3.
fn stalled_by_3() -> List<Session> {
  var all = sessions(3)
  deliver(edit all, 1, 2)
  deliver(edit all, 2, 1)
  expect all[0].advance(0s) is none and all[1].advance(0s) is none
  all
}

test "one member gives up, and the others follow" {
  var all = stalled_by_3()
  all[0].give_up(5s)
  expect all[0].advance(6s) is none
  expect all[0].stall(6s) is some(stall) and stall.waiting_for == [2] and stall.duration == 1s

  deliver(edit all, 1, 2)
  expect all[1].advance(6s) is none
  deliver(edit all, 2, 1)
  tick = all[0].advance(6s)
  expect tick?.dropped == [3] and all[1].advance(6s) == tick
  expect all[0].members() == [1, 2] and all[0].outgoing(6s).map(each => each.to) == [2, 3]
}

test "nobody is dropped from a tick that someone has already released" {
  var all = stalled_by_3()
  all[0].give_up(5s)
  deliver(edit all, 3, 2)
  tick = all[1].advance(5s)
  deliver(edit all, 1, 2)
  deliver(edit all, 2, 1)
  expect tick?.dropped == [] and all[0].advance(5s) == tick
}

test "an input that turns up after a vote doesn't release the tick" {
  var all = stalled_by_3()
  all[0].give_up(5s)
  deliver(edit all, 3, 1)
  expect all[0].advance(5s) is none
}

test "giving up does nothing unless there's a stall" {
  var all = stalled_by_3()
  deliver(edit all, 3, 1)
  all[0].give_up(5s)
  expect all[0].advance(5s)?.dropped == []
}

test "packets that show no progress don't put off giving up" {
  var all = stalled_by_3()
  all[0].give_up(5s)
  all[0].receive(2, packet_to(all[1], 1), 7s)
  expect all[0].stall(8s)?.duration == 3s
}

test "a newcomer that one side of a split welcomed is a stranger to the other" {
  var all = sessions(2, delay: 1)
  deliver(edit all, 1, 2)
  deliver(edit all, 2, 1)
  _ = all[0].invite(3)
  for edit session in all { _ = session.advance(0s) }
  deliver(edit all, 1, 2)
  _ = all[0].advance(0s)
  all[0].give_up(0s)
  expect all[0].advance(0s) is some(tick) and tick.joined == [3] and tick.dropped == [2]
  expect all[1].advance(0s) is some(tick) and tick.joined == [3] and tick.dropped == []

  all.push(Session.join(all[1].welcome() else panic("3 has just joined"), 3))
  deliver(edit all, 3, 1)
  expect all[0].advance(0s) is none
}

test "survivors drop just those who crashed, even one that crashes during the vote" (seed: Int) {
  var net = Network.new(seed, 5, stormy)
  net.patience = 1s
  for _ in 0..30 { net.play_step() }
  net.players[2].has_quit = true
  for _ in 0..net.rng.between(0, 150) { net.play_step() }
  net.players[4].has_quit = true
  for _ in 0..400 { net.play_step() }

  survivors = [1, 3, 5]
  for member in survivors { expect net.players[member].session.members() == survivors }
  expect_agreement(net)
}

test "members that keep each other agree, however rashly anyone gives up" (seed: Int) {
  run_rash_match(seed)
}

test "they agree while a dropped member runs on beside a later stay of its number" {
  run_rash_match(-5)
}

// Members give up at once here, and on peers that are only slow, so most runs split the session.
fn run_rash_match(seed: Int) {
  var net = Network.new(seed, 5, stormy)
  for _ in 0..120 {
    stay = net.anyone()
    if net.rng.chance(0.15) { net.give_up(stay) }
    if net.rng.chance(0.1) {
      other = net.anyone()
      net.cuts.add((stay, net.players[other].member))
    }

    if net.rng.chance(0.02) { net.cuts.clear() }
    if net.rng.chance(0.05) { net.invite(stay) }
    if net.rng.chance(0.01) { net.leave(stay) }
    net.play_step()
    expect_true_notices(net)
  }

  // Nobody is left stuck.
  net.weather = calm
  net.cuts.clear()
  net.patience = 200ms
  net.run(200)
  for _, player in net.players {
    has_left = player.last_tick is some(last) and player.released.last()?.number == last
    expect has_left or player.session.next_tick() > (player.inputs.keys().max() else 0)
  }

  expect_agreement(net)
}

// Whoever has a notice was dropped as it says, and in this stay.
fn expect_true_notices(net: Network) {
  for _, player in net.players {
    notice = player.session.drop_notice() else continue
    expect net.players.any((_, other) => {
      other.released.get(notice.tick - other.first_tick) is some(tick)
        and tick.dropped.has(player.member)
        and tick.members.map(each => each.member) == notice.kept
        and (other.joins_before(tick.number).get(player.member) else 0) == player.first_tick
    })
  }
}

fn expect_agreement(net: Network) {
  for _, player in net.players {
    me = player.member
    for i, tick in player.released {
      expect tick.number == player.first_tick + i
      expect inputs_of(tick, me) == (player.inputs.get(tick.number) else [])
      for each in tick.members {
        other = net.stay_of(each.member, player, tick.number)
        expect each.inputs == (other.inputs.get(tick.number) else [])
        theirs = other.released.get(tick.number - other.first_tick) else continue
        if not theirs.members.any(kept => kept.member == me) { continue }

        // It may have dropped this stay, and have let a later one in.
        if net.stay_of(me, other, tick.number).first_tick == player.first_tick {
          expect theirs == tick
        }
      }
    }
  }
}

test "a newcomer that never starts is dropped once patience runs out" {
  var net = Network.new(0, 3, calm)
  net.patience = 300ms
  net.invite_as(1, 4)
  while net.players.size < 4 { net.run(1) }
  net.players[4].has_quit = true
  net.run(40)
  for stay in 1..=3 { expect net.players[stay].session.members() == [1, 2, 3] }
}
