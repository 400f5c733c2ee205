// The vote to go on without a member.
import lockstep { Session }
import ./helpers { deliver, exchange, packet_to, sessions }
import ./sim/chance { anyone, invite_anyone, play_step }
import ./sim/game { Game }
import ./sim/model { expect_true_tick, lists }
import ./sim/network { calm, stormy, ticks }
import ./sim/player { Player }

// Members 0 and 1 have each other's first inputs, and are stalled on tick 0 by member 2.
fn stalled_by_2() -> List<Session> {
  var all = sessions(3)
  deliver(edit all, 0, 1)
  deliver(edit all, 1, 0)
  expect all[0].advance(0s) is none and all[1].advance(0s) is none
  all
}

test "one member gives up, and the others follow" {
  var all = stalled_by_2()
  all[0].give_up(5s)
  expect all[0].advance(6s) is none
  expect all[0].stall(6s) is some(stall) and stall.waiting_for == [1] and stall.duration == 1s

  deliver(edit all, 0, 1)
  expect all[1].advance(6s) is none
  deliver(edit all, 1, 0)
  tick = all[0].advance(6s)
  expect tick?.dropped == [2] and all[1].advance(6s) == tick
  expect all[0].members() == [0, 1] and all[0].outgoing(6s).map(each => each.to) == [1, 2]
}

test "`given_up_on` has a member's own vote, or one that it followed, until the tick comes out" {
  var all = sessions(4, delay: 3)
  _ = all.pop()
  exchange(edit all, [0, 1, 2])
  for edit session in all {
    expect session.advance(0s) is none and session.given_up_on() == []
  }

  all[0].give_up(0s)
  expect all[0].given_up_on() == [3] and all[0].stall(0s)?.waiting_for == [1, 2]
  exchange(edit all, [0, 1, 2])
  for edit session in all[1..] {
    expect session.given_up_on() == []
    expect session.advance(0s) is none and session.given_up_on() == [3]
  }

  exchange(edit all, [0, 1, 2])
  for edit session in all {
    expect session.advance(0s) is some(tick) and tick.number == 0 and tick.dropped == [3]
    expect session.given_up_on() == []
  }
}

test "nobody is dropped from a tick that someone has already released" {
  var all = stalled_by_2()
  all[0].give_up(5s)
  deliver(edit all, 2, 1)
  tick = all[1].advance(5s)
  deliver(edit all, 0, 1)
  deliver(edit all, 1, 0)
  expect tick?.dropped == [] and all[0].advance(5s) == tick
}

test "an input that turns up after a vote doesn't release the tick" {
  var all = stalled_by_2()
  all[0].give_up(5s)
  deliver(edit all, 2, 0)
  expect all[0].advance(5s) is none
}

test "giving up does nothing unless there's a stall" {
  var all = stalled_by_2()
  deliver(edit all, 2, 0)
  all[0].give_up(5s)
  expect all[0].advance(5s)?.dropped == []
}

test "packets that show no progress don't put off giving up" {
  var all = stalled_by_2()
  all[0].give_up(5s)
  all[0].receive(1, packet_to(all[1], 0), 7s)
  expect all[0].stall(8s)?.duration == 3s
}

test "a newcomer that one side of a split welcomed is a stranger to the other" {
  var all = sessions(2, delay: 1)
  deliver(edit all, 0, 1)
  deliver(edit all, 1, 0)
  _ = all[0].invite(2)
  for edit session in all { _ = session.advance(0s) }
  deliver(edit all, 0, 1)
  _ = all[0].advance(0s)
  all[0].give_up(0s)
  expect all[0].advance(0s) is some(tick) and tick.joined == [2] and tick.dropped == [1]
  expect all[1].advance(0s) is some(tick) and tick.joined == [2] and tick.dropped == []

  all.push(Session.join(all[1].welcome() else panic("2 has just joined"), 2))
  deliver(edit all, 2, 0)
  expect all[0].advance(0s) is none
}

test "survivors drop just those who crashed, even one that crashes during the vote" (seed: Int) {
  var game = Game.lifelike(seed, 5, stormy)
  game.patience = ticks(100)
  for _ in 0..30 { play_step(edit game) }
  game.players[1].state = :down
  for _ in 0..game.rng.between(0, 150) { play_step(edit game) }
  game.players[3].state = :down
  for _ in 0..400 { play_step(edit game) }

  survivors = [0, 2, 4]
  for member in survivors { expect game.players[member].session.members() == survivors }
  expect_agreement(game)
}

test "members that keep each other agree, however rashly anyone gives up" (seed: Int) {
  _ = run_rash_match(seed)
}

test "members that keep each other agree while a dropped one runs on beside its later seat" {
  game = run_rash_match(1)
  expect game.players.any(player => game.players.any(other => is_replaced_for(player, other)))
}

// Whether they've released a tick that lists them both, but the other has a later seat in this
// one's place.
fn is_replaced_for(player: Player, other: Player) -> Bool {
  player.released.any((number, tick) => {
    other.released.get(number) is some(theirs)
      and lists(tick, other.member)
      and lists(theirs, player.member)
      and other.first_tick_of(player.member, number) > player.first_tick
  })
}

// Members give up at once here, and on peers that are only slow, so most runs split the session.
fn run_rash_match(seed: Int) -> Game {
  var game = Game.lifelike(seed, 5, stormy)
  for _ in 0..120 {
    id = anyone(edit game)
    if game.rng.chance(0.15) { game.give_up(id) }
    if game.rng.chance(0.1) {
      other = anyone(edit game)
      game.net.cuts.add((id, game.players[other].member))
    }

    if game.rng.chance(0.02) { game.net.cuts.clear() }
    if game.rng.chance(0.05) { invite_anyone(edit game, id) }
    if game.rng.chance(0.01) { game.players[id].leave() }
    play_step(edit game)
    expect_true_notices(game)
  }

  // Nobody is left stuck.
  game.net.weather = calm
  game.net.cuts.clear()
  game.patience = ticks(20)
  game.run(200)
  for player in game.players {
    expect player.has_left() or player.session.next_tick() > (player.inputs.keys().max() else 0)
  }

  expect_agreement(game)
  game
}

// Whoever has a notice was dropped as it says, and in this seat.
fn expect_true_notices(game: Game) {
  for player in game.players {
    notice = player.session.drop_notice() else continue
    expect game.players.any(other => {
      other.released.get(notice.tick) is some(tick)
        and tick.dropped.has(player.member)
        and tick.members.map(each => each.member) == notice.kept
        and other.first_tick_of(player.member, tick.number) == player.first_tick
    })
  }
}

fn expect_agreement(game: Game) {
  for player in game.players {
    for number, _ in player.released { expect_true_tick(game.players, player, number) }
  }
}

test "a newcomer that never starts is dropped once patience runs out" {
  var game = Game.lifelike(0, 3, calm)
  game.patience = ticks(30)
  game.players[0].invite(3)
  while game.players.size < 4 { game.run_step() }
  game.players[3].state = :down
  game.run(40)
  for id in 0..3 { expect game.players[id].session.members() == [0, 1, 2] }
}
