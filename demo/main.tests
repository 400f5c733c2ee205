import lockstep { Delay, DropNotice }
import random
import system { FakeLog, FakeStdout }

test "the players that stay end with the same scores" {
  var stdout = FakeStdout.new()
  code = with Console = edit stdout, Log = FakeLog.new() { main() }
  expect code == 0
  expect stdout.out.utf8_lossy().lines() == [
    `tick 21: the delay is now 5`,
    `tick 43: 4 joins`,
    `tick 81: 2 leaves`,
    `4 gives up on [3] after 2s`,
    `tick 100: 3 is dropped`,
    `1 gives up on [4] after 2s`,
    `tick 115: 4 is dropped`,
    `4 stops, since the others have gone on without it`,
    `tick 156: 4 joins`,
    `tick 243: the delay is now 8`,
    `the link between 1 and 4 needs 10 ticks`,
    `1 sees Map { 1: 8, 2: 16, 3: 24, 4: 12 }`,
    `4 sees Map { 1: 8, 2: 16, 3: 24, 4: 12 }`,
  ]
}

data Table {
  players: List<Player>,
  network: Network = Network {},
  is_lossy: Bool = true,
  step: Duration = 10ms,
  now: Duration = 0s,
  released: List<Tick> = [],  // By player 0.
}

fn Table.new() -> Table {
  setup = Setup { id: "test", members: [0, 1, 2, 3], delay: 3, tick_length }
  Table { players: setup.members.map(me => Player { me, session: Session.new(setup, me) }) }
}

// It has ticks of 16 ms, and links of 20 ms that lose nothing.
fn Table.brisk(count: Size, delay: Delay) -> Table {
  setup = Setup { id: "test", members: List.filled_by(count, i => i), delay, tick_length: 16ms }
  players =
    setup.members.map(me => Player { me, session: Session.new(setup, me), step_length: 16ms })
  Table { players, network: Network { latency: 20ms }, is_lossy: false, step: 1ms }
}

fn Table.run(edit self, until: Duration, frozen: [Member] = [], cut_off: Member? = none) {
  while @now < until {
    for edit player in @players {
      if not player.has_stopped and not frozen.has(player.me) {
        if player.update(edit @network, @now) is some(tick) and player.me == 0 {
          @released.push(tick)
        }
      }
    }

    @network.in_flight.retain(
      each => not frozen.has(each.to) and each.to != cut_off and each.from != cut_off
    )
    if not @is_lossy { @network.sent.clear() }
    @now += @step
  }
}

test "a player that froze in a stall stops, even if another crashed meanwhile"
    with Console = FakeStdout.new() {
  var game = Table.new()
  crashed: List<Member> = if each(false, true) { [2] } else { [] }
  game.run(until: 1s)
  game.run(until: 2s, cut_off: 3)
  game.run(until: 30s, frozen: crashed + [3])
  game.run(until: 33s, frozen: crashed)
  expect game.players.map(player => player.has_stopped) == [false, false, false, true]
}

test "nobody stops for one rash player" with Console = FakeStdout.new() {
  var game = Table.new()
  game.run(until: 1s)
  while game.players[3].session.members() != [3] {
    game.players[3].session.give_up(game.now)
    game.run(until: game.now + tick_length, cut_off: 3)
  }

  game.run(until: 2s)
  expect game.players[0].session.drop_notice()?.kept == [3]
  game.run(until: 5s)
  expect game.players.all(player => not player.has_stopped)
  expect game.players[0].session.members() == [0, 1, 2]
}

test "a frozen player stops, even if two others crashed at different moments"
    with Console = FakeStdout.new() {
  var game = Table.brisk(4, delay: 10)
  game.run(until: 1s)
  game.run(until: 1100ms, frozen: [3])
  game.run(until: 11100ms, frozen: [1, 2, 3])
  game.run(until: 16s, frozen: [2, 3])
  expect game.players[0].session.members() == [0] and not game.players[0].has_stopped
  expect game.players[1].has_stopped and game.players[1].session.members().has(0)
  expect game.players[1].session.drop_notice() == DropNotice { tick: 71, kept: [0] }
}

test "nobody stops for a player that gives up while it hears nothing"
    with Console = FakeStdout.new() {
  var game = Table.brisk(3, delay: 3)
  game.run(until: 1s)
  while game.now < 1500ms {
    game.network.in_flight.retain(each => each.to != 2)
    if game.now == 1300ms { game.players[2].session.give_up(game.now) }
    game.run(until: game.now + 1ms)
  }

  expect game.players[0].session.drop_notice()?.kept == [2]
  game.run(until: 10s)
  for player in game.players[..2] {
    expect not player.has_stopped and player.session.members() == [0, 1]
    expect player.session.stall(game.now) is none
  }
}

// The crashes may be a few ticks apart, or fall in the middle of a vote on an earlier one.
test "a frozen player stops, whoever else crashes and whenever" (seed: Int)
    with Console = FakeStdout.new() {
  set_time_limit(120s)
  var rng = random.new(seed)
  count = rng.between(3, 5)
  var game = Table.brisk(count, delay: rng.between(1, 20))
  game.step = 8ms
  survivors = List.filled_by(rng.between(1, count - 2), i => i)
  var victims = List.filled_by(count, i => i).filter(member => not survivors.has(member))
  for gone in 0..victims.size {
    gap = 1ms * rng.below(200) + if rng.chance(0.3) { patience } else { 0s }
    game.run(until: game.now + gap, frozen: victims[..gone])
  }

  while survivors.any(me => game.players[me].session.members() != survivors) {
    expect game.now < 30s
    game.run(until: game.now + 1s, frozen: victims)
  }

  sleeper = victims.remove(rng.below(victims.size))
  deadline = game.now + patience * count
  while not game.players[sleeper].has_stopped {
    expect game.now < deadline
    game.run(until: game.now + 100ms, frozen: victims)
  }

  for me in survivors {
    expect game.players[sleeper].session.members().has(me) and not game.players[me].has_stopped
  }
}

test "a player stops if a notice comes at any time before the tick that would leave it alone"
    with Console = FakeStdout.new() {
  var game = Table.brisk(2, delay: 3)
  game.run(until: 1s)
  game.run(until: 4s, frozen: [1])
  game.run(until: 5900ms, cut_off: 1)
  while game.players[1].session.members().has(0) {
    var told = copy game
    notice = told.players[0].session.outgoing(told.now)[0].bytes
    told.players[1].session.receive(0, notice, told.now)
    told.run(until: told.now + 100ms, cut_off: 1)
    expect told.players[1].has_stopped
    game.run(until: game.now + 1ms, cut_off: 1)
  }
}

test "a vote that a player only followed counts as giving up" with Console = FakeStdout.new() {
  var game = Table.brisk(4, delay: 3)
  game.run(until: 1s)
  game.run(until: 1200ms, frozen: [3])
  game.players[2].session.give_up(game.now)
  game.run(until: 1300ms, frozen: [3], cut_off: 0)
  game.run(until: 10s, frozen: [1, 2, 3])
  game.run(until: 15s, frozen: [2, 3])
  expect game.players[1].has_stopped and game.players[1].session.members().has(0)
}

test "one tick can have a join, a departure and a drop, and the dropped player stops"
    with Console = FakeStdout.new() {
  var game = Table.brisk(4, delay: 3)
  game.run(until: 1s)
  _ = game.players[0].session.invite(4)
  _ = game.players[2].session.leave()
  while game.players[0].session.welcome() is none { game.run(until: game.now + 1ms, frozen: [3]) }
  tick = game.released[64]
  expect tick.joined == [4] and tick.left == [2] and tick.dropped == [3]

  session = Session.join(game.players[0].session.welcome() else panic("4 has just joined"), 4)
  game.players.push(Player { me: 4, session, step_length: 16ms, next_due: game.now })
  game.run(until: 6s, frozen: [3])
  game.run(until: 7s)
  expect game.players[3].has_stopped
  expect game.players[3].session.drop_notice() == DropNotice { tick: 64, kept: [0, 1, 2] }
  for me in [0, 1, 4] { expect game.players[me].session.members() == [0, 1, 4] }
}
