// Asking for a fixed delay or a range, and which request wins.
import lockstep { AlreadyLeaving, Delay, DelayRange, EmptyRange, Session }
import ./helpers { inputs_of, setup }
import ./sim/game { Game }

// Gives a lone member one input before each tick, and returns the ticks that they're stamped for.
fn stamps(edit session: Session, count: Size) -> List<Int> {
  var ticks = List<Int>()
  for _ in 0..count {
    ticks.push(session.add_input("x"))
    _ = session.advance(0s)
  }

  ticks
}

test "raising the delay leaves some ticks with no input" {
  var session = Session.new(setup([0], delay: 2), 0)
  expect session.set_delay(5) == 2
  expect stamps(edit session, 6) == [2, 3, 4, 8, 9, 10]
}

test "lowering the delay puts several inputs on one tick" {
  var session = Session.new(setup([0], delay: 3), 0)
  expect session.set_delay(1) == 3
  expect stamps(edit session, 8) == [3, 4, 5, 6, 6, 6, 7, 8]
}

type Step = input(List<u8>) | set_delay(Delay) | advance

test "each input comes out once, in order, on the tick that was promised" (steps: List<Step>) {
  var session = Session.new(setup([0]), 0)
  var promised = List<(Int, List<u8>)>(), released = List<(Int, List<u8>)>()
  for step in steps + List.filled(256, Step.advance) {
    match step {
      :input(input) => promised.push((session.add_input(input), input))
      :set_delay(delay) => _ = session.set_delay(delay)
      :advance => {
        tick = session.advance(0s) else panic("a lone member never waits")
        for input in inputs_of(tick, 0) { released.push((tick.number, input)) }
      }
    }
  }

  expect released == promised
}

fn expect_everyone_has(game: Game, delay: Int, range: DelayRange?) {
  for player in game.players {
    expect player.session.delay() == delay and player.session.delay_range() == range
  }
}

test "a range applies after the tick that's returned, which moves the delay to its nearer end" {
  (least, most, delay) = each((10, 30, 10), (1, 4, 4), (2, 30, 6), (255, 255, 255))
  var game = Game.new(4)
  expect game.players[0].session.set_delay_range(least, most) == 6
  game.run_to(9)
  expect game.players[0].session.next_tick() == 6
  expect_everyone_has(game, 6, none)
  game.run_step()
  for player in game.players { expect player.released[6].delay == delay }
  expect_everyone_has(game, delay, DelayRange { least, most })
}

test "a range is refused if it's empty or the member is leaving, and nothing changes" {
  var session = Session.new(setup([0]), 0)
  expect session.set_delay_range(9, 8) fails EmptyRange {}
  _ = session.leave()
  expect session.set_delay_range(8, 9) fails AlreadyLeaving {}
  while session.advance(0s) is some(tick) { expect tick.delay == 2 }
  expect session.delay_range() is none
}

test "of ranges, the highest most wins, and then the highest least" {
  (least, most, winner) = each(
    (4, 20, DelayRange { least: 2, most: 30 }),
    (4, 30, DelayRange { least: 4, most: 30 }),
    (1, 30, DelayRange { least: 2, most: 30 }),
    (1, 31, DelayRange { least: 1, most: 31 }),
  )

  var game = Game.new(4)
  game.players[0].set_delay_range(2, 30)
  game.players[1].set_delay_range(least, most)
  game.run_to(10)
  expect_everyone_has(game, 6, winner)
}

test "a fixed delay beats other members' ranges, for good" {
  var game = Game.new(4)
  game.players[0].set_delay_range(2, 30)
  game.players[1].set_delay_range(4, 20)
  game.players[2].set_delay(7)
  game.run_to(9)
  while game.step < 1000 {
    game.run_step()
    expect_everyone_has(game, 7, none)
  }
}

test "of one member's requests for a delay or a range, the last counts" {
  var game = Game.new(2)
  game.players[0].set_delay(20)
  game.players[0].set_delay_range(9, 40)
  game.players[0].set_delay_range(8, 10)
  game.run_to(20)
  expect_everyone_has(game, 8, DelayRange { least: 8, most: 10 })
  game.players[1].set_delay_range(9, 40)
  game.players[1].set_delay(5)
  game.run_to(40)
  expect_everyone_has(game, 5, none)
}

test "a range outlasts whoever asked, and binds a newcomer" {
  var game = Game.with_range(2)
  game.players[0].leave()
  game.run_to(30)
  game.players[1].invite(2)
  game.run_to_join(1, newcomer: 2)
  expect game.players[2].session.delay_range() == DelayRange { least: 2, most: 30 }
}
