import lockstep { Delay, Session }
import ./helpers { inputs_of, setup }

test "a setup has to list me, and nobody twice" {
  expect Session.new(setup([0, 1]), 2) fails :not_a_member(2)
  expect Session.new(setup([]), 2) fails :not_a_member(2)
  expect Session.new(setup([1, 0, 1]), 0) fails :listed_twice(1)
}

// Gives a lone member one input before each tick, and returns the ticks that they're stamped for.
fn stamps(edit session: Session, count: Size) -> List<Int> {
  var ticks = List<Int>()
  for _ in 0..count {
    ticks.push(session.add_input("x"))
    _ = session.advance(0s)
  }

  ticks
}

test "raising the delay leaves a gap" {
  var session = Session.new(setup([0], delay: 2), 0)
  expect session.set_delay(5) == 2
  expect stamps(edit session, 6) == [2, 3, 4, 8, 9, 10]
}

test "lowering the delay puts several inputs on one tick" {
  var session = Session.new(setup([0], delay: 3), 0)
  expect session.set_delay(1) == 3
  expect stamps(edit session, 8) == [3, 4, 5, 6, 6, 6, 7, 8]
}

type Step = input(List<u8>) | set_delay(Delay) | advance

test "each input comes out once, in order, on the tick that was promised" (steps: List<Step>) {
  var session = Session.new(setup([0]), 0)
  var promised = List<(Int, List<u8>)>(), released = List<(Int, List<u8>)>()
  for step in steps + List.filled(256, Step.advance) {
    match step {
      :input(input) => promised.push((session.add_input(input), input))
      :set_delay(delay) => _ = session.set_delay(delay)
      :advance => {
        tick = session.advance(0s) else panic("a lone member never waits")
        for input in inputs_of(tick, 0) { released.push((tick.number, input)) }
      }
    }
  }

  expect released == promised
}
