// Word of a drop from someone who is no longer in the match.
import lockstep { Member, Session }
import ./arena { Arena, Machine }

// Member 0 invites the newcomer, and welcomes it as soon as it can.
fn bring_in(edit arena: Arena, newcomer: Member) {
  _ = arena.machines[0].session.invite(newcomer)
  loop {
    arena.run_to(arena.now + 1ms)
    welcome = arena.machines[0].session.welcome() else continue
    machine = Machine { session: Session.join(welcome, newcomer), next_due: arena.now }
    arena.machines.grow_to(newcomer + 1, machine)
    arena.machines[newcomer] = machine
    return
  }
}

// These have just each other at 70 s, and have never had word of a drop.
fn expect_playing_on(edit arena: Arena, members: [Member]) {
  arena.run_to(70s)
  for me in members {
    machine = arena.machines[me]
    expect not machine.has_had_word
    expect machine.session.members() == members and machine.session.stall(arena.now) is none
  }
}

test "a leaver that hears nothing and gives up on the rest leaves them no word" {
  (count, comes_back) = each((3, true), (3, false), (2, false))
  var arena = Arena.new(count)
  arena.run_to(1s)
  _ = arena.machines[1].session.leave()
  arena.cuts.extend([(0, 1), (2, 1)])
  arena.run_to(4s)
  arena.cuts.clear()
  expect arena.machines[0].changes.map(tick => (tick.number, tick.left)) == [(64, [1])]
  expect arena.machines[1].changes.any(tick => tick.dropped.has(0))

  arena.run_to(10s)
  if comes_back { bring_in(edit arena, 1) }
  arena.run_to(60s)
  if count == 3 { _ = arena.machines[2].session.leave() }
  expect_playing_on(edit arena, if comes_back { [0, 1] } else { [0] })
  expect count == 2 or not arena.machines[2].has_had_word
}

test "nor does a newcomer that ends up apart from the rest" {
  var arena = Arena.new(3)
  arena.run_to(1s)
  arena.cuts.extend([(0, 1), (0, 2)])
  bring_in(edit arena, 3)
  expect arena.machines[0].changes.map(tick => (tick.number, tick.joined)) == [(64, [3])]
  arena.run_to(1100ms)
  arena.machines[0].has_crashed = true

  arena.run_to(60s)
  expect arena.machines[1].changes.map(tick => (tick.number, tick.dropped)) == [(64, [0])]
  expect arena.machines[3].changes.map(tick => (tick.number, tick.dropped)) == [(67, [0, 1, 2])]
  _ = arena.machines[2].session.leave()
  expect_playing_on(edit arena, [1])
}
