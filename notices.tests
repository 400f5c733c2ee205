import ./tests/sim/game { Game }

test "a dropped seat's news of headway never restarts a stall, however long ago it was dropped" {
  var game = Game.new(3)
  game.players[2].state = :down
  game.run_to(each(150, 1000))
  game.players[1].state = :down
  game.run(50)

  var session = copy game.players[0].session, dropped = copy game.players[2].session
  stall = session.stall(20s)
  expect stall?.waiting_for == [1]
  dropped.headway = 99
  session.receive(2, dropped.outgoing(20s)[0].bytes, 20s)
  expect session.stall(20s) == stall
}
