import ./tests/party { Party }

test "a dropped stay's news of headway never restarts a stall, however long ago it was dropped" {
  var party = Party.new(3)
  party.guests[2].is_frozen = true
  party.run_to(each(150, 1000))
  party.guests[1].is_frozen = true
  party.run_to(party.step + 50)

  var session = copy party.guests[0].session, dropped = copy party.guests[2].session
  stall = session.stall(20s)
  expect stall?.waiting_for == [1]
  dropped.headway = 99
  session.receive(2, dropped.outgoing(20s)[0].bytes, 20s)
  expect session.stall(20s) == stall
}
