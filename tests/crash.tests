import ./game { Game, Load }

// Member 2 crashes, and its last packets reach only member 0.
fn expect_only_2_is_dropped(loads: [Load]) {
  var game = Game.new(loads, latency: 3, delay: 6)
  game.patience = 2s
  game.run_to(95)
  game.cuts.add((2, 1))
  game.run_to(100)
  game.players[2].has_crashed = true
  game.run_to(3000)
  expect game.drops() == [[2]] and game.is_at_full_speed_from(1000)
}

test "busy members drop only the one that crashed" {
  expect_only_2_is_dropped(List.filled(3, Load { input_size: 300 }))
}

test "a very small packet size doesn't get a healthy member dropped" {
  light = Load { input_size: 8 }
  expect_only_2_is_dropped([Load { ..light, packet_size: 16 }, light, light])
}
