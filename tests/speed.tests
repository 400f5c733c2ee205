import ./game { Game, Load }

fn two_members(input_size: Size, latency: Int, delay: Int) -> Game {
  Game.new(List.filled(2, Load { input_size }), latency, delay)
}

// They're on the same tick too, so each gets the other's inputs after just the delay.
fn expect_full_speed(edit game: Game, from: Int) {
  game.run_to(3000)
  expect game.is_at_full_speed_from(from)
  expect game.players[0].session.next_tick() == game.players[1].session.next_tick()
}

test "a match gets back to full speed after half a second of lost packets" {
  var game = each(two_members(64, latency: 6, delay: 10), two_members(128, latency: 3, delay: 6))
  game.run_to(600)
  game.lose_all_until(630)
  expect_full_speed(edit game, from: 900)
}

test "a match on a slow link gets back to full speed after two seconds of lost packets" {
  var game = two_members(32, latency: 10, delay: 14)
  game.run_to(600)
  game.lose_all_until(720)
  expect_full_speed(edit game, from: 1000)
}

test "a match gets back to full speed after ten seconds of lost packets" {
  var game = two_members(64, latency: 3, delay: 6)
  game.run_to(600)
  game.lose_all_until(1200)
  expect_full_speed(edit game, from: 1700)
}

test "a match runs at full speed although a round trip's inputs don't fit in one packet" {
  var game = two_members(128, latency: 6, delay: 10)
  expect_full_speed(edit game, from: 300)
}

test "a light match on a good link sends one small packet at a time" {
  var game = two_members(8, latency: 3, delay: 6)
  expect_full_speed(edit game, from: 20)
  expect game.packets_sent == 6000 and game.bytes_sent <= 1_100_000
}
