// README.md's limit on input, with a range in force.
import ./sim/game { Game }
import ./sim/history { expect_delays, fewest_ticks }
import ./sim/load { Load }
import ./sim/network { tick_length, ticks }

// With one input on each tick, these take all 8 packets of a round trip.
fn at_the_limit(spare_delay: Int) -> Game {
  (latency, input_size) = each((4, 1032), (4, 1120), (4, 3000), (8, 512), (16, 252))
  var game = Game.new(3, delay: latency + spare_delay)
  game.net.weather.latency = ticks(latency)
  game.set_load(Load { input_size })
  game.players[0].set_delay_range(1, 30)
  game
}

fn latency_of(game: Game) -> Int { game.net.weather.latency / tick_length }

test "a match right at the limit runs at full speed as the delay falls" {
  var game = at_the_limit(spare_delay: 10)
  game.run_to(900)
  expect game.players[0].session.delay() == latency_of(game) + 1
  expect fewest_ticks(game, from: 100) == 800
}

test "it gets back to full speed after an outage, with the delay that it had" {
  var game = at_the_limit(spare_delay: 1)
  game.run_to(200)
  game.lose_all_for(ticks(60))
  game.run_to(900)
  delay = latency_of(game) + 1
  expect_delays(game, delay, delay, from: 0)
  expect fewest_ticks(game, from: 700) == 200
  for edit player in game.players {
    expect player.give("x") == player.session.next_tick() + delay
  }
}

// Another link keeps changing, so member 0's reports do.
test "reports don't use up a busy member's packets" {
  var game = Game.new(3, delay: 4)
  game.net.weather.latency = ticks(4)
  game.loads[0].input_size = 3000
  game.players[0].set_delay_range(4, 4)
  for step in 0..1500 {
    game.net.set_latency(0, 1, ticks(if step % 600 < 300 { 4 } else { 2 }))
    game.run_step()
  }

  expect fewest_ticks(game, from: 50) == 1450
}
