// What members say that the links need.
import lockstep { DelayNeed }
import ./sim/game { Game }
import ./sim/load { Load, idle }
import ./sim/network { ticks }

fn expect_everyone_says(game: Game, need: DelayNeed?) {
  for player in game.players { expect player.session.delay_need() == need }
}

test "everyone names the slowest link, and what it needs even beyond the most" {
  latency = each(12, 40, 300)
  var game = Game.with_range(4)
  game.net.set_latency(3, 2, ticks(latency))
  game.run_to(max(500, 3 * latency))
  expect_everyone_says(game, DelayNeed { ticks: latency + 1, between: (2, 3) })
}

test "on a tie it's the lowest pair" {
  var game = Game.with_range(4)
  game.run_to(200)
  expect_everyone_says(game, DelayNeed { ticks: 4, between: (0, 1) })
  for (a, b) in [(2, 3), (1, 3), (1, 2)] { game.net.set_latency(a, b, ticks(5)) }
  game.run_to(400)
  expect_everyone_says(game, DelayNeed { ticks: 6, between: (1, 2) })
}

test "there's no need without a range, a peer or a measurement" {
  (game, steps) = each((Game.new(4), 300), (Game.with_range(1), 300), (Game.with_range(4), 20))
  var running = game
  running.run_to(steps)
  expect_everyone_says(running, none)
}

test "a member that has left is never named, and the rest still have an answer" {
  var game = Game.with_range(3)
  for member in [0, 1] { game.net.set_latency(member, 2, ticks(12)) }
  game.run_to(300)
  game.players[2].leave()
  while game.step < 400 {
    game.run_step()
    for player in game.players[..2] {
      expect player.session.delay_need()
        == if player.session.members().has(2) {
          DelayNeed { ticks: 13, between: (0, 2) }
        } else {
          DelayNeed { ticks: 4, between: (0, 1) }
        }
    }
  }

  game.players[1].leave()
  game.run_to(500)
  expect_everyone_says(game, none)
}

fn light_match(load: Load, latency: Int) -> Game {
  var game = Game.new(4, delay: 4)
  game.net.weather.latency = ticks(latency)
  game.set_load(load)
  game
}

test "a light match with a range sends one packet at a time, and each is at most a tenth larger" {
  var fixed = light_match(each(Load { input_size: 8 }, idle), latency: each(1, 3))
  var ranged = copy fixed
  ranged.players[0].set_delay_range(4, 4)
  while fixed.step < 500 {
    fixed.run_step()
    ranged.run_step()
    expect ranged.just_sent.size == 12
    for i, packet in ranged.just_sent {
      expect packet.bytes.size * 10 <= fixed.just_sent[i].bytes.size * 11
    }
  }
}
