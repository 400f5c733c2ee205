// What's drawn at random for a Game: its weather, and what its players do.
import lockstep { Delay }
import random
import ./game { Game }
import ./network { Weather, ticks }
import ./player { Pacing, PlayerId }

pub fn anyone(edit game: Game) -> PlayerId { game.rng.below(game.players.size) }

// Invites a new number, or more often one that's been used. That member may have gone, or be about
// to, or be staying.
pub fn invite_anyone(edit game: Game, host: PlayerId) {
  going = game.players.filter_map(player => {
    if player.has_stopped() or player.is_leaving() { player.member } else { none }
  })

  used = game.players[anyone(edit game)].member
  guest = match game.rng.below(5) {
    0 | 1 => -1 - game.step
    2 | 3 => game.rng.choice(going) else used
    else => used
  }

  game.players[host].invite(guest)
}

// One step in which players give inputs, change the delay and miss their turns at random.
pub fn play_step(edit game: Game, delay_chance: F64 = 0.04) {
  for edit player in game.players {
    while not player.is_leaving() and game.rng.chance(0.4) {
      _ = player.give(game.rng.bytes(game.rng.below(6)))
    }

    if game.rng.chance(delay_chance) { player.set_delay(game.rng.between(1, 12)) }
    if player.state == :running and game.rng.chance(0.1) { player.state = :away }
  }

  game.run_step()
  for edit player in game.players {
    if player.state == :away { player.state = :running }
  }
}

pub fn any_weather(edit rng: random.Rng, max_loss: F64) -> Weather {
  Weather {
    loss: max_loss * rng.float(),
    repeats: 0.1,
    damage: 0.02,
    latency: ticks(rng.between(1, 4)),
    jitter: rng.below(3),
  }
}

pub fn any_pacing(edit rng: random.Rng) -> Pacing { Pacing.all[rng.below(Pacing.all.size)] }

// Players change the delay, invite others and leave. Member 0 stays, so that there's always a
// match.
pub fn run_with_changes(edit game: Game, steps: Size, min_delay: Delay, max_delay: Delay) {
  for _ in 0..steps {
    id = anyone(edit game)
    if not game.players[id].has_stopped() {
      if game.rng.chance(0.04) {
        game.players[id].set_delay(game.rng.between(min_delay, max_delay))
      }

      if game.rng.chance(0.04) { invite_anyone(edit game, id) }
      if game.rng.chance(0.03) and id != 0 { game.players[id].leave() }
    }

    game.run_step()
  }
}
