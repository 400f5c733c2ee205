// What the players of a Game have seen, step by step.
import ./game { Game }
import ./player { Player, PlayerId }

fn delay_after(player: Player, step: Int) -> Int {
  count = player.history.partition_point(each => each.step <= step)
  player.history.get(count - 1)?.delay else player.first_delay
}

// Everyone had a delay within these limits after each of these steps, while it was playing.
pub fn expect_delays(game: Game, low: Int, high: Int, from: Int, until: Int? = none) {
  end = until else game.step
  expect from < end <= game.step
  for player in game.players {
    for step in max(from, player.first_step)..min(end, player.last_step + 1) {
      expect low <= delay_after(player, step) <= high
    }
  }
}

pub fn expect_no_drops(game: Game) {
  for player in game.players { expect player.dropped().is_empty() }
}

// How many ticks the slowest player has released from this step on.
pub fn fewest_ticks(game: Game, from: Int) -> Int {
  counts = game.players.map(player => player.history.count(each => each.step >= from))
  counts.min() else panic("there are players")
}

// Runs for this long, and returns how many ticks the slowest player released.
pub fn ticks_in(edit game: Game, span: Duration) -> Int {
  from = game.step
  game.run_for(span)
  fewest_ticks(game, from)
}

// With ticks of 16 ms, that's 620 in each 10 s, of a possible 625.
pub fn expect_full_speed(edit game: Game, from: Duration, span: Duration = 10s) {
  expect game.now() <= from
  game.run_until(from)
  while game.now() < from + span {
    expect ticks_in(edit game, 10s) >= 9920ms / game.setup.tick_length
  }
}

// The most calls of `advance` that anyone's own input has waited for, from this step on.
pub fn longest_wait(game: Game, from: Int) -> Int {
  waits = game.players.flat_map(player => {
    player.history.filter_map(each => if each.step >= from { each.wait } else { none })
  })

  waits.max() else panic("there are inputs")
}

// The steps from this one on in which a player's delay changed, and by how much.
pub fn delay_changes(game: Game, id: PlayerId, from: Int) -> List<(Int, Int)> {
  var changes = List<(Int, Int)>(), delay = game.players[id].first_delay
  for each in game.players[id].history {
    if each.step >= from and each.delay != delay { changes.push((each.step, each.delay - delay)) }
    delay = each.delay
  }

  changes
}

pub fn most_delay_changes(game: Game, from: Int) -> Int {
  game.ids().map(id => delay_changes(game, id, from).size).max() else 0
}

pub fn largest_fall(game: Game) -> Int {
  game.ids().flat_map(id => delay_changes(game, id, from: 0).map(change => -change.1)).max() else 0
}
