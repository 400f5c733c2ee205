// What the ticks of a Game have to be, going only by the players' own records.
import lockstep { Member, Tick }
import ./player { Player }

fn lists(tick: Tick, member: Member) -> Bool { tick.members.any(each => each.member == member) }

// Which of a member's players this one shared a tick with.
fn player_seen_by(players: [Player], viewer: Player, member: Member, tick: Int) -> read Player {
  first_tick = viewer.first_tick_of(member, tick)
  for other in players {
    if other.member == member and other.first_tick == first_tick { return other }
  }

  panic("{member} has inputs on tick {tick}, but never started")
}

// The tick has just the inputs that were promised for it, and is the same for any two players that
// keep each other. That holds however a match splits.
pub fn expect_true_tick(players: [Player], player: Player, number: Int) {
  tick = player.released[number]
  expect lists(tick, player.member)
  expect player.first_tick_of(player.member, number) == player.first_tick
  for each in tick.members {
    other = player_seen_by(players, player, each.member, number)
    expect each.inputs == (other.inputs.get(number) else [])
    theirs = other.released.get(number) else continue

    // It may have dropped this seat, and have let a later one in.
    is_mutual = lists(theirs, player.member)
      and other.first_tick_of(player.member, number) == player.first_tick
    if is_mutual { expect theirs == tick }
  }
}

// Everyone has the same tick, but for a player that's down. That one may have released ticks that
// the rest release without it.
pub fn expect_no_split(players: [Player], tick: Tick) {
  for other in players {
    if other.state == :down and not lists(tick, other.member) { continue }
    if other.released.get(tick.number) is some(theirs) { expect tick == theirs }
  }
}
