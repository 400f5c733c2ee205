// What the ticks of a Game have to be, going only by the players' own records.
import lockstep { Delay, DelayRange, Member, MemberInputs, Tick }
import ./game { Game }
import ./network { calm }
import ./player { Player, Request }

pub fn lists(tick: Tick, member: Member) -> Bool { tick.members.any(each => each.member == member) }

// Which of a member's players this one shared a tick with.
fn player_seen_by(players: [Player], viewer: Player, member: Member, tick: Int) -> read Player {
  first_tick = viewer.first_tick_of(member, tick)
  for other in players {
    if other.member == member and other.first_tick == first_tick { return other }
  }

  panic("{member} has inputs on tick {tick}, but never started")
}

// The tick has just the inputs, joins and departures that were promised for it, and is the same for
// any two players that keep each other. That holds however a match splits.
pub fn expect_true_tick(players: [Player], player: Player, number: Int) {
  tick = player.released[number]
  expect lists(tick, player.member)
  expect player.first_tick_of(player.member, number) == player.first_tick
  var invited = List<Member>()
  for each in tick.members {
    other = player_seen_by(players, player, each.member, number)
    expect each.inputs == (other.inputs.get(number) else [])
    expect tick.left.has(each.member) == (other.last_tick == number)
    invited.extend(other.invitations.get(number) else [])
    theirs = other.released.get(number) else continue

    // It may have dropped this seat, and have let a later one in.
    is_mutual = lists(theirs, player.member)
      and other.first_tick_of(player.member, number) == player.first_tick
    if is_mutual { expect theirs == tick }
  }

  expect tick.joined.all(member => invited.has(member))
}

// Everyone has the same tick, but for a player that's down. That one may have released ticks that
// the rest release without it.
pub fn expect_no_split(players: [Player], tick: Tick) {
  for other in players {
    if other.state == :down and not lists(tick, other.member) { continue }
    if other.released.get(tick.number) is some(theirs) { expect tick == theirs }
  }
}

// Works out each tick from the players' own records, and compares it with what each one released.
// Only a player that's marked `will_crash` may be dropped.
pub fn expect_rules(game: Game) {
  var members = copy game.setup.members, delay = game.setup.delay, range: DelayRange? = none
  for number in 0..(game.players.map(player => player.session.next_tick()).max() else 0) {
    ticks = game.players.filter_map(player => {
      if player.will_crash { none } else { player.released.get(number) }
    })

    first = ticks.first() else break
    var expected = tick_asked_for(game, number, members, delay, first.dropped)
    requests = expected.members.filter_map(each => {
      latest_player(game, each.member, number).requests.get(number)
    })

    earlier_range = range
    match winner_of(requests) else range.map(same => Request.range(same)) {
      some(:fixed(asked)) => {
        expected.delay = asked
        range = none
      }
      some(:range(asked)) => {
        // Only a range that's already in force leaves the delay to the links.
        chosen = if asked == earlier_range { max(first.delay, delay - 1) } else { delay }
        expected.delay = chosen.clamp(asked.least, asked.most)
        range = asked
      }
      none => {}
    }

    for tick in ticks { expect tick == expected }
    for player in game.players {
      if not player.will_crash and player.history.get(number - player.first_tick) is some(theirs) {
        expect theirs.range == range
      }
    }

    members.retain(member => not expected.left.has(member) and not expected.dropped.has(member))
    members = (members + expected.joined).sorted()
    delay = expected.delay
  }
}

fn winner_of(requests: [Request]) -> Request? {
  requests.max_by(request => match request {
    :fixed(delay) => (1, delay, delay)
    :range(range) => (0, range.most, range.least)
  })
}

fn tick_asked_for(
  game: Game,
  number: Size,
  members: [Member],
  delay: Delay,
  dropped: [Member],
) -> Tick {
  var tick = Tick { number, members: [], delay, joined: [], left: [], dropped: [] }
  for member in members {
    player = latest_player(game, member, number)
    if dropped.has(member) and player.will_crash {
      tick.dropped.push(member)
      continue
    }

    tick.members.push(MemberInputs { member, inputs: player.inputs.get(number) else [] })
    if player.last_tick == number { tick.left.push(member) }
    for guest in player.invitations.get(number) else [] {
      if not members.has(guest) { tick.joined.push_unique(guest) }
    }
  }

  tick.joined.sort()
  tick
}

fn latest_player(game: Game, member: Member, tick: Int) -> read Player {
  game.players.last_where(player => player.member == member and player.first_tick <= tick)
    else panic("tick {tick} was released before {member} started")
}

// Once packets get through, every input comes out for everyone.
pub fn expect_recovery(edit game: Game) {
  game.net.weather = calm
  game.net.cuts.clear()
  game.stop_inputs()
  game.run(100)
  last_promised = game.players.flat_map(player => player.inputs.keys()).max() else 0
  for player in game.players {
    if player.last_tick is some(last) {
      expect player.session.next_tick() == last + 1
    } else {
      expect player.session.next_tick() > last_promised
    }
  }

  expect_rules(game)
}
