// Why level sessions that drop the same members release the same tick. `advance_both` and
// `releases_agree` in proved.stet rest on this.
part of lockstep

internal spec fn Session.is_about_to_agree_with(self, other: Session) -> Bool {
  if @complete_tick() is some(x) and other.complete_tick() is some(y) and x.dropped == y.dropped {
    x == y
  } else {
    true
  }
}

internal proof fn ticks_agree(a: Session, b: Session, script: Script) {
  require a.is_level_with(b), a.follows(script), b.follows(script)

  claim a.is_about_to_agree_with(b)

  if a.complete_tick() is some(x) and b.complete_tick() is some(y) and x.dropped == y.dropped {
    seats = a.seats_without(x.dropped)
    turns_agree(a, b, seats, script)
  }
}

proof fn turns_agree(a: Session, b: Session, seats: [Seat], script: Script) {
  require a.is_level_with(b), a.follows(script), b.follows(script)

  claim if a.turns(seats) is some(x) and b.turns(seats) is some(y) { x == y }
}

// Whether this session's next tick is the poll's, and the poll has its verdict.
internal spec fn Session.has_released(self, tick: Tick, poll: Poll, script: Script) -> Bool {
  @complete_tick() == tick
    and @roster == poll.roster
    and @follows(script)
    and poll.verdicts.get(@seat) == tick.dropped
}

internal proof fn released_ticks_agree(
  a: Session,
  x: Tick,
  b: Session,
  y: Tick,
  poll: Poll,
  script: Script,
) {
  require poll.is_sound(), a.has_released(x, poll, script), b.has_released(y, poll, script)

  claim x == y or x.dropped.has(b.seat.member) or y.dropped.has(a.seat.member)

  if not x.dropped.has(b.seat.member) and not y.dropped.has(a.seat.member) {
    verdicts_agree(poll, a.seat, b.seat)
    same_members_sorted(x.dropped, y.dropped, (first, second) => first < second)
    ticks_agree(a, b, script)
  }
}
