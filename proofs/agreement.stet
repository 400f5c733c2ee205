// The reason for the last law in proved.stet.
part of lockstep

internal spec fn Session.is_about_to_agree_with(self, other: Session) -> Bool {
  if @complete_tick() is some(x) and other.complete_tick() is some(y) and x.dropped == y.dropped {
    x == y
  } else {
    true
  }
}

internal proof fn ticks_agree(a: Session, b: Session, script: Script) {
  require a.is_level_with(b), a.follows(script), b.follows(script)

  claim a.is_about_to_agree_with(b)

  if a.complete_tick() is some(x) and b.complete_tick() is some(y) and x.dropped == y.dropped {
    seats = a.seats_without(x.dropped)
    turns_agree(a, b, seats, script)
  }
}

proof fn turns_agree(a: Session, b: Session, seats: [Seat], script: Script) {
  require a.is_level_with(b), a.follows(script), b.follows(script)

  claim if a.turns(seats) is some(x) and b.turns(seats) is some(y) { x == y }
}
