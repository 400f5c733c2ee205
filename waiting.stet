// Who has to wait, and for whom.
part of lockstep

// The next tick is overdue.
pub data Stall {
  waiting_for: List<Member>,  // Never empty, and in ascending order.
  duration: Duration,
}

// Names whoever is holding up the tick that `advance` couldn't release.
pub fn Session.stall(self, now: Duration) -> Stall? {
  since = try @stalled_since
  waiting_for = @missing().map(seat => seat.member)
  if waiting_for.is_empty() { none } else { Stall { waiting_for, duration: now - since } }
}

// The seats whose frames for the next tick aren't here.
fn Session.missing(self) -> List<Seat> { @roster.seats.filter(seat => @frame_of(seat) is none) }
