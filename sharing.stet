// Whom we send to, and how a member's seats share its packets.
//
// A member that has come back has several seats at once. They're served in turn, and each takes
// what it needs, short of what's set aside for those after it.
part of lockstep

// That's a window of our own frames, a status, and a window of the frames that we pass on.
const max_packets = backlog_window + 1 + steady_window

// In the order that they're served.
type Footing =
  | current
  | lingering  // One of us has left, and it may have yet to finish the ticks that we shared.
  | dropped    // It only gets a notice.

data Recipient { seat: Seat, footing: Footing }

// How many more packets a recipient may have, if its member has been given this many already.
fn Recipient.room(self, former: [Recipient], used: Size) -> Int {
  claim result <= 25 - used
  claim used > 0 or result > 0

  own = former.filter(each => each.seat.member == @seat.member)

  // It takes two to get further, since the status may have one to itself.
  for_lingering = if own.any(each => each.footing == :lingering) { 2 } else { 0 }

  // Any more, and there might be none left for passing frames on to the current seat.
  for_dropped = min(own.count(each => each.footing == :dropped), 4)
  set_aside = match @footing {
    :current => for_lingering + for_dropped
    :lingering => for_dropped
    :dropped => 0
  }

  max_packets - set_aside - used
}

fn Session.current_recipients(self) -> List<Recipient> {
  @peers.filter_map((seat, other) => {
    if other.parting is none { Recipient { seat, footing: :current } } else { none }
  })
}

fn Session.former_recipients(self, now: Duration) -> List<Recipient> {
  @lingering(now).map(seat => Recipient { seat, footing: :lingering })
    + @seats_to_notify(now).map(seat => Recipient { seat, footing: :dropped })
}

// The peers that we've parted from and still send to. The last to be heard from comes first, so a
// seat that has fallen silent can't crowd out one that's still finishing.
fn Session.lingering(self, now: Duration) -> List<Seat> {
  claim every seat in result { @peers.get(seat) is some(other) and other.is_in_touch(now) }

  var seats = List<Seat>()
  for seat, other in @peers {
    if other.parting is not none and other.is_in_touch(now) { seats.push(seat) }
  }

  seats.sort_by(seat => now - @peers[seat].last_heard())
  seats
}
