// Whom we send to, and how a member's seats share its packets.
//
// A member that has come back has several seats at once. They're served in turn, and each takes
// what it needs, short of what's set aside for those after it.
part of lockstep

// That's a window of our own frames, a status, and a window of the frames that we pass on.
const max_packets = backlog_window + 1 + steady_window

// In the order that they're served.
type Footing =
  | current
  | lingering  // One of us has left, and it may have yet to finish the ticks that we shared.
  | dropped    // It only gets a notice.

data Recipient { seat: Seat, footing: Footing }

// How many packets a recipient may have, after those that are already going out.
fn Recipient.room(self, former: [Recipient], packets: [Outgoing]) -> Int {
  claim if @footing == :current {
    1 <= result <= 25
  } else {
    result <= 25 - count_to(packets, @seat.member)
  }

  member = @seat.member
  own = former.filter(each => each.seat.member == member)

  // It takes two to get further, since the status may have one to itself.
  for_lingering = if own.any(each => each.footing == :lingering) { 2 } else { 0 }

  // Any more, and there might be none left for passing frames on to the current seat.
  for_dropped = min(own.count(each => each.footing == :dropped), 4)
  match @footing {
    :current => max_packets - for_lingering - for_dropped
    :lingering => max_packets - packets.count(sent => sent.to == member) - for_dropped
    :dropped => max_packets - packets.count(sent => sent.to == member)
  }
}

// Everyone that we send to, in the order that they're served.
fn Session.recipients(self, former: [Recipient]) -> List<Recipient> {
  proved require every each in former { each.footing != :current }
  claim every each in result {
    if each.footing == :current { is_current(@peers, each.seat) } else { former.has(each) }
  }

  claim every seat: Seat {
    if is_current(@peers, seat) { result.has(Recipient { seat, footing: :current }) }
  }

  // A current seat is the first of its member's.
  claim every j in 0..result.size {
    every i in 0..j {
      result[j].footing != :current or result[i].seat.member != result[j].seat.member
    }
  }

  var all = List<Recipient>()
  all.reserve(@peers.size)
  for seat, other in @peers {
    invariant every each in all {
      each.footing == :current and is_current(@peers, each.seat) and not _rest.has(each.seat)
    }

    if other.parting is none { all.push(Recipient { seat, footing: :current }) }
  }

  all.extend(former)
  all
}

// The seats that are no longer in the match with us, but that we still send to.
fn Session.former_recipients(self, now: Duration) -> List<Recipient> {
  claim every each in result {
    match each.footing {
      :current => false
      :lingering => @peers.get(each.seat) is some(other) and other.is_in_touch(now)
      :dropped => @dropped.has(each.seat)
    }
  }

  var former = List<Recipient>()
  for seat in @lingering(now) { former.push(Recipient { seat, footing: :lingering }) }
  for seat in @seats_to_notify(now) { former.push(Recipient { seat, footing: :dropped }) }
  former
}

// The peers that we've parted from and still send to. The last to be heard from comes first, so a
// seat that has fallen silent can't crowd out one that's still finishing.
fn Session.lingering(self, now: Duration) -> List<Seat> {
  claim every seat in result { @peers.get(seat) is some(other) and other.is_in_touch(now) }

  var seats = List<Seat>()
  for seat, other in @peers {
    if other.parting is not none and other.is_in_touch(now) { seats.push(seat) }
  }

  seats.sort_by(seat => now - @peers[seat].last_heard())
  seats
}
