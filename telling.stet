// Telling a member that it has been dropped.
part of lockstep

// It's never forgotten, since it may wake at any time and have to be told.
data DroppedStay {
  notice: DropNotice,
  silent_since: Duration,  // When we dropped it, or heard from it after that.
}

// Word that others have gone on without this member, or none if there's no such word. It changes
// nothing, so the program decides whether to stop. Word from a member that we've dropped ourselves
// doesn't count. Of several groups it gives the largest, and then the one with the lowest member.
pub fn Session.drop_notice(self) -> DropNotice? {
  claim never panics

  counted =
    @notices.filter_map((from, notice) => if @dropped.has(from) { none } else { copy notice })
  counted.min_by(notice => (-notice.kept.size, notice.kept[..]))
}

// Call this before the roster moves past the tick.
fn Session.record_drops(edit self, tick: Tick, now: Duration) {
  for seat in @roster.seats {
    if not tick.dropped.has(seat.member) { continue }
    notice = DropNotice { tick: tick.number, kept: tick.members.map(each => each.member) }
    @dropped[seat] = DroppedStay { notice, silent_since: now }
  }
}

// The dropped stays that we send to, starting with the last to be heard from. One that has dropped
// us too wouldn't count our word.
fn Session.stays_to_tell(self, now: Duration) -> List<Seat> {
  claim every seat in result { @dropped.has(seat) }

  var seats = List<Seat>()
  for seat, stay in @dropped {
    if now < stay.silent_since + @options.linger and not @notices.has(seat) { seats.push(seat) }
  }

  seats.sort_by(seat => now - @dropped[seat].silent_since)
  seats
}

// Its receiver reads nothing but the notice, so the rest is blank.
fn Session.notice_for(self, to: Seat) -> Outgoing {
  proved require @dropped.has(to)

  status = Status { next_tick: 0, sent_at: 0s, remarks: [:dropped(@dropped[to].notice)] }
  Outgoing { to: to.member, bytes: Packet { from: @seat, to, confirmed: 0, status }.encode(@key) }
}
