// The notices that tell a member that it has been dropped.
part of lockstep

// A drop is kept twice, for two readers. The Peer's Parting is for the other voters, who need our
// verdict, and goes with the Peer once they've all passed its tick. This is for the dropped member
// itself. It's never forgotten, since that may wake at any time and need its notice.
data DroppedSeat {
  notice: DropNotice,
  silent_since: Duration,  // When we dropped it, or heard from it after that.
}

// A notice that others have gone on without this member, or none if there's none that counts. It
// changes nothing, so the program decides whether to stop. One from a seat that we've dropped
// ourselves doesn't count, and nor does one of a tick that we've released, from a seat that isn't
// among our members. Of several groups it gives the largest, and then the one with the lowest
// member.
pub fn Session.drop_notice(self) -> DropNotice? {
  claim never panics
  claim if result is some(notice) {
    any from: Seat { @counts_notice(from, notice) }
  }

  // Once we've played on past its tick, it has to come from someone that we're still playing with.
  claim if result is some(notice) and notice.tick < @next_tick() {
    any from in @roster.seats { @has_notice(from, notice) }
  }

  claim every from, notice in @notices {
    if @counts_notice(from, notice) { result is some(best) and best.kept.size >= notice.kept.size }
  }

  counted = @notices.filter_map((from, notice) => {
    is_stale = notice.tick < @roster.next_tick and not @roster.seats.has(from)
    if is_stale or @dropped.has(from) { none } else { copy notice }
  })

  counted.min_by(notice => (-notice.kept.size, notice.kept[..]))
}

internal spec fn Session.has_notice(self, from: Seat, notice: DropNotice) -> Bool {
  @notices.get(from) == notice
}

// Whether this seat has sent us this notice, and it still counts.
spec fn Session.counts_notice(self, from: Seat, notice: DropNotice) -> Bool {
  @has_notice(from, notice)
    and not @dropped.has(from)
    and (@roster.seats.has(from) or notice.tick >= @next_tick())
}

// Takes in a packet that's a notice, or is from a seat that we've dropped, and returns whether it
// was either. Nothing else in such a packet counts.
fn Session.handle_drop(edit self, message: Packet, now: Duration) -> Bool {
  claim result or identical(self, old self)
  claim identical(@notices, old @notices)
    or identical(self, Session { ..old self, notices: @notices })
  claim every poll: Poll {
    if (old self).fits(poll, now) and message.to == @seat and message.fits(poll) {
      @fits(poll, now)
    }
  }

  // A notice isn't answered, or members that have dropped each other would never fall silent.
  if message.drop_notice() is some(notice) {
    @notices[message.from] = notice
    return true
  }

  edit held = @dropped.get(message.from) else return false
  held.silent_since = now
  true
}

// `before` is the roster that the tick was released from.
fn record_drops(edit dropped: Map<Seat, DroppedSeat>, before: Roster, tick: Tick, now: Duration) {
  claim have_only_added(old dropped, dropped, before, tick)

  if tick.dropped.is_empty() { return }
  kept = before.seats.map(seat => seat.member).filter(member => not tick.dropped.has(member))
  notice = DropNotice { tick: tick.number, kept }
  for seat in before.seats {
    if tick.dropped.has(seat.member) { dropped[seat] = DroppedSeat { notice, silent_since: now } }
  }
}

// Whether each seat is as it was, or has a true notice of this tick.
spec fn have_only_added(
  earlier: Map<Seat, DroppedSeat>,
  later: Map<Seat, DroppedSeat>,
  before: Roster,
  tick: Tick,
) -> Bool {
  every seat, held in later {
    earlier.get(seat) == held
      or (before.seats.has(seat)
        and tick.dropped.has(seat.member)
        and held.notice.tick == tick.number
        and every member: Member {
          held.notice.kept.has(member) == (before.has(member) and not tick.dropped.has(member))
        })
  }
}

// The dropped seats that we send to, starting with the last to be heard from. One that has dropped
// us too wouldn't count our notice.
fn Session.seats_to_notify(self, now: Duration) -> List<Seat> {
  claim every seat in result { @dropped.has(seat) }

  var seats = List<Seat>()
  for seat, held in @dropped {
    if now < held.silent_since + @options.linger and not @notices.has(seat) { seats.push(seat) }
  }

  seats.sort_by(seat => now - @dropped[seat].silent_since)
  seats
}

// Its receiver reads nothing but the notice, so the rest is blank.
fn Session.notice_for(self, to: Seat) -> Outgoing {
  proved require @dropped.has(to)
  claim result.to == to.member
  claim every script: Script { carries_only(result.bytes, script) }
  claim every poll: Poll {
    if @has_true_notices(poll) { reports_truly(result.bytes, poll) }
  }

  status = Status { next_tick: 0, sent_at: 0s, remarks: [:dropped(@dropped[to].notice)] }
  Outgoing { to: to.member, bytes: Packet { from: @seat, to, confirmed: 0, status }.encode(@key) }
}
