// Building the packets for each peer.
part of lockstep

// A packet, and the member to send it to.
pub data Outgoing { to: Member, bytes: List<u8> }

// One to 25 packets for each peer, which repeat the inputs that it hasn't confirmed. Send these
// after every `advance`, even one that released nothing. A member that has left or been dropped is
// still listed for a while. Inputs are repeated less often while packets seem to be queuing.
pub fn Session.outgoing(self, now: Duration) -> List<Outgoing> {
  claim never panics

  // Nobody is flooded, however many seats it has had, and no other member is left out.
  claim every member: Member { count_to(result, member) <= 25 }
  claim @has_left()
    or every seat in @roster.seats { seat == @seat or count_to(result, seat.member) >= 1 }

  claim every script: Script {
    if @follows(script) { all_carry_only(result, script) }
  }

  claim every poll: Poll {
    if poll.is_sound() and @fits(poll, now) { all_report_truly(result, poll) }
  }

  var packets = List<Outgoing>()
  remarks = @remarks(now)
  former = @former_recipients(now)
  recipients = @recipients(former)
  for i, each in recipients {
    invariant every j, other in recipients {
      other.footing != :current or (count_to(packets, other.seat.member) == 0) == (j >= i)
    }

    room = each.room(former, packets)
    if room <= 0 { continue }
    if each.footing == :dropped {
      packets.push(@notice_for(each.seat))
    } else {
      @add_packets(edit packets, each.seat, @peers[each.seat], remarks, room, now)
    }
  }

  packets
}

spec fn all_carry_only(packets: [Outgoing], script: Script) -> Bool {
  every sent in packets { carries_only(sent.bytes, script) }
}

spec fn all_report_truly(packets: [Outgoing], poll: Poll) -> Bool {
  every sent in packets { reports_truly(sent.bytes, poll) }
}

spec fn count_to(packets: [Outgoing], member: Member) -> Int {
  packets.count(sent => sent.to == member)
}

fn Session.add_packets(
  self,
  edit packets: List<Outgoing>,
  to: Seat,
  other: Peer,
  remarks: [Remark],
  room: Size,
  now: Duration,
) {
  proved require @peers.get(to) == other and other.is_in_touch(now) and @are_common_remarks(remarks)
  claim every poll: Poll {
    if poll.is_sound() and @fits(poll, now) and all_report_truly(old packets, poll) {
      all_report_truly(packets, poll)
    }
  }

  claim every member: Member {
    added = count_to(packets, member) - count_to(old packets, member)
    if member == to.member { min(room, 1) <= added <= room } else { added == 0 }
  }

  claim every script: Script {
    if @follows(script) and all_carry_only(old packets, script) { all_carry_only(packets, script) }
  }

  for message in @packets_for(to, other, remarks, now).first_items(room) {
    packets.push(Outgoing { to: to.member, bytes: message.encode(@key) })
  }
}

fn Session.packets_for(
  self,
  to: Seat,
  other: Peer,
  remarks: [Remark],
  now: Duration,
) -> List<Packet> {
  proved require @peers.get(to) == other and other.is_in_touch(now) and @are_common_remarks(remarks)
  claim every poll: Poll {
    if poll.is_sound() and @fits(poll, now) { all_fit(result, poll) }
  }

  // Nobody is flooded, whatever it reports and however long it's silent.
  claim 1 <= result.size <= 25
  claim every script: Script {
    if @follows(script) { all_follow(result, script) }
  }

  first = Packet {
    from: @seat,
    to,
    confirmed: @inbox.end(to),
    status: @status_for(to, other, remarks, now),
  }

  var packets: List<Packet> = [first]
  if not other.needs_us(now) { return packets }
  if @throttle.sends_everything() {
    @add_own_frames(edit packets, other, other.confirmed)
    @pass_on_frames(edit packets, other)
  } else {
    @add_own_frames(edit packets, other, max(other.confirmed, @throttle.first_new_tick()))
  }

  packets
}

// Adds a window of our frames, from this tick on. The status may take one more packet to itself.
fn Session.add_own_frames(self, edit packets: List<Packet>, other: Peer, start: Size) {
  proved require packets.size == 1
  claim 1 <= packets.size <= backlog_window + 1
  claim every script: Script {
    if @follows(script) and all_follow(old packets, script) { all_follow(packets, script) }
  }

  claim every poll: Poll {
    if all_fit(old packets, poll) { all_fit(packets, poll) }
  }

  from = other.status.resume_at(@seat, start)
  frames = other.shared_frames(@outbox.sealed, start)
  pack(edit packets, @seat, from, frames, @options.packet_size, backlog_window + 1)
  window = if @backlog.is_unconfirmed(other.confirmed) { backlog_window } else { steady_window }
  packets.truncate(count_within(packets, window))
}

// A stalled peer gets what it lacks from anyone who has it. So when a member falls silent, the rest
// all stop at the same tick and name that member, and not each other. This has a window of its own,
// so that neither it nor our own frames can crowd out the other.
fn Session.pass_on_frames(self, edit packets: List<Packet>, other: Peer) {
  proved require 1 <= packets.size <= backlog_window + 1
  claim 1 <= packets.size <= 25
  claim every script: Script {
    if @follows(script) and all_follow(old packets, script) { all_follow(packets, script) }
  }

  claim every poll: Poll {
    if all_fit(old packets, poll) { all_fit(packets, poll) }
  }

  stalled_at = other.status.next_tick
  var max_count = packets.size + steady_window
  for seat in other.status.missing {
    invariant 1 <= packets.size <= max_count <= 25

    frames = @inbox.frames_from(seat, stalled_at)
    if frames.is_empty() { continue }
    from = other.status.resume_at(seat, stalled_at)
    pack(edit packets, seat, from, frames, @options.packet_size, max_count)

    // The other seats get the room that's left, or every brief stall in a large match would draw
    // a flood from each peer.
    max_count = packets.size
  }
}

fn Session.congestion(self, now: Duration) -> Congestion {
  var worst = Congestion {}
  for _, other in @peers {
    if not other.needs_us(now) { continue }
    worst.round_trip = max(worst.round_trip, other.round_trip() else 0s)
    worst.queue = max(worst.queue, other.queue() else 0s)
    if @backlog.is_unconfirmed(other.confirmed) { worst.has_backlog = true }
  }

  worst
}

// Those that are the same for every peer.
fn Session.remarks(self, now: Duration) -> List<Remark> {
  claim @are_common_remarks(result)

  @backers().map(member => Remark.backer(member)) + @questions(now)
}

// Whether these remarks are true whichever peer gets them.
spec fn Session.are_common_remarks(self, remarks: [Remark]) -> Bool {
  @names_backers(remarks) and every remark in remarks { remark is :backer(_) | :how_far(_) }
}

fn Session.status_for(self, to: Seat, other: Peer, remarks: [Remark], now: Duration) -> Status {
  proved require @peers.get(to) == other and other.is_in_touch(now) and @are_common_remarks(remarks)
  claim every poll: Poll {
    if poll.is_sound() and @fits(poll, now) { result.fits(poll, @seat, to) }
  } by {
    status_is_true(self, poll, to, other, result, now)
  }

  claim every poll: Poll {
    if @fits(poll, now) { result.is_shown_by(poll, @seat, to) }
  }

  missing: List<Seat> = if @stalled_since is none { [] } else { @missing() }
  var partway = missing.filter_map(seat => (seat, try @inbox.partway(seat)))
  if @inbox.partway(to) is some(at) { partway.push_unique((to, at)) }
  Status {
    next_tick: @roster.next_tick,
    sent_at: now,
    transit: other.transit,
    missing,
    vote: @vote,
    drops: @drops_since(other.status.next_tick),
    partway,
    headway: @headway,
    remarks: remarks + @answers_for(other),
  }
}
