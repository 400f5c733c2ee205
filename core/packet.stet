// What members send each other. Each packet stands alone, so any of them may be lost or repeated.
import bytes { Bytes }
import ./checksum { checksum_size, with_checksum, without_checksum }
import ./log { Frame, Member, Position }
import ./poll { Poll, are_among }
import ./roster { Seat }
import ./script { Script, has_part }

pub data Packet {
  from: Seat,
  to: Seat,
  confirmed: Size,  // The sender needs none of the receiver's frames before this tick.
  status: Status?,  // Of the packets that are sent together, only the first has it.
  runs: List<Run> = [],
}

Packet is Bytes

// Where the sender stands.
pub data Status {
  next_tick: Size,
  sent_at: Duration,          // By the sender's clock.
  transit: Duration? = none,  // The sender's `Peer.transit` for the receiver.
  missing: List<Seat> = [],   // If it's stalled, whose frames for that tick it lacks.
  vote: List<Member> = [],    // Whom it wants to drop from that tick.
  // Whom it dropped from the ticks that the receiver may not have released.
  drops: List<Drop> = [],
  // The frames that it has only the start of, from the receiver or from those that it lacks.
  partway: List<(Seat, Position)> = [],
  headway: Size = 0,  // The sender's `Session.headway`.
  remarks: List<Remark> = [],
}

Status is Bytes { removed = ["last_catch_up", "backers"] }

// What seldom has to be said. A field of its own would add three bytes to every status.
pub type Remark =
  | backer(Member)        // The sender knows this member to have cast the same vote.
  | how_far(Seat)         // It asks how far this seat has got.
  | released(Seat, Size)  // It answers that this seat has released the ticks before this one.
  | dropped(DropNotice)   // It has dropped the receiver.

// A tick that was released without a member.
pub data DropNotice {
  tick: Size,
  kept: List<Member>,  // Those whose inputs it has, in ascending order.
}

// Whether it's true, as far as the poll shows, that `from` released this tick without `to`.
pub spec fn is_true_notice(notice: DropNotice, poll: Poll, from: Seat, to: Seat) -> Bool {
  if notice.tick != poll.tick() or not poll.has(from) { return true }
  dropped = poll.verdicts.get(from) else return false
  poll.has(to) and dropped.has(to.member) and every member: Member {
    notice.kept.has(member) == (poll.roster.has(member) and not dropped.has(member))
  }
}

pub fn Packet.drop_notice(self) -> DropNotice? {
  if (try @status).remarks is [:dropped(notice)] { notice } else { none }
}

// Where to go on from in a seat's frames, if the sender has those before this tick.
pub fn Status.resume_at(self, seat: Seat, tick: Size) -> Position {
  for (each, at) in @partway {
    if each == seat and at.tick == tick { return at }
  }

  Position { tick }
}

// Whether what it says of the voting is true. Once the receiver has decided, it needs no verdict.
pub spec fn Status.fits(self, poll: Poll, from: Seat, to: Seat) -> Bool {
  if not poll.has(from) or not poll.has(to) or @next_tick < poll.tick() { return true }
  if @next_tick == poll.tick() {
    return are_among(@vote, poll.vote_of(from)) and every seat: Seat {
      if poll.has(seat) and @remarks.has(:backer(seat.member)) {
        are_among(@vote, poll.vote_of(seat))
      }
    }
  }

  dropped = poll.verdicts.get(from) else return false
  poll.verdicts.has(to)
    or (not dropped.has(to.member) and every member: Member {
      dropped.has(member) == @drops.has(Drop { member, tick: poll.roster.next_tick })
    })
}

// Whether what it says has been released really has been.
pub spec fn Status.is_shown_by(self, poll: Poll, from: Seat, to: Seat) -> Bool {
  poll.shows_release(from, @next_tick)
    and every remark in @remarks { remark.is_shown_by(poll, from, to) }
}

pub spec fn Remark.is_shown_by(self, poll: Poll, from: Seat, to: Seat) -> Bool {
  match self {
    :backer(_) | :how_far(_) => true
    :released(seat, end) => poll.shows_release(seat, end)
    :dropped(notice) => is_true_notice(notice, poll, from, to)
  }
}

pub data Drop { member: Member, tick: Size }

// One member's frames for the ticks from `start` on. The first and the last may not be whole.
pub data Run is Bytes {
  seat: Seat,
  start: Size,
  frames: List<Frame>,
  skipped: Size = 0,     // How many commands are left off the start of the first.
  is_cut: Bool = false,  // Whether any are left off the end of the last.
}

pub fn Run.skipped_in(self, i: Int) -> Size {
  if i == 0 { @skipped } else { 0 }
}

// Whether `frames[i]` reaches the end of its frame.
pub fn Run.finishes(self, i: Int) -> Bool { not @is_cut or i < @frames.size - 1 }

pub spec fn Run.follows(self, script: Script) -> Bool {
  every i, commands in @frames {
    has_part(script, @seat, @start + i, @skipped_in(i), commands, @finishes(i))
  }
}

pub spec fn Packet.follows(self, script: Script) -> Bool {
  every run in @runs { run.follows(script) }
}

pub spec fn all_follow(packets: [Packet], script: Script) -> Bool {
  every packet in packets { packet.follows(script) }
}

// Whether these bytes are a packet that has only the script's frames.
pub spec fn carries_only(wire: [u8], script: Script) -> Bool {
  wire.size >= checksum_size and any packet: Packet {
    bytes.spells(wire[..wire.size - checksum_size], packet) and packet.follows(script)
  }
}

pub spec fn Packet.fits(self, poll: Poll) -> Bool {
  if @status is some(status) {
    status.fits(poll, @from, @to) and status.is_shown_by(poll, @from, @to)
  } else {
    true
  }
}

pub spec fn all_fit(packets: [Packet], poll: Poll) -> Bool {
  every packet in packets { packet.fits(poll) }
}

// Whether these bytes are a packet that says only what's true of a poll.
pub spec fn reports_truly(wire: [u8], poll: Poll) -> Bool {
  wire.size >= checksum_size and any packet: Packet {
    bytes.spells(wire[..wire.size - checksum_size], packet) and packet.fits(poll)
  }
}

// So a packet may arrive at any later time.
pub proof fn stays_true(wire: [u8], poll: Poll, later: Poll, mover: Seat) {
  require reports_truly(wire, poll), later.extends(poll, mover)

  claim reports_truly(wire, later)
}

// The checksum starts from the session's key, so it also catches another session's packet.
pub fn Packet.encode(self, session_key: u32) -> List<u8> {
  claim every script: Script {
    if @follows(script) { carries_only(result, script) }
  }

  claim every poll: Poll {
    if @fits(poll) { reports_truly(result, poll) }
  }

  with_checksum(bytes.encode(self), session_key)
}

pub fn decode(wire: [u8], session_key: u32) -> Packet? {
  claim every script: Script {
    if carries_only(wire, script) and result is some(packet) { packet.follows(script) }
  }

  claim every poll: Poll {
    if reports_truly(wire, poll) and result is some(packet) { packet.fits(poll) }
  }

  bytes.try_decode<Packet>(try without_checksum(wire, session_key))
}
