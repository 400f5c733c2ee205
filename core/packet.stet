// What members send each other. Each packet stands alone, so any of them may be lost or repeated.
import bytes { Bytes }
import crc
import ./log { Frame, Member, Position }
import ./poll { Poll, are_among }
import ./roster { Seat }
import ./script { Script, are_scripted, has_part }

pub data Packet {
  from: Seat,
  to: Seat,
  confirmed: Size,  // The sender needs none of the receiver's frames before this tick.
  status: Status?,  // Of the packets that are sent together, only the first has it.
  runs: List<Run> = [],
}

Packet is Bytes

// Where the sender stands.
pub data Status {
  next_tick: Size,
  sent_at: Duration,          // By the sender's clock.
  transit: Duration? = none,  // The sender's `Peer.transit` for the receiver.
  missing: List<Seat> = [],   // If it's stalled, whose frames for that tick it lacks.
  vote: List<Member> = [],    // Whom it wants to drop from that tick.
  // Whom it dropped from the ticks that the receiver may not have released.
  drops: List<Drop> = [],
  // The frames that it has only the start of, from the receiver or from those that it lacks.
  partway: List<(Seat, Position)> = [],
  headway: Size = 0,  // The sender's `Session.headway`.
  remarks: List<Remark> = [],
}

Status is Bytes { removed = ["last_catch_up", "backers"] }

// What seldom has to be said. A field of its own would add three bytes to every status.
pub type Remark =
  | backer(Member)        // The sender knows this member to have cast the same vote.
  | how_far(Seat)         // It asks how far this seat has got.
  | released(Seat, Size)  // It answers that this seat has released the ticks before this one.
  | dropped(DropNotice)   // It has dropped the receiver.

// A tick that was released without a member.
pub data DropNotice {
  tick: Size,
  kept: List<Member>,  // Those whose inputs it has, in ascending order.
}

// Whether it's true, as far as the poll shows, that `from` released this tick without `to`.
pub spec fn is_true_notice(notice: DropNotice, poll: Poll, from: Seat, to: Seat) -> Bool {
  if notice.tick != poll.tick() or not poll.has(from) { return true }
  dropped = poll.verdicts.get(from) else return false
  poll.has(to) and dropped.has(to.member) and every member: Member {
    notice.kept.has(member) == (poll.roster.has(member) and not dropped.has(member))
  }
}

pub fn Packet.drop_notice(self) -> DropNotice? {
  if (try @status).remarks is [:dropped(notice)] { notice } else { none }
}

// Where to go on from in a seat's frames, if the sender has those before this tick.
pub fn Status.resume_at(self, seat: Seat, tick: Size) -> Position {
  for (each, at) in @partway {
    if each == seat and at.tick == tick { return at }
  }

  Position { tick }
}

// Whether what it says of the voting is true. Once the receiver has decided, it needs no verdict.
pub spec fn Status.fits(self, poll: Poll, from: Seat, to: Seat) -> Bool {
  if not poll.has(from) or not poll.has(to) or @next_tick < poll.tick() { return true }
  if @next_tick == poll.tick() {
    return are_among(@vote, poll.vote_of(from)) and every seat: Seat {
      if poll.has(seat) and @remarks.has(:backer(seat.member)) {
        are_among(@vote, poll.vote_of(seat))
      }
    }
  }

  dropped = poll.verdicts.get(from) else return false
  poll.verdicts.has(to)
    or (not dropped.has(to.member) and every member: Member {
      dropped.has(member) == @drops.has(Drop { member, tick: poll.roster.next_tick })
    })
}

// Whether what it says has been released really has been.
pub spec fn Status.is_shown_by(self, poll: Poll, from: Seat, to: Seat) -> Bool {
  poll.shows_release(from, @next_tick)
    and every remark in @remarks { remark.is_shown_by(poll, from, to) }
}

pub spec fn Remark.is_shown_by(self, poll: Poll, from: Seat, to: Seat) -> Bool {
  match self {
    :backer(_) | :how_far(_) => true
    :released(seat, end) => poll.shows_release(seat, end)
    :dropped(notice) => is_true_notice(notice, poll, from, to)
  }
}

pub data Drop { member: Member, tick: Size }

// One member's frames for the ticks from `start` on. The first and the last may not be whole.
pub data Run is Bytes {
  seat: Seat,
  start: Size,
  frames: List<Frame>,
  skipped: Size = 0,     // How many commands are left off the start of the first.
  is_cut: Bool = false,  // Whether any are left off the end of the last.
}

pub fn Run.skipped_in(self, i: Int) -> Size {
  if i == 0 { @skipped } else { 0 }
}

// Whether `frames[i]` reaches the end of its frame.
pub fn Run.finishes(self, i: Int) -> Bool { not @is_cut or i < @frames.size - 1 }

pub spec fn Run.follows(self, script: Script) -> Bool {
  every i, commands in @frames {
    has_part(script, @seat, @start + i, @skipped_in(i), commands, @finishes(i))
  }
}

pub spec fn Packet.follows(self, script: Script) -> Bool {
  every run in @runs { run.follows(script) }
}

pub spec fn all_follow(packets: [Packet], script: Script) -> Bool {
  every packet in packets { packet.follows(script) }
}

// Whether these bytes are a packet that has only the script's frames.
pub spec fn carries_only(wire: [u8], script: Script) -> Bool {
  wire.size >= checksum_size and any packet: Packet {
    bytes.spells(wire[..wire.size - checksum_size], packet) and packet.follows(script)
  }
}

pub spec fn Packet.fits(self, poll: Poll) -> Bool {
  if @status is some(status) {
    status.fits(poll, @from, @to) and status.is_shown_by(poll, @from, @to)
  } else {
    true
  }
}

pub spec fn all_fit(packets: [Packet], poll: Poll) -> Bool {
  every packet in packets { packet.fits(poll) }
}

// Whether these bytes are a packet that says only what's true of a poll.
pub spec fn reports_truly(wire: [u8], poll: Poll) -> Bool {
  wire.size >= checksum_size and any packet: Packet {
    bytes.spells(wire[..wire.size - checksum_size], packet) and packet.fits(poll)
  }
}

// So a packet may arrive at any later time.
pub proof fn stays_true(wire: [u8], poll: Poll, later: Poll, mover: Seat) {
  require reports_truly(wire, poll), later.extends(poll, mover)

  claim reports_truly(wire, later)
}

const checksum_size = 4

// What README.md's limit sets aside of each packet, for all but its frames.
pub const header_allowance = 160

// How many packets of unconfirmed inputs a peer is sent at a time. They're the oldest, so this is
// also how many get through in a round trip.
pub const steady_window = 8

// The same, after a stall. It has to be larger, or a match that only just keeps up would never
// clear the inputs that gathered meanwhile.
pub const backlog_window = 2 * steady_window

// The checksum starts from the session's key, so it also catches another session's packet.
pub fn Packet.encode(self, session_key: u32) -> List<u8> {
  claim every script: Script {
    if @follows(script) { carries_only(result, script) }
  }

  claim every poll: Poll {
    if @fits(poll) { reports_truly(result, poll) }
  }

  with_checksum(bytes.encode(self), session_key)
}

pub fn decode(wire: [u8], session_key: u32) -> Packet? {
  claim every script: Script {
    if carries_only(wire, script) and result is some(packet) { packet.follows(script) }
  }

  claim every poll: Poll {
    if reports_truly(wire, poll) and result is some(packet) { packet.fits(poll) }
  }

  bytes.try_decode<Packet>(try without_checksum(wire, session_key))
}

pub fn with_checksum(take body: List<u8>, key: u32) -> List<u8> {
  body.put_be32(crc.crc32(key, body))
  body
}

pub fn without_checksum(wire: [u8], key: u32) -> [u8]? {
  if wire.size < checksum_size { return none }
  body = wire[..wire.size - checksum_size]
  if wire.be32(body.size) == crc.crc32(key, body) { body } else { none }
}

// How many of these packets a window lets through. Those with nothing that the program scheduled
// don't use it up, such as one for the empty frames or the report between two large inputs.
pub fn count_within(packets: [Packet], window: Size) -> Size {
  claim min(window, packets.size) <= result <= packets.size

  var used = 0
  for i, packet in packets {
    if packet.has_commands() { used += 1 }
    if used > window { return i }
  }

  packets.size
}

fn Packet.has_commands(self) -> Bool {
  @runs.any(run => run.frames.any(frame => frame.any(command => command is not :report(_))))
}

// Whether frames for the ticks from `start` on stay within the numbers that a tick can have.
pub spec fn have_numbers(start: Int, frames: [Frame]) -> Bool {
  0 <= start and start + frames.size <= 1 << 56
}

// Whether a position is in the frames for the ticks from `start` on, or just after them.
pub spec fn is_within(at: Position, start: Int, frames: [Frame]) -> Bool {
  i = at.tick - start
  if 0 <= i < frames.size {
    0 <= at.index <= frames[i].size
  } else {
    i == frames.size and at.index == 0
  }
}

// Adds these frames to the last packet, and then to new ones, until there are `max_count` packets.
pub fn pack(
  edit packets: List<Packet>,
  seat: Seat,
  from: Position,
  frames: [Frame],
  max_size: Size,
  max_count: Int,
) {
  require not packets.is_empty()
  proved require have_numbers(from.tick, frames)
  claim 1 <= packets.size <= max(old packets.size, max_count)
  claim every script: Script {
    if all_follow(old packets, script) and are_scripted(script, seat, from.tick, frames) {
      all_follow(packets, script)
    }
  }

  claim every poll: Poll {
    if all_fit(old packets, poll) { all_fit(packets, poll) }
  }

  // The position comes from a peer, so there may be nothing there.
  if frames.is_empty() or not (0 <= from.index <= frames[0].size) { return }
  var at = packets[packets.size - 1].add_run(seat, from, frames, max_size)
  while at.tick < from.tick + frames.size and packets.size < max_count {
    var next = Packet { ..packets[0], status: none, runs: [] }
    at = next.add_run(seat, at, frames[at.tick - from.tick..], max_size)
    packets.push(next)
  }
}

// Adds as many commands as fit in `max_size` bytes, and returns the position after them. The frames
// are those from `from.tick` on. An input is never split, so one that no packet has room for goes
// in all the same, if it's the first.
pub fn Packet.add_run(
  edit self,
  seat: Seat,
  from: Position,
  frames: [Frame],
  max_size: Size,
) -> Position {
  proved require have_numbers(from.tick, frames) and is_within(from, from.tick, frames)
  claim is_within(result, from.tick, frames)
  claim every script: Script {
    if (old self).follows(script) and are_scripted(script, seat, from.tick, frames) {
      @follows(script)
    }
  }

  if frames.is_empty() { return from }
  var size = bytes.encode(self).size + checksum_size + run_overhead(seat, from, max_size), to = from
  while to.tick < from.tick + frames.size {
    invariant 0 <= size <= if to == from { 1 << 59 } else { 1 << 60 }

    frame = frames[to.tick - from.tick]

    // Each is measured as a frame of its own, so a backlog packs just as steady input does.
    size += bytes.encode(frame[to.index..].first_items(1)).size
    if size > max_size {
      is_alone = @runs.is_empty() and to == from
      if not is_alone or size - @status_size() <= max_size { break }
    }

    if to.index + 1 < frame.size { to.index += 1 } else { to = Position { tick: to.tick + 1 } }
  }

  if to != from { @runs.push(run_between(seat, from, to, frames)) }
  to
}

fn Packet.status_size(self) -> Int {
  bytes.encode(self).size - bytes.encode(Packet { ..self, status: none }).size
}

fn run_between(seat: Seat, from: Position, to: Position, frames: [Frame]) -> Run {
  proved require have_numbers(from.tick, frames) and from <= to
  proved require is_within(from, from.tick, frames) and is_within(to, from.tick, frames)
  claim every script: Script {
    if are_scripted(script, seat, from.tick, frames) { result.follows(script) }
  }

  var run = Run { seat, start: from.tick, frames: [], skipped: from.index, is_cut: to.index > 0 }
  last = to.tick - from.tick
  for i in 0..last { run.frames.push(copy frames[i][run.skipped_in(i)..]) }
  if run.is_cut {
    run.frames.push(copy frames[last][run.skipped_in(last)..to.index])
  }

  run
}

fn run_overhead(seat: Seat, from: Position, max_size: Size) -> Int {
  require 0 <= from.tick <= 1 << 56, 0 <= from.index <= 1 << 56
  claim 0 <= result <= 1 << 57

  empty = Run { seat, start: from.tick, frames: [], skipped: from.index }

  // Its count of frames starts as one byte, and can't pass `max_size`.
  bytes.encode([empty]).size + bytes.encode(max_size).size - 1
}
