// What members send each other. Each packet stands alone, so any of them may be lost or repeated.
import bytes { Bytes }
import crc
import ./log { Frame, Member }
import ./roster { Seat }
import ./script { Script, are_scripted }

pub data Packet {
  from: Seat,
  to: Seat,
  confirmed: Size,  // The sender needs none of the receiver's frames before this tick.
  status: Status,
  runs: List<Run> = [],
}

Packet is Bytes

// Where the sender stands.
pub data Status {
  next_tick: Size,
  sent_at: Duration,          // By the sender's clock.
  transit: Duration? = none,  // The sender's `Peer.transit` for the receiver.
  missing: List<Seat> = [],   // If it's stalled, whose frames for that tick it lacks.
  vote: List<Member> = [],    // Whom it wants to drop from that tick.
  // Whom it dropped from the ticks that the receiver may not have released.
  drops: List<Drop> = [],
}

pub data Drop { member: Member, tick: Size }

// One member's frames for the ticks from `start` on.
pub data Run is Bytes { seat: Seat, start: Size, frames: List<Frame> }

pub spec fn Run.follows(self, script: Script) -> Bool {
  are_scripted(script, @seat, @start, @frames)
}

pub spec fn Packet.follows(self, script: Script) -> Bool {
  every run in @runs { run.follows(script) }
}

// Whether these bytes are a packet that has only the script's frames.
pub spec fn carries_only(wire: [u8], script: Script) -> Bool {
  wire.size >= checksum_size and any packet: Packet {
    bytes.spells(wire[..wire.size - checksum_size], packet) and packet.follows(script)
  }
}

const checksum_size = 4

// The count of a list takes up to this many more bytes when it isn't empty.
const count_growth = 8

// The checksum starts from the session's key, so it also catches another session's packet.
pub fn Packet.encode(self, session_key: u32) -> List<u8> {
  claim every script: Script {
    if @follows(script) { carries_only(result, script) }
  }

  with_checksum(bytes.encode(self), session_key)
}

pub fn decode(wire: [u8], session_key: u32) -> Packet? {
  claim every script: Script {
    if carries_only(wire, script) and result is some(packet) { packet.follows(script) }
  }

  bytes.try_decode<Packet>(try without_checksum(wire, session_key))
}

pub fn with_checksum(take body: List<u8>, key: u32) -> List<u8> {
  body.put_be32(crc.crc32(key, body))
  body
}

pub fn without_checksum(wire: [u8], key: u32) -> [u8]? {
  if wire.size < checksum_size { return none }
  body = wire[..wire.size - checksum_size]
  if wire.be32(body.size) == crc.crc32(key, body) { body } else { none }
}

// Adds as many of these frames as fit in `max_size` bytes, oldest first. A packet's first frame
// goes in whatever its size, since nothing after it is of any use until it has arrived.
pub fn Packet.add_run(edit self, seat: Seat, start: Size, frames: [Frame], max_size: Size) {
  claim every script: Script {
    if (old self).follows(script) and are_scripted(script, seat, start, frames) { @follows(script) }
  }

  if frames.is_empty() { return }
  var size = bytes.encode(self).size + checksum_size + run_overhead(seat, start), count = 0
  for frame in frames {
    size += bytes.encode(frame).size
    if size > max_size { break }
    count += 1
  }

  if @runs.is_empty() { count = max(count, 1) }
  if count > 0 {
    @runs.push(Run { seat, start, frames: copy frames[..count] })
  }
}

fn run_overhead(seat: Seat, start: Size) -> Int {
  bytes.encode([Run { seat, start, frames: [] }]).size + count_growth
}
