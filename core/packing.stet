// Fills packets with frames, up to a size.
import bytes
import ./checksum { checksum_size }
import ./log { Frame, Position }
import ./packet { Packet, Run, all_fit, all_follow }
import ./poll { Poll }
import ./roster { Seat }
import ./script { Script, are_scripted }

// What README.md's limit sets aside of each packet, for all but its frames.
pub const header_allowance = 160

// Whether frames for the ticks from `start` on stay within the numbers that a tick can have.
pub spec fn have_numbers(start: Int, frames: [Frame]) -> Bool {
  0 <= start and start + frames.size <= 1 << 56
}

// Whether a position is in the frames for the ticks from `start` on, or just after them.
pub spec fn is_within(at: Position, start: Int, frames: [Frame]) -> Bool {
  i = at.tick - start
  if 0 <= i < frames.size {
    0 <= at.index <= frames[i].size
  } else {
    i == frames.size and at.index == 0
  }
}

// Adds these frames to the last packet, and then to new ones, until there are `max_count` packets.
pub fn pack(
  edit packets: List<Packet>,
  seat: Seat,
  from: Position,
  frames: [Frame],
  max_size: Size,
  max_count: Int,
) {
  require not packets.is_empty()
  proved require have_numbers(from.tick, frames)
  claim 1 <= packets.size <= max(old packets.size, max_count)
  claim every script: Script {
    if all_follow(old packets, script) and are_scripted(script, seat, from.tick, frames) {
      all_follow(packets, script)
    }
  }

  claim every poll: Poll {
    if all_fit(old packets, poll) { all_fit(packets, poll) }
  }

  // The position comes from a peer, so there may be nothing there.
  if frames.is_empty() or not (0 <= from.index <= frames[0].size) { return }
  var at = add_run(edit packets[packets.size - 1], seat, from, frames, max_size)
  while at.tick < from.tick + frames.size and packets.size < max_count {
    var next = Packet { ..packets[0], status: none, runs: [] }
    at = add_run(edit next, seat, at, frames[at.tick - from.tick..], max_size)
    packets.push(next)
  }
}

// Adds as many commands as fit in `max_size` bytes, and returns the position after them. The frames
// are those from `from.tick` on. An input is never split, so one that no packet has room for goes
// in all the same, if it's the first.
pub fn add_run(
  edit packet: Packet,
  seat: Seat,
  from: Position,
  frames: [Frame],
  max_size: Size,
) -> Position {
  proved require have_numbers(from.tick, frames) and is_within(from, from.tick, frames)
  claim is_within(result, from.tick, frames)
  claim every script: Script {
    if (old packet).follows(script) and are_scripted(script, seat, from.tick, frames) {
      packet.follows(script)
    }
  }

  if frames.is_empty() { return from }
  var size = bytes.encode(packet).size + checksum_size + run_overhead(seat, from, max_size)
  var to = from
  while to.tick < from.tick + frames.size {
    invariant 0 <= size <= if to == from { 1 << 59 } else { 1 << 60 }

    frame = frames[to.tick - from.tick]

    // Each is measured as a frame of its own, so a backlog packs just as steady input does.
    size += bytes.encode(frame[to.index..].first_items(1)).size
    if size > max_size {
      is_alone = packet.runs.is_empty() and to == from
      if not is_alone or size - status_size(packet) <= max_size { break }
    }

    if to.index + 1 < frame.size { to.index += 1 } else { to = Position { tick: to.tick + 1 } }
  }

  if to != from { packet.runs.push(run_between(seat, from, to, frames)) }
  to
}

fn status_size(packet: Packet) -> Int {
  bytes.encode(packet).size - bytes.encode(Packet { ..packet, status: none }).size
}

fn run_between(seat: Seat, from: Position, to: Position, frames: [Frame]) -> Run {
  proved require have_numbers(from.tick, frames) and from <= to
  proved require is_within(from, from.tick, frames) and is_within(to, from.tick, frames)
  claim every script: Script {
    if are_scripted(script, seat, from.tick, frames) { result.follows(script) }
  }

  var run = Run { seat, start: from.tick, frames: [], skipped: from.index, is_cut: to.index > 0 }
  last = to.tick - from.tick
  for i in 0..last { run.frames.push(copy frames[i][run.skipped_in(i)..]) }
  if run.is_cut {
    run.frames.push(copy frames[last][run.skipped_in(last)..to.index])
  }

  run
}

fn run_overhead(seat: Seat, from: Position, max_size: Size) -> Int {
  require 0 <= from.tick <= 1 << 56, 0 <= from.index <= 1 << 56
  claim 0 <= result <= 1 << 57

  empty = Run { seat, start: from.tick, frames: [], skipped: from.index }

  // Its count of frames starts as one byte, and can't pass `max_size`.
  bytes.encode([empty]).size + bytes.encode(max_size).size - 1
}
