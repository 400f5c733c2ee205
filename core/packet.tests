const ann = Seat { member: 1, key: 7 }
const bo = Seat { member: 2, key: 7 }

fn empty_packet() -> Packet {
  Packet { from: ann, to: bo, confirmed: 3, status: Status { next_tick: 2, sent_at: 1s } }
}

test "a packet reads back, and only in its own session" (packet: Packet, key: u32, other: u32) {
  expect decode(packet.encode(key), other) == if other == key { some(packet) } else { none }
}

test "a packet with a flipped bit or a missing end is refused" {
  var packet = empty_packet()
  packet.add_run(ann, 4, [[:input([1, 2])], [:set_delay(3)]], 1200)
  wire = packet.encode(7)
  for at in 0..wire.size {
    expect decode(wire[..at], 7) is none
    for bit in 0..8 {
      var damaged = copy wire
      damaged[at] ^= u8(1 << bit)
      expect decode(damaged, 7) is none
    }
  }
}

test "a packet only goes over its size to carry a single frame" (runs: List<Run>, max_size: u8) {
  var packet = empty_packet()
  for run in runs { packet.add_run(run.seat, run.start, run.frames, max_size) }
  count = packet.runs.sum(run => run.frames.size)
  expect packet.encode(7).size <= max_size or count <= 1
  expect count >= 1 or runs.all(run => run.frames.is_empty())
}

test "a long run is cut off after its oldest frames, and fills the packet" {
  frames: List<Frame> = List.filled_by(250, i => [:input([u8(i), 0, 0, 0])])
  var packet = empty_packet()
  packet.add_run(ann, 4, frames, 1200)
  [run] = packet.runs else panic("there's one run")
  expect run.start == 4 and run.frames == frames[..run.frames.size]
  expect 1170 < packet.encode(7).size <= 1200
}
