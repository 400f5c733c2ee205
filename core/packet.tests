import codec

const ann = Seat { member: 1, key: 7 }
const bo = Seat { member: 2, key: 7 }

fn empty_packet() -> Packet {
  Packet { from: ann, to: bo, confirmed: 3, status: Status { next_tick: 2, sent_at: 1s } }
}

test "a packet reads back, and only in its own session" (packet: Packet, key: u32, other: u32) {
  expect decode(packet.encode(key), other) == if other == key { some(packet) } else { none }
}

test "a packet with a flipped bit or a missing end is refused" {
  var packet = empty_packet()
  _ = packet.add_run(ann, Position { tick: 4 }, [[:input([1, 2])], [:set_delay(3)]], 1200)
  wire = packet.encode(7)
  for at in 0..wire.size {
    expect decode(wire[..at], 7) is none
    for bit in 0..8 {
      var damaged = copy wire
      damaged[at] ^= u8(1 << bit)
      expect decode(damaged, 7) is none
    }
  }
}

test "a packet only goes over its size to carry a single command" (runs: List<Run>, max_size: u8) {
  var packets: List<Packet> = [empty_packet()]
  for run in runs {
    // No session starts after tick 2^55.
    pack(edit packets, run.seat, Position { tick: run.start / 2 }, run.frames, max_size, 3)
  }

  for packet in packets {
    count = packet.runs.sum(run => run.frames.sum(frame => max(frame.size, 1)))
    expect packet.encode(7).size <= max_size or count <= 1
  }

  expect packets.any(packet => not packet.runs.is_empty()) or runs.all(run => run.frames.is_empty())
}

test "a long run is cut off after its oldest frames, and fills the packet" {
  frames: List<Frame> = List.filled_by(250, i => [:input([u8(i), 0, 0, 0])])
  var packet = empty_packet()
  _ = packet.add_run(ann, Position { tick: 4 }, frames, 1200)
  [run] = packet.runs else panic("there's one run")
  expect run.start == 4 and run.frames == frames[..run.frames.size]
  expect 1170 < packet.encode(7).size <= 1200
}

test "a frame that's too large for a packet goes on in the next, up to the limit" {
  frame: Frame = List.filled(10, :input(List.filled(300, 0)))
  max_count = each(1, 3, 9)
  var packets: List<Packet> = [empty_packet()]
  pack(edit packets, ann, Position { tick: 4 }, [frame], 1200, max_count)
  expect packets.map(packet => packet.runs[0].skipped) == [0, 3, 6, 9].first_items(max_count)
  expect packets.all(packet => packet.encode(7).size <= 1200)
}

test "a packet from a version that didn't split frames still reads" {
  hex = "85610ab815ae57a4cd09f78279a026cb07028279a026cb070103860a048517f38694a543aaf3b4e00260401a"
    + "40420f60a103380c3e49f4618279a026cb07016261c1a396420102600493c02da0"
  var packet = empty_packet()
  _ = packet.add_run(ann, Position { tick: 4 }, [[:input([1, 2])], []], 1200)
  expect codec.from_hex(hex) is some(wire) and decode(wire, 7) == packet
}
