import codec
import ./packing { add_run }

pub const ann = Seat { member: 1, key: 7 }
const bo = Seat { member: 2, key: 7 }

pub fn empty_packet() -> Packet {
  Packet { from: ann, to: bo, confirmed: 3, status: Status { next_tick: 2, sent_at: 1s } }
}

test "a packet reads back, and only in its own session" (packet: Packet, key: u32, other: u32) {
  expect decode(packet.encode(key), other) == if other == key { some(packet) } else { none }
}

test "a packet with a flipped bit or a missing end is refused" {
  var packet = empty_packet()
  _ = add_run(edit packet, ann, Position { tick: 4 }, [[:input([1, 2])], [:set_delay(3)]], 1200)
  wire = packet.encode(7)
  for at in 0..wire.size {
    expect decode(wire[..at], 7) is none
    for bit in 0..8 {
      var damaged = copy wire
      damaged[at] ^= u8(1 << bit)
      expect decode(damaged, 7) is none
    }
  }
}

test "a packet from a version that didn't split frames still reads" {
  hex = "85610ab815ae57a4cd09f78279a026cb07028279a026cb070103860a048517f38694a543aaf3b4e00260401a"
    + "40420f60a103380c3e49f4618279a026cb07016261c1a396420102600493c02da0"
  var packet = empty_packet()
  _ = add_run(edit packet, ann, Position { tick: 4 }, [[:input([1, 2])], []], 1200)
  expect codec.from_hex(hex) is some(wire) and decode(wire, 7) == packet
}
