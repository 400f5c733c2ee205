// How many packets of unconfirmed inputs a peer is sent at a time.
import ./packet { Packet }

// The packets have the oldest inputs, so this is also how many get through in a round trip.
pub const steady_window = 8

// The window after a stall. It has to be larger, or a match that only just keeps up would never
// clear the inputs that gathered meanwhile.
pub const backlog_window = 2 * steady_window

// How many of these packets a window lets through. Those with nothing that the program scheduled
// don't use it up, such as one for the empty frames or the report between two large inputs.
pub fn count_within(packets: [Packet], window: Size) -> Size {
  claim min(window, packets.size) <= result <= packets.size

  var used = 0
  for i, packet in packets {
    if has_commands(packet) { used += 1 }
    if used > window { return i }
  }

  packets.size
}

fn has_commands(packet: Packet) -> Bool {
  packet.runs.any(run => run.frames.any(frame => frame.any(command => command is not :report(_))))
}
