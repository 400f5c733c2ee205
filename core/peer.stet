// What we've heard from one other member.
import ./packet { Packet, Status }

pub type Peer {
  pub readonly confirmed: Size,  // It needs none of our frames before this tick.
  pub readonly status: Status,
}

pub fn Peer.new(start: Size) -> Peer {
  Peer { confirmed: start, status: Status { next_tick: start } }
}

// Packets may be out of order, so neither tick is allowed to go back.
pub fn Peer.hear(edit self, packet: Packet) {
  @confirmed = max(@confirmed, packet.confirmed)
  if packet.status.next_tick >= @status.next_tick { @status = packet.status }
}
