// What we've heard from one other member.
import ./packet { Packet }

pub type Peer {
  pub readonly confirmed: Size,  // It needs none of our frames before this tick.
}

pub fn Peer.new(start: Size) -> Peer { Peer { confirmed: start } }

pub fn Peer.hear(edit self, packet: Packet) {
  @confirmed = max(@confirmed, packet.confirmed)  // Packets may be out of order.
}
