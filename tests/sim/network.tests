// Carries the packets of a simulated Game. It knows nothing of sessions.
import lockstep { Member, Outgoing }
import random
import ./player { PlayerId }

pub const tick_length = 16ms

pub fn ticks(count: Int) -> Duration { tick_length * count }

// What all the links are like.
pub data Weather {
  latency: Duration,  // One way.
  jitter: Size = 0,   // A packet takes up to this many ticks longer.
  loss: F64 = 0.0,
  repeats: F64 = 0.0,
  damage: F64 = 0.0,
}

// The longest, in ticks, with one more for the wait until a packet is used.
pub fn Weather.round_trip(self) -> Int { 2 * (@latency / tick_length + @jitter) + 1 }

pub const calm = Weather { latency: tick_length }
pub const stormy = Weather { latency: 0s, jitter: 9, loss: 0.3, repeats: 0.2, damage: 0.05 }

// It's shared among a player's peers, and sends packets in order.
pub data Uplink {
  bits_per_second: Int,
  queue: Duration = 250ms,  // A packet that would wait longer is dropped.
}

pub data Datagram {
  from: Member,
  bytes: List<u8>,
  sent_at: Duration,
  arrives: Duration,
  is_damaged: Bool,
}

pub data Network {
  weather: Weather,
  slow_links: Map<(Member, Member), Duration> = Map(),  // These have a latency of their own.
  cuts: Set<(PlayerId, Member)> = Set(),  // Nothing gets from that player to that member.
  reverses: Bool = false,  // Packets that arrive together do so in reverse order.
  uplink: Uplink? = none,  // Each player has one like this.
  uplinks_free_at: Map<PlayerId, Duration> = Map(),
  in_flight: Map<Member, List<Datagram>> = Map(),  // To each member, in order of arrival.
  packets_sent: Int = 0,
  bytes_sent: Int = 0,
  largest_packet: Int = 0,
}

// Loses every packet between one of these and one of those.
pub fn Network.separate(edit self, these: [Member], those: [Member]) {
  for a in these {
    for b in those { @cuts.extend([(a, b), (b, a)]) }
  }
}

// Each of the first `count` members can still reach an earlier one both ways, so those from 0 to
// any number stay connected.
pub fn Network.break_any_links(edit self, count: Size, edit rng: random.Rng) {
  share = if rng.chance(0.3) { 1.0 } else { rng.float() }
  for member in 1..count {
    kept = if rng.chance(0.5) { member - 1 } else { rng.below(member) }
    for other in 0..member {
      if other == kept { continue }
      if rng.chance(share) { @cuts.add((member, other)) }
      if rng.chance(share) { @cuts.add((other, member)) }
    }
  }
}

pub fn Network.set_latency(edit self, a: Member, b: Member, latency: Duration) {
  @slow_links[(a, b)] = latency
  @slow_links[(b, a)] = latency
}

pub fn Network.send(
  edit self,
  sender: PlayerId,
  from: Member,
  packet: Outgoing,
  now: Duration,
  edit rng: random.Rng,
) {
  Outgoing { to, bytes } = packet
  @packets_sent += 1
  @bytes_sent += bytes.size
  @largest_packet = max(@largest_packet, bytes.size)

  // A packet that's lost on the way has still used the uplink.
  left_at = @transmit(sender, bytes.size, now) else return
  if @cuts.has((sender, to)) { return }
  latency = @slow_links.get((from, to)) else @weather.latency
  for _ in 0..if rng.chance(@weather.repeats) { 2 } else { 1 } {
    if rng.chance(@weather.loss) { continue }
    arrives = left_at + latency + ticks(rng.below(@weather.jitter + 1))
    var datagram = Datagram {
      from,
      bytes,
      sent_at: now,
      arrives,
      is_damaged: rng.chance(@weather.damage),
    }

    if datagram.is_damaged { datagram.bytes[rng.below(bytes.size)] ^= 0x10 }
    edit queue = @in_flight.get_or_insert(to, [])
    queue.insert(queue.partition_point(each => each.arrives <= arrives), datagram)
  }
}

// When a packet has left the uplink, or none if it's dropped. UDP adds 28 bytes to it.
fn Network.transmit(edit self, sender: PlayerId, size: Size, now: Duration) -> Duration? {
  uplink = @uplink else return now
  start = max(@uplinks_free_at.get(sender) else now, now)
  if start - now > uplink.queue { return none }
  end = start + 1s * (8 * (size + 28)) / uplink.bits_per_second
  @uplinks_free_at[sender] = end
  end
}

pub fn Network.take_arrivals(edit self, to: Member, now: Duration) -> List<Datagram> {
  edit queue = @in_flight.get(to) else return []
  count = queue.partition_point(each => each.arrives <= now)
  if count == 0 { return [] }
  later = queue.split_off(count)
  var arrivals = replace(edit queue, later)
  if @reverses { arrivals.reverse() }
  arrivals
}
