// Carries the packets of a simulated Game. It knows nothing of sessions.
import lockstep { Member }
import random

pub const tick_length = 16ms

pub fn ticks(count: Int) -> Duration { tick_length * count }

// What all the links are like.
pub data Weather {
  latency: Duration,  // One way.
  jitter: Size = 0,   // A packet takes up to this many ticks longer.
  loss: F64 = 0.0,
}

pub data Datagram {
  from: Member,
  to: Member,
  bytes: List<u8>,
  sent_at: Duration,
  arrives: Duration,
}

pub data Network {
  weather: Weather,
  slow_links: Map<(Member, Member), Duration> = Map(),  // These have a latency of their own.
  cuts: Set<(Member, Member)> = Set(),  // Nothing gets from the first of these to the second.
  reverses: Bool = false,  // Packets that arrive together do so in reverse order.
  in_flight: Map<Member, List<Datagram>> = Map(),  // To each member, in order of arrival.
  packets_sent: Int = 0,
  bytes_sent: Int = 0,
  largest_packet: Int = 0,
}

// Loses every packet between one of these and one of those.
pub fn Network.separate(edit self, these: [Member], those: [Member]) {
  for a in these {
    for b in those { @cuts.extend([(a, b), (b, a)]) }
  }
}

// Each of the first `count` members can still reach an earlier one both ways, so those from 0 to
// any number stay connected.
pub fn Network.break_any_links(edit self, count: Size, edit rng: random.Rng) {
  share = if rng.chance(0.3) { 1.0 } else { rng.float() }
  for member in 1..count {
    kept = if rng.chance(0.5) { member - 1 } else { rng.below(member) }
    for other in 0..member {
      if other == kept { continue }
      if rng.chance(share) { @cuts.add((member, other)) }
      if rng.chance(share) { @cuts.add((other, member)) }
    }
  }
}

pub fn Network.set_latency(edit self, a: Member, b: Member, latency: Duration) {
  @slow_links[(a, b)] = latency
  @slow_links[(b, a)] = latency
}

pub fn Network.send(
  edit self,
  from: Member,
  to: Member,
  take bytes: List<u8>,
  now: Duration,
  edit rng: random.Rng,
) {
  @packets_sent += 1
  @bytes_sent += bytes.size
  @largest_packet = max(@largest_packet, bytes.size)
  if @cuts.has((from, to)) or rng.chance(@weather.loss) { return }
  latency = @slow_links.get((from, to)) else @weather.latency
  arrives = now + latency + ticks(rng.below(@weather.jitter + 1))
  edit queue = @in_flight.get_or_insert(to, [])
  at = queue.partition_point(each => each.arrives <= arrives)
  queue.insert(at, Datagram { from, to, bytes, sent_at: now, arrives })
}

pub fn Network.take_arrivals(edit self, to: Member, now: Duration) -> List<Datagram> {
  edit queue = @in_flight.get(to) else return []
  count = queue.partition_point(each => each.arrives <= now)
  if count == 0 { return [] }
  later = queue.split_off(count)
  var arrivals = replace(edit queue, later)
  if @reverses { arrivals.reverse() }
  arrivals
}
