// Carries the packets of a simulated Game. It knows nothing of sessions.
import lockstep { Member }

pub const tick_length = 16ms

pub fn ticks(count: Int) -> Duration { tick_length * count }

// What all the links are like.
pub data Weather {
  latency: Duration,  // One way.
}

pub data Datagram { from: Member, to: Member, bytes: List<u8>, arrives: Duration }

pub data Network {
  weather: Weather,
  cuts: Set<(Member, Member)> = Set(),  // Nothing gets from the first of these to the second.
  reverses: Bool = false,  // Packets that arrive together do so in reverse order.
  in_flight: Map<Member, List<Datagram>> = Map(),  // To each member, in order of arrival.
  packets_sent: Int = 0,
  bytes_sent: Int = 0,
  largest_packet: Int = 0,
}

pub fn Network.send(edit self, from: Member, to: Member, take bytes: List<u8>, now: Duration) {
  @packets_sent += 1
  @bytes_sent += bytes.size
  @largest_packet = max(@largest_packet, bytes.size)
  if @cuts.has((from, to)) { return }
  arrives = now + @weather.latency
  edit queue = @in_flight.get_or_insert(to, [])
  at = queue.partition_point(each => each.arrives <= arrives)
  queue.insert(at, Datagram { from, to, bytes, arrives })
}

pub fn Network.take_arrivals(edit self, to: Member, now: Duration) -> List<Datagram> {
  edit queue = @in_flight.get(to) else return []
  count = queue.partition_point(each => each.arrives <= now)
  if count == 0 { return [] }
  later = queue.split_off(count)
  var arrivals = replace(edit queue, later)
  if @reverses { arrivals.reverse() }
  arrivals
}
