// What we've heard from one other member.
import ./log { Frame, Log }
import ./packet { Packet, Status }

pub type Peer {
  pub readonly confirmed: Size,  // It needs none of our frames before this tick.
  pub readonly status: Status,
  // It has released the ticks before this, as it or another peer has told us. Only this is passed
  // on, since a newcomer starts each status at its own first tick, which the peer may not have
  // reached.
  pub readonly released: Size = 0,
  // Our clock when its packets arrive, less its clock when they were sent. That's their latency
  // plus the offset between the clocks. The peer reports the same for the other direction, so the
  // sum of the two is a round trip, and half their difference is the offset.
  pub readonly transit: Duration? = none,
  pub readonly parting: Parting? = none,
  shortest_round_trip: Duration? = none,
}

// One of us has left, or we have dropped it. This lasts only while some peer may need to hear of
// it. notices.stet keeps a DroppedSeat for good, to tell the dropped member itself.
pub data Parting {
  end: Size,  // The first tick that we don't share.
  in_touch_until: Duration,
  was_dropped: Bool = false,
}

pub fn Peer.new(start: Size) -> Peer {
  Peer { confirmed: start, status: Status { next_tick: start, sent_at: 0s } }
}

pub fn Peer.hear(edit self, packet: Packet, now: Duration) {
  @confirmed = max(@confirmed, packet.confirmed)
  status = packet.status else return
  if @transit is not none and is_older(status, @status) { return }
  @status = status
  @released = max(@released, status.next_tick)
  @transit = smoothed(@transit, now - status.sent_at)
  latest = @round_trip() else return
  @shortest_round_trip = min(latest, @shortest_round_trip else latest)
}

// Another peer says that this one has released the ticks before this.
pub fn Peer.hear_of(edit self, released: Size) {
  @released = max(@released, released)
  @confirmed = max(@confirmed, released)
}

// The first tick for which it may need anyone's frame from us.
pub fn Peer.first_needed(self) -> Size { max(@status.next_tick, @released) }

// Whether it's a member that was behind this tick, and the packet shows that it has got further.
pub fn Peer.is_catching_up(self, packet: Packet, tick: Size) -> Bool {
  status = packet.status else return false
  behind = @status.next_tick
  if behind >= tick { return false }
  if status.next_tick != behind { return status.next_tick > behind }
  status.partway.any(((seat, at)) => at.tick == behind and at > @status.resume_at(seat, behind))
}

// Only the first parting counts, if we both leave.
pub fn Peer.part(edit self, parting: Parting) { @parting = @parting else parting }

pub spec fn Peer.was_dropped_from(self, tick: Int) -> Bool {
  @parting is some(parting) and parting.was_dropped and parting.end == tick
}

// Whether we still send it packets. It may be waiting to hear that we need nothing more.
pub fn Peer.is_in_touch(self, now: Duration) -> Bool {
  if @parting is some(parting) {
    not parting.was_dropped and now < parting.in_touch_until
  } else {
    true
  }
}

// Whether it may still need frames from us.
pub fn Peer.needs_us(self, now: Duration) -> Bool {
  @is_in_touch(now) and not (@parting is some(parting) and @first_needed() >= parting.end)
}

// Our frames from this tick on, apart from those for ticks that we won't share.
pub fn Peer.shared_frames(self, sealed: Log, start: Size) -> [Frame] {
  frames = sealed.frames_from(start)
  if @parting is some(parting) { frames.first_items(max(parting.end - start, 0)) } else { frames }
}

// Whether it can be forgotten, if everyone has released the ticks before `oldest`.
pub fn Peer.is_history(self, oldest: Size, now: Duration) -> Bool {
  @parting is some(parting) and parting.end < oldest and not @is_in_touch(now)
}

fn is_older(a: Status, b: Status) -> Bool {
  a.next_tick < b.next_tick or (a.next_tick == b.next_tick and a.sent_at < b.sent_at)
}

// A packet can be held up, but can't be early. So a fast one is believed at once, and a slow one
// only by degrees.
fn smoothed(estimate: Duration?, sample: Duration) -> Duration {
  last = estimate else return sample
  min(sample, last + (sample - last) / 32)
}

// About when its latest status arrived, by our clock.
pub fn Peer.last_heard(self) -> Duration { @status.sent_at + (@transit else 0s) }

pub fn Peer.round_trip(self) -> Duration? { max((try @transit) + (try @status.transit), 0s) }

// How long packets seem to spend in queues, there and back.
pub fn Peer.queue(self) -> Duration? { (try @round_trip()) - (try @shortest_round_trip) }

// How far ahead of this peer we are, supposing that it has kept going since it last wrote. That way
// neither latency nor a lost packet looks like a lead, and every pause comes to an end.
pub fn Peer.lead(self, next_tick: Size, tick_length: Duration, now: Duration) -> Duration? {
  claim if next_tick <= @status.next_tick and tick_length > 0s and result is some(lead) {
    lead <= 0s
  }

  clock_offset = ((try @transit) - (try @status.transit)) / 2
  age = max(now - (@status.sent_at + clock_offset), 0s)
  tick_length * (next_tick - @status.next_tick) - age
}
