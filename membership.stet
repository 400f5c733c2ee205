// Members that come and go.
part of lockstep

// No real session gets this far, and one that started later could run out of tick numbers.
const latest_join = 1 << 55

// What a newcomer starts from.
data Welcome is Bytes { key: u32, tick_length: TickLength, roster: Roster, newcomers: List<Member> }

// Schedules a join, and returns the tick that will list the newcomer under `joined`. It does
// nothing if that's a member on that tick.
pub fn Session.invite(edit self, member: Member) -> Int fails AlreadyLeaving {
  claim fails == old @is_leaving
  claim if succeeds {
    @has_added(old self, :invite(member), result)
  } else {
    identical(self, old self)
  }

  @schedule(:invite(member))
}

// What those who joined on the last tick need for `Session.join`, or none if nobody did. Any one
// member sends it to them reliably, along with the program's own state as that tick left it. The
// next tick waits for them.
pub fn Session.welcome(self) -> List<u8>? {
  claim never panics

  if @just_joined.is_empty() { return none }
  welcome = Welcome {
    key: @key,
    tick_length: @tick_length,
    roster: @roster,
    newcomers: @just_joined,
  }

  checksum.with_checksum(bytes.encode(welcome), 0)
}

// Starts a newcomer's session. A welcome is good for one session of each newcomer.
pub fn Session.join(welcome: [u8], me: Member, options: Options = Options {}) -> Session
    fails SetupError {
  claim never panics except [tick_after]
  claim if succeeds {
    result.is_fresh() and every tick: Int { result.own_inputs(tick).is_empty() }
  }

  body = checksum.without_checksum(welcome, 0) else fail :unreadable_welcome
  found = bytes.try_decode<Welcome>(body) else fail :unreadable_welcome
  if found.roster.next_tick > latest_join { fail :unreadable_welcome }

  // An older member has already sent inputs for these ticks, and would now send others.
  if not found.newcomers.has(me) { fail :not_a_member(me) }
  start(found.key, found.tick_length, found.roster, me, options)
}

// Nothing more can be scheduled or taken back after `leave`.
pub data AlreadyLeaving {}

AlreadyLeaving is Shown {
  fn text(self) -> Text { "this member has already asked to leave the session" }
}

// Schedules this member's departure, and returns its last tick. Every input that it hasn't taken
// back still comes out. Keep advancing and exchanging packets until `is_finished`.
pub fn Session.leave(edit self) -> Int fails AlreadyLeaving {
  claim @is_leaving
  claim fails == old @is_leaving
  claim if succeeds { @has_added(old self, :leave, result) } else { identical(self, old self) }

  last_tick = @schedule(:leave)
  @is_leaving = true
  last_tick
}

// Whether this member has released its last tick, and no peer is still relying on it. It also turns
// true when `linger` runs out, so it doesn't promise that the peers got that tick.
pub fn Session.is_finished(self, now: Duration) -> Bool {
  claim never panics

  @has_left() and not @peers.any((_, other) => other.needs_us(now))
}

fn Session.has_left(self) -> Bool { not @roster.seats.has(@seat) }

fn is_current(peers: Map<Seat, Peer>, seat: Seat) -> Bool {
  peers.get(seat) is some(other) and other.parting is none
}

fn meet_new_peers(edit peers: Map<Seat, Peer>, edit frames: Inbox, next: Roster, own: Seat) {
  claim every seat: Seat {
    if next.seats.has(seat) and seat != own and not is_current(old peers, seat) {
      peers.get(seat) == Peer.new(next.next_tick) and frames.has(seat)
    } else {
      peers.get(seat) == (old peers).get(seat) and frames.has(seat) == (old frames).has(seat)
    }
  }

  claim every script: Script {
    if (old frames).follows(script) { frames.follows(script) }
  }

  for seat in next.seats {
    if seat == own or is_current(peers, seat) { continue }
    peers[seat] = Peer.new(next.next_tick)
    frames.open(seat, next.next_tick)
  }
}

fn part_with_peers(
  edit peers: Map<Seat, Peer>,
  tick: Tick,
  staying: [Seat],
  in_touch_until: Duration,
) {
  claim every seat: Seat { peers.has(seat) == (old peers).has(seat) }
  claim every seat, other in peers {
    (old peers).get(seat) is some(was) and is_parted_by(tick, staying, seat, was, other)
  }

  for seat, edit other in peers {
    invariant every each: Seat { peers.has(each) == (old peers).has(each) }
    invariant every each, held in peers {
      (old peers).get(each) is some(was)
        and if _rest.has(each) { held == was } else { is_parted_by(tick, staying, each, was, held) }
    }

    if tick.dropped.has(seat.member) {
      other.part(Parting { end: tick.number, in_touch_until, was_dropped: true })
    } else if not staying.has(seat) {
      other.part(Parting { end: tick_after(tick.number), in_touch_until })
    }
  }
}

// Whether this is what a tick makes of a peer.
spec fn is_parted_by(tick: Tick, staying: [Seat], seat: Seat, was: Peer, other: Peer) -> Bool {
  if other.status != was.status or other.released != was.released { return false }
  if was.parting is not none { return other.parting == was.parting }
  is_dropped = tick.dropped.has(seat.member)
  parting = other.parting else return staying.has(seat) and not is_dropped
  parting.was_dropped == is_dropped
    and if is_dropped {
      parting.end == tick.number
    } else {
      parting.end == tick.number + 1 and not staying.has(seat)
    }
}
