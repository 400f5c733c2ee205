// Members that come and go.
part of lockstep

// Nothing more can be scheduled after `leave`.
pub data AlreadyLeaving {}

AlreadyLeaving is Shown {
  fn text(self) -> Text { "this member has already asked to leave the session" }
}

// Schedules this member's departure, and returns its last tick. Every input that it has given still
// comes out. Keep advancing and exchanging packets until `is_finished`.
pub fn Session.leave(edit self) -> Int fails AlreadyLeaving {
  last_tick = @schedule(:leave)
  @is_leaving = true
  last_tick
}

// Whether this member has released its last tick, and no peer is still relying on it.
pub fn Session.is_finished(self, now: Duration) -> Bool {
  @has_left() and not @peers.any((_, other) => other.needs_us(now))
}

fn Session.has_left(self) -> Bool { not @roster.seats.has(@seat) }

fn Session.meet_new_peers(edit self) {
  for seat in @roster.seats {
    if seat == @seat or @peers.has(seat) { continue }
    @peers[seat] = Peer.new(@roster.next_tick)
    @inbox.open(seat, @roster.next_tick)
  }
}

fn Session.part_with_peers(edit self, now: Duration) {
  parting = Parting { end: @roster.next_tick, in_touch_until: now + @options.linger }
  has_left = @has_left()
  for seat, edit other in @peers {
    if has_left or not @roster.seats.has(seat) { other.part(parting) }
  }
}

// Frames are kept until everyone has released them, since a peer may need us to pass one on.
fn Session.forget_what_nobody_needs(edit self, now: Duration) {
  var oldest = @roster.next_tick
  for _, other in @peers {
    if other.needs_us(now) { oldest = min(oldest, other.status.next_tick) }
  }

  @outbox.forget_before(oldest)
  @inbox.forget_before(oldest)
  gone = @peers.filter_map((seat, other) => if other.is_history(oldest, now) { seat } else { none })
  for seat in gone {
    @peers.swap_remove(seat)
    @inbox.close(seat)
  }
}
