// How a session stands to the poll on one tick, and why its calls keep to the poll's rules.
part of lockstep

spec fn are_ascending(members: [Member]) -> Bool { members.strictly_sorted((a, b) => a < b) }

// Whether the poll has this member's vote and verdict right, and all that it has heard and will say
// about the poll is true. A session that has no seat in the poll may still pass on who has released
// it.
internal spec fn Session.fits(self, poll: Poll, now: Duration) -> Bool {
  if not know_truly(@peers, poll) or not @has_true_notices(poll) { return false }
  if not poll.has(@seat) { return true }
  if @roster.next_tick > poll.tick() {
    return poll.verdicts.get(@seat) is some(dropped)
      and can_give_verdict(@peers, poll, dropped, now)
  }

  @has_heard_truly(poll) and (@is_voting_in(poll) or @is_yet_to_reach(poll))
}

// Whether every peer that we take to have released the poll's tick has done so.
spec fn know_truly(peers: Map<Seat, Peer>, poll: Poll) -> Bool {
  every seat, other in peers { poll.shows_release(seat, other.released) }
}

// Whether the notices that it sends, and those that it has had, are true.
spec fn Session.has_true_notices(self, poll: Poll) -> Bool {
  (every to, held in @dropped { is_true_notice(held.notice, poll, @seat, to) })
    and every from, notice in @notices { is_true_notice(notice, poll, from, @seat) }
}

spec fn Session.is_voting_in(self, poll: Poll) -> Bool {
  @roster == poll.roster
    and poll.has(@seat)
    and poll.vote_of(@seat) == @vote
    and not poll.verdicts.has(@seat)
}

spec fn Session.is_yet_to_reach(self, poll: Poll) -> Bool {
  @roster.next_tick < poll.tick()
    and poll.vote_of(@seat).is_empty()
    and not poll.verdicts.has(@seat)
}

spec fn Session.has_heard_truly(self, poll: Poll) -> Bool {
  every seat, other in @peers { other.status.fits(poll, seat, @seat) }
}

// Whether any peer that we still send to, and that hasn't decided, will be told our whole verdict.
spec fn can_give_verdict(
  peers: Map<Seat, Peer>,
  poll: Poll,
  dropped: [Member],
  now: Duration,
) -> Bool {
  every seat, other in peers {
    if poll.has(seat) and not poll.verdicts.has(seat) and other.is_in_touch(now) {
      other.status.next_tick <= poll.tick()
        and (if other.parting is some(parting) { parting.end > poll.tick() } else { true })
        and not dropped.has(seat.member)
        and remember(peers, poll, dropped)
    }
  }
}

spec fn remember(peers: Map<Seat, Peer>, poll: Poll, dropped: [Member]) -> Bool {
  every seat: Seat {
    (peers.get(seat) is some(other) and other.was_dropped_from(poll.tick()))
      == (poll.has(seat) and dropped.has(seat.member))
  }
}

// The poll, with what this member has just done added to it.
internal spec fn Session.record_in(self, poll: Poll, released: Tick?) -> Poll {
  if not poll.has(@seat) { return poll }
  if released is some(tick) {
    if tick.number == poll.tick() { poll.with_verdict(@seat, tick.dropped) } else { poll }
  } else {
    if @roster.next_tick == poll.tick() { poll.with_vote(@seat, @vote) } else { poll }
  }
}

internal spec fn Session.has_kept_to(self, poll: Poll, released: Tick?, now: Duration) -> Bool {
  later = @record_in(poll, released)
  later.is_sound() and later.extends(poll, @seat) and @fits(later, now)
}

spec fn Session.may_drop(self, dropped: [Member]) -> Bool {
  not @has_left()
    and not dropped.has(@seat.member)
    and are_ascending(dropped)
    and (every member in dropped { @roster.has(member) })
    and every poll: Poll {
      if poll.is_sound() and @is_voting_in(poll) and @has_heard_truly(poll) {
        poll.allows(@seat, dropped)
      }
    }
}

spec fn Session.has_only_voted(self, earlier: Session) -> Bool {
  identical(@peers, earlier.peers)
    and @has_same_notices(earlier)
    and @roster == earlier.roster
    and @seat == earlier.seat
    and are_among(earlier.vote, @vote)
}

spec fn Session.has_same_notices(self, earlier: Session) -> Bool {
  identical(@dropped, earlier.dropped) and identical(@notices, earlier.notices)
}

spec fn Session.has_moved_past(self, earlier: Session, tick: Tick) -> Bool {
  @seat == earlier.seat
    and identical(@notices, earlier.notices)
    and have_only_added(earlier.dropped, @dropped, earlier.roster, tick)
    and @vote.is_empty()
    and tick.number == earlier.roster.next_tick
    and @roster.next_tick == tick.number + 1
    and every seat: Seat {
      is_newcomer = @roster.seats.has(seat)
        and not earlier.roster.seats.has(seat)
        and not tick.dropped.has(seat.member)
      if @peers.get(seat) is some(other) {
        (is_newcomer and is_after(tick, seat, Peer.new(@roster.next_tick), other))
          or (earlier.peers.get(seat) is some(was) and is_after(tick, seat, was, other))
      } else {
        not earlier.peers.has(seat)
      }
    }
}

spec fn is_after(tick: Tick, seat: Seat, was: Peer, other: Peer) -> Bool {
  if other.status != was.status or other.released != was.released { return false }
  if was.parting is not none { return other.parting == was.parting }
  if tick.dropped.has(seat.member) { return other.was_dropped_from(tick.number) }
  if other.parting is some(parting) {
    not parting.was_dropped and parting.end == tick.number + 1
  } else {
    true
  }
}

// Whether we've parted from this peer, at a tick that all who still need us have passed.
spec fn is_unneeded(peers: Map<Seat, Peer>, gone: Peer, now: Duration) -> Bool {
  gone.parting is some(parting) and every _, other in peers {
    not other.needs_us(now) or parting.end < other.first_needed()
  }
}

// Whether a peer that we send to shares the poll's tick with us, and has yet to release it.
spec fn Session.is_awaited_in(self, poll: Poll, now: Duration) -> Bool {
  poll.has(@seat) and any seat, other in @peers {
    poll.has(seat) and not poll.verdicts.has(seat) and other.is_in_touch(now)
  }
}

// Whether it has every frame that it had for this tick, from all that take part in it.
spec fn Session.still_holds(self, earlier: Session, tick: Int) -> Bool {
  @outbox.sealed.get(tick) == earlier.outbox.sealed.get(tick)
    and every seat, other in earlier.peers {
      (other.parting is some(parting) and parting.end <= tick)
        or @inbox.get(seat, tick) == earlier.inbox.get(seat, tick)
    }
}

spec fn have_only_got_further(earlier: Map<Seat, Peer>, later: Map<Seat, Peer>) -> Bool {
  every seat: Seat {
    if later.get(seat) is some(other) {
      earlier.get(seat) is some(was) and other.status == was.status and other.parting == was.parting
    } else {
      not earlier.has(seat)
    }
  }
}

spec fn has_forgotten_safely(
  earlier: Map<Seat, Peer>,
  later: Map<Seat, Peer>,
  now: Duration,
) -> Bool {
  every seat: Seat {
    later.get(seat) == earlier.get(seat)
      or (not later.has(seat)
        and earlier.get(seat) is some(gone)
        and is_unneeded(earlier, gone, now))
  }
}

proof fn status_is_true(
  own: Session,
  poll: Poll,
  to: Seat,
  other: Peer,
  status: Status,
  now: Duration,
) {
  require poll.is_sound(), own.fits(poll, now), own.peers.get(to) == other, other.is_in_touch(now)
  require status.next_tick == own.roster.next_tick, status.vote == own.vote
  require own.names_backers(status.remarks)

  require own.are_drops_since(status.drops, other.status.next_tick)

  claim status.fits(poll, own.seat, to)

  only_members_are_dropped(poll, own.seat)
}

spec fn Session.names_backers(self, remarks: [Remark]) -> Bool {
  every remark in remarks {
    if remark is :backer(member) { @backers().has(member) }
  }
}

spec fn Session.are_drops_since(self, drops: [Drop], tick: Int) -> Bool {
  every drop: Drop {
    drops.has(drop)
      == (drop.tick >= tick and any seat, other in @peers {
        seat.member == drop.member and other.was_dropped_from(drop.tick)
      })
  }
}

proof fn voting_keeps_to(earlier: Session, later: Session, poll: Poll, now: Duration) {
  require poll.is_sound(), earlier.fits(poll, now), later.has_only_voted(earlier)

  claim later.has_kept_to(poll, none, now)

  if poll.has(later.seat) and later.roster.next_tick == poll.tick() {
    voting_is_sound(poll, later.seat, later.vote)
  }
}

proof fn releasing_keeps_to(
  earlier: Session,
  later: Session,
  tick: Tick,
  poll: Poll,
  now: Duration,
) {
  require poll.is_sound(),
    earlier.fits(poll, now),
    poll.expects(later.seat, earlier.roster, later.roster)
  require earlier.may_drop(tick.dropped), later.has_moved_past(earlier, tick)

  claim later.has_kept_to(poll, tick, now)

  if poll.has(later.seat) and tick.number == poll.tick() {
    deciding_is_sound(poll, later.seat, tick.dropped)
    decided = poll.with_verdict(later.seat, tick.dropped)
    prove decided.extends(poll, later.seat)
    prove remember(later.peers, decided, tick.dropped)
    prove can_give_verdict(later.peers, decided, tick.dropped, now)
  } else if poll.has(later.seat) and tick.number > poll.tick() {
    if poll.verdicts.get(later.seat) is some(dropped) {
      prove not remember(earlier.peers, poll, dropped) or remember(later.peers, poll, dropped)
      prove can_give_verdict(later.peers, poll, dropped, now)
    }
  } else {
    prove later.fits(poll, now)
  }
}

proof fn forgetting_fits(earlier: Session, later: Session, poll: Poll, now: Duration) {
  require earlier.fits(poll, now), has_forgotten_safely(earlier.peers, later.peers, now)
  require later.roster == earlier.roster, later.seat == earlier.seat, later.vote == earlier.vote
  require later.has_same_notices(earlier)

  claim later.fits(poll, now)
}

// Another member's vote or verdict doesn't make a session stop fitting.
internal proof fn still_fits(own: Session, poll: Poll, later: Poll, mover: Seat, now: Duration) {
  require own.fits(poll, now), later.extends(poll, mover), own.seat != mover

  claim own.fits(later, now)
}
