// How every member has voted on one tick so far, and whom each has dropped from it. It exists only
// in proofs.
import ./log { Member }
import ./roster { Roster, Seat }

pub spec data Poll {
  roster: Roster,  // The tick, and its members.
  votes: SpecMap<Seat, List<Member>>,
  verdicts: SpecMap<Seat, List<Member>>,  // Of those that have released the tick.
}

pub spec fn Poll.new(roster: Roster) -> Poll {
  Poll { roster, votes: SpecMap<Seat, List<Member>>(), verdicts: SpecMap<Seat, List<Member>>() }
}

pub spec fn Poll.tick(self) -> Int { @roster.next_tick }

pub spec fn Poll.has(self, seat: Seat) -> Bool { @roster.seats.has(seat) }

pub spec fn Poll.vote_of(self, seat: Seat) -> [Member] { @votes.get(seat) else [] }

pub spec fn Poll.with_vote(self, seat: Seat, vote: List<Member>) -> Poll {
  Poll { ..self, votes: @votes.with_entry(seat, vote) }
}

pub spec fn Poll.with_verdict(self, seat: Seat, dropped: List<Member>) -> Poll {
  Poll { ..self, verdicts: @verdicts.with_entry(seat, dropped) }
}

pub spec fn are_among(few: [Member], many: [Member]) -> Bool {
  every member: Member { not few.has(member) or many.has(member) }
}

// Whether this seat is one of these members, or else has voted to drop them all.
pub spec fn Poll.backs(self, seat: Seat, members: [Member]) -> Bool {
  members.has(seat.member) or are_among(members, @vote_of(seat))
}

pub spec fn Poll.all_back(self, members: [Member]) -> Bool {
  (every member: Member { not members.has(member) or @roster.has(member) })
    and every seat: Seat { not @has(seat) or @backs(seat, members) }
}

// Whether each of these voters has voted to drop at least these members.
pub spec fn Poll.have_voted(self, voters: [Member], members: [Member]) -> Bool {
  every seat: Seat {
    if @has(seat) and voters.has(seat.member) { are_among(members, @vote_of(seat)) }
  }
}

spec fn Poll.deciders_back(self, members: [Member]) -> Bool {
  every seat: Seat { not @verdicts.has(seat) or @backs(seat, members) }
}

spec fn Poll.deciders_drop(self, members: [Member]) -> Bool {
  every seat: Seat {
    if @verdicts.get(seat) is some(dropped) {
      members.has(seat.member) or are_among(members, dropped)
    }
  }
}

// What stays true as members vote and decide. Every verdict is backed by all the members. And if
// those that have decided all back dropping some members, they've all dropped them.
pub spec fn Poll.is_sound(self) -> Bool {
  opaque

  (every seat: Seat {
    if @verdicts.get(seat) is some(dropped) { @has(seat) and @all_back(dropped) }
  }) and every members: List<Member> { not @deciders_back(members) or @deciders_drop(members) }
}

// The two ways to reach a verdict: everyone backs our vote, or someone that it keeps has decided.
pub spec fn Poll.allows(self, seat: Seat, dropped: [Member]) -> Bool {
  vote = @vote_of(seat)
  (dropped == vote and @all_back(vote))
    or any other: Seat { not vote.has(other.member) and @has_dropped(other, dropped) }
}

pub spec fn Poll.has_dropped(self, seat: Seat, members: [Member]) -> Bool {
  @verdicts.get(seat) is some(dropped)
    and are_among(dropped, members)
    and are_among(members, dropped)
}

// Whether this is `earlier`, except that one seat may have added to its vote, or decided.
pub spec fn Poll.extends(self, earlier: Poll, seat: Seat) -> Bool {
  @roster == earlier.roster
    and are_among(earlier.vote_of(seat), @vote_of(seat))
    and (not earlier.verdicts.has(seat) or @verdicts.get(seat) == earlier.verdicts.get(seat))
    and every other: Seat {
      other == seat
        or (@vote_of(other) == earlier.vote_of(other)
          and @verdicts.get(other) == earlier.verdicts.get(other))
    }
}

// What's assumed when a member's roster changes: that it gets to this tick with the poll's roster,
// and that a later newcomer's key, a 32-bit checksum, doesn't give it one of the poll's seats.
pub spec fn Poll.expects(self, own: Seat, earlier: Roster, later: Roster) -> Bool {
  if not @has(own) { return true }
  if later.next_tick <= @tick() { return later.next_tick < @tick() or later == @roster }
  every seat: Seat {
    not @has(seat) or not later.seats.has(seat) or earlier.seats.has(seat)
  }
}

// The same, for a session that starts.
pub spec fn Poll.expects_start(self, seat: Seat, first: Roster) -> Bool {
  not @has(seat) or first.next_tick < @tick() or first == @roster
}

// Whether it's true, as far as this tick shows, that a seat has released the ticks before `end`.
pub spec fn Poll.shows_release(self, seat: Seat, end: Int) -> Bool {
  end <= @tick() or not @has(seat) or @verdicts.has(seat)
}

pub spec fn Poll.has_nothing_of(self, seat: Seat) -> Bool {
  @vote_of(seat).is_empty() and not @verdicts.has(seat)
}

pub proof fn only_members_are_dropped(poll: Poll, seat: Seat) {
  require poll.is_sound()

  claim if poll.verdicts.get(seat) is some(dropped) {
    every member: Member { not dropped.has(member) or poll.roster.has(member) }
  }
}

pub proof fn voting_is_sound(poll: Poll, seat: Seat, vote: List<Member>) {
  require poll.is_sound(), not poll.verdicts.has(seat), are_among(poll.vote_of(seat), vote)

  claim poll.with_vote(seat, vote).is_sound()
}

pub proof fn deciding_is_sound(poll: Poll, seat: Seat, dropped: List<Member>) {
  require poll.is_sound(), poll.has(seat), not poll.verdicts.has(seat), poll.allows(seat, dropped)

  claim poll.with_verdict(seat, dropped).is_sound()
}

// Two members that keep each other have dropped the same members.
pub proof fn verdicts_agree(poll: Poll, a: Seat, b: Seat) {
  require poll.is_sound()

  claim if poll.verdicts.get(a) is some(x) and poll.verdicts.get(b) is some(y) {
    x.has(b.member) or y.has(a.member) or (are_among(x, y) and are_among(y, x))
  }
}
