// Going on without members that have fallen silent.
//
// Their departure can't be scheduled, since no tick is released without them. So the members that
// are stalled on a tick vote on whom to drop from it. A member that has voted only releases the
// tick in one of two ways:
// - Everyone outside its vote has cast the same vote, and that's the verdict.
// - Someone outside its vote has already released the tick, and it takes that member's verdict.
//   That may be to drop nobody, if the missing inputs turned up.
//
// A vote only grows. So if a verdict keeps a member, that member has voted for it, and will drop at
// least the same members. Two members that keep each other must then have the same verdict.
// core/poll.stet proves that, and proofs/voting.stet that a session keeps to these rules.
part of lockstep

// Votes to go on without the members that `stall` names. Peers that are stalled on the same tick
// follow the vote, and the tick then lists those members under `dropped`. The stall is timed
// afresh, and from then on names whoever hasn't answered, so that they can be given up on in turn.
pub fn Session.give_up(edit self, now: Duration) {
  claim never panics
  claim every poll: Poll {
    if poll.is_sound() and (old self).fits(poll, now) { @has_kept_to(poll, none, now) }
  } by {
    voting_keeps_to(old self, self, poll, now)
  }

  if @stall(now) is some(stall) { @vote_to_drop(stall.waiting_for, now) }
}

// Whom this member has voted to drop from the next tick, by `give_up` or by following a peer, in
// ascending order. `stall` no longer names them.
pub fn Session.given_up_on(self) -> List<Member> { @vote }

fn Session.vote_to_drop(edit self, members: [Member], now: Duration) {
  proved require not @has_left()
  claim @has_only_voted(old self)

  vote = @others().filter(member => @vote.has(member) or members.has(member))
  if vote == @vote { return }
  @vote = vote
  @stalled_since = now
}

fn Session.follow_votes(edit self, now: Duration) {
  proved require not @has_left()
  claim @has_only_voted(old self)

  for seat in @voters() {
    status = @peers[seat].status
    if status.next_tick != @roster.next_tick or @vote.has(seat.member) { continue }
    if not status.vote.has(@seat.member) { @vote_to_drop(status.vote, now) }
  }
}

// Whom to drop from the next tick, once that's settled.
fn Session.verdict(self) -> List<Member>? {
  proved require not @has_left()
  claim never panics

  // Unless it's our own vote, there's a voter for a stall to name.
  claim result is not none or any seat in @voters() { not @has_matched_vote(seat) }
  claim if result is some(dropped) {
    dropped == @vote or any seat in @voters() { not @has_matched_vote(seat) }
  }

  claim if result is some(dropped) {
    not dropped.has(@seat.member)
      and are_ascending(dropped)
      and every member in dropped { @roster.has(member) }
  }

  // It's reached in one of the two ways above.
  claim every poll: Poll {
    if poll.is_sound()
        and @is_voting_in(poll)
        and @has_heard_truly(poll)
        and result is some(dropped) {
      poll.allows(@seat, dropped)
    }
  }

  if @vote.is_empty() { return [] }
  voters = @voters()
  for seat in voters {
    status = @peers[seat].status
    if status.next_tick > @roster.next_tick {
      dropped =
        @others().filter(member => status.drops.has(Drop { member, tick: @roster.next_tick }))
      prove every member: Member {
        dropped.has(member)
          == (@roster.has(member)
            and member != @seat.member
            and status.drops.has(Drop { member, tick: @roster.next_tick }))
      }

      prove every poll: Poll {
        if poll.is_sound() and @is_voting_in(poll) and @has_heard_truly(poll) {
          poll.allows(@seat, dropped)
        }
      }

      return dropped
    }
  }

  if voters.all(seat => @has_matched_vote(seat)) { @vote } else { none }
}

fn Session.others(self) -> List<Member> {
  claim are_ascending(result)
  claim every member: Member {
    result.has(member) == (@roster.has(member) and member != @seat.member)
  }

  @members().filter(member => member != @seat.member)
}

// The other members that we haven't given up on.
fn Session.voters(self) -> List<Seat> {
  claim every seat: Seat {
    result.has(seat) == (@roster.seats.has(seat) and seat != @seat and not @vote.has(seat.member))
  }

  claim @has_left() or every seat in result { @peers.has(seat) }

  @seats_without(@vote).filter(seat => seat != @seat)
}

// Votes are passed on as frames are, or a member that we can't hear would seem not to answer.
fn Session.has_matched_vote(self, seat: Seat) -> Bool {
  claim every poll: Poll {
    if result and poll.has(seat) and @is_voting_in(poll) and @has_heard_truly(poll) {
      are_among(@vote, poll.vote_of(seat))
    }
  }

  if @vote.is_empty() { return true }

  // Once it has released the tick, its verdict counts, which may not be its vote.
  if @peers.get(seat) is some(voter) and voter.status.next_tick > @roster.next_tick { return false }
  @peers.any((each, other) => {
    other.parting is none
      and other.status.next_tick == @roster.next_tick
      and other.status.vote == @vote
      and (each == seat or other.status.remarks.has(:backer(seat.member)))
  })
}

// The others that are known to have cast the same vote as ours.
fn Session.backers(self) -> List<Member> {
  claim every poll: Poll {
    if @is_voting_in(poll) and @has_heard_truly(poll) { poll.have_voted(result, @vote) }
  }

  if @vote.is_empty() { return [] }
  @voters().filter(seat => @has_matched_vote(seat)).map(seat => seat.member)
}

// Our verdicts from this tick on. A dropped peer is remembered until everyone has passed its tick.
fn Session.drops_since(self, tick: Size) -> List<Drop> {
  claim @are_drops_since(result, tick)

  @peers.filter_map((seat, other) => {
    parting = try other.parting
    if parting.was_dropped and parting.end >= tick {
      Drop { member: seat.member, tick: parting.end }
    } else {
      none
    }
  })
}
