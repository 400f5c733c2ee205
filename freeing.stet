// Freeing what everyone has released.
//
// A peer's own packets say how far it has got. If those don't reach us, we ask the other peers,
// who may have had to ask theirs.
part of lockstep

// How many members we ask about at a time, so that headers stay small in a large match.
const max_questions = 4

// A peer's frames run a delay ahead of the status that comes with them. So if we've got further
// than that, they're reaching us through others, and on good links there's nothing to ask.
fn Session.questions(self, now: Duration) -> List<Remark> {
  claim every remark in result { remark is :how_far(_) }

  overdue = @roster.next_tick - @roster.delay
  var unheard = @peers.filter_map((seat, other) => {
    if other.needs_us(now) and other.first_needed() < overdue {
      (other.first_needed(), seat)
    } else {
      none
    }
  })

  // Everyone breaks ties alike, so the peers that we ask are asking about the same members.
  unheard.sort_by(((tick, seat)) => (tick, seat.member))
  unheard.first_items(max_questions).map(((_, seat)) => Remark.how_far(seat))
}

fn Session.answers_for(self, asker: Peer) -> List<Remark> {
  claim every remark in result {
    remark is :released(seat, end) and @peers.get(seat)?.released == end
  }

  asker.status.remarks.filter_map(remark => {
    if remark is :how_far(seat) {
      Remark.released(seat, (try @peers.get(seat)).released)
    } else {
      none
    }
  })
}

fn hear_answers(edit peers: Map<Seat, Peer>, remarks: [Remark]) {
  claim have_only_got_further(old peers, peers)
  claim every poll: Poll {
    if know_truly(old peers, poll) and every remark in remarks {
      if remark is :released(seat, end) { poll.shows_release(seat, end) }
    } {
      know_truly(peers, poll)
    }
  }

  for remark in remarks {
    if remark is :released(seat, tick) and edit peers.get(seat) is some(other) {
      other.hear_of(tick)
    }
  }
}

// Frames are kept until everyone has released them, since a peer may need us to pass one on.
fn Session.forget_what_nobody_needs(edit self, now: Duration) {
  claim identical(@roster, old @roster) and @vote == old @vote and @seat == old @seat
  claim every poll: Poll {
    if (old self).fits(poll, now) { @fits(poll, now) }
  } by {
    forgetting_fits(old self, self, poll, now)
  }

  // Nothing of a tick is freed while a peer that we send to has really yet to release it.
  claim every poll: Poll {
    if (old self).fits(poll, now) and (old self).is_awaited_in(poll, now) {
      @still_holds(old self, poll.tick())
    }
  }

  var oldest = @roster.next_tick
  for _, other in @peers {
    invariant every seat, each in @peers {
      _rest.has(seat) or not each.needs_us(now) or oldest <= each.first_needed()
    }

    if other.needs_us(now) { oldest = min(oldest, other.first_needed()) }
  }

  @outbox.forget_before(oldest)
  @inbox.forget_before(oldest)
  gone = @peers.filter_map((seat, other) => if other.is_history(oldest, now) { seat } else { none })
  prove every seat in gone {
    @peers.get(seat) is some(other) and is_unneeded(@peers, other, now)
  }

  for seat in gone {
    invariant has_forgotten_safely(old @peers, @peers, now)

    @peers.swap_remove(seat)
    @inbox.close(seat)
  }
}
