// Releasing the next tick, once it's complete.
part of lockstep

// Releases the next tick, or returns none if someone's input for it is missing. Call it once for
// each tick of the program's own clock. After this member's last tick, it always returns none.
pub fn Session.advance(edit self, now: Duration) -> Tick? {
  claim never panics except [tick_after]

  // No tick is skipped or repeated.
  claim if result is some(tick) {
    tick.number == (old self).next_tick() and @next_tick() == tick.number + 1
  } else {
    @roster == old @roster
  }

  claim result == (old self).complete_tick()
  claim if result is some(tick) { @roster == (old self).roster_after(tick) }

  // It makes no request, and changes none. All that it may schedule is a report on our links.
  claim every tick: Int {
    if tick >= @next_tick() {
      is_same_but_for_report(@outbox.stamped(tick), (old @outbox).stamped(tick))
    }
  }

  // What the tick announces takes effect from the next one.
  claim if result is some(tick) {
    @delay() == tick.delay and every member: Member {
      @roster.has(member)
        == (tick.joined.has(member) or ((old @roster).has(member) and tick.keeps(member)))
    }
  }

  // It keeps to the rules of a vote, which is what makes members drop the same ones.
  claim every poll: Poll {
    if poll.is_sound()
        and (old self).fits(poll, now)
        and poll.expects(@seat, old @roster, @roster) {
      @has_kept_to(poll, result, now)
    }
  }

  released = @complete_tick()
  if released is some(tick) {
    @move_past(tick, now)
  } else if not @has_left() {
    @stalled_since = @stalled_since else now
    @backlog.note_own_stall(@outbox.open_tick())
    @follow_votes(now)
  }

  prove every poll: Poll {
    if poll.is_sound()
        and (old self).fits(poll, now)
        and poll.expects(@seat, old @roster, @roster) {
      @has_kept_to(poll, released, now)
    }
  } by {
    if released is some(tick) {
      releasing_keeps_to(old self, self, tick, poll, now)
    } else {
      voting_keeps_to(old self, self, poll, now)
    }
  }

  @forget_what_nobody_needs(now)
  @cadence.run(@pause(now), now)
  @survey_links(now)
  @throttle.run(@outbox.sealed.end(), @congestion(now), now)
  released
}

fn Session.move_past(edit self, tick: Tick, now: Duration) {
  proved require @complete_tick() == tick
  claim @roster.next_tick == old @roster.next_tick + 1
  claim @has_moved_past(old self, tick)

  record_drops(edit @dropped, @roster, tick, now)
  @roster = @roster_after(tick)

  @outbox.seal_before(@roster.next_tick + @roster.delay)
  @stalled_since = none
  @vote.clear()
  @just_joined = tick.joined

  // We meet newcomers even as we leave, since there may be nobody else to tell them of headway.
  meet_new_peers(edit @peers, edit @inbox, @roster, @seat)
  staying: [Seat] = if @roster.seats.has(@seat) { @roster.seats } else { [] }
  part_with_peers(edit @peers, tick, staying, now + @options.linger)
}

fn Session.roster_after(self, tick: Tick) -> Roster {
  proved require @complete_tick() == tick
  claim result.next_tick == @roster.next_tick + 1 and result.delay == tick.delay
  claim @roster.leads_to(result, tick)

  // Its range is the one that the tick's frames ask for.
  claim @turns(@seats_without(tick.dropped)) is some(turns)
    and @roster.grants_range(result.range, turns)

  turns = @turns(@seats_without(tick.dropped)) else panic("a complete tick has all its frames")
  @roster.after(tick, turns)
}

// The next tick, if it's ready to be released.
fn Session.complete_tick(self) -> Tick? {
  claim if result is some(tick) { tick.number == @next_tick() and @roster.are_new(tick.joined) }

  // The tick has our inputs, exactly as they were stamped.
  claim if result is some(tick) {
    any own in tick.members {
      own.member == @seat.member and own.inputs == @own_inputs(tick.number)
    }
  }

  // It has each member's frame, in the members' order, and nothing else.
  claim if result is some(tick) {
    spec kept = @seats_without(tick.dropped)
    tick.members.size == kept.size and every i, seat in kept {
      @frame_of(seat) is some(frame)
        and tick.members[i].member == seat.member
        and tick.members[i].inputs == inputs_among(frame)
    }
  }

  // Its delay, joins and departures are the ones that those frames ask for.
  claim if result is some(tick) {
    @turns(@seats_without(tick.dropped)) is some(turns)
      and @roster.grants_delay(tick, turns)
      and @roster.grants_joins(tick, turns)
      and grants_departures(tick, turns)
  }

  // Whom it drops is a verdict that the vote allows.
  claim if result is some(tick) { @may_drop(tick.dropped) }

  // Unless we've voted to drop someone, it's released just when everyone's frame is here.
  claim if @vote.is_empty() and not @has_left() {
    if result is some(tick) { tick.dropped.is_empty() } else { not @missing().is_empty() }
  }

  if @has_left() { return none }
  dropped = try @verdict()
  seats = @seats_without(dropped)
  turns = try @turns(seats)
  prove any turn in turns { turn.seat == @seat }
  @roster.tick_of(turns, dropped)
}

fn Session.seats_without(self, members: [Member]) -> List<Seat> {
  @roster.seats.filter(seat => not members.has(seat.member))
}

// These seats' frames for the next tick, if they're all here.
fn Session.turns(self, seats: [Seat]) -> List<Turn>? {
  claim (result is none) == seats.any(seat => @frame_of(seat) is none)
  claim if result is some(turns) {
    turns.size == seats.size
      and every i, turn in turns { turn.seat == seats[i] and @frame_of(turn.seat) == turn.frame }
  }

  var turns = List<Turn>()
  for seat in seats { turns.push(Turn { seat, frame: try @frame_of(seat) }) }
  turns
}

fn Session.frame_of(self, seat: Seat) -> [Command]? {
  if seat == @seat {
    @outbox.sealed.get(@roster.next_tick)
  } else {
    @inbox.get(seat, @roster.next_tick)
  }
}
