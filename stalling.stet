// Who is holding up the next tick, and for how long.
part of lockstep

// The next tick is overdue.
pub data Stall {
  waiting_for: List<Member>,  // Never empty, and in ascending order.
  // It starts again while any member is catching up, or is getting a tick's inputs in parts.
  duration: Duration,
}

// Names whoever is holding up the tick that `advance` couldn't release.
pub fn Session.stall(self, now: Duration) -> Stall? {
  claim never panics

  // Before a vote, it names exactly those whose frames are missing, and never this member.
  claim if @vote.is_empty() and result is some(stall) {
    every member: Member {
      stall.waiting_for.has(member) == any seat in @roster.seats {
        seat.member == member and seat != @seat and @frame_of(seat) is none
      }
    }
  }

  // With or without a vote, an overdue tick is reported, and there's someone to give up on.
  claim (result is not none) == (@stalled_since is not none and @complete_tick() is none)
  claim if result is some(stall) { not stall.waiting_for.is_empty() }

  since = try @stalled_since
  if @complete_tick() is not none { return none }
  late = @voters().filter(seat => @frame_of(seat) is none or not @has_matched_vote(seat))
  prove if @vote.is_empty() {
    every seat: Seat {
      late.has(seat) == (@roster.seats.has(seat) and seat != @seat and @frame_of(seat) is none)
    }
  }

  Stall { waiting_for: late.map(seat => seat.member), duration: now - since }
}

// Programs give up by a stall's duration, so it leaves out a wait that's getting somewhere. We
// can't always see that ourselves: we may have no link to the member that's behind, and a newcomer
// hears nothing from those that have yet to reach its join. So members pass on the highest count
// they know, and one that's waiting adds to it when a packet shows it headway.
fn Session.note_headway(edit self, reported: Size, has_seen_it: Bool, now: Duration) {
  var count = max(@headway, reported)
  if has_seen_it and (@stalled_since is not none or @has_left()) {
    // Only a peer that lies can have brought the count to its limit.
    count = Size.of(count + 1) else count
  }

  if count == @headway { return }
  @headway = count
  if @stalled_since is not none { @stalled_since = now }
}

// The seats whose frames for the next tick aren't here.
fn Session.missing(self) -> List<Seat> { @roster.seats.filter(seat => @frame_of(seat) is none) }
