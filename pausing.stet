// Slowing down a member that runs ahead.
part of lockstep

// How long to put off the next `advance`, so that the slowest peer catches up. Ask just after an
// `advance`. A member that's up to one tick ahead isn't asked to pause. A long lead is used up a
// round trip at a time.
pub fn Session.pause(self, now: Duration) -> Duration {
  claim never panics

  // A member that isn't ahead of any peer's last report never pauses.
  claim result >= 0s
  claim if every _, other in @peers { other.status.next_tick >= @next_tick() } { result == 0s }

  // Nor is it silent for long enough to be given up on.
  claim result <= @tick_length or any _, other in @peers {
    other.round_trip() is some(round_trip) and result <= round_trip
  }

  standings = @standings(now)

  // Where a link is slower one way, each of a ring of members can seem to lead the next, which no
  // pause can cure. So a lead only counts as far as it's more than we trail someone else by.
  // Steps that come in batches blur it too.
  tolerance = @tick_length + lag(standings) + @cadence.batch_wait
  var longest = 0s
  for each in standings {
    // A program may send nothing in a pause, and the peer may be behind for lack of our frames.
    longest = max(longest, min(each.least_lead - tolerance, max(each.round_trip, @tick_length)))
  }

  min(longest, @longest_harmless_pause(standings) else longest)
}

// How far we seem to be ahead of a peer.
data Standing {
  round_trip: Duration,
  // This supposes that it has kept going however long it's silent, so that every pause ends.
  least_lead: Duration,
  // This supposes so only for as long as a pause or a few lost packets explain. Otherwise a peer
  // that we've lost touch with would seem to get ever further ahead.
  likely_lead: Duration,
}

// If the link is slower one way, this and the lead are both wrong, but by the same amount. So their
// sum and their difference are right.
fn Standing.latency(self) -> Duration { @round_trip / 2 }

// There's one for each other member whose round trip is known.
fn Session.standings(self, now: Duration) -> List<Standing> {
  @peers.filter_map((_, other) => {
    if other.parting is not none { return none }
    round_trip = try other.round_trip()
    running_until = min(now, other.last_heard() + 4 * max(round_trip, @tick_length))
    Standing {
      round_trip,
      least_lead: try other.lead(@roster.next_tick, @tick_length, now),
      likely_lead: try other.lead(@roster.next_tick, @tick_length, running_until),
    }
  })
}

// How far we are behind the peer that's furthest ahead.
fn lag(standings: [Standing]) -> Duration {
  claim result >= 0s

  var most = 0s
  for each in standings { most = max(most, -each.likely_lead) }
  most
}

// A pause makes our frames later for everyone. If that made a peer that's ahead of us stall, the
// rest would pause for it in turn, and so on for good. So we don't leave such a peer closer to a
// stall than we are ourselves. It's none if no peer is ahead.
fn Session.longest_harmless_pause(self, standings: [Standing]) -> Duration? {
  // These are how much of the delay a frame has used up when it arrives.
  tightest = try standings.max_by(each => each.latency() + each.likely_lead)
  incoming = tightest.latency() + tightest.likely_lead
  outgoing = standings.filter_map(each => {
    // A batch of steps both blurs our lead and holds up our frames.
    lead = each.likely_lead - 2 * @cadence.batch_wait
    if lead < 0s { each.latency() - lead } else { none }
  })

  max(incoming - (try outgoing.max()), 0s)
}

// An estimate to choose a delay by. It's none until packets have gone both ways.
pub fn Session.round_trip(self, member: Member) -> Duration? {
  claim never panics

  (try @peers.get(try @roster.seat_of(member))).round_trip()
}
