// Decides when to repeat inputs less often, so that an uplink's queue can drain.
//
// An input is normally repeated in every step until it's confirmed. If that fills a queue, round
// trips get longer, so there's more to repeat, and the queue would stay full for good. So a member
// *eases off* if it has a backlog from a stall while a round trip is longer than it has been. It
// then sends each new frame a few times, and everything else once in a round trip.
//
// A link may just have got slower, and then easing off only makes loss cost more. The two can't be
// told apart without trying, so it's tried less and less often while it doesn't help.

// In how many steps a new frame is sent, as we ease off.
const copies = 4

// This much of a round trip may be the time that packets wait for a step at each end.
const margin_ticks = 2

const easing_round_trips = 4

// How long the first rest is, after easing off in vain.
const resting_round_trips = 8

// What a member sees of all its links. They share its uplink, and a peer that's crowded out of that
// can't tell us so.
pub data Congestion {
  round_trip: Duration = 0s,  // The longest.
  queue: Duration = 0s,       // The most by which one is longer than it has been.
  has_backlog: Bool = false,
}

pub type Throttle {
  tick_length: Duration,
  sealed_ends: List<Size> = [],  // The first tick that wasn't sealed, after each recent step.
  easing: Easing? = none,
  rest: Rest? = none,
}

data Easing {
  since: Duration,
  until: Duration,
  repeated_at: Duration,
  is_repeating: Bool = false,  // Whether everything is sent in this step.
}

// Easing off didn't clear a queue of this length. Only time with a backlog counts toward a rest.
data Rest { queue: Duration, length: Duration, elapsed: Duration = 0s }

pub fn Throttle.new(tick_length: Duration) -> Throttle { Throttle { tick_length } }

// Call this once in each step of the program's loop.
pub fn Throttle.run(edit self, sealed_end: Size, congestion: Congestion, now: Duration) {
  @sealed_ends.push(sealed_end)
  if @sealed_ends.size > copies + 1 { _ = @sealed_ends.remove(0) }

  margin = @tick_length * margin_ticks
  is_queuing = congestion.queue > margin
  if not is_queuing or (@rest is some(rest) and congestion.queue > rest.queue + margin) {
    @rest = none
  }

  // A backlog would soon fill the queue again, so both have to be gone.
  if not is_queuing and not congestion.has_backlog {
    @easing = none
  } else if @easing is some(easing) {
    @keep_easing(easing, congestion, now)
  } else if is_queuing and congestion.has_backlog {
    if edit @rest is some(rest) and rest.elapsed < rest.length {
      rest.elapsed += @tick_length
    } else {
      @easing = Easing { since: now, until: now, repeated_at: now }
    }
  }
}

fn Throttle.keep_easing(edit self, take easing: Easing, congestion: Congestion, now: Duration) {
  easing.until = max(easing.until, easing.since + congestion.round_trip * easing_round_trips)
  if now >= easing.until {
    length = max(congestion.round_trip * resting_round_trips, (@rest?.length else 0s) * 2)
    @rest = Rest { queue: congestion.queue, length }
    @easing = none
    return
  }

  easing.is_repeating = now - easing.repeated_at >= congestion.round_trip
  if easing.is_repeating { easing.repeated_at = now }
  @easing = easing
}

// Whether this step sends all that a peer lacks. Otherwise it sends just our own new frames.
pub fn Throttle.sends_everything(self) -> Bool { @easing?.is_repeating else true }

// The first tick whose frame has yet to be sent in `copies` steps. Before any step, none has been.
pub fn Throttle.first_new_tick(self) -> Size { @sealed_ends.first() else 0 }
