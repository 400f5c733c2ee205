// Measures how long a delay each of one member's links needs.
//
// Time is cut into periods. Each gives an estimate for a link: half its round trip, plus the most
// that jitter, loss and our own batches of steps held up a frame on the way here. The peer
// covers the other direction.
import ./log { Report }
import ./packet { Status }
import ./period { Period, max_silence }
import ./roster { Seat }

// How many periods are remembered.
const periods_kept = 6

// How many of them have to need a longer delay. Fewer would be a hiccup, which is over by the time
// that a new delay applies.
const quorum = 3

pub type Gauge {
  tick_length: Duration,
  links: Map<Seat, Link> = Map(),
  // It isn't the Cadence's, since it starts with the range, and treats a pause as time away.
  period: Period,
  last_run: Duration,
} where tick_length > 0s

type Link {
  heard_at: Duration,
  newest: Status,
  transits: Transits? = none,  // In this period.
  // When the oldest frame that has come since our last step was sent, by the peer's clock.
  oldest_unused: Duration? = none,
  // Packets that come after an outage may have waited for it to end. So may the very first.
  had_outage: Bool = true,
  estimates: List<Duration> = [],  // From the last few periods.
  need: Duration? = none,
}

// Both include the offset between the clocks.
data Transits { fastest_packet: Duration, slowest_frame: Duration }

pub fn Gauge.new(tick_length: Duration, now: Duration) -> Gauge {
  require tick_length > 0s

  var period = Period.new(tick_length, now)
  period.add_step(0s, now)
  Gauge { tick_length, period, last_run: now }
}

pub fn Gauge.hear(edit self, from: Seat, status: Status, now: Duration) {
  edit link = @links.get_or_insert_by(from, () => Link { heard_at: now, newest: status })

  // The packet may have been waiting since our last step, which matters if they come in batches.
  outage = max_silence(@tick_length)
  if @last_run - link.heard_at >= outage or now - @last_run > outage { link.had_outage = true }
  link.hear(status, @tick_length, now)
}

fn Link.hear(edit self, status: Status, tick_length: Duration, now: Duration) {
  @heard_at = now

  // A packet that was overtaken holds nobody up.
  if (status.sent_at, status.next_tick) <= (@newest.sent_at, @newest.next_tick) { return }

  // This one also brings the frames of any that are missing. Those are counted by ticks as well as
  // by time, since a peer that's slow or frozen sends fewer packets without losing any.
  gap = min(tick_length * (status.next_tick - @newest.next_tick), status.sent_at - @newest.sent_at)
  transit = now - status.sent_at
  oldest_frame = transit + max(gap - tick_length, 0s)
  @transits = Transits {
    fastest_packet: min(transit, @transits?.fastest_packet else transit),
    slowest_frame: max(oldest_frame, @transits?.slowest_frame else oldest_frame),
  }

  @oldest_unused = @oldest_unused else (now - oldest_frame)
  @newest = status
}

// A packet that's taken in between steps is of no use until the next. Every need allows for
// a tick of that wait.
fn Link.use_frames(edit self, tick_length: Duration, now: Duration) {
  if @oldest_unused.take() is some(sent_at) and edit @transits is some(transits) {
    transits.slowest_frame = max(transits.slowest_frame, now - tick_length - sent_at)
  }
}

fn Link.is_silent(self, tick_length: Duration, now: Duration) -> Bool {
  now - @heard_at > max_silence(tick_length)
}

// Call this once in each step of the program's loop, with the current members and its Cadence's
// `batch_wait`.
pub fn Gauge.run(edit self, seats: [Seat], batch_wait: Duration, now: Duration) {
  for _, edit link in @links { link.use_frames(@tick_length, now) }
  if @period.is_over(now) {
    // This step counts in both periods, since the packets that waited for it may have been taken in
    // already, or may have yet to be.
    time_away = max(@period.most_overdue, @period.overdue(now))
    @links.retain((seat, _) => seats.has(seat))
    for _, edit link in @links { link.end_period(time_away, batch_wait, @tick_length) }
    @period = @period.next(now)
  }

  // Packets wait for us in a pause too, so none is allowed for.
  @period.add_step(0s, now)
  @last_run = now
}

fn Link.end_period(edit self, time_away: Duration, batch_wait: Duration, tick_length: Duration) {
  if not @had_outage and @transits is some(transits) and @newest.transit is some(back) {
    half_round_trip = (transits.fastest_packet + back) / 2
    jitter = transits.slowest_frame - transits.fastest_packet

    // Time that a packet spent waiting for us isn't the link's, unless we're always away for that
    // long. Then it counts even if the peer's batches happen to be in time with ours, and hide it.
    unusual_wait = max(time_away - batch_wait, 0s)
    estimate = half_round_trip + max(jitter, batch_wait) - unusual_wait
    @add_estimate(max(estimate, 0s), tick_length)
  }

  @transits = none
  @had_outage = false
}

fn Link.add_estimate(edit self, estimate: Duration, tick_length: Duration) {
  @estimates.push(estimate)
  if @estimates.size > periods_kept { _ = @estimates.remove(0) }
  if @estimates.size < quorum { return }

  sorted = @estimates.sorted()
  agreed = sorted[sorted.size - quorum]
  highest = sorted[sorted.size - 1]

  // It only falls once no period needs as much, and the more they differ the more it takes. So it
  // doesn't go up and down on a link that's always uneven.
  ceiling = highest + min(highest - sorted[0], tick_length)
  @need = max(agreed, min(@need else agreed, ceiling))
}

// What the slowest of our links to these seats needs. They're in ascending order, so a tie goes to
// the lowest. One that's silent is left out, since no delay would help it.
pub fn Gauge.report(self, own: Seat, seats: [Seat], now: Duration) -> Report {
  var report = Report { ticks: 0, peer: own.member, is_complete: true }
  for seat in seats {
    if seat == own { continue }
    if @ticks_needed(seat, now) is some(ticks) {
      if ticks > report.ticks { report = Report { ..report, ticks, peer: seat.member } }
    } else {
      report.is_complete = false
    }
  }

  report
}

fn Gauge.ticks_needed(self, seat: Seat, now: Duration) -> Int? {
  link = try @links.get(seat)
  if link.is_silent(@tick_length, now) { return none }

  // The extra tick is because members' ticks don't start at the same moment.
  (try link.need).micros().ceil_div(@tick_length.micros()) + 1
}
