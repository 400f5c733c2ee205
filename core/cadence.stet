// Measures how unevenly the program's own loop takes its steps.
//
// A game that draws less often than it ticks takes its steps in batches. A freeze or a slow machine
// leaves gaps too, but those are longer, or aren't made up.
import ./period { Lateness, Period, max_silence }

pub type Cadence {
  tick_length: Duration,
  // The most that a step of the last period had to wait for its batch. It's 0 if the loop froze, or
  // didn't keep up with its clock.
  pub readonly batch_wait: Lateness = 0s,
  period: Period? = none,
}

pub fn Cadence.new(tick_length: Duration) -> Cadence { Cadence { tick_length } }

// Call this once in each step of the program's loop, with the pause that's to follow it.
pub fn Cadence.run(edit self, pause: Duration, now: Duration) {
  var period = @period else Period.new(@tick_length, now)

  // A period ends between two batches, when a loop that keeps up is less than a tick behind. So
  // this step only counts in the next.
  if period.is_over(now) {
    has_frozen = @tick_length + period.most_overdue > max_silence(@tick_length)
    has_kept_up = period.time_lost < @tick_length and not has_frozen
    @batch_wait = if has_kept_up { period.most_overdue } else { 0s }
    period = period.next(now)
  }

  period.add_step(pause, now)
  @period = period
}
