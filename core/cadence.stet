// Measures how unevenly the program's own loop takes its steps.
//
// A game that draws less often than it ticks takes its steps in batches. A freeze or a slow machine
// leaves gaps too, but those are longer, or aren't made up.
import ./gauge { max_silence, period_ticks }

pub type Wait = Duration where it >= 0s

pub type Cadence {
  tick_length: Duration,
  // The most that a step of the last period had to wait for its batch. It's 0 if the loop froze, or
  // didn't keep up with its clock.
  pub readonly batch_wait: Wait = 0s,
  period: Period? = none,
}

data Period {
  start: Duration,
  next_due: Duration,  // A tick after the latest step, plus any pause.
  most_overdue: Wait = 0s,
  time_lost: Duration = 0s,  // A step that comes early makes up for one that was overdue.
}

pub fn Cadence.new(tick_length: Duration) -> Cadence { Cadence { tick_length } }

// Call this once in each step of the program's loop, with the pause that's to follow it.
pub fn Cadence.run(edit self, pause: Duration, now: Duration) {
  var period = @period else Period { start: now, next_due: now }

  // A period ends between two batches, when a loop that keeps up is less than a tick behind.
  if now - period.start >= @tick_length * period_ticks {
    has_frozen = @tick_length + period.most_overdue > @tick_length * max_silence
    has_kept_up = period.time_lost < @tick_length and not has_frozen
    @batch_wait = if has_kept_up { period.most_overdue } else { 0s }
    period = Period { start: now, next_due: period.next_due }
  }

  overdue = now - period.next_due
  period.most_overdue = max(period.most_overdue, overdue)
  period.time_lost += overdue
  period.next_due = now + @tick_length + pause
  @period = period
}
