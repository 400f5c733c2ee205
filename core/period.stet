// Cuts the program's time into periods, and times the steps of its loop in each.

const period_ticks = 24

const max_silence_ticks = 8

// A link or a loop that's silent for longer than this has an outage, and isn't just uneven.
pub fn max_silence(tick_length: Duration) -> Duration { tick_length * max_silence_ticks }

pub type Lateness = Duration where it >= 0s

pub type Period {
  tick_length: Duration,
  start: Duration,
  next_due: Duration,  // A tick after the latest step, plus any pause.
  pub readonly most_overdue: Lateness = 0s,
  pub readonly time_lost: Duration = 0s,  // A step that comes early makes up for an overdue one.
}

// Its first step is due at once.
pub fn Period.new(tick_length: Duration, now: Duration) -> Period {
  Period { tick_length, start: now, next_due: now }
}

pub fn Period.is_over(self, now: Duration) -> Bool { now - @start >= @tick_length * period_ticks }

// The period that starts now, when this one is over.
pub fn Period.next(self, now: Duration) -> Period {
  Period { tick_length: @tick_length, start: now, next_due: @next_due }
}

// How late a step would be if it came now. It's negative for one that's early.
pub fn Period.overdue(self, now: Duration) -> Duration { now - @next_due }

// Counts a step, after which the loop means to pause for this long.
pub fn Period.add_step(edit self, pause: Duration, now: Duration) {
  overdue = @overdue(now)
  @most_overdue = max(@most_overdue, overdue)
  @time_lost += overdue
  @next_due = now + @tick_length + pause
}
