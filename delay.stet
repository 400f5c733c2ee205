// Asking for a fixed delay, or for a range within which the match chooses its own.
//
// Under a range, each member measures its own links, and puts a report in its frames whenever the
// slowest changes. No change of delay is ever sent. Everyone works it out from the reports in the
// released ticks, so all agree, and a report that arrives after a fixed delay has nothing to act
// on.
part of lockstep

data Survey { gauge: Gauge, reported: Report }

// The least was above the most.
pub data EmptyRange {}

EmptyRange is Shown {
  fn text(self) -> Text { "the least delay is above the most" }
}

// Asks for a fixed delay, and returns the tick after which it applies to everyone. That ends any
// range. If several members ask on one tick, the longest delay wins.
pub fn Session.set_delay(edit self, delay: Delay) -> Int fails AlreadyLeaving {
  claim fails == old @is_leaving
  claim if succeeds {
    @has_added(old self, :set_delay(delay), result)
  } else {
    identical(self, old self)
  }

  @schedule(:set_delay(delay))
}

// Asks for an automatic delay, and returns the tick after which it applies to everyone. That tick
// moves the delay into the range. It lasts until another range or a fixed delay applies.
pub fn Session.set_delay_range(edit self, least: Delay, most: Delay) -> Int
    fails EmptyRange | AlreadyLeaving {
  claim fails == (least > most or old @is_leaving)
  claim if succeeds {
    @has_added(old self, :set_range(DelayRange { least, most }), result)
  } else {
    identical(self, old self)
  }

  if least > most { fail EmptyRange {} }
  @schedule(:set_range(DelayRange { least, most }))
}

// The range that's in force for the next tick, or none if the delay is fixed.
pub fn Session.delay_range(self) -> DelayRange? {
  claim if result is some(range) { range.least <= @delay() <= range.most }

  @roster.range
}

// An estimate of the delay that the links need, whatever the range allows, and the two members of
// the slowest link. It's none without a range, a peer or a measurement.
pub fn Session.delay_need(self) -> DelayNeed? {
  claim never panics
  claim if @delay_range() is none { result is none }

  if @roster.range is none or @has_left() { return none }

  // If all the reports named a member that has just gone, there's only our own to go by.
  @roster.tuner.slowest_link() else need_of(@seat.member, (try @survey).reported)
}

fn Session.survey_links(edit self, now: Duration) {
  if @roster.range is none or @has_left() {
    @survey = none
    return
  }

  edit survey = @survey else {
    // The others needn't be told that we know nothing yet.
    blank = Report { ticks: 0, peer: @seat.member, is_complete: false }
    @survey = Survey { gauge: Gauge.new(@tick_length, now), reported: blank }
    return
  }

  survey.gauge.run(@roster.seats, @cadence.batch_wait, now)
  report = survey.gauge.report(@seat, @roster.seats, now)
  if report != survey.reported {
    survey.reported = report
    @outbox.add_report(report)
  }
}
