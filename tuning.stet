// Letting a match choose its own delay.
part of lockstep

// The least was above the most.
pub data EmptyRange {}

EmptyRange is Shown {
  fn text(self) -> Text { "the least delay is above the most" }
}

// Asks for an automatic delay, and returns the tick after which it applies to everyone. That tick
// moves the delay into the range. It lasts until another range or a fixed delay applies.
pub fn Session.set_delay_range(edit self, least: Delay, most: Delay) -> Int
    fails EmptyRange | AlreadyLeaving {
  claim fails == (least > most or old @is_leaving)
  claim if succeeds {
    @has_added(old self, :set_range(DelayRange { least, most }), result)
  } else {
    identical(self, old self)
  }

  if least > most { fail EmptyRange {} }
  @schedule(:set_range(DelayRange { least, most }))
}

// The range that's in force for the next tick, or none if the delay is fixed.
pub fn Session.delay_range(self) -> DelayRange? {
  claim if result is some(range) { range.least <= @delay() <= range.most }

  @roster.range
}
