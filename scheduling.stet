// Stamping local inputs and requests for a later tick, and taking inputs back.
part of lockstep

// The local inputs that are stamped for a tick.
pub spec fn Session.own_inputs(self, tick: Int) -> [List<u8>] {
  inputs_among(@outbox.stamped(tick))
}

// Whether this command has been added to the end of one tick's, and nothing else to any tick's.
internal spec fn Session.has_added(self, earlier: Session, command: Command, tick: Int) -> Bool {
  tick >= @next_tick() + @delay()
    and @outbox.stamped(tick) == earlier.outbox.stamped(tick) + [command]
    and every other: Int {
      other == tick or @outbox.stamped(other) == earlier.outbox.stamped(other)
    }
}

// Schedules a local input, and returns the tick that it will come out on. That's `delay` ticks
// after the next one, or later if the delay has just been lowered, or if that tick's inputs already
// fill 16 packets.
pub fn Session.add_input(edit self, input: [u8]) -> Int fails AlreadyLeaving {
  claim fails == old @is_leaving
  claim if fails { identical(self, old self) }
  claim if succeeds {
    result >= @next_tick() + @delay()
      and @own_inputs(result) == (old self).own_inputs(result) + [input]
      and every tick: Int {
        tick == result or @own_inputs(tick) == (old self).own_inputs(tick)
      }
  }

  claim if succeeds { @has_added(old self, :input(copy input), result) }

  // It doesn't overtake an earlier input.
  claim if succeeds {
    every tick: Int {
      if tick > result { @own_inputs(tick).is_empty() }
    }
  }

  @schedule(:input(copy input))
}

// An input that will never come out, and the tick that it was for.
pub data TakenInput { bytes: List<u8>, tick: Int }

// Takes back the latest local input. It returns none if there's none, or if its tick is sealed, so
// that it may have been sent. Releasing a tick seals those up to `delay` after it, and a full tick
// is sealed early. Short of that, an input that's given in a stall can be taken back until it ends.
pub fn Session.take_back_input(edit self) -> TakenInput? fails AlreadyLeaving {
  claim never panics
  claim fails == old @is_leaving
  claim if fails or result is none { identical(self, old self) }

  // It's the latest input, and is no longer among those that will come out.
  claim if succeeds and result is some(taken) {
    (old self).own_inputs(taken.tick) == @own_inputs(taken.tick) + [taken.bytes]
      and every tick: Int {
        if tick > taken.tick { (old self).own_inputs(tick).is_empty() }
      }
  }

  // Every other input and every request stays on its tick, in order.
  claim if succeeds and result is some(taken) {
    lacks_last_input(@outbox.stamped(taken.tick), (old @outbox).stamped(taken.tick), taken.bytes)
      and every tick: Int {
        tick == taken.tick or @outbox.stamped(tick) == (old @outbox).stamped(tick)
      }
  }

  // No peer can have had that input, and it only returns none if they could have had them all.
  claim if succeeds {
    if result is some(taken) {
      taken.tick >= (old @outbox).sealed.end()
    } else {
      every tick: Int { tick < @outbox.sealed.end() or @own_inputs(tick).is_empty() }
    }
  }

  if @is_leaving { fail AlreadyLeaving {} }
  input = try @outbox.take_back_input(@options.packet_size)
  TakenInput { bytes: input, tick: @outbox.open_tick() }
}

fn Session.schedule(edit self, take command: Command) -> Int fails AlreadyLeaving {
  claim never panics except [tick_after]

  if @is_leaving { fail AlreadyLeaving {} }
  @outbox.add(command, @options.packet_size)
}
