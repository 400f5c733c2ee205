// The frames that have arrived from the other members.
import ./log { Command, Frame, Log }
import ./packet { Run }
import ./roster { Seat }
import ./script { Script, is_scripted }

pub type Inbox { logs: Map<Seat, Log> }
  // Frames only come in through `accept`.
  claim every method except [accept] {
    every seat: Seat {
      every tick: Int {
        @get(seat, tick) is none or @get(seat, tick) == (old self).get(seat, tick)
      }
    }
  }

pub spec fn Inbox.follows(self, script: Script) -> Bool {
  every seat: Seat {
    every tick: Int { is_scripted(script, seat, tick, @get(seat, tick)) }
  }
}

// Whether no frame has been lost or replaced.
pub spec fn Inbox.keeps_all_of(self, earlier: Inbox) -> Bool {
  every seat: Seat {
    every tick: Int {
      earlier.get(seat, tick) is none or @get(seat, tick) == earlier.get(seat, tick)
    }
  }
}

pub fn Inbox.new() -> Inbox { Inbox { logs: Map() } }

// Starts to accept a seat's frames, from this tick on.
pub fn Inbox.open(edit self, seat: Seat, start: Size) {
  if not @logs.has(seat) { @logs[seat] = Log.new(start) }
}

pub fn Inbox.close(edit self, seat: Seat) { @logs.swap_remove(seat) }

pub fn Inbox.get(self, seat: Seat, tick: Int) -> [Command]? { (try @logs.get(seat)).get(tick) }

pub fn Inbox.frames_from(self, seat: Seat, tick: Int) -> [Frame] {
  if @logs.get(seat) is some(held) { held.frames_from(tick) } else { [] }
}

// The first tick for which a seat's frame is still to come.
pub fn Inbox.end(self, seat: Seat) -> Int {
  require @logs.has(seat)

  @logs[seat].end()
}

// The first tick for which this run differs from a frame that's already here.
pub fn Inbox.contradiction(self, run: Run) -> Int? {
  for i, frame in run.frames {
    if @get(run.seat, run.start + i) is some(held) and held != frame { return run.start + i }
  }

  none
}

// Stores the frames that follow on from those already here, up to the tick `horizon`. The rest
// aren't confirmed, so they'll be sent again.
pub fn Inbox.accept(edit self, run: Run, horizon: Int) {
  claim @keeps_all_of(old self)
  claim every script: Script {
    if (old self).follows(script) and run.follows(script) { @follows(script) }
  }

  edit held = @logs.get(run.seat) else return
  if held.end() < run.start { return }
  end = min(run.start + run.frames.size, horizon)
  if held.end() < end {
    held.extend(run.frames[held.end() - run.start..end - run.start])
  }
}

pub fn Inbox.forget_before(edit self, tick: Size) {
  for _, edit held in @logs { held.forget_before(tick) }
}
