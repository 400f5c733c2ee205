// The frames that have arrived from the other members.
import ./log { Command, Frame, Position }
import ./packet { Run }
import ./roster { Seat }
import ./script { Script }
import ./stream { Stream }

pub type Inbox { streams: Map<Seat, Stream> }
  // Frames only come in through `accept`.
  claim every method except [accept] {
    every seat: Seat {
      every tick: Int {
        @get(seat, tick) is none or @get(seat, tick) == (old self).get(seat, tick)
      }
    }
  }

pub spec fn Inbox.follows(self, script: Script) -> Bool {
  every seat, held in @streams { held.follows(script, seat) }
}

// Whether no frame has been lost or replaced.
pub spec fn Inbox.keeps_all_of(self, earlier: Inbox) -> Bool {
  every seat: Seat {
    every tick: Int {
      earlier.get(seat, tick) is none or @get(seat, tick) == earlier.get(seat, tick)
    }
  }
}

pub spec fn Inbox.has(self, seat: Seat) -> Bool { @streams.has(seat) }

pub fn Inbox.new() -> Inbox { Inbox { streams: Map() } }

// Starts to accept a seat's frames, from this tick on.
pub fn Inbox.open(edit self, seat: Seat, start: Size) { @streams[seat] = Stream.new(start) }

pub fn Inbox.close(edit self, seat: Seat) { @streams.swap_remove(seat) }

pub fn Inbox.get(self, seat: Seat, tick: Int) -> [Command]? {
  (try @streams.get(seat)).whole.get(tick)
}

pub fn Inbox.frames_from(self, seat: Seat, tick: Int) -> [Frame] {
  if @streams.get(seat) is some(held) { held.whole.frames_from(tick) } else { [] }
}

// The first tick for which a seat's frame is still to come.
pub fn Inbox.end(self, seat: Seat) -> Size {
  require @streams.has(seat)

  @streams[seat].whole.end()
}

// How far we've got with a seat's frames, if that's partway through one.
pub fn Inbox.partway(self, seat: Seat) -> Position? {
  gap = (try @streams.get(seat)).gap()
  if gap.index > 0 { gap } else { none }
}

// How many commands are here of a seat's frame, if it isn't whole yet.
pub fn Inbox.partial_size(self, seat: Seat, tick: Int) -> Int {
  if @partway(seat) is some(at) and at.tick == tick { at.index } else { 0 }
}

// The first tick for which this run differs from what we've confirmed.
pub fn Inbox.contradiction(self, run: Run) -> Int? {
  held = try @streams.get(run.seat)
  for i, commands in run.frames {
    tick = run.start + i
    from = run.skipped_in(i)
    to = from + commands.size
    if held.whole.get(tick) is some(frame) {
      if to > frame.size or frame[from..to] != commands { return tick }
      if run.finishes(i) and to < frame.size { return tick }
    } else if tick == held.whole.end() and from < held.partial.size {
      shared = held.partial[from..].first_items(commands.size)
      if shared != commands[..shared.size] { return tick }
      if run.finishes(i) and to <= held.partial.size { return tick }
    }
  }

  none
}

// Stores what's new in this run, up to the tick `horizon`. The rest isn't confirmed, so it'll be
// sent again.
pub fn Inbox.accept(edit self, run: Run, horizon: Int) {
  claim @keeps_all_of(old self)
  claim every seat: Seat { @has(seat) == (old self).has(seat) }
  claim every script: Script {
    if (old self).follows(script) and run.follows(script) { @follows(script) }
  }

  edit held = @streams.get(run.seat) else return
  for i, commands in run.frames {
    tick = run.start + i
    if not (held.whole.end() <= tick < horizon) { continue }
    from = run.skipped_in(i)
    for j, command in commands {
      held.put(Position { tick, index: from + j }, :command(command))
    }

    if run.finishes(i) {
      held.put(Position { tick, index: from + commands.size }, :end)
    }
  }
}

pub fn Inbox.forget_before(edit self, tick: Size) {
  claim every seat: Seat {
    every later: Int {
      later < tick or @get(seat, later) == (old self).get(seat, later)
    }
  }

  for _, edit held in @streams { held.forget_before(tick) }
}
