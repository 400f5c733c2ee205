// Puts one member's frames back together, from commands that may arrive in any order.
import ./log { Command, Frame, Log, Position }

// What's at a position. A frame's end comes just after its last command.
pub type Entry = command(Command) | end

pub type Stream {
  pub readonly whole: Log,
  pub readonly partial: Frame = [],     // The first commands of the frame after those.
  early: Map<Position, Entry> = Map(),  // What has come from beyond a gap.
}

pub fn Stream.new(start: Size) -> Stream { Stream { whole: Log.new(start) } }

// The first position whose entry is still to come.
pub fn Stream.gap(self) -> Position { Position { tick: @whole.end(), index: @partial.size } }

// An entry that's already here is never replaced.
pub fn Stream.put(edit self, at: Position, take entry: Entry) {
  if at == @gap() {
    @fill_gap(entry)
    while @early.swap_remove(@gap()) is some(next) { @fill_gap(next) }
  } else if at > @gap() and not @early.has(at) {
    @early[at] = entry
  }
}

fn Stream.fill_gap(edit self, take entry: Entry) {
  match take entry {
    :command(command) => @partial.push(command)
    :end => @whole.push(replace(edit @partial, []))
  }
}

pub fn Stream.forget_before(edit self, tick: Size) { @whole.forget_before(tick) }
