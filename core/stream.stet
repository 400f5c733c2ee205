// Puts one member's frames back together, from commands that may arrive in any order.
import ./log { Entry, Frame, Log, Position }
import ./roster { Seat }
import ./script { Script, are_scripted, has_entry }

pub type Stream {
  pub readonly whole: Log,
  pub readonly partial: Frame = [],     // The first commands of the frame after those.
  early: Map<Position, Entry> = Map(),  // What has come from beyond a gap.
}

pub spec fn Stream.follows(self, script: Script, seat: Seat) -> Bool {
  are_scripted(script, seat, @whole.start, @whole.frames)
    and (every i, command in @partial {
      has_entry(script, seat, @whole.start + @whole.frames.size, i, :command(command))
    })
    and every at, entry in @early { has_entry(script, seat, at.tick, at.index, entry) }
}

pub fn Stream.new(start: Size) -> Stream { Stream { whole: Log.new(start) } }

// The first position whose entry is still to come.
pub fn Stream.gap(self) -> Position { Position { tick: @whole.end(), index: @partial.size } }

// An entry that's already here is never replaced.
pub fn Stream.put(edit self, at: Position, take entry: Entry) {
  claim @whole.start == old @whole.start and every tick: Int {
    (old @whole).get(tick) is none or @whole.get(tick) == (old @whole).get(tick)
  }

  claim every script: Script {
    every seat: Seat {
      if (old self).follows(script, seat)
          and has_entry(script, seat, at.tick, at.index, old entry) {
        @follows(script, seat)
      }
    }
  }

  if at == @gap() {
    @fill_gap(entry)
    while @early.swap_remove(@gap()) is some(next) { @fill_gap(next) }
  } else if at > @gap() and not @early.has(at) {
    @early[at] = entry
  }
}

fn Stream.fill_gap(edit self, take entry: Entry) {
  match take entry {
    :command(command) => @partial.push(command)
    :end => @whole.push(replace(edit @partial, []))
  }
}

pub fn Stream.forget_before(edit self, tick: Size) { @whole.forget_before(tick) }
