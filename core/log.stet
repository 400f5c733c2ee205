// What one member has scheduled, tick by tick.
import bytes { Bytes }

// A number that the program chooses for a participant.
pub type Member = Int

// How many ticks ahead an input is stamped. The limit bounds how much a peer can make us hold.
pub type Delay = Int where 1 <= it <= max_delay
pub const max_delay = 255

// The limits of an automatic delay.
pub data DelayRange { least: Delay, most: Delay } where least <= most

// Its fields' names would make an idle match's packet a tenth larger.
pub DelayRange is StandIn {
  fn stand_in(self) -> (Delay, Delay) { (@least, @most) }

  fn from_stand_in(take ends: (Delay, Delay)) -> DelayRange? {
    if ends.0 <= ends.1 { DelayRange { least: ends.0, most: ends.1 } } else { none }
  }
}

pub fn DelayRange.nearest(self, ticks: Int) -> Delay { ticks.clamp(@least, @most) }

// What one member has measured of its links.
pub data Report {
  ticks: Int,         // The delay that the slowest needs.
  peer: Member,       // Who is at its other end. With no link to go by, it's the member itself.
  is_complete: Bool,  // Whether every link is working, and has been measured.
}

// This leaves out its fields' names too.
pub Report is StandIn {
  fn stand_in(self) -> (Int, Member, Bool) { (@ticks, @peer, @is_complete) }

  fn from_stand_in(take parts: (Int, Member, Bool)) -> Report? {
    Report { ticks: parts.0, peer: parts.1, is_complete: parts.2 }
  }
}

// Ticks are only ever counted one at a time, so no real session runs out of numbers.
pub fn tick_after(tick: Size) -> Size { Size.of(tick + 1) else panic("tick numbers have run out") }

// Changes to the session are scheduled just as the program's own inputs are.
pub type Command =
  | input(List<u8>)
  | set_delay(Delay)
  | set_range(DelayRange)
  | invite(Member)
  | leave
  | report(Report)  // The session adds these itself, while a range is in force.

pub Command is Bytes

// All that one member scheduled for one tick. It's often empty.
pub type Frame = List<Command>

// A place in one member's frames, after the first `index` commands of a tick.
pub data Position is Ordered { tick: Int, index: Int = 0 }

// What's at a position. A frame's end comes just after its last command.
pub type Entry = command(Command) | end

// One member's frames for the ticks from `start` on. It only grows at the end, and is only
// forgotten from the start, so a frame is never replaced.
pub type Log { pub readonly start: Size, pub readonly frames: List<Frame> }
  where start + frames.size <= 1 << 56
  claim every method {
    @start >= old @start
      and @end() >= (old self).end()
      and every tick in @start..(old self).end() { @get(tick) == (old self).get(tick) }
  }

pub fn Log.new(start: Size) -> Log { Log { start, frames: [] } }

// The first tick whose frame is still to come.
pub fn Log.end(self) -> Size { @start + @frames.size }

pub fn Log.get(self, tick: Int) -> [Command]? {
  if tick < @start { none } else { @frames.get(tick - @start) }
}

// The frames from this tick on. If that one isn't here, the rest would be of no use, so it's empty.
pub fn Log.frames_from(self, tick: Int) -> [Frame] {
  if @start <= tick <= @end() { @frames[tick - @start..] } else { [] }
}

pub fn Log.push(edit self, take frame: Frame) {
  _ = tick_after(@end())  // The new end needs a number.
  @frames.push(frame)
}

// Frees the frames that it holds for ticks before this one.
pub fn Log.forget_before(edit self, tick: Size) {
  count = (tick - @start).clamp(0, @frames.size)
  @frames.remove_range(0, count)
  @start += count
}
