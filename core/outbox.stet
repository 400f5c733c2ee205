// The local member's own frames.
//
// Just one frame is open, and every command goes into it. Sealing a frame is what allows it to be
// sent. A longer delay seals some empty frames after the open one, and a shorter delay leaves it
// open for a few more ticks. So a change of delay never has to move a command.
import bytes
import ./log { Command, Frame, Log, Report }
import ./packing { header_allowance }
import ./window { backlog_window }

pub type Outbox { pub readonly sealed: Log, pub readonly open: Frame, fill: Fill = Fill {} }
  // Only adding and taking back change what's stamped for a tick.
  claim every method except [add, add_report, take_back_input] {
    every tick: Int {
      if tick >= @sealed.start { @stamped(tick) == (old self).stamped(tick) }
    }
  }

  // A frame that's sealed stays sealed, and stays as it is.
  claim every method {
    @open_tick() >= (old self).open_tick() and every tick in @sealed.start..(old self).open_tick() {
      @sealed.get(tick) == (old @sealed).get(tick)
    }
  }

data Fill {
  packets: Size = 0,  // How many packets the open frame will take.
  room: Size = 0,     // How many more bytes the last of them holds.
}

fn Fill.add(edit self, size: Size, packet_size: Size) {
  if size > @room {
    @packets += 1
    @room = max(packet_size - header_allowance, 0)
  }

  // A command that's too large gets a packet to itself.
  @room = max(@room - size, 0)
}

fn packed_size(command: Command) -> Size { bytes.encode(command).size + 1 }

pub fn Outbox.new(start: Size) -> Outbox { Outbox { sealed: Log.new(start), open: [] } }

// The first tick that isn't sealed.
pub fn Outbox.open_tick(self) -> Int { @sealed.end() }

// Stamps a command, and returns its tick. If the open frame is full, it goes in the next one, so
// that a long stall doesn't make a frame that takes as long again to send. A frame holds twice what
// a member can keep sending, or the stamps might never get back to one delay ahead.
pub fn Outbox.add(edit self, take command: Command, packet_size: Size) -> Int {
  claim @stamped(result) == (old self).stamped(result) + [old command]
  claim every tick: Int { tick == result or @stamped(tick) == (old self).stamped(tick) }

  // Packets are counted and not bytes, since a frame of more than one window takes several round
  // trips. The peer would gather such a frame too as it waited, and they'd stall in turn for good.
  size = packed_size(command)
  if size > @fill.room and @fill.packets >= backlog_window { @seal_before(@open_tick() + 1) }
  @fill.add(size, packet_size)
  @open.push(command)
  @open_tick()
}

// Removes the open frame's last input. A sealed one has to stay, since a peer may have released it.
pub fn Outbox.take_back_input(edit self, packet_size: Size) -> List<u8>? {
  claim @sealed == old @sealed
  claim if result is some(input) {
    lacks_last_input(@open, old @open, input)
  } else {
    self == old self and has_no_input(@open)
  }

  at = try @open.find_last_where(command => command is :input(_))
  :input(input) = @open.remove(at) else panic("an input was found there")

  // The commands after it may now fit in earlier packets, so they're all counted again.
  @fill = Fill {}
  for command in @open {
    if command is not :report(_) { @fill.add(packed_size(command), packet_size) }
  }

  input
}

// Whether the earlier commands' last input is this one, and the later ones are all the rest.
pub spec fn lacks_last_input(later: [Command], earlier: [Command], input: [u8]) -> Bool {
  any at, command in earlier {
    command is :input(given)
      and given == input
      and has_no_input(earlier[at + 1..])
      and later == earlier[..at] + earlier[at + 1..]
  }
}

spec fn has_no_input(commands: [Command]) -> Bool {
  every command in commands { command is not :input(_) }
}

// A report isn't counted toward a full frame, so it never pushes an input to a later tick.
pub fn Outbox.add_report(edit self, report: Report) {
  claim every tick: Int {
    is_same_but_for_report(@stamped(tick), (old self).stamped(tick))
  }

  @open.push(:report(report))
}

pub spec fn is_same_but_for_report(later: [Command], earlier: [Command]) -> Bool {
  later == earlier or any report: Report { later == earlier + [:report(report)] }
}

pub fn Outbox.seal_before(edit self, tick: Int) {
  claim @open_tick() == max(tick, (old self).open_tick())

  while @open_tick() < tick {
    decreases tick - @open_tick()

    @sealed.push(replace(edit @open, []))
    @fill = Fill {}
  }
}

pub fn Outbox.forget_before(edit self, tick: Size) { @sealed.forget_before(tick) }

// The commands that have been stamped for a tick so far, whether or not they're sealed.
pub spec fn Outbox.stamped(self, tick: Int) -> [Command] {
  if tick == @sealed.start + @sealed.frames.size { return @open }
  if 0 <= tick - @sealed.start < @sealed.frames.size {
    @sealed.frames[tick - @sealed.start]
  } else {
    []
  }
}
