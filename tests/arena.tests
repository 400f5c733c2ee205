// A match in which time passes by the millisecond, and everyone runs the demo's loop, though nobody
// stops at word of a drop. Members may have long frames, and uplinks that fill up.
import lockstep { Delay, Member, Session, Setup, Tick }
import random

// It's shared among a member's peers, and sends packets in order.
pub data Uplink {
  bits_per_second: Int,
  queue: Duration = 250ms,  // A packet that would wait longer is dropped.
}

pub data Machine {
  session: Session,
  input_size: Size? = none,  // It gives one input for each tick of its clock, even in a stall.
  frame: Duration = 1ms,     // It wakes this often, and catches up with its clock.
  most_steps: Int = 1000,    // In one frame. With too few, it can't keep up.
  receives_between_frames: Bool = false,
  has_crashed: Bool = false,
  next_wake: Duration = 0s,
  next_due: Duration = 0s,
  next_input: Duration = 0s,
  awake_since: Duration = 0s,
  uplink_free_at: Duration = 0s,
  arrivals: List<Arrival> = [],  // The last to arrive is first.
  bits_sent: Int = 0,
  changes: List<Tick> = [],         // Those on which someone joined, left or was dropped.
  steps: Int = 0,                   // How often it has called `advance`.
  given_at: Map<Int, Int> = Map(),  // The step in which each waiting tick got its first input.
  longest_wait: Int = 0,            // In steps, for one of its own inputs to come out.
  has_had_word: Bool = false,
}

pub data Arrival { at: Duration, from: Member, bytes: List<u8> }

// The members are numbered from 0.
pub data Arena {
  machines: List<Machine>,
  tick_length: Duration,
  latency: Duration = 20ms,  // One way.
  slow_links: Map<(Member, Member), Duration> = Map(),  // These have a latency of their own.
  cuts: Set<(Member, Member)> = Set(),  // Nothing gets from the first of these to the second.
  loss: F64 = 0.0,
  jitter: Duration = 0s,
  uplink: Uplink? = none,  // Each member has one like this.
  patience: Duration = 2s,
  obeys_pauses: Bool = true,
  rng: random.Rng = random.new(0),
  now: Duration = 0s,
}

pub fn Arena.new(count: Size, delay: Delay = 3, tick_length: Duration = 16ms) -> Arena {
  members = List.filled_by(count, i => i)
  setup = Setup { id: "arena", members, delay, tick_length }
  Arena { machines: members.map(me => Machine { session: Session.new(setup, me) }), tick_length }
}

pub fn Arena.set_delay_range(edit self, least: Delay, most: Delay) {
  _ = @machines[0].session.set_delay_range(least, most)
}

pub fn Arena.run_to(edit self, end: Duration) {
  while @now < end {
    for me in 0..@machines.size {
      if not @machines[me].has_crashed { @run_machine(me) }
    }

    @now += 1ms
  }
}

pub fn Arena.lose_all_for(edit self, outage: Duration) {
  usual = replace(edit @loss, 1.0)
  @run_to(@now + outage)
  @loss = usual
}

// Runs for this long, and returns how many ticks the slowest member released.
pub fn Arena.ticks_in(edit self, span: Duration) -> Int {
  earlier = @machines.map(machine => machine.session.next_tick())
  @run_to(@now + span)
  counts = List.filled_by(earlier.size, me => @machines[me].session.next_tick() - earlier[me])
  counts.min() else panic("there are members")
}

// With ticks of 16 ms, that's 620 in each 10 s, of a possible 625.
pub fn Arena.expect_full_speed(edit self, from: Duration, span: Duration = 10s) {
  expect @now <= from
  @run_to(from)
  while @now < from + span { expect @ticks_in(10s) >= 9920 / @tick_length.ms() }
}

fn Arena.run_machine(edit self, me: Member) {
  edit machine = @machines[me]
  is_awake = @now >= machine.next_wake
  if is_awake or machine.receives_between_frames { machine.receive(@now) }
  if not is_awake { return }
  machine.next_wake = @now + machine.frame
  while machine.next_input <= @now {
    machine.give_input()
    machine.next_input += @tick_length
  }

  for _ in 0..machine.most_steps {
    if @now < @machines[me].next_due { break }
    @run_step(me)
  }
}

fn Machine.receive(edit self, now: Duration) {
  while @arrivals.last() is some(packet) and packet.at <= now {
    @session.receive(packet.from, packet.bytes, now)
    _ = @arrivals.pop()
  }
}

fn Machine.give_input(edit self) {
  size = @input_size else return
  _ = @given_at.get_or_insert(@session.add_input(List.filled(size, 'i')), @steps)
}

fn Arena.run_step(edit self, me: Member) {
  now = @now
  edit machine = @machines[me]
  if now - machine.next_due >= @patience / 2 {
    machine.awake_since = now
    machine.next_due = now
  }

  if machine.session.advance(now) is some(tick) { machine.record(tick) }
  machine.steps += 1
  if machine.session.drop_notice() is not none { machine.has_had_word = true }
  if machine.session.stall(now) is some(stall)
      and min(stall.duration, now - machine.awake_since) >= @patience {
    machine.session.give_up(now)
  }

  machine.next_due += @tick_length + if @obeys_pauses { machine.session.pause(now) } else { 0s }
  packets = machine.session.outgoing(now)
  for packet in take packets { @send(me, packet.to, packet.bytes) }
}

fn Machine.record(edit self, tick: Tick) {
  if not (tick.joined + tick.left + tick.dropped).is_empty() { @changes.push(tick) }
  if @given_at.swap_remove(tick.number) is some(given) {
    @longest_wait = max(@longest_wait, @steps - given)
  }
}

// A packet that's lost on the way has still used the uplink.
fn Arena.send(edit self, from: Member, to: Member, take bytes: List<u8>) {
  left_at = @machines[from].transmit(bytes.size, @uplink, @now) else return
  if @cuts.has((from, to)) or @rng.chance(@loss) { return }
  latency = (@slow_links.get((from, to)) else @latency) + 1ms * @rng.below(@jitter.ms() + 1)
  arrival = Arrival { at: left_at + latency, from, bytes }
  edit receiver = @machines.get(to) else return
  receiver.arrivals.insert(receiver.arrivals.partition_point(each => each.at > arrival.at), arrival)
}

// When a packet has left the uplink, or none if it's dropped. UDP adds 28 bytes to it.
fn Machine.transmit(edit self, size: Size, uplink: Uplink?, now: Duration) -> Duration? {
  bits = 8 * (size + 28)
  @bits_sent += bits
  limit = uplink else return now
  if @uplink_free_at - now > limit.queue { return none }
  @uplink_free_at = max(@uplink_free_at, now) + 1s * bits / limit.bits_per_second
  @uplink_free_at
}
