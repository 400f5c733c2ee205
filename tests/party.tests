// A match whose members may freeze, or give up sooner than the rest. Unlike a Game, it may split.
import lockstep { Delay, Member, Options, Session, Setup, Tick }
import random
import ./sim/network { tick_length }

pub data Guest {
  session: Session,
  input_size: Size? = 8,  // It gives one input in each step, or none at all.
  patience: Duration = 2s,
  is_frozen: Bool = false,  // It does nothing, and the packets for it are lost.
  is_away: Bool = false,    // It does nothing, and the packets for it wait.
  released: Map<Int, Tick> = Map(),
}

// The ticks on which it dropped anyone, and whom.
pub fn Guest.drops(self) -> List<(Int, List<Member>)> {
  @released.filter_map((number, tick) => {
    if tick.dropped.is_empty() { none } else { (number, tick.dropped) }
  })
}

pub data Sent { from: Member, to: Member, bytes: List<u8>, step: Int, arrives: Int }

// The members are numbered from 0.
pub data Party {
  guests: List<Guest>,
  latency: Int = 3,                                // One way, in steps.
  slow_links: Map<(Member, Member), Int> = Map(),  // These have a latency of their own.
  jitter: Size = 0,                                // A packet takes up to this many steps longer.
  loss: F64 = 0.0,
  rng: random.Rng = random.new(0),
  cuts: Set<(Member, Member)> = Set(),  // Nothing gets from the first of these to the second.
  in_flight: List<Sent> = [],
  just_sent: List<Sent> = [],  // In the last step, whether or not it was lost.
  step: Int = 0,
}

pub fn Party.new(count: Size, delay: Delay = 6, options: Options = Options {}) -> Party {
  members = List.filled_by(count, i => i)
  setup = Setup { id: "party", members, delay, tick_length }
  Party { guests: members.map(me => Guest { session: Session.new(setup, me, options) }) }
}

// Member 0 asks for this range in the first step.
pub fn Party.with_range(count: Size, least: Delay = 2, most: Delay = 30) -> Party {
  var party = Party.new(count)
  expect party.guests[0].session.set_delay_range(least, most) == 6
  party
}

pub fn Party.leave(edit self, member: Member) {
  @guests[member].input_size = none
  _ = @guests[member].session.leave()
}

// Loses every packet between one of these and one of those.
pub fn Party.separate(edit self, these: [Member], those: [Member]) {
  for a in these {
    for b in those { @cuts.extend([(a, b), (b, a)]) }
  }
}

pub fn Party.set_latency(edit self, a: Member, b: Member, steps: Int) {
  @slow_links[(a, b)] = steps
  @slow_links[(b, a)] = steps
}

// Each of this many members can still reach an earlier one both ways, so they stay connected.
pub fn Party.break_any_links(edit self, edit rng: random.Rng, count: Size) {
  share = if rng.chance(0.3) { 1.0 } else { rng.float() }
  for member in 1..count {
    kept = if rng.chance(0.5) { member - 1 } else { rng.below(member) }
    for other in 0..member {
      if other == kept { continue }
      if rng.chance(share) { @cuts.add((member, other)) }
      if rng.chance(share) { @cuts.add((other, member)) }
    }
  }
}

// Runs the steps before this one.
pub fn Party.run_to(edit self, step: Int) {
  while @step < step { @run_step() }
}

pub fn Party.run_step(edit self) {
  @just_sent.clear()
  for me in 0..@guests.size {
    if not @guests[me].is_frozen and not @guests[me].is_away { @run_member(me) }
  }

  @in_flight.retain(packet => packet.arrives > @step or @guests.get(packet.to)?.is_away == true)
  for packet in @just_sent {
    if not @cuts.has((packet.from, packet.to)) and not @rng.chance(@loss) {
      @in_flight.push(packet)
    }
  }

  @step += 1
}

fn Party.run_member(edit self, me: Member) {
  now = tick_length * @step
  edit guest = @guests[me]
  for packet in @in_flight {
    if packet.to == me and packet.arrives <= @step {
      guest.session.receive(packet.from, packet.bytes, now)
    }
  }

  if guest.input_size is some(size) { _ = guest.session.add_input(List.filled(size, 'i')) }
  if guest.session.advance(now) is some(tick) { guest.released[tick.number] = tick }
  if guest.session.stall(now) is some(stall) and stall.duration >= guest.patience {
    guest.session.give_up(now)
  }

  for packet in guest.session.outgoing(now) {
    latency = (@slow_links.get((me, packet.to)) else @latency) + @rng.below(@jitter + 1)
    arrives = @step + latency
    @just_sent.push(Sent { from: me, to: packet.to, bytes: packet.bytes, step: @step, arrives })
  }
}

// Runs until the host has released a join, and returns the newcomer's session.
pub fn Party.run_to_join(edit self, host: Member, newcomer: Member) -> Session {
  loop {
    @run_step()
    if @guests[host].session.welcome() is some(welcome) { return Session.join(welcome, newcomer) }
  }
}

// These members have just each other, and go on releasing the same ticks.
pub fn Party.expect_together(edit self, members: [Member]) {
  goal = @guests[members[0]].session.next_tick() + 10
  @run_to(@step + 100)
  for me in members {
    expect @guests[me].session.members() == members and @guests[me].session.next_tick() >= goal
    for number, tick in @guests[me].released {
      if @guests[members[0]].released.get(number) is some(theirs) { expect tick == theirs }
    }
  }
}
