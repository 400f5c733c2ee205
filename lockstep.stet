// Collects every member's input for each numbered tick, and releases the ticks that are complete.
//
// A Session has no socket and no clock. The program carries its packets and tells it the time.
// `now` is the time since any fixed moment, on a clock that never goes back. Members' clocks don't
// have to agree.

pub module

// Nothing that comes from a peer may bring a program down, so each index and sum has to be proved.
must only panic explicitly

part dropping
part exchange
part freeing
part membership
part telling
part tuning
part waiting
part proofs/agreement
part proofs/voting

import bytes { Bytes }
import crc
import ./core/cadence { Cadence }
import ./core/checksum
import ./core/gauge { Gauge }
import ./core/inbox { Inbox }
import ./core/log { Command, Report, max_delay, tick_after }
import ./core/outbox { Outbox, is_same_but_for_report, lacks_last_input }
import ./core/packet {
  Drop, Packet, Remark, Status, all_fit, all_follow, carries_only, is_true_notice, reports_truly,
}
import ./core/packing { pack }
import ./core/peer { Parting, Peer }
import ./core/poll {
  Poll, are_among, deciding_is_sound, only_members_are_dropped, verdicts_agree, voting_is_sound,
}
import ./core/roster { Roster, Seat, Turn, grants_departures, inputs_among }
import ./core/script { Script, are_scripted }
import ./core/throttle { Congestion, Throttle }
import ./core/tuner { need_of }
import ./core/window { backlog_window, count_within, steady_window }

pub type Member = log.Member
pub type Delay = log.Delay
pub type DelayRange = log.DelayRange
pub type DelayNeed = tuner.DelayNeed
pub type Tick = roster.Tick
pub type MemberInputs = roster.MemberInputs
pub type DropNotice = packet.DropNotice

// What the first members have to agree on. Sessions whose setups differ refuse each other's
// packets.
pub data Setup is Bytes {
  id: Text,  // Use a new one each time, so that no packet from an earlier session is accepted.
  members: List<Member>,  // In any order.
  delay: Delay,
  tick_length: TickLength,
}

pub type TickLength = Duration where it > 0s

// What each member may choose for itself.
pub data Options {
  // An input is never split, so a packet is larger if one alone doesn't fit.
  packet_size: Size = 1200,
  // How long to keep sending after a departure, so that both sides can finish their shared ticks.
  // A dropped member is told so until it has been silent for this long.
  linger: Duration = 10s,
}

pub type SetupError = not_a_member(Member) | listed_twice(Member) | unreadable_welcome

SetupError is Shown {
  fn text(self) -> Text {
    match self {
      :not_a_member(member) => "{member} isn't one of the members that start on this tick"
      :listed_twice(member) => "member {member} is listed twice"
      :unreadable_welcome => "the welcome is damaged"
    }
  }
}

// One member's side of a session.
pub type Session {
  key: u32,  // A checksum of the setup.
  tick_length: TickLength,
  options: Options,
  seat: Seat,
  roster: Roster,
  outbox: Outbox,
  inbox: Inbox,
  peers: Map<Seat, Peer>,
  throttle: Throttle,
  cadence: Cadence,
  dropped: Map<Seat, DroppedStay> = Map(),
  notices: Map<Seat, DropNotice> = Map(),  // From those that have dropped us.
  just_joined: List<Member> = [],          // Those whom the last tick let in.
  stalled_since: Duration? = none,
  headway: Size = 0,        // It rises whenever any member sees that a stall is getting somewhere.
  backlog_end: Int = 0,     // Inputs that gathered in a stall or a pause are for ticks before this.
  vote: List<Member> = [],  // Whom we want to drop from the next tick, in ascending order.
  is_leaving: Bool = false,
  survey: Survey? = none,  // Links are only measured while a range is in force.
}
  // Our own frames are sealed from the next tick to at least one delay ahead of it.
  claim @outbox.sealed.start <= @roster.next_tick
    and @outbox.open_tick() >= @roster.next_tick + @roster.delay

  // A vote is to drop other members, and nobody has been dropped from the next tick yet.
  claim not @vote.has(@seat.member) and are_ascending(@vote)
  claim every member in @vote { @roster.has(member) }
  claim every _, other in @peers {
    if other.parting is some(parting) and parting.was_dropped { parting.end < @roster.next_tick }
  }

  // Until we leave, the peers that we haven't parted from are just the other members.
  claim every seat, other in @peers {
    seat != @seat and @inbox.has(seat) and (other.parting is not none or @roster.seats.has(seat))
  }

  claim if @roster.seats.has(@seat) {
    every seat in @roster.seats { seat == @seat or is_current(@peers, seat) }
  } else {
    @stalled_since is none
  }

  // No other call drops, repeats or moves an input that's waiting for its tick.
  claim every pub method except [add_input, take_back_input] {
    every tick: Int {
      if tick >= @next_tick() { @own_inputs(tick) == (old self).own_inputs(tick) }
    }
  }

  // The same goes for requests, and no other call makes one. `advance` has a claim of its own.
  claim every pub method except [
    add_input,
    take_back_input,
    set_delay,
    set_delay_range,
    invite,
    leave,
    advance,
  ] {
    every tick: Int {
      if tick >= @next_tick() { @outbox.stamped(tick) == (old @outbox).stamped(tick) }
    }
  }

  // Only sealed frames are sent. No call changes one, or makes its tick available again.
  claim every pub method {
    @outbox.open_tick() >= (old @outbox).open_tick()
      and @outbox.sealed.start >= old @outbox.sealed.start
      and every tick in @outbox.sealed.start..(old @outbox).open_tick() {
        @outbox.sealed.get(tick) == (old @outbox).sealed.get(tick)
      }
  }

  // Other members' frames only come from packets.
  claim every method except [receive] {
    every script: Script {
      if (old @inbox).follows(script) { @inbox.follows(script) }
    }
  }

  claim every pub method { @seat == old @seat }

  // Scheduling has no bearing on a vote.
  claim every pub method except [advance, give_up, receive] {
    @vote == old @vote and identical(@peers, old @peers)
  }

  // Only a released tick changes the members, the delay, its range or the number of the next tick.
  claim every pub method except [advance] { @roster == old @roster }

// The local inputs that are stamped for a tick.
pub spec fn Session.own_inputs(self, tick: Int) -> [List<u8>] {
  inputs_among(@outbox.stamped(tick))
}

// Whether this command has been added to the end of one tick's, and nothing else to any tick's.
internal spec fn Session.has_added(self, earlier: Session, command: Command, tick: Int) -> Bool {
  tick >= @next_tick() + @delay()
    and @outbox.stamped(tick) == earlier.outbox.stamped(tick) + [command]
    and every other: Int {
      other == tick or @outbox.stamped(other) == earlier.outbox.stamped(other)
    }
}

// Whether every frame that's here is the one that its member sends for its tick.
internal spec fn Session.follows(self, script: Script) -> Bool {
  @inbox.follows(script) and @has_sealed_only(script)
}

internal spec fn Session.has_sealed_only(self, script: Script) -> Bool {
  are_scripted(script, @seat, @outbox.sealed.start, @outbox.sealed.frames)
}

// Whether it has yet to vote, or hear from anyone.
internal spec fn Session.is_fresh(self) -> Bool {
  @vote.is_empty()
    and @dropped.is_empty()
    and @notices.is_empty()
    and (every _, other in @peers { other == Peer.new(@roster.next_tick) })
    and every script: Script { @inbox.follows(script) }
}

internal spec fn Session.own_seat(self) -> Seat { @seat }

internal spec fn Session.next_roster(self) -> Roster { @roster }

// Whether two sessions are at the same tick, with the same members, delay and range.
internal spec fn Session.is_level_with(self, other: Session) -> Bool { @roster == other.roster }

// Starts a session at tick 0. Each of `setup.members` calls this with the same setup.
pub fn Session.new(setup: Setup, me: Member, options: Options = Options {}) -> Session
    fails SetupError {
  claim if succeeds {
    result.is_fresh() and every tick: Int { result.own_inputs(tick).is_empty() }
  }

  members = setup.members.sorted()
  for i in 1..members.size {
    if members[i - 1] == members[i] { fail :listed_twice(members[i]) }
  }

  key = crc.crc32(0, bytes.encode(Setup { ..setup, members }))
  start(key, setup.tick_length, Roster.new(members, setup.delay, key), me, options)
}

fn start(key: u32, tick_length: TickLength, first: Roster, me: Member, options: Options) -> Session
    fails SetupError {
  claim if succeeds {
    result.seat.member == me and result.roster == first and result.is_fresh()
  }

  seat = first.seat_of(me) else fail :not_a_member(me)
  var own = Outbox.new(first.next_tick)
  own.seal_before(first.next_tick + first.delay)
  var peers = Map<Seat, Peer>(), theirs = Inbox.new()
  meet_new_peers(edit peers, edit theirs, first, seat)
  Session {
    key,
    tick_length,
    options,
    seat,
    roster: first,
    outbox: own,
    inbox: theirs,
    peers,
    throttle: Throttle.new(tick_length),
    cadence: Cadence.new(tick_length),
  }
}

// The tick that `advance` will release next.
pub fn Session.next_tick(self) -> Size { @roster.next_tick }

pub fn Session.delay(self) -> Delay { @roster.delay }

// The members of the next tick, in ascending order.
pub fn Session.members(self) -> List<Member> {
  claim every member: Member { result.has(member) == @roster.has(member) }

  @roster.seats.map(seat => seat.member)
}

// Schedules a local input, and returns the tick that it will come out on. That's `delay` ticks
// after the next one, or later if the delay has just been lowered, or if that tick's inputs already
// fill 16 packets.
pub fn Session.add_input(edit self, input: [u8]) -> Int fails AlreadyLeaving {
  claim fails == old @is_leaving
  claim if fails { identical(self, old self) }
  claim if succeeds {
    result >= @next_tick() + @delay()
      and @own_inputs(result) == (old self).own_inputs(result) + [input]
      and every tick: Int {
        tick == result or @own_inputs(tick) == (old self).own_inputs(tick)
      }
  }

  claim if succeeds { @has_added(old self, :input(copy input), result) }

  // It doesn't overtake an earlier input.
  claim if succeeds {
    every tick: Int {
      if tick > result { @own_inputs(tick).is_empty() }
    }
  }

  @schedule(:input(copy input))
}

// An input that will never come out, and the tick that it was for.
pub data TakenInput { bytes: List<u8>, tick: Int }

// Takes back the latest local input. It returns none if there's none, or if its tick is sealed, so
// that it may have been sent. Releasing a tick seals those up to `delay` after it, and a full tick
// is sealed early. Short of that, an input that's given in a stall can be taken back until it ends.
pub fn Session.take_back_input(edit self) -> TakenInput? fails AlreadyLeaving {
  claim never panics
  claim fails == old @is_leaving
  claim if fails or result is none { identical(self, old self) }

  // It's the latest input, and is no longer among those that will come out.
  claim if succeeds and result is some(taken) {
    (old self).own_inputs(taken.tick) == @own_inputs(taken.tick) + [taken.bytes]
      and every tick: Int {
        if tick > taken.tick { (old self).own_inputs(tick).is_empty() }
      }
  }

  // Every other input and every request stays on its tick, in order.
  claim if succeeds and result is some(taken) {
    lacks_last_input(@outbox.stamped(taken.tick), (old @outbox).stamped(taken.tick), taken.bytes)
      and every tick: Int {
        tick == taken.tick or @outbox.stamped(tick) == (old @outbox).stamped(tick)
      }
  }

  // No peer can have had that input, and it only returns none if they could have had them all.
  claim if succeeds {
    if result is some(taken) {
      taken.tick >= (old @outbox).sealed.end()
    } else {
      every tick: Int { tick < @outbox.sealed.end() or @own_inputs(tick).is_empty() }
    }
  }

  if @is_leaving { fail AlreadyLeaving {} }
  input = try @outbox.take_back_input(@options.packet_size)
  TakenInput { bytes: input, tick: @outbox.open_tick() }
}

// Asks for a fixed delay, and returns the tick after which it applies to everyone. That ends any
// range. If several members ask on one tick, the longest delay wins.
pub fn Session.set_delay(edit self, delay: Delay) -> Int fails AlreadyLeaving {
  claim fails == old @is_leaving
  claim if succeeds {
    @has_added(old self, :set_delay(delay), result)
  } else {
    identical(self, old self)
  }

  @schedule(:set_delay(delay))
}

fn Session.schedule(edit self, take command: Command) -> Int fails AlreadyLeaving {
  claim never panics except [tick_after]

  if @is_leaving { fail AlreadyLeaving {} }
  @outbox.add(command, @options.packet_size)
}

// Releases the next tick, or returns none if someone's input for it is missing. Call it once for
// each tick of the program's own clock. After this member's last tick, it always returns none.
pub fn Session.advance(edit self, now: Duration) -> Tick? {
  claim never panics except [tick_after]

  // No tick is skipped or repeated.
  claim if result is some(tick) {
    tick.number == (old self).next_tick() and @next_tick() == tick.number + 1
  } else {
    @roster == old @roster
  }

  claim result == (old self).complete_tick()
  claim if result is some(tick) { @roster == (old self).roster_after(tick) }

  // It makes no request, and changes none. All that it may schedule is a report on our links.
  claim every tick: Int {
    if tick >= @next_tick() {
      is_same_but_for_report(@outbox.stamped(tick), (old @outbox).stamped(tick))
    }
  }

  // What the tick announces takes effect from the next one.
  claim if result is some(tick) {
    @delay() == tick.delay and every member: Member {
      @roster.has(member)
        == (tick.joined.has(member) or ((old @roster).has(member) and tick.keeps(member)))
    }
  }

  // It keeps to the rules of a vote, which is what makes members drop the same ones.
  claim every poll: Poll {
    if poll.is_sound()
        and (old self).fits(poll, now)
        and poll.expects(@seat, old @roster, @roster) {
      @has_kept_to(poll, result, now)
    }
  }

  released = @complete_tick()
  if released is some(tick) {
    @move_past(tick, now)
  } else if not @has_left() {
    @stalled_since = @stalled_since else now
    @backlog_end = max(@backlog_end, @outbox.open_tick() + 1)
    @follow_votes(now)
  }

  prove every poll: Poll {
    if poll.is_sound()
        and (old self).fits(poll, now)
        and poll.expects(@seat, old @roster, @roster) {
      @has_kept_to(poll, released, now)
    }
  } by {
    if released is some(tick) {
      releasing_keeps_to(old self, self, tick, poll, now)
    } else {
      voting_keeps_to(old self, self, poll, now)
    }
  }

  @forget_what_nobody_needs(now)
  @cadence.run(@pause(now), now)
  @survey_links(now)
  @throttle.run(@outbox.sealed.end(), @congestion(now), now)
  released
}

fn Session.move_past(edit self, tick: Tick, now: Duration) {
  proved require @complete_tick() == tick
  claim @roster.next_tick == old @roster.next_tick + 1
  claim @has_moved_past(old self, tick)

  record_drops(edit @dropped, @roster, tick, now)
  @roster = @roster_after(tick)

  @outbox.seal_before(@roster.next_tick + @roster.delay)
  @stalled_since = none
  @vote.clear()
  @just_joined = tick.joined

  // We meet newcomers even as we leave, since there may be nobody else to tell them of headway.
  meet_new_peers(edit @peers, edit @inbox, @roster, @seat)
  staying: [Seat] = if @roster.seats.has(@seat) { @roster.seats } else { [] }
  part_with_peers(edit @peers, tick, staying, now + @options.linger)
}

fn Session.roster_after(self, tick: Tick) -> Roster {
  proved require @complete_tick() == tick
  claim result.next_tick == @roster.next_tick + 1 and result.delay == tick.delay
  claim @roster.leads_to(result, tick)

  // Its range is the one that the tick's frames ask for.
  claim @turns(@seats_without(tick.dropped)) is some(turns)
    and @roster.grants_range(result.range, turns)

  turns = @turns(@seats_without(tick.dropped)) else panic("a complete tick has all its frames")
  @roster.after(tick, turns)
}

// The next tick, if it's ready to be released.
fn Session.complete_tick(self) -> Tick? {
  claim if result is some(tick) { tick.number == @next_tick() and @roster.are_new(tick.joined) }

  // The tick has our inputs, exactly as they were stamped.
  claim if result is some(tick) {
    any own in tick.members {
      own.member == @seat.member and own.inputs == @own_inputs(tick.number)
    }
  }

  // It has each member's frame, in the members' order, and nothing else.
  claim if result is some(tick) {
    spec kept = @seats_without(tick.dropped)
    tick.members.size == kept.size and every i, seat in kept {
      @frame_of(seat) is some(frame)
        and tick.members[i].member == seat.member
        and tick.members[i].inputs == inputs_among(frame)
    }
  }

  // Its delay, joins and departures are the ones that those frames ask for.
  claim if result is some(tick) {
    @turns(@seats_without(tick.dropped)) is some(turns)
      and @roster.grants_delay(tick, turns)
      and @roster.grants_joins(tick, turns)
      and grants_departures(tick, turns)
  }

  // Whom it drops is a verdict that the vote allows.
  claim if result is some(tick) { @may_drop(tick.dropped) }

  // Unless we've voted to drop someone, it's released just when everyone's frame is here.
  claim if @vote.is_empty() and not @has_left() {
    if result is some(tick) { tick.dropped.is_empty() } else { not @missing().is_empty() }
  }

  if @has_left() { return none }
  dropped = try @verdict()
  seats = @seats_without(dropped)
  turns = try @turns(seats)
  prove any turn in turns { turn.seat == @seat }
  @roster.tick_of(turns, dropped)
}

fn Session.seats_without(self, members: [Member]) -> List<Seat> {
  @roster.seats.filter(seat => not members.has(seat.member))
}

// These seats' frames for the next tick, if they're all here.
fn Session.turns(self, seats: [Seat]) -> List<Turn>? {
  claim (result is none) == seats.any(seat => @frame_of(seat) is none)
  claim if result is some(turns) {
    turns.size == seats.size
      and every i, turn in turns { turn.seat == seats[i] and @frame_of(turn.seat) == turn.frame }
  }

  var turns = List<Turn>()
  for seat in seats { turns.push(Turn { seat, frame: try @frame_of(seat) }) }
  turns
}

fn Session.frame_of(self, seat: Seat) -> [Command]? {
  if seat == @seat {
    @outbox.sealed.get(@roster.next_tick)
  } else {
    @inbox.get(seat, @roster.next_tick)
  }
}
