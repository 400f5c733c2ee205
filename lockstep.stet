// Collects every member's input for each numbered tick, and releases the ticks that are complete.
//
// A Session has no socket and no clock. The program carries its packets and tells it the time.
// `now` is the time since any fixed moment, on a clock that never goes back. Members' clocks don't
// have to agree.
//
// This file has a Session's state, and the rules that all its calls keep. Each part has one job's
// calls, and core/ has the pieces that they're built from.

pub module

// Nothing that comes from a peer may bring a program down, so each index and sum has to be proved.
must only panic explicitly

part delay
part dropping
part freeing
part membership
part notices
part pausing
part receiving
part releasing
part scheduling
part sending
part sharing
part stalling
part starting
part proofs/agreement
part proofs/voting

import bytes { Bytes }
import crc
import ./core/backlog { Backlog }
import ./core/cadence { Cadence }
import ./core/checksum
import ./core/gauge { Gauge }
import ./core/inbox { Inbox }
import ./core/log { Command, Report, max_delay, tick_after }
import ./core/outbox { Outbox, is_same_but_for_report, lacks_last_input }
import ./core/packet {
  Drop, Packet, Remark, Run, Status, all_fit, all_follow, carries_only, is_true_notice,
  reports_truly,
}
import ./core/packing { pack }
import ./core/peer { Parting, Peer }
import ./core/poll {
  Poll, are_among, deciding_is_sound, only_members_are_dropped, verdicts_agree, voting_is_sound,
}
import ./core/roster { Roster, Seat, Turn, grants_departures, inputs_among }
import ./core/script { Script, are_scripted }
import ./core/throttle { Congestion, Throttle }
import ./core/tuner { need_of }
import ./core/window { backlog_window, count_within, steady_window }

pub type Member = log.Member
pub type Delay = log.Delay
pub type DelayRange = log.DelayRange
pub type DelayNeed = tuner.DelayNeed
pub type Tick = roster.Tick
pub type MemberInputs = roster.MemberInputs
pub type DropNotice = packet.DropNotice

// One member's side of a session.
pub type Session {
  key: u32,  // A checksum of the setup.
  tick_length: TickLength,
  options: Options,
  seat: Seat,
  roster: Roster,
  outbox: Outbox,
  inbox: Inbox,
  peers: Map<Seat, Peer>,
  backlog: Backlog,
  throttle: Throttle,
  cadence: Cadence,
  dropped: Map<Seat, DroppedSeat> = Map(),
  notices: Map<Seat, DropNotice> = Map(),  // From those that have dropped us.
  just_joined: List<Member> = [],          // Those whom the last tick let in.
  stalled_since: Duration? = none,
  headway: Size = 0,        // It rises whenever any member sees that a stall is getting somewhere.
  vote: List<Member> = [],  // Whom we want to drop from the next tick, in ascending order.
  is_leaving: Bool = false,
  survey: Survey? = none,  // Links are only measured while a range is in force.
}
  // Our own frames are sealed from the next tick to at least one delay ahead of it.
  claim @outbox.sealed.start <= @roster.next_tick
    and @outbox.open_tick() >= @roster.next_tick + @roster.delay

  // A vote is to drop other members, and nobody has been dropped from the next tick yet.
  claim not @vote.has(@seat.member) and are_ascending(@vote)
  claim every member in @vote { @roster.has(member) }
  claim every _, other in @peers {
    if other.parting is some(parting) and parting.was_dropped { parting.end < @roster.next_tick }
  }

  // Until we leave, the peers that we haven't parted from are just the other members.
  claim every seat, other in @peers {
    seat != @seat and @inbox.has(seat) and (other.parting is not none or @roster.seats.has(seat))
  }

  claim if @roster.seats.has(@seat) {
    every seat in @roster.seats { seat == @seat or is_current(@peers, seat) }
  } else {
    @stalled_since is none
  }

  // No other call drops, repeats or moves an input that's waiting for its tick.
  claim every pub method except [add_input, take_back_input] {
    every tick: Int {
      if tick >= @next_tick() { @own_inputs(tick) == (old self).own_inputs(tick) }
    }
  }

  // The same goes for requests, and no other call makes one. `advance` has a claim of its own.
  claim every pub method except [
    add_input,
    take_back_input,
    set_delay,
    set_delay_range,
    invite,
    leave,
    advance,
  ] {
    every tick: Int {
      if tick >= @next_tick() { @outbox.stamped(tick) == (old @outbox).stamped(tick) }
    }
  }

  // Only sealed frames are sent. No call changes one, or makes its tick available again.
  claim every pub method {
    @outbox.open_tick() >= (old @outbox).open_tick()
      and @outbox.sealed.start >= old @outbox.sealed.start
      and every tick in @outbox.sealed.start..(old @outbox).open_tick() {
        @outbox.sealed.get(tick) == (old @outbox).sealed.get(tick)
      }
  }

  // Other members' frames only come from packets.
  claim every method except [receive] {
    every script: Script {
      if (old @inbox).follows(script) { @inbox.follows(script) }
    }
  }

  claim every pub method { @seat == old @seat }

  // Scheduling has no bearing on a vote.
  claim every pub method except [advance, give_up, receive] {
    @vote == old @vote and identical(@peers, old @peers)
  }

  // Only a released tick changes the members, the delay, its range or the number of the next tick.
  claim every pub method except [advance] { @roster == old @roster }

// Whether every frame that's here is the one that its member sends for its tick.
internal spec fn Session.follows(self, script: Script) -> Bool {
  @inbox.follows(script) and @has_sealed_only(script)
}

internal spec fn Session.has_sealed_only(self, script: Script) -> Bool {
  are_scripted(script, @seat, @outbox.sealed.start, @outbox.sealed.frames)
}

// Whether it has yet to vote, or hear from anyone.
internal spec fn Session.is_fresh(self) -> Bool {
  @vote.is_empty()
    and @dropped.is_empty()
    and @notices.is_empty()
    and (every _, other in @peers { other == Peer.new(@roster.next_tick) })
    and every script: Script { @inbox.follows(script) }
}

internal spec fn Session.own_seat(self) -> Seat { @seat }

internal spec fn Session.next_roster(self) -> Roster { @roster }

// Whether two sessions are at the same tick, with the same members, delay and range.
internal spec fn Session.is_level_with(self, other: Session) -> Bool { @roster == other.roster }

// The tick that `advance` will release next.
pub fn Session.next_tick(self) -> Size { @roster.next_tick }

pub fn Session.delay(self) -> Delay { @roster.delay }

// The members of the next tick, in ascending order.
pub fn Session.members(self) -> List<Member> {
  claim every member: Member { result.has(member) == @roster.has(member) }

  @roster.seats.map(seat => seat.member)
}
