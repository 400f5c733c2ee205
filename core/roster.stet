// Who takes part in the next tick, and with what delay.
//
// Every member keeps a Roster, and only a released tick changes it. That's why they all stay equal.
import bytes { Bytes }
import crc
import ./log { Command, Delay, DelayRange, Member, Report, tick_after }
import ./tuner { Tuner }

// A member's place in a match, from joining until it goes. It gets a new one if it comes back.
// Packets are addressed to seats, so that those left over from an earlier one aren't taken for new.
pub data Seat { member: Member, key: u32 }

pub type Roster {
  pub readonly next_tick: Size,
  pub readonly delay: Delay,
  pub readonly seats: List<Seat>,
  // A checksum of the setup and of each change of members so far. It's the key of the newest seats,
  // so after a split, a newcomer that one side welcomed is a stranger to the other.
  pub readonly lineage: u32,
  pub readonly range: DelayRange? = none,  // It's none while the delay is fixed.
  pub readonly tuner: Tuner = Tuner {},
}
  claim if @range is some(range) { range.least <= @delay <= range.most }

  // The members are in ascending order, and nobody has two seats.
  // allow(slow-guard): a roster is read once, from a member's welcome, and every pair in it is about to exchange packets.
  claim every j in 0..@seats.size {
    every i in 0..j { @seats[i].member < @seats[j].member }
  }

pub Roster is Bytes

// One member's frame for the tick that's being released.
pub data Turn { seat: Seat, frame: [Command] }

// What one member gave for a tick, in the order that it was given. There may be none.
pub data MemberInputs { member: Member, inputs: List<List<u8>> }

// A complete tick, which is the same for everyone.
pub data Tick {
  number: Size,
  members: List<MemberInputs>,  // In ascending order of member.
  delay: Delay,  // The delay from the next tick on.
  joined: List<Member>,  // The next tick is their first.
  left: List<Member>,  // This is their last tick.
  dropped: List<Member>,  // They were given up on, so the tick before this one was their last.
}

pub spec fn Tick.keeps(self, member: Member) -> Bool {
  not @left.has(member) and not @dropped.has(member)
}

pub fn Roster.new(members: [Member], delay: Delay, key: u32) -> Roster {
  proved require every j in 0..members.size {
    every i in 0..j { members[i] != members[j] }
  }

  seats = members.sorted().map(member => Seat { member, key })
  Roster { next_tick: 0, delay, seats, lineage: key }
}

pub fn Roster.seat_of(self, member: Member) -> Seat? {
  @seats.first_where(seat => seat.member == member)
}

// The tick that's made by the turns of everyone who isn't dropped.
pub fn Roster.tick_of(self, turns: [Turn], take dropped: List<Member>) -> Tick {
  claim @grants_delay(result, turns) and @grants_joins(result, turns)
  claim grants_departures(result, turns)

  Tick {
    number: @next_tick,
    members: turns.map(turn => MemberInputs {
      member: turn.seat.member,
      inputs: inputs_in(turn.frame),
    }),
    delay: @delay_after(turns),
    joined: @newcomers(turns),
    left: turns.filter(turn => turn.frame.has(:leave)).map(turn => turn.seat.member),
    dropped,
  }
}

fn Roster.delay_after(self, turns: [Turn]) -> Delay {
  if longest_delay(turns) is some(fixed) { return fixed }
  range = @range_after(turns) else return @delay
  if range == @range {
    @tuner.next_delay(@delay, range, @seats.size)
  } else {
    range.nearest(@delay)
  }
}

pub fn Roster.range_after(self, turns: [Turn]) -> DelayRange? {
  claim @grants_range(result, turns)

  if longest_delay(turns) is not none { none } else { highest_range(turns) else @range }
}

// A delay that's too long is only sluggish, while one that's too short stalls everyone.
fn longest_delay(turns: [Turn]) -> Delay? {
  claim if result is some(delay) {
    is_longest_asked_for(delay, turns)
  } else {
    not any_asks_for_delay(turns)
  }

  turns
    .filter_map(turn => {
      if last_request(turn.frame) is some(:set_delay(delay)) { delay } else { none }
    })
    .max()
}

fn highest_range(turns: [Turn]) -> DelayRange? {
  claim if result is some(range) {
    is_highest_asked_for(range, turns)
  } else {
    not any_asks_for_range(turns)
  }

  ranges = turns.filter_map(turn => {
    if last_request(turn.frame) is some(:set_range(range)) { range } else { none }
  })

  ranges.max_by(range => (range.most, range.least))
}

// The delay is the longest that anyone asks for. Otherwise it stays as it is without a range, and a
// new range just moves it to the nearer end. Within a range, it falls by at most one.
pub spec fn Roster.grants_delay(self, tick: Tick, turns: [Turn]) -> Bool {
  if any_asks_for_delay(turns) { return is_longest_asked_for(tick.delay, turns) }
  range = @range_after(turns) else return tick.delay == @delay
  if range != @range {
    return tick.delay == max(range.least, min(@delay, range.most))
  }

  range.least <= tick.delay <= range.most and tick.delay >= @delay - 1
}

// A fixed delay ends the range, and beats any that's asked for. Only another range replaces it.
pub spec fn Roster.grants_range(self, range: DelayRange?, turns: [Turn]) -> Bool {
  if any_asks_for_delay(turns) { return range is none }
  if any_asks_for_range(turns) {
    return range is some(asked) and is_highest_asked_for(asked, turns)
  }

  range == @range
}

spec fn any_asks_for_delay(turns: [Turn]) -> Bool {
  any delay: Delay { is_asked_for(:set_delay(delay), turns) }
}

spec fn any_asks_for_range(turns: [Turn]) -> Bool {
  any range: DelayRange { is_asked_for(:set_range(range), turns) }
}

spec fn is_longest_asked_for(delay: Delay, turns: [Turn]) -> Bool {
  is_asked_for(:set_delay(delay), turns)
    and every other: Delay { not is_asked_for(:set_delay(other), turns) or other <= delay }
}

spec fn is_highest_asked_for(range: DelayRange, turns: [Turn]) -> Bool {
  is_asked_for(:set_range(range), turns) and every other: DelayRange {
    not is_asked_for(:set_range(other), turns)
      or other.most < range.most
      or (other.most == range.most and other.least <= range.least)
  }
}

spec fn is_asked_for(request: Command, turns: [Turn]) -> Bool {
  any turn in turns { asks_for(turn.frame, request) }
}

// Of one member's requests of either kind, the last counts.
spec fn asks_for(frame: [Command], request: Command) -> Bool {
  request is :set_delay(_) | :set_range(_) and any i, command in frame {
    command == request
      and every j in i + 1..frame.size { frame[j] is not :set_delay(_) | :set_range(_) }
  }
}

// Exactly those join who are invited, and have no seat.
pub spec fn Roster.grants_joins(self, tick: Tick, turns: [Turn]) -> Bool {
  every member: Member {
    tick.joined.has(member)
      == (not @has(member) and any turn in turns { turn.frame.has(:invite(member)) })
  }
}

// Exactly those leave who ask to.
pub spec fn grants_departures(tick: Tick, turns: [Turn]) -> Bool {
  every member: Member {
    tick.left.has(member)
      == any turn in turns { turn.seat.member == member and turn.frame.has(:leave) }
  }
}

pub spec fn Roster.has(self, member: Member) -> Bool {
  any seat in @seats { seat.member == member }
}

// Several members may invite the same newcomer. An invitation to a member does nothing.
fn Roster.newcomers(self, turns: [Turn]) -> List<Member> {
  claim @are_new(result)
  claim every member: Member {
    result.has(member)
      == (not @has(member) and any turn in turns { turn.frame.has(:invite(member)) })
  }

  spec asked = turns.flat_map(turn => invited_in(turn.frame))
  prove every member: Member {
    asked.has(member) == any turn in turns { invited_in(turn.frame).has(member) }
  }

  prove every member: Member {
    asked.has(member) == any turn in turns { turn.frame.has(:invite(member)) }
  }

  var invited = turns.flat_map(turn => invited_in(turn.frame)).sorted()
  prove every member: Member { invited.has(member) == asked.has(member) }
  invited.dedup()
  prove every member: Member { invited.has(member) == asked.has(member) }
  invited.filter(member => @seat_of(member) is none)
}

pub spec fn Roster.are_new(self, members: [Member]) -> Bool {
  every j in 0..members.size {
    (every i in 0..j { members[i] != members[j] })
      and every seat in @seats { seat.member != members[j] }
  }
}

// The roster for the tick after this one, which these turns made.
pub fn Roster.after(self, tick: Tick, turns: [Turn]) -> Roster {
  proved require @are_new(tick.joined) and @grants_delay(tick, turns)
  claim @grants_range(result.range, turns)
  claim result.next_tick == @next_tick + 1 and result.delay == tick.delay
  claim @leads_to(result, tick)

  // A fixed delay stays until someone asks for another or for a range, whatever is reported.
  claim if @range is none and every turn in turns {
    every command in turn.frame { command is not :set_delay(_) | :set_range(_) }
  } {
    result.range is none and result.delay == @delay
  }

  var lineage = @lineage
  var seats =
    @seats.filter(seat => not tick.left.has(seat.member) and not tick.dropped.has(seat.member))
  if seats.size < @seats.size or not tick.joined.is_empty() {
    lineage = crc.crc32(lineage, bytes.encode((tick.number, tick.joined, tick.left, tick.dropped)))
    for member in tick.joined { seats.push(Seat { member, key: lineage }) }
    seats.sort_by(seat => seat.member)
  }

  range = @range_after(turns)
  tuner = if range is some(limits) {
    members = seats.map(seat => seat.member)
    @tuner.after(turns.filter_map(last_report), members, tick.delay, limits)
  } else {
    Tuner {}
  }

  Roster { next_tick: tick_after(@next_tick), delay: tick.delay, seats, lineage, range, tuner }
}

// Whether the next roster has just the members that this tick keeps or lets in, and those that it
// keeps have the seats that they had.
pub spec fn Roster.leads_to(self, next: Roster, tick: Tick) -> Bool {
  (every member: Member {
    next.has(member) == (tick.joined.has(member) or (@has(member) and tick.keeps(member)))
  })
    and every seat: Seat {
      tick.joined.has(seat.member)
        or next.seats.has(seat) == (@seats.has(seat) and tick.keeps(seat.member))
    }
}

pub spec fn inputs_among(commands: [Command]) -> [List<u8>] {
  commands.filter_map(command => if command is :input(input) { input } else { none })
}

fn inputs_in(frame: [Command]) -> List<List<u8>> {
  claim result == inputs_among(frame)

  frame.filter_map(command => if command is :input(input) { copy input } else { none })
}

fn invited_in(frame: [Command]) -> List<Member> {
  claim every member: Member { result.has(member) == frame.has(:invite(member)) }

  frame.filter_map(command => if command is :invite(member) { member } else { none })
}

fn last_request(frame: [Command]) -> read Command? {
  claim every request: Command { (result == request) == asks_for(frame, request) }

  frame.last_where(command => command is :set_delay(_) | :set_range(_))
}

fn last_report(turn: Turn) -> (Member, Report)? {
  reports = turn.frame.filter_map(command => if command is :report(report) { report } else { none })
  (turn.seat.member, try reports.last())
}
