// Who takes part in the next tick, and with what delay.
//
// Every member keeps a Roster, and only a released tick changes it. That's why they all stay equal.
import bytes { Bytes }
import crc
import ./log { Command, Delay, Frame, Member }

// One stay of a member in one session. Packets are addressed to seats, so that those left over from
// an earlier stay aren't mistaken for new ones.
pub data Seat { member: Member, key: u32 }

pub type Roster {
  pub readonly next_tick: Size,
  pub readonly delay: Delay,
  pub readonly seats: List<Seat>,
  // A checksum of the setup and of each change of members so far. It's the key of the newest seats,
  // so after a split, a newcomer that one side welcomed is a stranger to the other.
  pub readonly lineage: u32,
}

pub Roster is Bytes

// One member's frame for the tick that's being released.
pub data Turn { seat: Seat, frame: Frame }

// What one member gave for a tick, in the order that it was given. There may be none.
pub data MemberInputs { member: Member, inputs: List<List<u8>> }

// A complete tick, which is the same for everyone.
pub data Tick {
  number: Size,
  members: List<MemberInputs>,  // In ascending order of member.
  delay: Delay,  // The delay from the next tick on.
  joined: List<Member>,  // The next tick is their first.
  left: List<Member>,  // This is their last tick.
  dropped: List<Member>,  // They were given up on, so the tick before this one was their last.
}

pub fn Roster.new(members: [Member], delay: Delay, key: u32) -> Roster {
  seats = members.sorted().map(member => Seat { member, key })
  Roster { next_tick: 0, delay, seats, lineage: key }
}

pub fn Roster.seat_of(self, member: Member) -> Seat? {
  @seats.first_where(seat => seat.member == member)
}

// The tick that these turns make. A member that has no turn is dropped.
pub fn Roster.tick_of(self, turns: [Turn]) -> Tick {
  Tick {
    number: @next_tick,
    members: turns.map(turn => MemberInputs {
      member: turn.seat.member,
      inputs: inputs_in(turn.frame),
    }),
    // A delay that's too long is only sluggish, while one that's too short stalls everyone.
    delay: turns.filter_map(turn => requested_delay(turn.frame)).max() else @delay,
    joined: @newcomers(turns),
    left: turns.filter(turn => turn.frame.has(:leave)).map(turn => turn.seat.member),
    dropped: @seats
      .filter(seat => not turns.any(turn => turn.seat == seat))
      .map(seat => seat.member),
  }
}

// Several members may invite the same newcomer. An invitation to a member does nothing.
fn Roster.newcomers(self, turns: [Turn]) -> List<Member> {
  var invited = turns.flat_map(turn => invited_in(turn.frame)).sorted()
  invited.dedup()
  invited.filter(member => @seat_of(member) is none)
}

// The roster for the tick after this one.
pub fn Roster.after(take self, tick: Tick) -> Roster {
  var next = self
  next.next_tick += 1
  next.delay = tick.delay
  if tick.joined.is_empty() and tick.left.is_empty() and tick.dropped.is_empty() { return next }

  next.lineage =
    crc.crc32(next.lineage, bytes.encode((tick.number, tick.joined, tick.left, tick.dropped)))
  next.seats.retain(seat => not tick.left.has(seat.member) and not tick.dropped.has(seat.member))
  for member in tick.joined { next.seats.push(Seat { member, key: next.lineage }) }
  next.seats.sort_by(seat => seat.member)
  next
}

pub spec fn inputs_among(commands: [Command]) -> [List<u8>] {
  commands.filter_map(command => if command is :input(input) { input } else { none })
}

fn inputs_in(frame: Frame) -> List<List<u8>> {
  claim result == inputs_among(frame)

  frame.filter_map(command => if command is :input(input) { copy input } else { none })
}

fn invited_in(frame: Frame) -> List<Member> {
  frame.filter_map(command => if command is :invite(member) { member } else { none })
}

fn requested_delay(frame: Frame) -> Delay? {
  frame.filter_map(command => if command is :set_delay(delay) { delay } else { none }).last()
}
