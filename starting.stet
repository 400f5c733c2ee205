// Starting a session from a setup. membership.stet starts a newcomer's.
part of lockstep

// What the first members have to agree on. Sessions whose setups differ refuse each other's
// packets.
pub data Setup is Bytes {
  id: Text,  // Use a new one each time, so that no packet from an earlier session is accepted.
  members: List<Member>,  // In any order.
  delay: Delay,
  tick_length: TickLength,
}

pub type TickLength = Duration where it > 0s

// What each member may choose for itself.
pub data Options {
  // An input is never split, so a packet is larger if one alone doesn't fit.
  packet_size: Size = 1200,
  // How long to keep sending after a departure, so that both sides can finish their shared ticks.
  // A dropped member is told so until it has been silent for this long.
  linger: Duration = 10s,
}

pub type SetupError = not_a_member(Member) | listed_twice(Member) | unreadable_welcome

SetupError is Shown {
  fn text(self) -> Text {
    match self {
      :not_a_member(member) => "{member} isn't one of the members that start on this tick"
      :listed_twice(member) => "member {member} is listed twice"
      :unreadable_welcome => "the welcome is damaged"
    }
  }
}

// Starts a session at tick 0. Each of `setup.members` calls this with the same setup.
pub fn Session.new(setup: Setup, me: Member, options: Options = Options {}) -> Session
    fails SetupError {
  claim if succeeds {
    result.is_fresh() and every tick: Int { result.own_inputs(tick).is_empty() }
  }

  members = setup.members.sorted()
  for i in 1..members.size {
    if members[i - 1] == members[i] { fail :listed_twice(members[i]) }
  }

  key = crc.crc32(0, bytes.encode(Setup { ..setup, members }))
  start(key, setup.tick_length, Roster.new(members, setup.delay, key), me, options)
}

fn start(key: u32, tick_length: TickLength, first: Roster, me: Member, options: Options) -> Session
    fails SetupError {
  claim if succeeds {
    result.seat.member == me and result.roster == first and result.is_fresh()
  }

  seat = first.seat_of(me) else fail :not_a_member(me)
  var own = Outbox.new(first.next_tick)
  own.seal_before(first.next_tick + first.delay)
  var peers = Map<Seat, Peer>(), theirs = Inbox.new()
  meet_new_peers(edit peers, edit theirs, first, seat)
  Session {
    key,
    tick_length,
    options,
    seat,
    roster: first,
    outbox: own,
    inbox: theirs,
    peers,
    backlog: Backlog.new(),
    throttle: Throttle.new(tick_length),
    cadence: Cadence.new(tick_length),
  }
}
