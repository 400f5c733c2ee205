import lockstep { Delay, Member, Session, Setup, Tick }

pub const tick_length = 10ms

pub fn setup(members: [Member], delay: Delay = 2) -> Setup {
  Setup { id: "test", members: copy members, delay, tick_length }
}

pub fn inputs_of(tick: Tick, member: Member) -> List<List<u8>> {
  tick.members.filter(each => each.member == member).flat_map(each => each.inputs)
}

// A session for each of the members 1 to `count`.
pub fn sessions(count: Size, delay: Delay = 2) -> List<Session> {
  members = List.filled_by(count, i => i + 1)
  members.map(me => Session.new(setup(members, delay), me))
}

pub fn packet_to(session: Session, to: Member) -> List<u8> {
  (session.outgoing(0s).first_where(each => each.to == to) else panic("{to} isn't a peer")).bytes
}

// Hands one member's packet to another. Member n is `all[n - 1]`.
pub fn deliver(edit all: List<Session>, from: Member, to: Member) {
  all[to - 1].receive(from, packet_to(all[from - 1], to), 0s)
}
