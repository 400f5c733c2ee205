// For tests that hand each packet over themselves. The rest use a Game, from sim/game.tests.
import lockstep { Delay, Member, Session, Setup, Tick }
import ./sim/network { tick_length }

pub fn setup(members: [Member], delay: Delay = 2) -> Setup {
  Setup { id: "test", members: copy members, delay, tick_length }
}

pub fn inputs_of(tick: Tick, member: Member) -> List<List<u8>> {
  tick.members.filter(each => each.member == member).flat_map(each => each.inputs)
}

// A session for each of this many members, numbered from 0.
pub fn sessions(count: Size, delay: Delay = 2) -> List<Session> {
  members = List.filled_by(count, i => i)
  members.map(me => Session.new(setup(members, delay), me))
}

pub fn packet_to(session: Session, to: Member) -> List<u8> {
  (session.outgoing(0s).first_where(each => each.to == to) else panic("{to} isn't a peer")).bytes
}

// Hands one member's packet to another.
pub fn deliver(edit all: List<Session>, from: Member, to: Member) {
  all[to].receive(from, packet_to(all[from], to), 0s)
}

// Hands over a packet each way between every two of these members.
pub fn exchange(edit all: List<Session>, members: [Member]) {
  for from in members {
    for to in members {
      if from != to { deliver(edit all, from, to) }
    }
  }
}
