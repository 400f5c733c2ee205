// Why all members release the same ticks. Together these laws are an induction: members start from
// equal rosters, hold only frames that were really sent, and so turn equal rosters into equal ticks
// and equal rosters again. Users can't import this file.
import ./core/script { Script }
import ./lockstep { Member, Options, Session, Setup, Tick, ticks_agree }

pub fn start_both(setup: Setup, a: Member, b: Member, options: Options) -> (Session, Session) {
  claim if succeeds { result.0.is_level_with(result.1) }

  (Session.new(setup, a, options), Session.new(setup, b))
}

// A newcomer starts where the member that welcomed it stands.
pub fn welcome(sponsor: Session, newcomer: Member) -> Session? {
  claim if succeeds and result is some(joined) { joined.is_level_with(sponsor) }

  Session.join(try sponsor.welcome(), newcomer)
}

// The sender may be as it was at any earlier time, and the packet may have been meant for anyone.
// So this covers packets that are late, repeated or out of order.
pub fn deliver(
  sender: Session,
  pick: Int,
  edit receiver: Session,
  from: Member,
  sent: Duration,
  now: Duration,
) {
  claim every script: Script {
    if sender.follows(script) and (old receiver).follows(script) { receiver.follows(script) }
  }

  if sender.outgoing(sent).get(pick) is some(packet) { receiver.receive(from, packet.bytes, now) }
}

// Nobody is dropped unless a member gives up. That they then drop the same members isn't proved.
pub fn advance_both(
  edit a: Session,
  edit b: Session,
  a_now: Duration,
  b_now: Duration,
) -> (Tick?, Tick?) {
  claim every script: Script {
    if (old a).is_level_with(old b) and (old a).follows(script) and (old b).follows(script) {
      if result is (some(x), some(y)) and x.dropped == y.dropped { x == y and a.is_level_with(b) }
    }
  }

  prove every script: Script {
    if a.is_level_with(b) and a.follows(script) and b.follows(script) {
      a.is_about_to_agree_with(b)
    }
  } by {
    ticks_agree(a, b, script)
  }

  (a.advance(a_now), b.advance(b_now))
}
