// Why all members release the same ticks. Members start from equal rosters, and hold only frames
// that were really sent. So those that keep each other turn equal rosters into equal ticks, and so
// into equal rosters again. Users can't import this file.
import ./core/log { Command }
import ./core/packet { carries_only, reports_truly, stays_true }
import ./core/poll { Poll }
import ./core/roster { Roster, Seat }
import ./core/script { Script }
import ./lockstep {
  DropNotice, Member, Options, Session, Setup, TakenInput, Tick, still_fits, ticks_agree,
}

pub fn start_both(setup: Setup, a: Member, b: Member, options: Options) -> (Session, Session) {
  claim if succeeds { result.0.is_level_with(result.1) }

  (Session.new(setup, a, options), Session.new(setup, b))
}

// A newcomer starts where the member that welcomed it stands.
pub fn welcome(sponsor: Session, newcomer: Member) -> Session? {
  claim if succeeds and result is some(joined) { joined.is_level_with(sponsor) }

  Session.join(try sponsor.welcome(), newcomer)
}

// The sender may be as it was at any earlier time, and the packet may have been meant for anyone.
// So this covers packets that are late, repeated or out of order.
pub fn deliver(
  sender: Session,
  pick: Int,
  edit receiver: Session,
  from: Member,
  sent: Duration,
  now: Duration,
) {
  claim every script: Script {
    if sender.follows(script) and (old receiver).follows(script) { receiver.follows(script) }
  }

  if sender.outgoing(sent).get(pick) is some(packet) { receiver.receive(from, packet.bytes, now) }
}

// That members drop the same ones takes a whole match to show, which `releases_agree` does.
pub fn advance_both(
  edit a: Session,
  edit b: Session,
  a_now: Duration,
  b_now: Duration,
) -> (Tick?, Tick?) {
  claim every script: Script {
    if (old a).is_level_with(old b) and (old a).follows(script) and (old b).follows(script) {
      if result is (some(x), some(y)) and x.dropped == y.dropped { x == y and a.is_level_with(b) }
    }
  }

  prove every script: Script {
    if a.is_level_with(b) and a.follows(script) and b.follows(script) {
      a.is_about_to_agree_with(b)
    }
  } by {
    ticks_agree(a, b, script)
  }

  (a.advance(a_now), b.advance(b_now))
}

// An input that has just been given can always be taken back, and then every tick is as it was.
pub fn give_and_take_back(edit session: Session, input: [u8]) -> (Int, TakenInput?) {
  claim if succeeds {
    result.1 is some(taken) and taken.bytes == input and taken.tick == result.0
  }

  claim every tick: Int { session.own_inputs(tick) == (old session).own_inputs(tick) }

  tick = session.add_input(input)
  (tick, session.take_back_input())
}

pub data Player { session: Session, now: Duration }

// A tick, and the session as it was just before it released it.
pub data Release { session: Session, tick: Tick }

// Any number of sessions, whose calls may be made in any order. Any packet that has ever been sent
// may reach any of them. The poll is on one tick, which may be any.
pub type Match {
  players: List<Player> = [],
  sent: List<List<u8>> = [],
  releases: List<Release> = [],
  poll: ProofOnly<Poll>,
  script: ProofOnly<Script>,
  // No two sessions have one seat, the script has the frames that they've sealed, and their rosters
  // are as `Poll.expects`.
  is_as_assumed: ProofOnly<Bool> = proof_only(true),
}
  claim not @is_as_assumed or (@poll.is_sound() and have_own_seats(@players, @poll))
  claim not @is_as_assumed or every player in @players { player.agrees_with(@poll, @script) }
  claim not @is_as_assumed
    or every wire in @sent { reports_truly(wire, @poll) and carries_only(wire, @script) }
  claim not @is_as_assumed or every release in @releases { release.agrees_with(@poll, @script) }

spec fn have_own_seats(players: [Player], poll: Poll) -> Bool {
  (every j in 0..players.size {
    every i in 0..players.size {
      i == j or players[i].session.own_seat() != players[j].session.own_seat()
    }
  })
    and every seat: Seat {
      poll.has_nothing_of(seat)
        or any i in 0..players.size { players[i].session.own_seat() == seat }
    }
}

spec fn Player.agrees_with(self, poll: Poll, script: Script) -> Bool {
  @session.fits(poll, @now) and @session.follows(script)
}

spec fn Release.is_in(self, poll: Poll) -> Bool {
  @tick.number == poll.tick() and poll.has(@session.own_seat())
}

spec fn Release.drops(self, other: Release) -> Bool {
  @tick.dropped.has(other.session.own_seat().member)
}

spec fn Release.agrees_with(self, poll: Poll, script: Script) -> Bool {
  not @is_in(poll) or @session.has_released(@tick, poll, script)
}

// Members that keep each other release identical ticks, however rashly anyone gives up.
pub proof fn releases_agree(game: Match, i: Size, j: Size) {
  require game.is_as_assumed, i < game.releases.size, j < game.releases.size
  require game.releases[i].is_in(game.poll), game.releases[j].is_in(game.poll)

  spec a = game.releases[i]
  spec b = game.releases[j]
  claim a.tick == b.tick or a.drops(b) or b.drops(a)

  lockstep.released_ticks_agree(a.session, a.tick, b.session, b.tick, game.poll, game.script)
}

// A member only gets a notice if its sender has released that tick without this seat.
pub proof fn notice_is_true(game: Match, at: Size, sender: Seat, notice: DropNotice) {
  require game.is_as_assumed, at < game.players.size
  require game.players[at].session.has_notice(sender, notice)
  require game.poll.has(sender), notice.tick == game.poll.tick()

  spec receiver = game.players[at].session.own_seat()
  claim any player in game.players {
    player.session.own_seat() == sender and player.session.next_tick() > notice.tick
  }

  claim every release in game.releases {
    if release.session.own_seat() == sender and release.tick.number == notice.tick {
      release.session.next_roster().seats.has(receiver)
        and release.tick.dropped.has(receiver.member)
        and every member: Member {
          notice.kept.has(member)
            == (release.session.next_roster().has(member) and not release.tick.dropped.has(member))
        }
    }
  }
}

pub fn Match.new(roster: Roster, script: Script) -> Match {
  Match { poll: proof_only(Poll.new(roster)), script: proof_only(script) }
}

// `Session.new` and `Session.join` both give a fresh session.
pub fn Match.add(edit self, session: Session, now: Duration) {
  proved require session.is_fresh()

  spec seat = session.own_seat()
  spec is_as_assumed = @is_as_assumed
    and session.has_sealed_only(@script)
    and @poll.expects_start(seat, session.next_roster())
    and every player in @players { player.session.own_seat() != seat }
  @players.push(Player { session, now })
  @is_as_assumed = proof_only(is_as_assumed)
}

pub fn Match.wait(edit self, at: Size, now: Duration) {
  require at < @players.size, @players[at].now <= now

  prove if @is_as_assumed { @players[at].session.fits(@poll, now) }

  @players[at].now = now
}

pub fn Match.send(edit self, at: Size) {
  require at < @players.size

  for packet in @players[at].session.outgoing(@players[at].now) { @sent.push(packet.bytes) }
}

pub fn Match.deliver(edit self, at: Size, pick: Size, from: Member) {
  require at < @players.size, pick < @sent.size

  now = @players[at].now
  @players[at].session.receive(from, @sent[pick], now)
}

pub fn Match.schedule(edit self, at: Size, command: Command) {
  require at < @players.size

  var session = copy @players[at].session
  _ = match command {
    :input(input) => session.add_input(input)
    :set_delay(delay) => session.set_delay(delay)
    :set_range(range) => session.set_delay_range(range.least, range.most)
    :invite(member) => session.invite(member)
    :leave => session.leave()
    :report(_) => return  // Only `advance` schedules these.
  }

  @replace(at, session, @poll, proof_only(true))
}

pub fn Match.take_back_input(edit self, at: Size) {
  require at < @players.size

  var session = copy @players[at].session
  _ = session.take_back_input()
  @replace(at, session, @poll, proof_only(true))
}

pub fn Match.give_up(edit self, at: Size) {
  require at < @players.size

  var session = copy @players[at].session
  session.give_up(@players[at].now)
  @replace(at, session, proof_only(session.record_in(@poll, none)), proof_only(true))
}

pub fn Match.advance(edit self, at: Size) {
  require at < @players.size

  earlier = copy @players[at].session
  var session = copy earlier
  released = session.advance(@players[at].now)
  spec is_expected = @poll.expects(session.own_seat(), earlier.next_roster(), session.next_roster())
  @replace(at, session, proof_only(session.record_in(@poll, released)), proof_only(is_expected))
  if released is some(tick) { @releases.push(Release { session: earlier, tick }) }
}

// Stores a session after a call, with what that call added to the poll.
fn Match.replace(
  edit self,
  at: Size,
  session: Session,
  poll: ProofOnly<Poll>,
  is_expected: ProofOnly<Bool>,
) {
  require at < @players.size
  spec seat = session.own_seat()
  spec is_as_assumed = old @is_as_assumed and is_expected and session.has_sealed_only(old @script)
  proved require seat == @players[at].session.own_seat()
  proved require not is_as_assumed
    or (poll.is_sound()
      and poll.extends(@poll, seat)
      and session.fits(poll, @players[at].now)
      and session.follows(@script))
  claim @is_as_assumed == is_as_assumed
    and identical(@poll, poll)
    and identical(@script, old @script)

  prove every i, player in @players {
    if is_as_assumed and i != at { player.session.fits(poll, player.now) }
  } by {
    still_fits(player.session, @poll, poll, seat, player.now)
  }

  prove every wire in @sent {
    if is_as_assumed { reports_truly(wire, poll) }
  } by {
    stays_true(wire, @poll, poll, seat)
  }

  @is_as_assumed = proof_only(is_as_assumed)
  @players[at].session = session
  @poll = poll
}
