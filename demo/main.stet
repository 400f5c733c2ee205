// Players share a score table over a network that loses every fifth packet. Along the way the delay
// changes, one player joins, one leaves, one crashes, and one freezes and has to join again. Then
// the network slows down, and the match chooses a longer delay by itself.
import lockstep { Member, Session, Setup, Stall, Tick }

const tick_length = 50ms
const patience = 2s

// The shared simulation. Nothing but a released tick may change it.
data World { scores: Map<Member, Int> = Map() }

fn World.apply(edit self, tick: Tick) {
  for each in tick.members {
    for input in each.inputs {
      @scores.get_or_insert(each.member, 0) += input.sum(n => Int(n))
    }
  }
}

data Player {
  me: Member,
  session: Session,
  world: World = World {},
  step_length: Duration = tick_length,
  next_due: Duration = 0s,
  awake_since: Duration = 0s,
  has_stopped: Bool = false,
}

// What a program does each time around its loop. It returns the tick that it applied, if any.
fn Player.update(edit self, edit network: Network, now: Duration) -> Tick? {
  for packet in network.take_arrivals(@me, now) {
    @session.receive(packet.from, packet.bytes, now) catch e { Log.line("ignored a packet: {e}") }
  }

  if now < @next_due { return none }
  if now - @next_due >= patience / 2 {
    @awake_since = now
    @next_due = now
  }

  // This comes first, since a notice no longer counts once a tick has dropped its sender.
  if @is_left_behind(now) {
    Console.print("{@me} stops, since the others have gone on without it")
    @has_stopped = true
  }

  released = if @has_stopped { none } else { @play(now) }
  for packet in @session.outgoing(now) { network.send(@me, packet.to, packet.bytes, now) }
  @next_due += @step_length + @session.pause(now)
  released
}

fn Player.play(edit self, now: Duration) -> Tick? {
  released = @session.advance(now)
  if released is some(tick) { @world.apply(tick) }
  if @overdue_stall(now) is some(stall) {
    Console.print("{@me} gives up on {stall.waiting_for} after {stall.duration}")
    @session.give_up(now)
  }

  released
}

// Time that we spent frozen doesn't count, or we might drop the others before their notice could
// come.
fn Player.overdue_stall(self, now: Duration) -> Stall? {
  stall = try @session.stall(now)
  if min(stall.duration, now - @awake_since) >= patience { stall } else { none }
}

// Whether everyone else has gone on without us, apart from any that we've given up on or are about
// to. A notice from fewer is no reason to stop, or one rash member could end everyone's match.
fn Player.is_left_behind(self, now: Duration) -> Bool {
  notice = @session.drop_notice() else return false
  silent = @session.given_up_on() + (@overdue_stall(now)?.waiting_for else [])
  @session.members().all(member => member == @me or notice.kept.has(member) or silent.has(member))
}

// This stands in for a UDP socket.
data Network {
  in_flight: List<Datagram> = [],
  sent: Map<(Member, Member), Int> = Map(),
  latency: Duration = 100ms,
}

data Datagram { from: Member, to: Member, bytes: List<u8>, arrives: Duration }

fn Network.send(edit self, from: Member, to: Member, bytes: [u8], now: Duration) {
  // Each link has its own count, or five packets a tick would always lose the same one.
  @sent.increment((from, to))
  if @sent[(from, to)] % 5 != 0 {
    @in_flight.push(Datagram { from, to, bytes: copy bytes, arrives: now + @latency })
  }
}

fn Network.take_arrivals(edit self, to: Member, now: Duration) -> List<Datagram> {
  arrivals = @in_flight.filter(each => each.to == to and each.arrives <= now)
  @in_flight.retain(each => each.to != to or each.arrives > now)
  arrivals
}

// What the players do, and when.
fn act(edit players: Map<Member, Player>, now: Duration) {
  if now < 4s and now.ms() % 500 == 0 {
    for me, edit player in players { _ = player.session.add_input([u8(me)]) }
  }

  if now == 1s { _ = players[2].session.set_delay(5) }
  if now == 2s { _ = players[1].session.invite(4) }
  if now == 4s { _ = players[2].session.leave() }
  if now == 5s { players.swap_remove(3) }
  if now == 12s { _ = players[1].session.invite(4) }
  if now == 13s { _ = players[1].session.set_delay_range(2, 8) }
}

fn is_frozen(member: Member, now: Duration) -> Bool { member == 4 and 8s <= now < 11s }

fn report(tick: Tick, earlier_delay: Int) {
  if tick.delay != earlier_delay {
    Console.print("tick {tick.number}: the delay is now {tick.delay}")
  }

  for member in tick.joined { Console.print("tick {tick.number}: {member} joins") }
  for member in tick.left { Console.print("tick {tick.number}: {member} leaves") }
  for member in tick.dropped { Console.print("tick {tick.number}: {member} is dropped") }
}

fn main() {
  setup = Setup { id: "demo", members: [1, 2, 3], delay: 3, tick_length }
  var players = Map.of(setup.members, me => (me, Player { me, session: Session.new(setup, me) }))
  var network = Network {}
  for step in 0..2500 {
    now = 10ms * step
    if now == 14s { network.latency = 400ms }
    act(edit players, now)
    for me in players.keys() {
      if is_frozen(me, now) { continue }
      earlier_delay = players[me].session.delay()
      tick = players[me].update(edit network, now) else continue
      if me != 1 { continue }
      report(tick, earlier_delay)

      // A real program sends the welcome and the world to the newcomer, over a reliable channel.
      welcome = players[me].session.welcome() else continue
      world = copy players[me].world
      for newcomer in tick.joined {
        players[newcomer] = Player {
          me: newcomer,
          session: Session.join(welcome, newcomer),
          world,
          next_due: now,
        }
      }
    }

    players.retain((_, player) => not player.has_stopped and not player.session.is_finished(now))
  }

  if players[1].session.delay_need() is some(need) {
    Console.print("the link between {need.between.0} and {need.between.1} needs {need.ticks} ticks")
  }

  for me in players.keys().sorted() { Console.print("{me} sees {players[me].world.scores}") }
}
