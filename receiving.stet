// Taking in a packet.
part of lockstep

// Why a packet was refused. The session is left as it was, and can go on.
pub type PacketError =
  | unreadable  // It's damaged, or its session has another setup.
  | misaddressed  // It wasn't sent by that member to this one.
  | confirms_unsent  // It confirms inputs that this session never sent, as after a restart.
  | changed_input(Member, Int)  // It differs from what that member already sent for that tick.

PacketError is Shown {
  fn text(self) -> Text {
    match self {
      :unreadable => "the packet is damaged, or is from a session with another setup"
      :misaddressed => "the packet wasn't sent by that member to this one"
      :confirms_unsent => "the packet confirms inputs that this session never sent"
      :changed_input(member, tick) => "the packet changes member {member}'s input for tick {tick}"
    }
  }
}

// Takes in a packet. `from` is the member that the transport says it came from.
pub fn Session.receive(edit self, from: Member, wire: [u8], now: Duration) fails PacketError {
  claim never panics except [tick_after]
  claim if fails { identical(self, old self) }
  claim @inbox.keeps_all_of(old @inbox)
  claim every script: Script {
    if (old self).follows(script) and carries_only(wire, script) { @follows(script) }
  }

  claim every poll: Poll {
    if (old self).fits(poll, now) and reports_truly(wire, poll) { @fits(poll, now) }
  }

  // A packet that brings a notice changes nothing else.
  claim identical(@notices, old @notices)
    or identical(self, Session { ..old self, notices: @notices })

  message = packet.decode(wire, @key) else fail :unreadable
  if message.from.member != from or message.to.member != @seat.member { fail :misaddressed }
  if message.to != @seat or @handle_drop(message, now) { return }

  // It's normal to hear from a newcomer before we've released its join, or from one that has left.
  // Only its news of headway counts then.
  var shows_headway = false
  if @peers.get(message.from) is some(sender) {
    if @refusal(message) is some(reason) { fail reason }
    is_catching_up = sender.is_catching_up(message, @roster.next_tick)
    is_arriving = store_runs(edit @inbox, message.runs, @roster.next_tick)
    shows_headway = is_catching_up or is_arriving
    @hear_peer(message, now)
  }

  @note_headway(message.status?.headway else 0, shows_headway, now)
}

fn Session.refusal(self, message: Packet) -> PacketError? {
  if message.confirmed > @outbox.open_tick() { return :confirms_unsent }
  for run in message.runs {
    if @inbox.contradiction(run) is some(tick) { return :changed_input(run.seat.member, tick) }
  }

  none
}

// Returns whether they brought another part of a frame for the next tick.
fn store_runs(edit frames: Inbox, runs: [Run], next_tick: Size) -> Bool {
  claim frames.keeps_all_of(old frames)
  claim every seat: Seat { frames.has(seat) == (old frames).has(seat) }
  claim every script: Script {
    if (old frames).follows(script) and every run in runs { run.follows(script) } {
      frames.follows(script)
    }
  }

  // A peer is seldom more than a delay ahead of us, or stamps more than a delay ahead of itself.
  horizon = next_tick + 2 * max_delay
  var is_arriving = false
  for run in runs {
    held = frames.partial_size(run.seat, next_tick)
    frames.accept(run, horizon)
    if frames.partial_size(run.seat, next_tick) != held { is_arriving = true }
  }

  is_arriving
}

// Takes in all that a peer's packet says, apart from its frames and its news of headway.
fn Session.hear_peer(edit self, message: Packet, now: Duration) {
  proved require @peers.has(message.from) and message.to == @seat
  claim every poll: Poll {
    if (old self).fits(poll, now) and message.fits(poll) { @fits(poll, now) }
  }

  @peers[message.from].hear(message, now)
  status = message.status else return
  hear_answers(edit @peers, status.remarks)
  if edit @survey is some(survey) { survey.gauge.hear(message.from, status, now) }
  if status.missing.has(@seat) { @backlog.note_peer_stall(@outbox.open_tick()) }
}
