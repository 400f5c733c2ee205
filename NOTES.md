# Notes

## Rules that must always hold
1. Everyone gets the same inputs for each tick, in the same member order. No tick comes out until they're
   all there, and none is skipped or repeated. A member that has been dropped may have other ticks.
2. Each of my inputs comes out exactly once, unaltered, in the order that I gave them and on the tick that
   it was promised, however the delay changes, by request or automatically. The exception is one that
   `take_back_input` returns, which never comes out for anyone. No request is ever taken back.
3. Once my input for a tick has been sent, nothing can change it.
4. A new delay, a range, a join or a departure takes effect on the same tick for everyone who hasn't been
   dropped. While a range is in force, the delay is within it. Once a fixed delay applies, no automatic
   change does, even one already on its way, until another range applies.
5. Lost, late, repeated or damaged packets only hold the session up, and none causes a panic. It goes on
   once packets get through. After a departure that only lasts for `linger`, and a member that's still
   waiting then has to give up.
6. Within README.md's limits on input and bandwidth, a match reaches full speed and gets back to it after an
   outage, so that its inputs again take no longer than the delay.
7. Within README.md's limits, a crash never makes members that have a chain of two-way links between them
   drop each other, if they wait as long as it advises. The exception is a newcomer whose host crashes after
   releasing the join with inputs that the survivors never got.
8. A member is sent at most 25 packets at a time, for all its seats together. A packet keeps to
   `packet_size`, unless its header or its single input is too large.
9. No input is freed while a member may still need it passed on. So long as each member has a chain of
   two-way links to the rest, the inputs that everyone has released are freed.
10. A member only gets a notice if another really released that tick without this seat of it. A notice never
    changes which ticks anyone releases.
11. Those that have dropped a seat send it at most one packet at a time, with no inputs, and none once it has
    been both dropped and silent for `linger`. It never holds up their stalls' timers, their pauses or
    `is_finished`. A member that left before the drop still waits for it, as rule 5 requires.

## Other rules
### Inputs and packets
- Tick 0 waits until every first member has been heard from. Packets from a different setup are refused.
- After the delay is raised, a few ticks have no inputs. After it's lowered, one tick has several, and is
  sealed later. That can stall a busy match briefly.
- Inputs that are given in a stall or a pause gather on one tick until they fill 16 packets, counted as in
  README.md's limit. That tick is sealed when an input or a request spills over to the next. Taking back an
  input frees its room, but doesn't reopen a full tick.
- A tick is sealed even if `outgoing` has yet to be called, or there are no peers.
- A peer is sent up to 8 packets of a member's own inputs, or 16 until it has those that gathered in a stall,
  and one more if the header leaves no room. A stalled peer also gets up to 8 of the inputs that it lacks,
  and the votes, from anyone who has them. A light match on a good link sends one packet.
- Of the 25 packets for a member that has come back, one is set aside for each dropped seat that's still sent
  to, up to four, and two for its seats that have left. Those earlier seats also take what the current one
  doesn't use, starting with the one of each kind that was heard from last.
- If there's a stall while any round trip is over two ticks longer than its shortest, a member eases off toward
  all its peers, for four round trips or until it has recovered. It sends each new input four times, and the
  rest once in a round trip, but a status after every `advance`. If that doesn't help, it tries less and less often.
- Members that can't reach each other ask those in between how far the other has got. That adds up to 200
  bytes to a header, and inputs are freed about a delay later.
- A packet from a member that's unknown or dropped, or for an earlier seat, is ignored without an error, apart
  from a notice, and an unknown member's news of headway.
- A member that lies can split the session, or fill a peer's memory with a tick's inputs that never end.

### The automatic delay
- The tick that brings in a range only moves the delay into it. Asking again for the range that's in force
  changes nothing. A range binds later newcomers, and outlasts whoever asked. An empty one is refused.
- A steady link needs what README.md advises for a fixed delay, by the round trip that the loop sees. Loss
  counts if it happens about three times in two seconds. Long frames count if the loop keeps up and they're
  shorter than an outage. The wait for a newcomer doesn't count, and a member that's alone needs only the least.
- README.md's times are counted in ticks, so longer or slower ticks stretch them. A fall can start later if a
  round trip still takes over three seconds.
- The wait before a fall stands still while any link is silent or has yet to be measured. That news takes about
  a delay to get round, so a fall that's under way goes on for that long.
- `delay_need` leaves out a silent link, and names the lowest pair on a tie. It's none without a range or a peer,
  for a range's first second or two, and for a member that has left.

### Joining and leaving
- Inviting a current member does nothing, and a newcomer that's invited twice joins once. A member that has gone
  can be invited again, but not on the tick that lists it as left or dropped.
- A welcome can only be had between the tick that lists the join and the next.
- After `leave`, every call that schedules or takes back fails with `AlreadyLeaving`, even if there's no input.
- A member that has left stops waiting for a peer once anyone says that this peer has released its last tick.

### Stalls, votes and pauses
- There's no majority rule, since the survivor of a match of two must be able to go on. If the network splits
  and both sides give up, each goes on alone. Nobody is dropped from a tick that someone has already released.
- A vote restarts the stall's timer, and the stall then names those who haven't matched the vote.
  `given_up_on` includes a vote that was only followed, and empties when the tick comes out.
- The timer also restarts when any member that's stalled, or has left, sees headway: another part of a tick's
  inputs that take several packets, or a member on an earlier tick getting further. That news is passed on,
  and a member that leaves on the tick of a join sends it to the newcomer too.
- A lead of up to one tick gets no pause, or up to a frame in a loop that runs several ticks in one and keeps up.
  A longer lead is used up a round trip at a time. Leads are estimated as if latency were the same both ways.
- A member that also trails a peer takes that off its lead, so those in front pause first. Nor does it pause so
  long that a peer that it trails would be closer to a stall than it is itself.

### Notices
- A member sends notices as soon as it drops someone, and stops if that one has dropped it too. One arrives within
  a round trip and four ticks of packets passing both ways, however long its receiver was away, so long as the
  sender is still playing and its `linger` is longer than the time between its calls of `outgoing`.
- A notice's `kept` is in ascending order. It has those that leave on its tick, but not those that join on it.
- A notice goes by seats. It doesn't count if it's about an earlier seat, or from one that its receiver has
  dropped, even later. It does if the sender has come back in a new seat, or is a newcomer whose join the receiver
  has yet to reach. Once the receiver has released its tick, it only counts while the sender's seat is a member.
- If several groups have dropped a member, it gets the largest, or on a tie the one with the lowest member.
