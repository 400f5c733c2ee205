# Notes

## Open questions about the spec
There are none.

## Rules that must always hold
1. Everyone gets the same inputs for each tick, in the same member order.
2. Each of my inputs that I haven't taken back comes out exactly once, in the order that I gave them, on the
   tick that it was promised, however the delay changes.
3. Once my input for a tick has been sent, nothing can change it.
4. No tick comes out until everyone's input for it is there, and none is skipped or repeated.
5. A new delay, a join or a departure takes effect on the same tick for everyone.
6. Lost, late, repeated or damaged packets only hold the session up. It goes on once packets get through.
7. Within README.md's limits, a match reaches full speed. One that has the bandwidth that README.md asks for
   gets back to full speed after an outage, and its inputs again take no longer than the delay.
8. Within README.md's limit, a crash never makes members that have a chain of two-way links between them
   drop each other, if they wait as long as it advises before giving up.
9. A member is sent at most 25 packets at a time, for all its stays together. A packet keeps to
   `packet_size`, unless its header or its single input is too large.
10. No packet causes a panic.
11. No input is freed while a member may still need it passed on. So long as each member has a chain of
    two-way links to the rest, the inputs that everyone has released are freed.
12. A member is only told that it was dropped if another really released that tick without this stay of it.
13. Being told never changes which ticks anyone releases.
14. A dropped stay is sent at most one packet at a time, with no inputs, and none once it has been both
    dropped and silent for `linger`. It never holds up a stall's timer, a pause or `is_finished`.
15. While a range is in force the delay is within it, and everyone has the same range and delay on every tick.
16. Once a fixed delay applies, no automatic change does, even one already on its way, until another range applies.
17. Automatic changes never drop, repeat, reorder or alter anyone's inputs.
18. An input that `take_back_input` returns never comes out, for anyone. No request is ever taken back.

Rules 1, 4, 5 and 15 are about the members that haven't been dropped. Rule 6 lasts for `linger` after a
departure, and after that a member that's still waiting has to give up. Rule 8 doesn't cover a newcomer
whose host crashes after releasing the join with inputs that the survivors never got. Rule 14 is about the
members that dropped that stay. One that left before the drop still waits for it, as rule 6 requires.

## Other rules
- Giving up is a vote that a program has to start. There's no majority rule, since the survivor of a
  match of two must be able to go on. If the network splits and both sides give up, each goes on alone.
- Members may crash, but are trusted not to lie. One that lies can split the session, or fill a peer's
  memory with a tick's inputs that never end.
- Of one member's requests for a delay or a range on one tick, the last counts. Between members a fixed delay
  beats a range, and the longest wins. Of ranges, the highest most wins, and then the highest least.
- The tick that brings in a new range only moves the delay into it. Asking again for the range that's in
  force changes nothing, and doesn't hold up an automatic change.
- The wait before the delay falls stands still while any link is silent or has yet to be measured, and then
  goes on from where it was. Links are only measured under a range, so `delay_need` is none for its first
  second or two.
- `delay_need` leaves out a link that's silent, and is none for a member that has left.
- After the delay is raised, a few ticks have no inputs. After it's lowered, one tick has several.
- Inputs that are given in a stall or a pause gather on one tick until they fill 16 packets, and then on
  the next. Packets are counted with 160 bytes set aside, as in README.md's limit. Taking back the input that
  spilled over doesn't reopen the full tick.
- A member eases off toward all its peers at once, whichever link shows a queue. It still sends each a status
  after every `advance`, and passes on other members' inputs once in a round trip.
- Tick 0 waits until every first member has been heard from. Packets from a different setup are refused.
- After `leave`, nothing more can be scheduled, and `take_back_input` is refused even if there's no input.
- Inviting a current member does nothing, and a newcomer that's invited twice joins once. A member that
  has gone can be invited again under the same number, but not on the tick that lists it as left or dropped.
- Of the 25 packets for a member that has come back, one is set aside for each dropped stay that's still
  sent to, up to four, and two for its stays that have left. Those earlier stays also take what the current
  one doesn't use, starting with the one of each kind that was heard from last.
- A welcome can only be had between the tick that lists the join and the next. It's for one session of
  each newcomer, and a member that restarts has to be dropped and invited again.
- A packet from a member that's unknown or dropped, or for an earlier stay, is ignored without an error,
  apart from a notice, and an unknown member's news of headway. A dropped one is answered with a notice.
- A stalled member gets the inputs and votes that it lacks from any peer that has them. So two members
  that can't reach each other go on slowly through the others, if a chain of two-way links joins them.
- A member that has left stops waiting for a peer once anyone says that this peer has released its last tick.
- One member's `give_up` is enough, since the peers that are stalled on the same tick follow it. If
  someone has already released that tick, nobody is dropped from it.
- A notice's `kept` has those that leave on its tick, but not those that join on it.
- A notice goes by its sender's stay. So it counts if the sender was dropped and has come back, or is a
  newcomer whose join this member has yet to reach. Once this member has released its tick, it only counts
  while that stay is among the members.
- A member starts sending notices as soon as it drops someone, and stops if that one has dropped it too.
- A stall's duration is time on the clock. Leaving out a freeze is the program's job.
- A vote restarts the stall's timer, and the stall then names those who haven't matched the vote.
- A stall's timer also restarts when any member that's stalled, or has left, sees headway: another part
  of a tick's inputs that take several packets, or a member on an earlier tick getting further. That news
  is passed on, and a member that leaves on the tick of a join sends it to the newcomer too.
- A lead of up to one tick gets no pause. Leads are estimated as if latency were the same both ways.
  A member that also trails a peer takes that off its lead, so those in front pause first. Nor does
  it pause so long that a peer that it trails would be closer to a stall than it is itself.
- A loop that runs several ticks in a frame, and keeps up, may lead by a whole frame before it's told to pause.
