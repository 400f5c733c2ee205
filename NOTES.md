# Notes

## Open questions about the spec
- **What happens when a member vanishes?** Its departure can't travel as a scheduled input, since no
  tick is released without it. We let the program give up on it, and the rest then agree on the
  first tick that it misses. The member that's dropped may still be running, and may have released
  a few ticks that the others release without it, so it counts as a participant only up to that
  tick. If the network splits and both sides give up, each goes on alone. Should a minority stop?
- **Are members trusted?** We take it that they may crash and that the network may do anything, but
  that nobody lies. A member that sends different inputs to different peers can split the session.

## Rules that must always hold
1. Everyone gets the same inputs for each tick, in the same member order.
2. Each of my inputs comes out exactly once, in the order that I gave them, however the delay changes.
3. Once my input for a tick has been sent, nothing can change it.
4. No tick comes out until everyone's input for it is there, and none is skipped or repeated.
5. A new delay, a join or a departure takes effect on the same tick for everyone.
6. Lost, late, repeated or damaged packets only hold the session up. It goes on once packets get through.

Rules 1, 4 and 5 are about the members that haven't been dropped. Rule 6 lasts for `linger` after a
departure, and after that a member that's still waiting has to give up.

## Other rules
- If several members ask for a delay on one tick, the longest wins. Of one member's requests, the last counts.
- After the delay is raised, a few ticks have no inputs. After it's lowered, one tick has several.
- Inputs that would fill more than half a packet on one tick go on to later ticks. An input is never
  split, so one that's larger than `packet_size` makes a larger packet.
- Tick 0 waits until every first member has been heard from. Packets from a different setup are refused.
- After `leave`, nothing more can be scheduled.
- Inviting a current member does nothing, and a newcomer that's invited twice joins once. A member that
  has gone can be invited again under the same number.
- A welcome can only be had between the tick that lists the join and the next. It's for one session of
  each newcomer, and a member that restarts has to be dropped and invited again.
- A packet from a member that's unknown or dropped, or for an earlier stay, is ignored without an error.
- A stalled member gets the inputs that it lacks from any peer that has them. So two members that can't
  reach each other go on slowly through a third.
- One member's `give_up` is enough, since the peers that are stalled on the same tick follow it. If
  someone has already released that tick, nobody is dropped from it. A dropped member isn't told.
- A vote restarts the stall's timer, and the stall then names those who haven't matched the vote.
- A lead of up to one tick gets no pause. Leads are estimated as if latency were the same both ways.
