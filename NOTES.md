# Notes

## Open questions about the spec
- **What happens when a member vanishes?** Its departure can't travel as a scheduled input, since no
  tick is released without it. We let the program give up on it, and the rest then agree on the
  first tick that it misses. The member that's dropped may still be running, and may have released
  a few ticks that the others release without it, so it counts as a participant only up to that
  tick. If the network splits and both sides give up, each goes on alone. Should a minority stop?
- **Are members trusted?** We take it that they may crash and that the network may do anything, but
  that nobody lies. A member that sends different inputs to different peers can split the session.

## Rules that must always hold
1. Everyone gets the same inputs for each tick, in the same member order.
2. Each of my inputs comes out exactly once, in the order that I gave them, however the delay changes.
3. Once my input for a tick has been sent, nothing can change it.
4. No tick comes out until everyone's input for it is there, and none is skipped or repeated.
5. A new delay, a join or a departure takes effect on the same tick for everyone.
6. Lost, late, repeated or damaged packets only hold the session up. It goes on once packets get through.
