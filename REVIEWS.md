# Reviews

## 2027-01-08
I ran the demo's loop on a simulated network with a clock in milliseconds. I tried links that were broken,
slower one way, lossy or jittery, loops out of phase, a slow member, crashes around joins and departures,
sparse and oversized inputs, 64-bit member numbers, clocks decades apart, and matches of up to 200.
I also searched the generated tests for five minutes. No two members that kept each other released
different ticks, and nothing panicked.

### Bugs, worst first
Each is fixed, and has a plain test and a drawn one.

| Input | The right answer | What it did |
|-|-|-|
| Of five members, 1 can't reach 2, and 3 can't reach 4. Then 5 crashes. | Only 5 is dropped (rule 8 in NOTES.md). | It split into [1, 3], [2] and [4]. |
| A crash leaves a member far behind. It's to welcome a newcomer, or the newcomer's host has left, or a peer only reaches it through others. | The same. | That member or the newcomer was dropped. |
| Three members, with one link 250 ms slower one way, and a delay that covers it. | Full speed (README.md). | All three kept pausing, and lost 15% of their ticks. |
| An input of 1,300 bytes on every other tick, with a round trip of 16 ticks. | Full speed, since that's 8 packets. | It kept stalling, and lost 14% of its ticks. |

### For the owner to decide
The owner has since decided the first five, and README.md says what holds now.
- A member welcomed a newcomer, and crashed before its last inputs reached the rest. The newcomer ended up alone.
- One input of 70 KB, on a link with UDP's limit, got its member dropped. No call failed.
- A member left in an outage of 11 s, and was told that it had finished. Its peer listed it as dropped.
- A member that froze for 3 s was dropped, and then went on alone as if the others had crashed.
- Three members with inputs of 200 bytes held 220 MB in all after half an hour with one link broken.
- When everyone is stalled at once, as at the start, one step costs each member about 14 ms in a match of
  100, and 50 ms in one of 200. An ordinary step takes under 1 ms.

### What the claims permit
- The claim that a member that's behind never pauses compares it with its peers' last reports. In a
  running match everyone is ahead of those, so it would let everyone pause.
- The claims on `stall` would let it never report one.
- No claim says that a packet is accepted, or carries any input, or that a vote drops only those who crashed.

README.md lists all of those as only tested. Its advice on the delay, the size of an input, the size of a
match and the wait for a newcomer promised too much, and is corrected.

## 2027-01-08, after drop notices, the automatic delay and taking back
I ran the demo's loop on a simulated network with a clock in milliseconds. I tried loops that turn every 1 to
140 ms, ticks of 4 to 50 ms, loss, jitter, spikes of latency, broken and one-sided links, loads at the limit, and
40 members. I drew 400 changes of latency, 600 matches with undos, joins, departures, crashes and freezes, and
1,500 with splits and rash votes. Members that kept each other always agreed, no input that was taken back came
out, and nothing panicked. In the drawn changes the delay always rose in time, and fell in time from any latency
over 130 ms. Only three members ended with a drop notice, all true, so those were tried lightly.

### Bugs, worst first
Neither is fixed. Both use `Player.update` from the demo, with ticks of 16 ms, a first delay of 3, no inputs
and no loss. The counts are member 0's ticks in the fifth minute, and full speed is 3,750.

**1. A range chooses too short a delay for a game that runs several ticks in a frame.**
- Input: two members, 20 ms apart each way, with the range 1 to 255. Each wakes every 50 ms, 7 ms apart,
  and calls `update` until it has caught up with its clock.
- The right answer: a delay of at least 3. README.md says that a steady link needs half its round trip as
  the loop sees it, rounded up, and one tick more. The wire alone needs 3, which is what it chooses if they wake
  every 16 ms. A fixed 4 gives 3,750 ticks, so the machines are fast enough.
- What it did: it settled on 2, `delay_need` said 2, and the match stayed at 2,400 ticks, or 64% of full speed.
  Waking every 40 ms gave 3,000, and every 33 ms gave 3,636, where a fixed 3 gives 3,750 for both.
  With ticks of 8 ms, waking every 33 ms gave 48%.

**2. Three members never reach full speed if one link is much slower one way.**
- Input: packets from 0 to 1 take 400 ms, and all others take 20 ms. The range is 1 to 255, or the delay is 15 or 16.
- The right answer: 3,750 ticks. README.md promises full speed with a delay of half a round trip, which is 15
  here with its two ticks added, and says that pauses stop on such links. The same match gets 3,750 if
  it ignores `pause`, or has no member 2.
- What it did: 3,546 ticks with the range, which stayed on 15, and with a fixed 15. A fixed 16 gave 3,621, and 17
  gave 3,750. With 300 ms it got 3,573. Drawn matches of three to six lost up to 9%, some from about 200 ms.
  The last review's case had a delay that covered the slow direction.

### For the owner to decide
- Undo seldom works outside a stall. An input for tick 63 couldn't be taken back 16 ms later, with tick 61 still
  to come. Of 20 clicks in an outage of 2 s at a delay of 30, the first five couldn't. The ticket asks for any
  input that hasn't come out, which SPEC.md rules out. It's the first question in NOTES.md.
- After 17 inputs of 1,000 bytes in one stall, only the last could be taken back, though the stall went on.
- A link of 150 ms each way that lost everything for 140 ms in every 300 was never measured. The delay stayed
  at 3, `delay_need` was none, and the match ran at 16%. With that gap in every 400 ms it rose to 11, and ran at 50%.
- A member restarted from the same setup 150 ms into a match, which README.md forbids. After 11 refused packets
  both members went on, with different ticks and no further error.
- Taking back a whole tick takes quadratic time: 4.6 s for 20,000 one-byte inputs, with packets of 65,000 bytes.

### What the claims permit
- Those on taking back would allow a tick to be sealed at any other call, so that almost nothing could be undone.
- Those on a range would allow the delay to sit anywhere in it, as in the first bug.
- Those on panics would allow a welcome that starts just short of tick 2^56, and so panics at once. It's refused.
- The claim that a notice changes nothing else leaves out one that repeats what the member has already heard.
