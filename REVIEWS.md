# Reviews

## 2027-01-08
I ran the demo's loop on a simulated network with a clock in milliseconds. I tried links that were broken,
slower one way, lossy or jittery, loops out of phase, a slow member, crashes around joins and departures,
sparse and oversized inputs, 64-bit member numbers, clocks decades apart, and matches of up to 200.
I also searched the generated tests for five minutes. No two members that kept each other released
different ticks, and nothing panicked.

### Bugs, worst first
Each is fixed, and has a plain test and a drawn one.

| Input | The right answer | What it did |
|-|-|-|
| Of five members, 1 can't reach 2, and 3 can't reach 4. Then 5 crashes. | Only 5 is dropped (rule 8 in NOTES.md). | It split into [1, 3], [2] and [4]. |
| A crash leaves a member far behind. It's to welcome a newcomer, or the newcomer's host has left, or a peer only reaches it through others. | The same. | That member or the newcomer was dropped. |
| Three members, with one link 250 ms slower one way, and a delay that covers it. | Full speed (README.md). | All three kept pausing, and lost 15% of their ticks. |
| An input of 1,300 bytes on every other tick, with a round trip of 16 ticks. | Full speed, since that's 8 packets. | It kept stalling, and lost 14% of its ticks. |

### For the owner to decide
The owner has since decided the first five, and README.md says what holds now.
- A member welcomed a newcomer, and crashed before its last inputs reached the rest. The newcomer ended up alone.
- One input of 70 KB, on a link with UDP's limit, got its member dropped. No call failed.
- A member left in an outage of 11 s, and was told that it had finished. Its peer listed it as dropped.
- A member that froze for 3 s was dropped, and then went on alone as if the others had crashed.
- Three members with inputs of 200 bytes held 220 MB in all after half an hour with one link broken.
- When everyone is stalled at once, as at the start, one step costs each member about 14 ms in a match of
  100, and 50 ms in one of 200. An ordinary step takes under 1 ms.

### What the claims permit
- The claim that a member that's behind never pauses compares it with its peers' last reports. In a
  running match everyone is ahead of those, so it would let everyone pause.
- The claims on `stall` would let it never report one.
- No claim says that a packet is accepted, or carries any input, or that a vote drops only those who crashed.

README.md lists all of those as only tested. Its advice on the delay, the size of an input, the size of a
match and the wait for a newcomer promised too much, and is corrected.
