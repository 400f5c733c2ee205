# Reviews

## 2027-01-08
I ran the demo's loop on a simulated network with a clock in milliseconds. I tried links that were broken,
slower one way, lossy or jittery, loops out of phase, a slow member, crashes around joins and departures,
sparse and oversized inputs, 64-bit member numbers, clocks decades apart, and matches of up to 200.
I also searched the generated tests for five minutes. No two members that kept each other released
different ticks, and nothing panicked.

### Bugs, worst first
Each is fixed, and has a plain test and a drawn one.

| Input | The right answer | What it did |
|-|-|-|
| Of five members, 1 can't reach 2, and 3 can't reach 4. Then 5 crashes. | Only 5 is dropped (rule 8 in NOTES.md). | It split into [1, 3], [2] and [4]. |
| A crash leaves a member far behind. It's to welcome a newcomer, or the newcomer's host has left, or a peer only reaches it through others. | The same. | That member or the newcomer was dropped. |
| Three members, with one link 250 ms slower one way, and a delay that covers it. | Full speed (README.md). | All three kept pausing, and lost 15% of their ticks. |
| An input of 1,300 bytes on every other tick, with a round trip of 16 ticks. | Full speed, since that's 8 packets. | It kept stalling, and lost 14% of its ticks. |

### For the owner to decide
The owner has since decided the first five, and README.md says what holds now.
- A member welcomed a newcomer, and crashed before its last inputs reached the rest. The newcomer ended up alone.
- One input of 70 KB, on a link with UDP's limit, got its member dropped. No call failed.
- A member left in an outage of 11 s, and was told that it had finished. Its peer listed it as dropped.
- A member that froze for 3 s was dropped, and then went on alone as if the others had crashed.
- Three members with inputs of 200 bytes held 220 MB in all after half an hour with one link broken.
- When everyone is stalled at once, as at the start, one step costs each member about 14 ms in a match of
  100, and 50 ms in one of 200. An ordinary step takes under 1 ms.

### What the claims permit
- The claim that a member that's behind never pauses compares it with its peers' last reports. In a
  running match everyone is ahead of those, so it would let everyone pause.
- The claims on `stall` would let it never report one.
- No claim says that a packet is accepted, or carries any input, or that a vote drops only those who crashed.

README.md lists all of those as only tested. Its advice on the delay, the size of an input, the size of a
match and the wait for a newcomer promised too much, and is corrected.

## 2027-01-08, after drop notices, the automatic delay and taking back
I ran the demo's loop on a simulated network with a clock in milliseconds. I tried loops that turn every 1 to
140 ms, ticks of 4 to 50 ms, loss, jitter, spikes of latency, broken and one-sided links, loads at the limit, and
40 members. I drew 400 changes of latency, 600 matches with undos, joins, departures, crashes and freezes, and
1,500 with splits and rash votes. Members that kept each other always agreed, no input that was taken back came
out, and nothing panicked. In the drawn changes the delay always rose in time, and fell in time from any latency
over 130 ms. Only three members ended with a drop notice, all true, so those were tried lightly.

### Bugs, worst first
Both have since been fixed. They use `Player.update` from the demo, with ticks of 16 ms, a first delay of 3, no inputs
and no loss. The counts are member 0's ticks in the fifth minute, and full speed is 3,750.

**1. A range chooses too short a delay for a game that runs several ticks in a frame.**
- Input: two members, 20 ms apart each way, with the range 1 to 255. Each wakes every 50 ms, 7 ms apart,
  and calls `update` until it has caught up with its clock.
- The right answer: a delay of at least 3. README.md says that a steady link needs half its round trip as
  the loop sees it, rounded up, and one tick more. The wire alone needs 3, which is what it chooses if they wake
  every 16 ms. A fixed 4 gives 3,750 ticks, so the machines are fast enough.
- What it did: it settled on 2, `delay_need` said 2, and the match stayed at 2,400 ticks, or 64% of full speed.
  Waking every 40 ms gave 3,000, and every 33 ms gave 3,636, where a fixed 3 gives 3,750 for both.
  With ticks of 8 ms, waking every 33 ms gave 48%.

**2. Three members never reach full speed if one link is much slower one way.**
- Input: packets from 0 to 1 take 400 ms, and all others take 20 ms. The range is 1 to 255, or the delay is 15 or 16.
- The right answer: 3,750 ticks. README.md promises full speed with a delay of half a round trip, which is 15
  here with its two ticks added, and says that pauses stop on such links. The same match gets 3,750 if
  it ignores `pause`, or has no member 2.
- What it did: 3,546 ticks with the range, which stayed on 15, and with a fixed 15. A fixed 16 gave 3,621, and 17
  gave 3,750. With 300 ms it got 3,573. Drawn matches of three to six lost up to 9%, some from about 200 ms.
  The last review's case had a delay that covered the slow direction.

### For the owner to decide
- Undo seldom works outside a stall. An input for tick 63 couldn't be taken back 16 ms later, with tick 61 still
  to come. Of 20 clicks in an outage of 2 s at a delay of 30, the first five couldn't. The ticket asks for any
  input that hasn't come out, which SPEC.md rules out. The owner has since settled it as it is.
- After 17 inputs of 1,000 bytes in one stall, only the last could be taken back, though the stall went on.
- A link of 150 ms each way that lost everything for 140 ms in every 300 was never measured. The delay stayed
  at 3, `delay_need` was none, and the match ran at 16%. With that gap in every 400 ms it rose to 11, and ran at 50%.
- A member restarted from the same setup 150 ms into a match, which README.md forbids. After 11 refused packets
  both members went on, with different ticks and no further error.
- Taking back a whole tick takes quadratic time: 4.6 s for 20,000 one-byte inputs, with packets of 65,000 bytes.

### What the claims permit
- Those on taking back would allow a tick to be sealed at any other call, so that almost nothing could be undone.
- Those on a range would allow the delay to sit anywhere in it, as in the first bug.
- Those on panics would allow a welcome that starts just short of tick 2^56, and so panics at once. It's refused.
- The claim that a notice changes nothing else leaves out one that repeats what the member has already heard.

## 2027-01-08, on drop notices, narrow links and large headers
I looked where the last review didn't, with the demo's loop on a simulated network. I tried uplinks of 1 to 10 Mbit/s
with queues, notices that arrive or remain after their sender has gone, 2,000 drawn freezes among crashes and
departures, votes in matches of up to 75, and clocks that drift, jump an hour or stop in a freeze. In 300 drawn matches
of two to four, with mixed inputs, requests and undos, no packet was too large or refused. The clocks did no lasting
harm, and nothing panicked. I didn't compare members' inputs again.

### Bugs, worst first
All but the third have since been fixed, and README.md now gives that limit.
All use the logic of the demo's `Player.update`, with ticks of 16 ms,
a patience of 2 s and default options. Unless it says otherwise, the delay is 3 and links take 20 ms each way.

**1. On a link of limited bandwidth, a light match never recovers from a short outage.**
- Input: two members, 40 ms apart each way, with a delay of 6. Each gives 64 bytes every 16 ms, even in a stall.
  Each has an uplink of 1 Mbit/s, counting 28 bytes more for each packet, which drops a packet that would queue for
  over 250 ms. After a minute, all packets are lost for 1 s.
- The right answer: full speed again, by rule 7 in NOTES.md. The first minute ran at full speed on 276 kbit/s, and the
  load is within README.md's limit even with both queues full. Without the cap it's back to 3,750 ticks a minute.
- What it did: 128 ticks in the next minute, then 21, and then 13 or 14 in each of eight more. Each member was by then
  sending 9.6 Mbit/s. `stall` never reached 2 s, so nobody gave up. The range 2 to 60 ended the same way.
  Four members with inputs of 16 bytes collapsed too, and within 40 s had split into [0, 1], [2] and [3].
  The two did recover from an outage of 0.5 s, with a queue of 50 ms, or on 2 Mbit/s.

**2. Word from a member that has left stops a healthy match, however much later.**
- Input: members 0, 1 and 2. At 1 s, 1 calls `leave`, and for 3 s no packet reaches it, though its own get out.
  0 and 2 list it as left on tick 64, and it then gives up on them. At 10 s, 0 invites 1 again, and it joins.
  At 10 minutes, 2 leaves.
- The right answer: 0 and 1 play on. Nobody is going on without 0, and README.md says that one rash member mustn't
  end everyone's match.
- What it did: `drop_notice` gave 0 tick 64 and `kept` [1] all that time. So on tick 37,501 the test that README.md
  gives, and the demo uses, stopped 0. Then 1 dropped it. If 1 isn't invited again, 0 stops as soon as it's alone,
  which in a match of two was 2 s after 1 left. The notice of a newcomer whose host crashed, and that ended up apart
  from the rest, did the same to the last survivor.

**3. With 64-bit member numbers, a vote outgrows a packet well short of 75 members, and splits the survivors.**
- Input: 64 members numbered from 76561197960265728, as Steam's accounts are, on a transport that carries at most
  1,200 bytes. At 300 ms the last 60 crash or are cut off.
- The right answer: the other four keep each other (rule 8), as they do if they're numbered from 0. README.md says
  that a header takes up to 14 bytes for each member, and to raise `packet_size` only in a match of over 75.
- What it did: with no inputs at all, packets grew to over 1,400 bytes, and each of the four ended up alone. So did
  four of 56, and four of 70 with a limit of 1,472 bytes. Four of 50 kept each other.

**4. The demo's loop goes on alone after it's told of its drop, if two others crashed at different moments.**
- Input: members 0 to 3, with a delay of 10. At 1 s, 3 crashes. At 1.1 s, 2 crashes and 1 freezes for 10 s.
  0 drops all three from tick 71, and plays on.
- The right answer: 1 stops, as it does if both crash at 1.1 s. It has 0's notice, and README.md says that the loop
  stops if the only others are members that it's about to give up on.
- What it did: with that notice in hand, 1 gave up on 3, and 2 s later on 0 and 2. It played on alone, and
  `drop_notice` went back to none. The frozen member failed to stop in 331 of the 2,000 drawn freezes.

### For the owner to decide
The owner has since decided both, and README.md says what holds now.
- If 0 only reaches 1, 1 only reaches 2, and 2 only reaches 0, the match stalls and all three drop each other. Each
  hears the rest through others, as rules 8 and 11 put it, but passing inputs on seems to need two-way links.
- README.md doesn't say what bandwidth a match needs. Four members that gave 64 bytes a tick used 829 kbit/s each,
  and on uplinks of 1 Mbit/s they never got going, even with no outage.

### What the claims permit
- Those on notices say that the drop really happened, and not that its sender is still playing, as in the second bug.
- The limit of 25 packets is for each call and each peer. That allows 15 Mbit/s to one peer, whatever gets through.
