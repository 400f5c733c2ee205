# lockstep
This package is for games and other simulations in which every player runs a copy, and the copies
stay identical by applying the same inputs on the same tick. Each player, or *member*, has a `Session`.
It stamps that member's inputs a few ticks ahead, which is the *delay*, and repeats them in packets
until they're confirmed. It *releases* a tick once everyone's input for it has arrived. Changes of
delay, joins and departures are scheduled in the same way, so they happen on one tick for everyone.

A session has no socket and no clock. You carry its packets, over UDP or anything else that may lose,
repeat or reorder them, and you tell it the time. An input is any bytes.

## A first match
In your project, run `stet add DIR games/lockstep`, where DIR is this folder. Save this program as
src/main.stet, and run it with `stet run src/main.stet`. It has both members in one process, and prints
`tick 3: 1 did jump` once for each.

```stet
import games/lockstep { Session, Setup }

fn main() {
  setup = Setup { id: "match 17", members: [0, 1], delay: 3, tick_length: 16ms }
  var sessions = [Session.new(setup, 0), Session.new(setup, 1)]
  _ = sessions[1].add_input("jump")

  for step in 0..10 {
    now = 16ms * step
    for me in 0..2 {
      if sessions[me].advance(now) is some(tick) {
        for each in tick.members {
          for input in each.inputs {
            Console.print("tick {tick.number}: {each.member} did {input.utf8_lossy()}")
          }
        }
      }

      for packet in sessions[me].outgoing(now) {
        sessions[packet.to].receive(me, packet.bytes, now) catch e { Log.line("ignored: {e}") }
      }
    }
  }
}
```

To see a whole match, run `stet run demo/main.stet` in this folder. The demo has a lossy network, a
join, a departure, a crash, a freeze and an automatic delay. Start your own loop from its
[`Player.update`](demo/main.stet).

## Running a match
The first members each call `Session.new(setup, me)` with the same setup, which needs a new `id` for
each match. Then each does this once for every tick of its own clock:

1. Pass each packet that has arrived to `receive(from, bytes, now)`. One that's refused changes nothing.
2. Give any inputs to `add_input(bytes)`, which returns the tick that each will come out on.
3. Call `advance(now)`, and apply the tick that it returns. If it returns none, the match has *stalled*,
   and `stall(now)` says who is holding it up and for how long.
4. Send all the packets from `outgoing(now)`, even in a stall.
5. Put off the next turn by `pause(now)`, which is zero unless you're running ahead of the others.

`now` is the time since any fixed moment, on a clock that never goes back. The members' clocks needn't
agree. A session also takes `Options`, with the `packet_size` to keep to (1,200 bytes), and how long to
`linger` for a member that has gone (10 s).

### Choosing the delay
The delay is from 1 to 255 ticks. If it's too short the match keeps stalling, and if it's too long the
controls feel slow. The easy way is for one member to call `set_delay_range(least, most)`, after which
the match chooses a delay in that range to suit its slowest link. `delay_range()` gives the range, and
`delay_need()` says how many ticks that link needs, even beyond the most, and whom it's between.

With ticks of 16 ms, the delay rises within two seconds and three round trips of a link getting slower.
It starts to fall five to ten seconds after the need does, and falls about four ticks a second. Jitter
and scattered loss raise it. A freeze, a slow machine and an *outage*, which is a silence of more than
8 ticks, don't.

To choose for yourself, call `set_delay(ticks)`, which ends any range. Take half the longest
`round_trip(member)` in ticks, rounded up, and add one. If your game runs several ticks in a frame, add
as much again as a frame is longer than a tick.

Half a round trip is too short if links' slow directions form a ring, as from 0 to 1, 1 to 2 and 2 to 0,
and a range can't see that. There, make the delay or the least two ticks more than the slowest one-way
latency, rounded up.

Either request applies to everyone after the tick that it returns, and lasts until another does. Each
tick's `delay` says what's in force after it. Of one member's requests on a tick, the last counts. Between
members, a fixed delay beats a range, and the longest wins. Of ranges, the highest most wins, and then the
highest least.

### Joining and leaving
Any member may call `invite(member)`. When a tick lists the newcomer under `joined`, one member sends it
`welcome()` and the simulation's state, over a reliable channel. The newcomer calls
`Session.join(welcome, me)`, and the next tick waits for it.

To go, call `leave()`, and keep your loop running until `is_finished(now)`.

A member's place in the match, from joining until it goes, is its *seat*. One that comes back gets a new
seat and a new session. If its earlier session is still finishing, give each packet to both. Never start
a member twice from one setup or welcome. After a restart, it has to be dropped and invited again.

### When to give up on a member
A member that crashes stalls everyone until someone calls `give_up(now)`. That's a vote to go on without
those whom `stall` names. The others follow it, and a tick then lists those members under `dropped`.

**Let a stall last at least ten round trips, and one more for each member, before you give up.** If
members join during the match, let it also outlast the delay (or a range's most) plus the time that a
newcomer takes to start. If an uplink may fill, add twice the length of its queue. Don't count time in
which your own program was frozen. The demo waits for two seconds.

### If you're dropped
A member that freezes or is cut off may be dropped while it's still running. Once it's back in touch,
`drop_notice()` gives it a *notice*, with the `tick` that dropped it and the members that were `kept`.
Nothing else changes, since one rash member mustn't end everyone's match.

Ask before each `advance` and `give_up`. Stop if every other member was kept, is in `given_up_on()`, or
is one that you're about to give up on, as the demo's `Player.is_left_behind` does. Your last few ticks
may differ from the others', so you have to be invited again.

### Taking back an input
`take_back_input()` takes back your latest input, and returns its bytes and tick. That only works until
its tick is *sealed*, which means that it may be sent, and after that the call returns none. A tick is
normally sealed by the next `advance` that releases one. So at full speed there's at most a tick to undo
an input in, while one that's given in a stall or a pause can be taken back until that ends.

## Limits
**Input.** A member keeps up full speed if the inputs that it gives in one round trip fit in 8 packets, and
the delay is as advised above. Take the round trip to the furthest peer, and add two ticks. A packet
holds 160 bytes less than the smallest `packet_size` in the match, and each input takes 8 bytes more than its
size. With the default options, and one input on each tick of 16 ms, that allows these sizes:

| Round trip | Largest input |
|-|-|
| 8 ticks (128 ms) | any that your transport carries |
| 16 ticks (256 ms) | 512 bytes |
| 32 ticks (512 ms) | 252 bytes |
| 64 ticks (1 s) | 122 bytes |

A match at the limit takes about as long to recover from an outage as the outage lasted, or longer if
its members pause. Beyond the limit it keeps stalling briefly. Beyond twice the limit it crawls, and uses
ever more memory until you give less. No input is refused or split, so a large one gets a larger packet
to itself. If your transport can't carry that, the match stalls until its member is dropped.

**Bandwidth.** On each tick, a member sends each peer the inputs that it gave in the last round trip,
counted as above, and as at least 6 ticks. Each packet adds about 120 bytes, and UDP adds 28. To start and
to recover from an outage, an uplink needs twice that traffic, and a queue that holds at least four ticks.
With less, a match may stay slow or split up. These are for one input on each tick of 16 ms, and members
40 ms apart each way:

| Members | Input | Bytes on each tick | Uplink needed |
|-|-|-|-|
| 2 | 64 bytes | 7 × 72 + 148 | 652 kbit/s |
| 4 | 16 bytes | 3 × (7 × 24 + 148) | 948 kbit/s |
| 4 | 64 bytes | 3 × (7 × 72 + 148) | 1,956 kbit/s |

**Members.** A vote's header isn't split, and takes about 14 bytes a member, or about 22 with 64-bit member
numbers. So raise `packet_size` in a match of over 75, or of over 50 with such numbers.

**Other limits**
- Members are trusted not to lie. Packets have a checksum but no signature, so use a transport that tells
  you who sent them.
- Two members that can't reach each other go on more slowly, and only if a chain of two-way links joins them.
- A link that has only got slower can lose extra ticks at first, and a large match with deep queues can
  take most of a minute to recover.
- A link that has an outage several times a second may never be measured, so a range stays too short on it.
- Taking back many thousands of inputs from one tick takes seconds.
- `is_finished` also turns true when `linger` runs out. The others may then lack your last ticks, and drop
  you from them.
- If a newcomer's host crashes before the others have its inputs for the join's tick, the newcomer may end
  up apart from them, and has to be invited again.

[NOTES.md](NOTES.md) has the finer rules.

## What's proved
`stet prove` checks these for every input. Members are *level* if they're at the same tick, with the same
members, delay and range.

- **Members release identical ticks.** If a tick's members are level when they reach it, any two release
  the same tick unless one drops the other. That holds for any calls in any order, however rashly members
  give up, with packets that are lost, late, repeated or out of order.
- **Members stay level.** The first members start level, a newcomer starts level with the member that
  welcomed it, and members that release the same tick are level again.
- **Each of your inputs comes out of your session once,** in order, on the tick that `add_input` returned,
  if you advance that far and don't take it back. No change of delay drops, repeats or moves it.
- **An input that's been sent can't be changed.** Packets hold only inputs that are sealed or were
  received, no call changes a sealed tick, and no packet replaces an input that's waiting to be released.
- **No packet or welcome can cause a panic,** at once or in a later call, short of running out of memory or
  reaching tick 2^56. That a welcome can't start you near that tick is only tested.
- No tick is skipped or repeated. Each has the inputs of every member that isn't dropped, in ascending order
  of member. Unless there's a vote, it's released just when they're all there.
- A tick's fixed delay, range, joins and departures are the ones that were asked for by the members that it
  keeps, and take effect from the next tick.
- While a range is in force the delay is within it, and falls by at most one on a tick unless someone asks
  for a change. Without a range, the delay only changes if someone asks.
- An input that `take_back_input` returns is your latest, and never comes out. Every other input and request
  stays on its tick. The call always works straight after `add_input`, and only returns none if all your
  waiting inputs are sealed.
- You only get a notice if its sender has released that tick without your seat, and kept just the members
  that it lists. The packet that first brings it changes nothing else. Of the notices that count,
  `drop_notice` gives one that kept the most members. Keeping track of whom you dropped is only tested.
- Clearing out old inputs spares every tick that a member you still send inputs to has yet to release. That
  nothing else discards them is only tested.
- A stall that's reported names someone. Before a vote, it names exactly the members whose inputs are missing.
- A pause is at most the longest round trip that's been estimated, or a tick if that's longer.
- `outgoing` has at most 25 packets for a member. Until you've left, it has at least one for each other member.

The proofs about identical ticks, notices and old inputs are each about a single tick, which may be any. The
prover doesn't check the step from there to a whole match, and once someone has dropped you, they don't cover
your later ticks that still list that member. They assume that every packet that's taken in was really sent,
that no clock goes back, and that no two sessions have the same seat. A member's seats are told apart by a
32-bit checksum.

## What's only tested
`stet test` checks these, mostly on a [simulated match](tests/sim/game.tests) whose network loses, repeats,
reorders and damages packets.

- Whole matches agree from start to end, as members take back inputs, leave and come back, and on both sides
  of a split.
- A match goes on once packets get through. A good packet is accepted, and a damaged one is refused.
- A match within the limit on input runs at full speed, and gets back to it after an outage. So does one with
  just the bandwidth that it needs, if it has two to four members, queues of up to a second and no other loss.
- Members that outlive a crash, and wait as this page advises, drop only those that crashed. That's tested with
  full loads on bad links for two to four members, with broken links for up to seven, and on good links for 75.
- A range settles on the right delay in the time that this page gives, and `delay_need` names the right link.
  A range gives full speed with several ticks in a frame, and so does the advised delay for a ring.
- Pauses use up a lead and then stop. A link that's slower one way can hide a lead of about half the
  difference, but with the advised delay, pauses cost no ticks in the end.
- A dropped member gets the right notice in time, and nobody's ticks, stalls or pauses differ for that. The
  demo's loop stops once it's left behind, and doesn't stop for one rash member.
- Old inputs are freed while each member has a chain of two-way links to the rest.
- Stalls are reported, and the figures are right: a stall's duration, a pause's length, a round trip, a
  packet's size, and how long an input can be taken back.
