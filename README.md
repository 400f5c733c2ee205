# lockstep
Keeps the copies of a shared simulation identical, by giving every copy the same inputs on the same
tick. It stamps your inputs a few ticks ahead, builds packets that repeat them until they're
confirmed, and releases a tick once everyone's input for it is there. Changes of delay, joins and
departures are scheduled in the same way, so they happen on one tick for everyone.

It has no socket and no clock. You carry its packets, over UDP or anything else that may lose, repeat
or reorder them, and you tell it the time. An input is any bytes.

## Using it
Add it with `stet add DIR games/lockstep`, where DIR is this folder. This program has both members in
one process, and prints `tick 3: 1 did jump` once for each.

```stet
import games/lockstep { Session, Setup }

fn main() {
  setup = Setup { id: "match 17", members: [0, 1], delay: 3, tick_length: 16ms }
  var sessions = [Session.new(setup, 0), Session.new(setup, 1)]
  _ = sessions[1].add_input("jump")

  for step in 0..10 {
    now = 16ms * step
    for me in 0..2 {
      if sessions[me].advance(now) is some(tick) {
        for each in tick.members {
          for input in each.inputs {
            Console.print("tick {tick.number}: {each.member} did {input.utf8_lossy()}")
          }
        }
      }

      for packet in sessions[me].outgoing(now) {
        sessions[packet.to].receive(me, packet.bytes, now) catch e { Log.line("ignored: {e}") }
      }
    }
  }
}
```

For a real loop, start from `Player.update` in [demo/main.stet](demo/main.stet). The demo has a lossy
network, a change of delay, a join, a departure, a crash, a freeze and an automatic delay.

| Call | What it does |
|-|-|
| `Session.new(setup, me)` | Starts at tick 0. The first members all pass the same setup, with a new `id` each time. |
| `add_input(bytes)` | Schedules an input, and returns its tick. A tick may have none, or several. |
| `take_back_input()` | Takes back your latest input, and returns its `bytes` and `tick`. It's none if there's no input, or it may have been sent. |
| `advance(now)` | Releases the next tick, or returns none. Call it once for each tick of your clock. |
| `outgoing(now)` | Returns one or more packets for each peer. Send them all after every `advance`, even in a stall. |
| `receive(from, bytes, now)` | Takes in a packet. If it's refused, nothing has changed. |
| `pause(now)` | Says how long to put off the next `advance`, if you're running ahead. A long lead is used up a round trip at a time, so ask after every `advance`. |
| `stall(now)` | Names whoever is holding up the next tick, and says for how long. The time starts again while any member is catching up, or is getting a tick's inputs in parts. |
| `set_delay(ticks)` | Schedules a fixed delay of 1 to 255 ticks. `round_trip(member)` helps to choose it. |
| `set_delay_range(least, most)` | Schedules an automatic delay within that range. It fails if the least is above the most. |
| `delay_range()` | Gives the `least` and `most` that are in force, or none if the delay is fixed. |
| `delay_need()` | Estimates how many `ticks` the slowest link needs, even beyond the most, and says whom it's `between`. On a tie it's the lowest pair. It's none without a range, a peer or a measurement. |
| `invite(member)` | Schedules a join. When a tick lists it under `joined`, one member sends the newcomer `welcome()` and the simulation's state, over a reliable channel. |
| `Session.join(welcome, me)` | Starts the newcomer at the next tick, which waits for it. |
| `leave()` | Schedules your departure. Keep the loop going until `is_finished(now)`. |
| `give_up(now)` | Votes to go on without those whom `stall` names. Once the rest agree, a tick lists them under `dropped`. |
| `given_up_on()` | Names those that you've voted to go on without in this stall, by `give_up` or by following a peer's vote. |
| `drop_notice()` | Says whether others have gone on without you. It gives the `tick` that dropped you and the members that it `kept`, in ascending order, or none if there's no such word that still counts. |

`now` is the time since any fixed moment, on a clock that never goes back. The members' clocks needn't
agree. `new` and `join` also take `Options`, with the `packet_size` to keep to (1200 bytes), and how
long to `linger` after a departure or a drop (10 s).

Members are trusted not to lie. Packets have a checksum but no signature, so use a transport that
tells you who sent them. A member that's dropped while it's still running may have released a few
ticks that the others release without it, and has to join again. If a member comes back while its
earlier session is still finishing, give each packet to both sessions.

`is_finished` also turns true when `linger` runs out. So it doesn't promise that the peers got your last
tick, and they may drop you from ticks that you've released.

A newcomer's host may crash after releasing the join with inputs that the survivors never got. That
newcomer ends up apart from them, however long anyone waits, and has to be invited again.

## Taking back an input
Call `take_back_input` for an undo key. An input that it returns never comes out, for anyone.

```stet fragment
tick = session.add_input("attack")
Console.print("marked an attack for tick {tick}")

// Later, when the player presses undo:
if session.take_back_input() is some(taken) {
  Console.print("took back {taken.bytes.utf8_lossy()}, which was for tick {taken.tick}")
} else {
  Console.print("there's nothing that can still be undone")
}
```

Each call takes back one more, latest first, and frees the room that it took in its tick. Requests for a delay,
a range or a join stay as they were. After `leave` it fails with `AlreadyLeaving`, as `add_input` does.

**An input can only be taken back until its tick is sealed for sending,** which is before it comes out. From
then on a peer may have released it, so the call returns none and changes nothing.
- A tick is normally sealed by the next `advance` that releases one. So at full speed there's at most a tick
  to undo an input in. There's longer just after the delay is lowered.
- Inputs that are given in a stall or a pause can be taken back until it ends. Earlier ones can't.
- A tick that fills 16 packets is sealed as soon as an input or a request spills over to the next.
- That's so even if you have yet to call `outgoing`, or have no peers.

## Letting the match choose its delay
Any one member asks for a range, and the loop needs no other call. Ticks announce each change in `delay`.

```stet fragment
_ = session.set_delay_range(2, 30)

// Later, to show whose connection is to blame:
if session.delay_need() is some(need) and need.ticks > 30 {
  Console.print("the link between {need.between.0} and {need.between.1} is too slow")
}
```

The range applies to everyone after the tick that's returned, which moves the delay into it. It binds later
newcomers and outlasts whoever asked, until another range or a fixed delay applies. Of one member's requests
on a tick, the last counts. Between members a fixed delay beats a range, and the longest wins. Of ranges, the
highest most wins, and then the highest least.

The times here are for ticks of 16 ms. They're counted in ticks, so longer or slower ticks stretch them.
- The slowest link between any two members decides. A steady one needs half its round trip, rounded up, and
  one tick more. That's the round trip as your loop sees it, so it's shorter if you `receive` packets as they
  come. Jitter and scattered loss add to it. A member that's alone needs only the least.
- A game may run several ticks in a frame. If it keeps up with its clock, and its frames are shorter than an
  outage, its links need about as much more as a frame is longer than a tick. Add that to a fixed delay too.
- The delay rises within two seconds and three round trips of a link getting slower, or of a distant
  newcomer starting.
- It starts to fall five to ten seconds after the need does, and then falls a tick at a time, about four times
  a second. It can start later if a round trip still takes over three seconds.
- **A link that's silent for more than 8 ticks (128 ms) has an outage,** which doesn't count. So up to seven
  packets lost in a row are loss. Even that only counts if it keeps happening, about three times in two seconds.
- Nor does a freeze, a crash, a machine that can't keep up or the wait for a newcomer count.
- A link that's silent doesn't raise the delay, and stops it from falling. That news takes about a delay to
  get round, so a fall that's under way goes on for that long.

**Half a round trip isn't enough if links' slow directions form a ring,** as from 0 to 1, 1 to 2 and 2 to 0. The
delay has to cover the average latency around every ring of members. A session can only measure round trips, so
there a range chooses too short a delay, and `delay_need` says too little. Choose a fixed delay, or a least, of
the slowest one-way latency in ticks, rounded up, and two more. If four members' packets take 160 ms one way round
and 32 ms the other, that's 12. Left to itself, a range settles on 7 and runs at 70% of full speed.

## If you're dropped
A member that freezes or is cut off may be dropped. `drop_notice` tells it so, but nothing else changes,
since one rash member mustn't end everyone's match. Ask before each `advance` and `give_up`. Stop if every
other member is one that the word kept, or that you've given up on in this stall, or are about to. One of
those that went on can then invite you again.

```stet fragment
var silent = session.given_up_on()
if session.stall(now) is some(stall) and stall.duration >= patience {
  silent.extend(stall.waiting_for)
}

if session.drop_notice() is some(notice)
    and session.members().all(each => each == me or notice.kept.has(each) or silent.has(each)) {
  Console.print("the others went on without us from tick {notice.tick}")
  return
}
```

The demo's loop does that. It also doesn't count the time that it was frozen toward a stall, or it might wake
and drop everyone before their word could come.

- The word arrives within a round trip and four ticks of packets passing both ways with any member that
  dropped you and is still playing, however long you were away. Lost packets only delay it. That member's
  `linger` has to be longer than the time between its calls of `outgoing`.
- Word from a member that you've dropped yourself doesn't count, even if it came earlier. Nor does word
  about an earlier stay.
- Word stops counting once you've released the tick that it names, if the stay that sent it isn't among your
  members. That's so whenever it came, and even if its sender has joined again.
- If several groups dropped you, you get the largest, or on a tie the one with the lowest member.
- A session remembers each stay that it has dropped. It sends it at most one packet at a time, with no
  inputs, and none once it has been both dropped and silent for `linger`.

## How much input it can carry
**A member keeps up full speed if the inputs that it gives in one round trip fit in 8 packets,** and
the delay is at least half a round trip. A ring of slow directions needs more, as above, and the uplink needs
the bandwidth in the next section. Take the round trip to the furthest peer, and add two ticks,
since a packet may wait a tick at each end before it's used. A packet holds `packet_size` less
160 bytes, so choose more than that, and each input takes 8 bytes more than its size. Go by the smallest
`packet_size` in the match, since any member may have to pass on another's inputs.

An input is never split, so one that's too large gets a larger packet to itself, and counts as one.
`add_input` takes any size, so keeping within your transport's limit is your program's job. If the
transport can't carry that packet, the match stalls until its member is dropped.

The default options allow up to 8,320 bytes in a round trip. For one input on each tick of 16 ms:

| Round trip | Largest input |
|-|-|
| 8 ticks (128 ms) | any that your transport carries |
| 16 ticks (256 ms) | 512 bytes |
| 32 ticks (512 ms) | 252 bytes |
| 64 ticks (1 s) | 122 bytes |

You may keep giving inputs in a stall or a pause. They come out together on a few ticks, and twice as
many packets are allowed until they've got through. So a match at the limit takes about as long to
recover from an outage as the outage lasted, or longer if its members pause. A lighter one takes less.
Lowering the delay gathers inputs too, which can stall a busy match briefly. An automatic delay falls
a tick at a time, so it seldom does. The limit is the same with a range whose most is at least half a round trip.

**Beyond the limit** the match keeps stalling briefly. Beyond twice the limit it slows to a tick
every round trip or two, and the waiting inputs take ever more time and memory until you give less.
No input is ever refused, dropped or merged.

`outgoing` has at most 25 packets for a peer: 16 of your inputs, 8 of other members' that it's stalled
on, and one more if the header leaves no room. If it has left and come back, its stays share those 25.
A light match on a good link sends one. A stalled member's header lists everyone that it's waiting for
or voting with, at up to 14 bytes each, and isn't split. So in a match of over 75, raise `packet_size`.
Large member numbers take more, so with 64-bit ones, raise it in a match of over 50.

Two members that can't reach each other go on more slowly, if a chain of two-way links joins them. They ask
those in between how far the other has got, which adds up to 200 bytes to a header. So a tick's inputs are
still freed once everyone has released it, but about a delay later than on good links.

Before you `give_up`, let a stall last at least ten round trips, and one more for each member. If
members join during the match, let it last longer than the delay too, plus the time that a newcomer takes
to get its welcome and start. With a range, take its most as the delay.

## How much bandwidth it needs
An input is repeated on every tick until it's confirmed. So **a member's ordinary traffic, on each tick and to
each peer, is the inputs that it gives in one round trip.** Add two ticks to the round trip and 8 bytes to each
input, as above. Add about 120 bytes for each packet, and what your transport takes, which is 28 for UDP.

**To start and to recover from an outage, an uplink needs twice that.** Count a round trip as at least 6 ticks
here. With less, a match may stay slow or split up, even though its ordinary traffic would fit. For ticks of
16 ms, one input on each, and members 40 ms apart each way:

| Members | Input | Bytes on each tick | Ordinary traffic | Uplink needed |
|-|-|-|-|-|
| 2 | 64 bytes | 7 × 72 + 148 | 326 kbit/s | 652 kbit/s |
| 4 | 16 bytes | 3 × (7 × 24 + 148) | 474 kbit/s | 948 kbit/s |
| 4 | 64 bytes | 3 × (7 × 72 + 148) | 978 kbit/s | 1,956 kbit/s |

You don't tell a session its bandwidth. If there's a stall while a round trip is over two ticks longer than its
shortest, a member eases off. It sends each new input four times, and the rest once in a round trip, for four round
trips or until it has recovered. If the round trip doesn't fall, it tries less and less often.
- That relies on seeing a queue, so a full uplink has to hold packets for at least four ticks before it drops
  them. Queues of up to a second have been tested.
- A full queue can prolong a stall by twice its length, so allow for that before you `give_up`.
- Recovery takes longer than with ample bandwidth. It's usually a few seconds after a short outage.

## What's proved
A tick is *sealed* once your inputs for it may be sent. Members are *level* if they're at the same tick, with
the same members, delay and range. A *stay* is one member's time in the match, from joining until it goes.

- **Each of your inputs comes out of your session once,** in order, on the tick that `add_input`
  returned, if you advance that far and don't take it back. No change of delay, or any other call, drops,
  repeats or moves it.
- **An input that `take_back_input` returns never comes out.** It's your latest, and its tick wasn't sealed.
  Every other input and request stays on its tick, in order. The call returns none only if all your waiting
  inputs are on sealed ticks, and then changes nothing. You can always take back an input if that's your very next
  call. How much longer you have, and that its room is freed, are only tested.
- **An input that's been sent can't be changed.** Packets hold only inputs that are sealed or were
  received, no call changes a sealed tick, and no packet replaces an input that's waiting to be released.
- **Members release identical ticks.** If a tick's members are level when they reach it, then any two
  release the same tick unless one drops the other. That's proved for any number of
  sessions making any calls in any order, however rashly they give up, with packets that are lost, late,
  repeated or out of order (`releases_agree` in proved.stet).
- **Members stay level.** The first members start level, a newcomer starts level with the member that
  welcomed it, and members that release the same tick are level again.
- **A tick's fixed delay, range, joins and departures are the ones that were asked for,** by the members
  that it keeps. A request stays on the tick that its call returned, and takes effect from the next.
- **While a range is in force the delay is within it,** and falls by at most one on a tick unless a fixed
  delay or another range is asked for. That the delay suits the links is only tested.
- **Without a range, the delay only changes if someone asks.** So no automatic change follows a fixed delay.
- **You're only told that you were dropped if the member that says so has released that tick without this
  stay of yours,** and kept just the members that it lists (`word_is_true` in proved.stet). The packet that
  first brings that notice changes nothing else in the session. `drop_notice` only gives a notice that still
  counts, and of those it gives one that kept the most members. Keeping track of whom you dropped is only tested.
- **Clearing out old inputs spares every tick that a member you still send inputs to has yet to release,**
  whoever passed on the news of how far it had got. That nothing else discards them is only tested.
- **No packet or welcome can cause a panic,** whatever its bytes, either at once or in a later call. The
  exceptions are running out of memory, and reaching tick 2^56. That a welcome can't start you near that
  tick is only tested.
- No tick is skipped or repeated. Each has the inputs of every member that isn't dropped, once each, in
  ascending order of member. Unless there's a vote to drop someone, it's released just when they're all there.
- A stall that's reported names someone. Before a vote, it names exactly the members whose inputs are missing.
- A pause is at most the longest round trip that's been estimated, or a tick if that's longer. Who is
  told to pause in a running match is only tested.
- `outgoing` has no more than 25 packets for a member, whatever it reports, however long it's silent and
  however often it has come back. Until you've left, it has at least one for each other member.

The proofs about identical ticks, being told of a drop and clearing out old inputs have two limits:
- Each is about a single tick, which may be any. The prover doesn't check the step from there to a whole
  match, which is that members stay level from tick to tick. Once someone has dropped you, they don't cover
  your later ticks that still list that member.
- They assume that every packet that's taken in was really sent, that no clock goes back, and that no two
  sessions have the same member number and key. A key is a 32-bit checksum, which changes with each join.
  So never start a member twice from one setup or welcome, as after a restart. It has to join again.

## What's only tested
These run on a simulated network that loses, repeats, reorders and damages packets, or as examples.
- Whole sessions agree from start to end, as members take back inputs, leave and come back, and on both sides
  of a split.
- The session goes on once packets get through, a good packet is accepted, and a damaged one is refused.
- A match within the limit runs at full speed, and one that was at full speed gets back to it after an outage.
- So does one with just the bandwidth that it needs, if it has two to four members and no other loss. A link
  that has only got slower keeps the same limit on input, and the same advice on giving up.
- Members that outlive a crash, and wait as long as this page advises, drop only those that crashed.
- With ample bandwidth, recovery and crashes are also tested with loads up to the limit, on bad links, while
  members pause, join, leave and change the delay. Such matches start with two to four members.
- A ring of slow directions runs at full speed with the delay that this page advises for it.
- Survivors also keep each other if some can only be reached by a chain of two-way links, in matches of up to seven.
- Pauses use up a lead and then stop. A link that's slower one way can hide a lead of about half the
  difference, which may stay. With the advised delay on such links, pauses cost no ticks in the end.
- Which delay a range settles on, how soon it moves, and what `delay_need` says. The limit on input, recovery
  from an outage and the advice on giving up are tested with a range too, in matches that start with two or three.
- A range gives full speed to two to four members that run several ticks in a frame.
- That a stall is reported, and its duration.
- A dropped member gets the right word in time, and is sent no more than this page says. Nobody's ticks,
  stalls or pauses differ for that, and a member that dropped it finishes no later.
- The demo's loop stops once it's left behind, whoever else has crashed, and doesn't stop for one rash member.
- Old inputs are freed, whichever links are broken, while each member has a chain of two-way links to the rest.
- The exact length of a pause, the estimate of a round trip, and the size of a packet.
