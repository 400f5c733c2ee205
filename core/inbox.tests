import random
import ./log { Frame }
import ./packet { Packet, Status }
import ./packing { add_run }

const ann = Seat { member: 1, key: 7 }

// Ann's frames for some ticks, each of which holds its own tick's number.
fn run_of(start: u8, end: u8) -> Run {
  frames: List<Frame> = List.filled_by(end - start, i => [:input([start + u8(i)])])
  Run { seat: ann, start, frames }
}

test "runs may overlap, wait for a gap to be filled, and stop at the horizon" {
  var inbox = Inbox.new()
  inbox.open(ann, 2)
  inbox.accept(run_of(3, 5), 8)
  expect inbox.end(ann) == 2
  inbox.accept(run_of(0, 4), 8)
  expect inbox.end(ann) == 5
  inbox.accept(run_of(3, 20), 8)
  expect inbox.end(ann) == 8
  for tick in 2..8 {
    expect inbox.get(ann, tick) is some([:input([n])]) and n == tick
  }
}

test "a different frame for the same tick is found, and never stored" {
  var inbox = Inbox.new(), changed = run_of(0, 3)
  inbox.open(ann, 0)
  inbox.accept(run_of(0, 2), 8)
  changed.frames[1] = []
  expect inbox.contradiction(run_of(0, 3)) is none
  expect inbox.contradiction(changed) == 1
  inbox.accept(changed, 8)
  expect inbox.get(ann, 1) is some([:input([1])])
}

test "a part of a frame has to match what's here" {
  var inbox = Inbox.new()
  inbox.open(ann, 0)
  head = Run { seat: ann, start: 0, frames: [[:invite(1), :invite(2)]], is_cut: true }
  tail = Run { seat: ann, start: 0, frames: [[:invite(2), :invite(3)]], skipped: 1 }
  for run in [head, tail] {
    expect inbox.get(ann, 0) is none
    inbox.accept(run, 8)
    expect inbox.contradiction(head) is none and inbox.contradiction(tail) is none
    expect inbox.contradiction(Run { ..head, is_cut: false }) == 0
    expect inbox.contradiction(Run { ..tail, skipped: 0 }) == 0
  }

  expect inbox.get(ann, 0) is some([:invite(1), :invite(2), :invite(3)])
}

test "frames come back whole, however they're cut up and shuffled" (
  frames: List<Frame>,
  seed: Int,
) {
  var rng = random.new(seed), runs = List<Run>()
  for _ in 0..2 {
    var at = Position { tick: 0 }
    while at.tick < frames.size {
      var packet = Packet {
        from: ann,
        to: ann,
        confirmed: 0,
        status: Status { next_tick: 0, sent_at: 0s },
      }

      at = add_run(edit packet, ann, at, frames[at.tick..], rng.below(200))
      runs.append(packet.runs)
    }
  }

  rng.shuffle(edit runs)
  var inbox = Inbox.new()
  inbox.open(ann, 0)
  for run in runs {
    expect inbox.contradiction(run) is none
    inbox.accept(run, frames.size)
    expect inbox.frames_from(ann, 0) == frames[..inbox.end(ann)]
  }

  expect inbox.end(ann) == frames.size
}
