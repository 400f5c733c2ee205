import ./log { Frame }

const ann = Seat { member: 1, key: 7 }

// Ann's frames for some ticks, each of which holds its own tick's number.
fn run_of(start: u8, end: u8) -> Run {
  frames: List<Frame> = List.filled_by(end - start, i => [:input([start + u8(i)])])
  Run { seat: ann, start, frames }
}

test "runs may overlap, but leave no gap and stop at the horizon" {
  var inbox = Inbox.new()
  inbox.open(ann, 2)
  inbox.accept(run_of(3, 5), 8)
  expect inbox.end(ann) == 2
  inbox.accept(run_of(0, 4), 8)
  expect inbox.end(ann) == 4
  inbox.accept(run_of(3, 20), 8)
  expect inbox.end(ann) == 8
  for tick in 2..8 {
    expect inbox.get(ann, tick) is some([:input([n])]) and n == tick
  }
}

test "a different frame for the same tick is found, and never stored" {
  var inbox = Inbox.new(), changed = run_of(0, 3)
  inbox.open(ann, 0)
  inbox.accept(run_of(0, 2), 8)
  changed.frames[1] = []
  expect inbox.contradiction(run_of(0, 3)) is none
  expect inbox.contradiction(changed) == 1
  inbox.accept(changed, 8)
  expect inbox.get(ann, 1) is some([:input([1])])
}
