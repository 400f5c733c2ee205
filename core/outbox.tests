test "sealing further ahead pads with empty frames" {
  var outbox = Outbox.new(0)
  outbox.seal_before(2)
  expect outbox.add(:input([7]), 100) == 2
  outbox.seal_before(5)
  expect outbox.sealed.frames == [[], [], [:input([7])], [], []]
}

test "commands gather in the open frame until its tick is sealed" {
  var outbox = Outbox.new(0)
  outbox.seal_before(3)
  expect outbox.add(:input([1]), 100) == 3
  outbox.seal_before(2)
  expect outbox.add(:input([2]), 100) == 3
  expect outbox.sealed.get(3) is none
  outbox.seal_before(4)
  expect outbox.sealed.get(3) is some([:input([1]), :input([2])])
}

test "a full frame is sealed early, and a command that's too large gets one to itself" {
  var outbox = Outbox.new(0)
  ticks = [40, 40, 40, 500, 1].map(size => outbox.add(:input(List.filled(size, 0)), 100))
  expect ticks == [0, 0, 1, 2, 3]
}
