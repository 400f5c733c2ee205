test "sealing further ahead pads with empty frames" {
  var outbox = Outbox.new(0)
  outbox.seal_before(2)
  expect outbox.add(:input([7]), 100) == 2
  outbox.seal_before(5)
  expect outbox.sealed.frames == [[], [], [:input([7])], [], []]
}

test "commands gather in the open frame until its tick is sealed" {
  var outbox = Outbox.new(0)
  outbox.seal_before(3)
  expect outbox.add(:input([1]), 100) == 3
  outbox.seal_before(2)
  expect outbox.add(:input([2]), 100) == 3
  expect outbox.sealed.get(3) is none
  outbox.seal_before(4)
  expect outbox.sealed.get(3) is some([:input([1]), :input([2])])
}

test "a frame that fills 16 packets is sealed early, and a command that's too large counts as one" {
  (input_size, packet_size, fit) =
    each((500, 1200, 32), (600, 1200, 16), (45, 100, 16), (500, 100, 16), (1, 0, 16))
  var outbox = Outbox.new(0)
  for i in 0..=2 * fit {
    expect outbox.add(:input(List.filled(input_size, 0)), packet_size) == i / fit
  }
}
