test "sealing further ahead pads with empty frames" {
  var outbox = Outbox.new(0)
  outbox.seal_before(2)
  expect outbox.add(:input([7]), 100) == 2
  outbox.seal_before(5)
  expect outbox.sealed.frames == [[], [], [:input([7])], [], []]
}

test "commands gather in the open frame until its tick is sealed" {
  var outbox = Outbox.new(0)
  outbox.seal_before(3)
  expect outbox.add(:input([1]), 100) == 3
  outbox.seal_before(2)
  expect outbox.add(:input([2]), 100) == 3
  expect outbox.sealed.get(3) is none
  outbox.seal_before(4)
  expect outbox.sealed.get(3) is some([:input([1]), :input([2])])
}

test "a frame that fills 16 packets is sealed early, and a command that's too large counts as one" {
  (input_size, packet_size, fit) =
    each((500, 1200, 32), (600, 1200, 16), (45, 100, 16), (500, 100, 16), (1, 0, 16))
  var outbox = Outbox.new(0)
  for i in 0..=2 * fit {
    expect outbox.add(:input(List.filled(input_size, 0)), packet_size) == i / fit
  }
}

type InputSize = Int where 0 <= it <= 1500
type Step = input(InputSize) | invite(Int) | report(Report) | take_back

test "after an input is taken back, the frame is as if it had never been given" (
  steps: List<Step>,
) {
  packet_size = each(0, 170, 1200)
  var outbox = Outbox.new(0)
  for step in steps {
    match step {
      :input(size) => _ = outbox.add(:input(List.filled(size, 0)), packet_size)
      :invite(member) => _ = outbox.add(:invite(member), packet_size)
      :report(report) => outbox.add_report(report)
      :take_back => _ = outbox.take_back_input(packet_size)
    }

    var fresh = Outbox.new(0)
    for command in outbox.open {
      if command is :report(report) {
        fresh.add_report(report)
      } else {
        _ = fresh.add(command, packet_size)
      }
    }

    expect fresh.open == outbox.open and fresh.fill == outbox.fill
  }
}
