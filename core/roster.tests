fn Roster.tick_with(self, frames: [log.Frame]) -> Tick {
  @tick_of(List.filled_by(frames.size, i => Turn { seat: @seats[i], frame: frames[i] }), [])
}

test "members are in ascending order, however they were listed" {
  tick = Roster.new([9, -2, 4], 3, 0).tick_with([[:input([1])], [], [:input([2]), :input([3])]])
  expect tick.members.map(each => each.member) == [-2, 4, 9]
  expect tick.members.map(each => each.inputs) == [[[1]], [], [[2], [3]]]
}

test "each member's last request for a delay counts, and the longest of those wins" {
  roster = Roster.new([1, 2, 3], 3, 0)
  expect roster.tick_with([[], [], []]).delay == 3
  expect roster.tick_with([[], [:set_delay(1)], []]).delay == 1
  expect roster.tick_with([[:set_delay(9), :set_delay(2)], [:set_delay(5)], [:set_delay(4)]]).delay
    == 5
}
