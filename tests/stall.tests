import lockstep { Stall }
import ./helpers { deliver, sessions }

test "a stall names everyone whose input is missing, and says for how long" {
  var all = sessions(3)
  expect all[0].stall(1s) is none
  expect all[0].advance(1s) is none and all[0].advance(2s) is none
  expect all[0].stall(3s) == Stall { waiting_for: [2, 3], duration: 2s }
  deliver(edit all, 3, 1)
  expect all[0].stall(4s) == Stall { waiting_for: [2], duration: 3s }
  deliver(edit all, 2, 1)
  expect all[0].stall(5s) is none
}

test "each stall is timed afresh" {
  var all = sessions(2, delay: 1)
  _ = all[0].advance(1s)
  deliver(edit all, 2, 1)
  expect all[0].advance(2s) is not none
  expect all[0].stall(3s) is none
  _ = all[0].advance(4s)
  expect all[0].stall(5s) == Stall { waiting_for: [2], duration: 1s }
}
