test "frames keep their ticks when earlier ones are forgotten" {
  var log = Log.new(5)
  log.push([:set_delay(1)])
  log.push([:set_delay(2)])
  log.forget_before(6)
  expect log.get(5) is none and log.get(7) is none
  expect log.get(6) is some([:set_delay(2)])
}

test "forgetting never skips a frame that's still to come" {
  var log = Log.new(5)
  log.push([])
  log.forget_before(9)
  expect log.end() == 6
}
