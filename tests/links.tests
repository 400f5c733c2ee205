// Crashes in matches whose members can't all hear each other, and so rely on what others pass on.
import ./helpers { tick_length }
import ./network { Network, Stay, calm }

fn break_link(edit net: Network, a: Stay, b: Stay) { net.cuts.extend([(a, b), (b, a)]) }

fn expect_members(net: Network, members: [Stay]) {
  for stay in members { expect net.players[stay].session.members() == members }
}

test "a crash doesn't split a match in which nobody can reach everyone" {
  var net = Network.new(0, 5, calm)
  net.patience = 50 * tick_length
  break_link(edit net, 1, 2)
  break_link(edit net, 3, 4)
  net.run(100)
  net.players[5].has_quit = true
  net.run(300)
  expect_members(net, [1, 2, 3, 4])
}

test "a second crash doesn't part two members that reach each other through a third" {
  var net = Network.new(0, 5, calm)
  break_link(edit net, 1, 2)
  net.run(100)
  for victim in [5, 4] {
    net.players[victim].has_quit = true
    net.run(50)
  }

  // Member 4's inputs for the tick are there, so it's only named when it doesn't answer the vote.
  for _ in 0..2 {
    net.give_up(1)
    net.run(50)
  }

  expect_members(net, [1, 2, 3])
}
