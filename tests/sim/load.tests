// How much input a member of a simulated Game gives.
import lockstep { Member }
import random

// What one member gives for each tick of its clock, even in a stall or a pause, and the size of
// packet that it chose.
pub data Load { input_size: Size, inputs: Size = 1, packet_size: Size = 1200 }

pub const idle = Load { input_size: 0, inputs: 0 }

// The first byte tells it from its neighbors, and from other members' inputs.
pub fn Load.input(self, member: Member, number: Int) -> List<u8> {
  var input = List<u8>.filled(@input_size, 'i')
  if not input.is_empty() { input[0] = u8.wrap(number +% 50 *% member) }
  input
}

// Inputs from a few bytes to more than a packet, and packets that may not even hold their header.
pub fn any_load(edit rng: random.Rng) -> Load {
  Load {
    input_size: rng.below([20, 100, 400, 1500][rng.below(4)]),
    inputs: if rng.chance(0.8) { 1 } else { rng.between(0, 3) },
    packet_size: if rng.chance(0.6) { 1200 } else { rng.below([2, 200, 1500][rng.below(3)]) },
  }
}

// A load for each member, of which some are right at the limit for this round trip.
pub fn any_loads(edit rng: random.Rng, count: Size, round_trip: Int) -> List<Load> {
  loop {
    var loads = List.filled_by(count, _ => any_load(edit rng))
    smallest = loads.map(load => load.packet_size).min() else panic("there are members")
    for edit load in loads {
      most = inputs_per_round_trip(load.input_size, smallest) / round_trip
      load.inputs = min(most, if rng.chance(0.5) { 10 } else { 1 })
    }

    if loads.all(load => load.inputs > 0) { return loads }
  }
}

// README.md's limit.
pub fn inputs_per_round_trip(input_size: Int, packet_size: Int) -> Int {
  8 * max((packet_size - 160) / (input_size + 8), 1)
}
