// Records what each member of a Party sees in each step.
import lockstep { Member }
import ./party { Party }

pub data Seen { step: Int, delay: Int, has_released: Bool }

// A member has no record of a step in which it isn't playing.
pub data Watch { party: Party, steps: Map<Member, List<Seen>> = Map() }

pub fn Watch.of(take party: Party) -> Watch { Watch { party } }

pub fn Watch.run_step(edit self) {
  step = @party.step
  ticks = @party.guests.map(guest => guest.session.next_tick())
  @party.run_step()
  for me, guest in @party.guests {
    session = guest.session
    if guest.is_frozen or not session.members().has(me) { continue }
    seen = Seen { step, delay: session.delay(), has_released: session.next_tick() > ticks[me] }
    @steps.get_or_insert(me, []).push(seen)
  }
}

// Runs the steps before this one.
pub fn Watch.run_to(edit self, step: Int) {
  while @party.step < step { @run_step() }
}

pub fn Watch.expect_delays(self, low: Int, high: Int, from: Int, until: Int? = none) {
  end = until else @party.step
  expect from < end <= @party.step
  for _, steps in @steps {
    for seen in steps {
      expect not (from <= seen.step < end) or low <= seen.delay <= high
    }
  }
}

pub fn Watch.expect_no_drops(self) {
  for guest in @party.guests { expect guest.drops().is_empty() }
}

// How many ticks the slowest member has released from this step on.
pub fn Watch.fewest_ticks(self, from: Int) -> Int {
  counts = @steps.map((_, steps) => steps.count(seen => seen.step >= from and seen.has_released))
  counts.min() else 0
}

// The steps from this one on in which a member's delay changed, and by how much.
pub fn Watch.changes(self, member: Member, from: Int) -> List<(Int, Int)> {
  steps = @steps[member]
  var changes = List<(Int, Int)>()
  for i in 1..steps.size {
    change = steps[i].delay - steps[i - 1].delay
    if steps[i].step >= from and change != 0 { changes.push((steps[i].step, change)) }
  }

  changes
}

pub fn Watch.most_changes(self, from: Int) -> Int {
  @steps.map((member, _) => @changes(member, from).size).max() else 0
}

pub fn Watch.largest_fall(self) -> Int {
  @steps.keys().flat_map(member => @changes(member, from: 0).map(change => -change.1)).max() else 0
}
