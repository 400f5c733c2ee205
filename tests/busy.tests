// Drawn matches with everything at once: as much input as README.md allows, bad links, pauses,
// changes of delay, and members that come and go.
import lockstep { Delay }
import random
import ./sim/load { Load, any_load, inputs_per_round_trip }
import ./helpers { tick_length }
import ./network { Network, Pacing, Stay, Weather, calm }

// A load for each member, of which some are right at the limit for this round trip.
fn any_loads(edit rng: random.Rng, count: Size, round_trip: Int) -> List<Load> {
  loop {
    var loads = List.filled_by(count, _ => any_load(edit rng))
    smallest = loads.map(load => load.packet_size).min() else panic("there are members")
    for edit load in loads {
      most = inputs_per_round_trip(load.input_size, smallest) / round_trip
      load.inputs = min(most, if rng.chance(0.5) { 10 } else { 1 })
    }

    if loads.all(load => load.inputs > 0) { return loads }
  }
}

fn any_weather(edit rng: random.Rng, max_loss: F64) -> Weather {
  Weather {
    loss: max_loss * rng.float(),
    repeats: 0.1,
    damage: 0.02,
    latency: rng.between(1, 4),
    jitter: rng.below(3),
  }
}

fn any_pacing(edit rng: random.Rng) -> Pacing { Pacing.all[rng.below(Pacing.all.size)] }

// Member 1 stays, so that there's always a match.
fn run_with_changes(edit net: Network, steps: Size, min_delay: Delay, max_delay: Delay) {
  for _ in 0..steps {
    stay = net.anyone()
    if not net.players[stay].has_quit {
      if net.rng.chance(0.04) { net.set_delay(stay, net.rng.between(min_delay, max_delay)) }
      if net.rng.chance(0.04) { net.invite(stay) }
      if net.rng.chance(0.03) and stay != 1 { net.leave(stay) }
    }

    net.busy_step()
  }
}

test "a busy match gets back to full speed, whatever happened to it" (seed: Int) {
  set_time_limit(120s)
  var rng = random.new(seed)
  weather = any_weather(edit rng, max_loss: 0.6)
  latency = weather.latency
  max_delay = if rng.chance(0.3) { 60 } else { 12 }
  loads = any_loads(edit rng, rng.between(2, 3), 2 * latency)
  var net = Network.with_loads(seed, loads, weather, delay: rng.between(latency, max_delay))
  net.pacing = any_pacing(edit rng)
  for _ in 0..3 {
    net.cuts.clear()
    if rng.chance(0.3) { net.cut_off(net.players[net.anyone()].member) }
    run_with_changes(edit net, rng.below(40), latency, max_delay)
  }

  net.cuts.clear()
  net.weather = Weather { ..calm, latency }
  deadline = 3 * net.step + 20 * latency + 4 * max_delay
  while net.step < deadline + 30 { net.busy_step() }
  expect net.last_slow_step < deadline
  net.expect_rules()
}

test "a busy match with a range gets back to full speed, at a delay that suits it" (seed: Int) {
  set_time_limit(120s)
  var rng = random.new(seed)
  weather = any_weather(edit rng, max_loss: 0.6)
  latency = weather.latency
  loads = any_loads(edit rng, 2, 2 * latency)
  var net = Network.with_loads(seed, loads, weather, delay: rng.between(1, 12))
  net.pacing = any_pacing(edit rng)
  net.set_delay_range(1, 1, 12)
  for _ in 0..rng.below(120) { net.busy_step() }
  net.cut_off(1)
  for _ in 0..rng.below(40) { net.busy_step() }

  net.cuts.clear()
  net.weather = Weather { ..calm, latency }
  deadline = 3 * net.step + 20 * latency + 800
  while net.players[1].session.delay() > latency + 2 or net.step <= net.last_slow_step + 100 {
    expect net.step < deadline
    net.busy_step()
  }

  net.expect_rules()
}

fn survivors(net: Network) -> List<Stay> {
  net.players.keys().filter(stay => {
    not net.players[stay].will_crash and net.players[stay].last_tick is none
  })
}

test "a busy match on bad links drops only those that crashed" (seed: Int) {
  set_time_limit(120s)
  var rng = random.new(seed)
  weather = any_weather(edit rng, max_loss: 0.3)
  round_trip = 2 * (weather.latency + weather.jitter) + 1
  max_delay = if rng.chance(0.3) { 80 } else { 12 }
  loads = any_loads(edit rng, rng.between(3, 4), round_trip)
  var net = Network.with_loads(seed, loads, weather, delay: rng.between(1, max_delay))
  net.pacing = any_pacing(edit rng)
  net.patience = tick_length * max((10 + loads.size) * round_trip, max_delay + 1)
  for victim in 3..=loads.size { net.players[victim].will_crash = true }
  for victim in 3..=loads.size {
    run_with_changes(edit net, rng.below(60), 1, max_delay)
    for stay in survivors(net) {
      if rng.chance(0.4) { net.cuts.add((victim, net.players[stay].member)) }
    }

    run_with_changes(edit net, rng.below(10 + 2 * max_delay), 1, max_delay)
    net.players[victim].has_quit = true
    net.cuts.clear()
  }

  expect_survivors_go_on(edit net, 3 * max_delay)
}

// The wait goes by the most, which is what README.md advises.
test "a busy match whose delay is moving within a range drops only those that crashed" (seed: Int) {
  set_time_limit(120s)
  var rng = random.new(seed)
  weather = any_weather(edit rng, max_loss: 0.3)
  round_trip = 2 * (weather.latency + weather.jitter) + 1
  most = rng.between(1, 40)
  var net = Network.with_loads(seed, any_loads(edit rng, 3, round_trip), weather, delay: 1)
  net.pacing = any_pacing(edit rng)
  net.patience = tick_length * max((10 + 4) * round_trip, most + 1)
  net.players[3].will_crash = true
  net.set_delay_range(rng.between(1, 3), rng.between(1, most), most)
  for _ in 0..rng.between(50, 150) { net.busy_step() }
  if rng.chance(0.5) { net.invite_as(1, 4) }
  if rng.chance(0.5) { net.cuts.add((3, 2)) }
  for _ in 0..rng.below(10 + 2 * most) { net.busy_step() }
  net.players[3].has_quit = true
  expect_survivors_go_on(edit net, 3 * most)
}

test "whoever is behind at a crash is waited for, whoever can see it catch up" (seed: Int) {
  set_time_limit(120s)
  var rng = random.new(seed)
  victim = rng.between(3, 5)
  round_trip = 2 * calm.latency + 1
  delay = rng.between(1, 40)
  var net = Network.with_loads(seed, any_loads(edit rng, victim, round_trip), calm, delay)
  net.pacing = any_pacing(edit rng)
  net.host = rng.between(1, victim - 1)
  net.players[victim].will_crash = true
  net.cuts.add((victim, rng.between(1, victim - 1)))
  for _ in 0..rng.below(200) { net.busy_step() }

  // Nobody relies on the last survivor to pass things on, so that's the one that may leave.
  sponsor = victim - 1
  net.invite_as(sponsor, victim + 1)
  if rng.chance(0.5) { net.leave(sponsor) }
  while not net.players[sponsor].session.members().has(victim + 1) { net.busy_step() }

  if rng.chance(0.5) { net.break_any_links() }
  net.players[victim].has_quit = true
  net.patience = tick_length * (10 + victim + 1) * round_trip
  for edit load in net.loads { load.inputs = 0 }
  expect_survivors_go_on(edit net, 3 * delay)
}

fn expect_survivors_go_on(edit net: Network, ticks: Int) {
  goal = net.players[1].session.next_tick() + ticks
  while survivors(net).any(stay => net.players[stay].session.next_tick() < goal) {
    expect net.step < 3000
    net.busy_step()
  }

  // Those rules let a tick drop only a player that was marked to crash.
  net.expect_rules()
}

// Member 3 crashes just as member 1 lets in member 4. Member 2 still lacks a backlog of 3's inputs.
fn join_during_a_crash(host: Stay, does_1_leave: Bool = false) -> Network {
  loads = List.filled(3, Load { input_size: 1000, inputs: 4 })
  var net = Network.with_loads(0, loads, calm, delay: 12)
  net.patience = 42 * tick_length
  net.pacing = each(Pacing.all)
  net.host = host
  net.players[3].will_crash = true
  net.cuts.add((3, 2))
  for _ in 0..200 { net.busy_step() }
  net.invite_as(1, 4)
  if does_1_leave { net.leave(1) }
  while not net.players[1].session.members().has(4) { net.busy_step() }
  net.players[3].has_quit = true
  for _ in 0..300 { net.busy_step() }
  net
}

test "a newcomer doesn't drop a member that's still catching up to its join" {
  net = join_during_a_crash(host: 1)
  for stay in [1, 2, 4] { expect net.players[stay].session.members() == [1, 2, 4] }
}

test "nor does it if the member that welcomed it has left" {
  net = join_during_a_crash(host: 1, does_1_leave: true)
  for stay in [2, 4] { expect net.players[stay].session.members() == [2, 4] }
}

test "a newcomer isn't dropped while the member that will welcome it is catching up" {
  net = join_during_a_crash(host: 2)
  for stay in [1, 2, 4] { expect net.players[stay].session.members() == [1, 2, 4] }
}
