import lockstep { Delay, Member, Setup, Tick }

pub const tick_length = 10ms

pub fn setup(members: [Member], delay: Delay = 2) -> Setup {
  Setup { id: "test", members: copy members, delay, tick_length }
}

pub fn inputs_of(tick: Tick, member: Member) -> List<List<u8>> {
  tick.members.filter(each => each.member == member).flat_map(each => each.inputs)
}
