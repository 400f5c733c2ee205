// Telling a member that it has been dropped.
part of lockstep

// Others have released this tick without us.
pub data DropNotice {
  tick: Size,
  kept: List<Member>,  // Those whose inputs it has, in ascending order.
}

// Word that others have gone on without this member, if any has come.
pub fn Session.drop_notice(self) -> DropNotice? { none }
