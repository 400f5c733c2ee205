// A *backlog* is the inputs that gather in the open frame while a member releases no ticks. Until a
// peer has confirmed them, it's sent a larger window, and a queue makes the member ease off.

pub type Backlog { end: Int }  // Those inputs are for ticks before this.

pub fn Backlog.new() -> Backlog { Backlog { end: 0 } }

pub fn Backlog.note_own_stall(edit self, open_tick: Size) { @end = max(@end, open_tick + 1) }

// A peer that stalls on our frames makes us pause, now or after the next tick. So inputs may gather
// in the frame after the open one too, and would make it stall again.
pub fn Backlog.note_peer_stall(edit self, open_tick: Size) { @end = max(@end, open_tick + 2) }

// Whether some of it has yet to reach a peer that has confirmed the ticks before this one.
pub fn Backlog.is_unconfirmed(self, confirmed: Size) -> Bool { confirmed < @end }
