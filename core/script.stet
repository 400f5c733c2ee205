// What every member sends for every tick, over a whole session. It exists only in proofs.
//
// A seat's frame for a tick never changes once it's sealed, so each session has such a script. If
// all that a member holds and sends follows it, no two members can disagree about a frame.
import ./log { Command, Frame }
import ./roster { Seat }

pub type Script = Map<(Seat, Int), Frame>

// Whether this frame, if there is one, is the script's.
pub spec fn is_scripted(script: Script, seat: Seat, tick: Int, frame: [Command]?) -> Bool {
  if frame is some(commands) { script.get((seat, tick)) == commands } else { true }
}

// Whether these are a seat's frames for the ticks from `start` on.
pub spec fn are_scripted(script: Script, seat: Seat, start: Int, frames: [Frame]) -> Bool {
  every tick: Int {
    if 0 <= tick - start < frames.size { is_scripted(script, seat, tick, frames[tick - start]) }
  }
}
