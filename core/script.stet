// What every member sends for every tick, over a whole session. It exists only in proofs.
//
// A seat's frame for a tick never changes once it's sealed, so each session has such a script. If
// all that a member holds and sends follows it, no two members can disagree about a frame.
import ./log { Command, Entry, Frame }
import ./roster { Seat }

pub type Script = Map<(Seat, Int), Frame>

// Whether this frame, if there is one, is the script's.
pub spec fn is_scripted(script: Script, seat: Seat, tick: Int, frame: [Command]?) -> Bool {
  if frame is some(commands) { script.get((seat, tick)) == commands } else { true }
}

// Whether these are a seat's frames for the ticks from `start` on.
pub spec fn are_scripted(script: Script, seat: Seat, start: Int, frames: [Frame]) -> Bool {
  every tick: Int {
    if 0 <= tick - start < frames.size { is_scripted(script, seat, tick, frames[tick - start]) }
  }
}

// Whether this is what comes after the first `index` commands of a seat's frame.
pub spec fn has_entry(script: Script, seat: Seat, tick: Int, index: Int, entry: Entry) -> Bool {
  frame = script.get((seat, tick)) else return false
  match entry {
    :command(command) => 0 <= index < frame.size and frame[index] == command
    :end => index == frame.size
  }
}

// Whether a seat's frame has these commands from `index` on, and ends there if `is_last`.
pub spec fn has_part(
  script: Script,
  seat: Seat,
  tick: Int,
  index: Int,
  commands: [Command],
  is_last: Bool,
) -> Bool {
  (every i, command in commands { has_entry(script, seat, tick, index + i, :command(command)) })
    and (not is_last or has_entry(script, seat, tick, index + commands.size, :end))
}
