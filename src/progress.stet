// What the player has done on one puzzle. It has no beds, so it can be read without making the
// puzzle.
import ./pulse { Pulse }

// The player's best, without the beds that it went through.
pub data SavedBest { pulses: List<Pulse>, had_help: Bool }

pub data Progress {
  played: List<Pulse> = [],
  // Whether `played` solves the puzzle.
  is_solved: Bool = false,
  // The attempt that undo would bring back, if there is one.
  dropped: List<Pulse> = [],
  best: SavedBest? = none,
  has_had_help: Bool = false,
}

pub fn Progress.is_in_progress(self) -> Bool { not @played.is_empty() and not @is_solved }
