// The numbered puzzles. A number always gives the same puzzle, and they get harder as it grows.
import random
import ./bands { Pattern }
import ./puzzle { Puzzle }

pub type Level = Int where it >= 1, "puzzles are numbered from 1"

// The widest bed that fits beside its picture on a screen of 80 columns.
pub const max_width = 7

pub fn puzzle_at(level: Level) -> Puzzle {
  var rng = random.new(level)
  stage = level - 1
  pattern = if stage == 0 {
    Pattern.first_light
  } else {
    Pattern.all[1 + (stage - 1) % (Pattern.all.size - 1)]
  }

  bands.make(
    pattern,
    min(3 + stage.ceil_div(2), max_width),
    min(1 + stage.ceil_div(2), 8),
    edit rng,
  )
}
