// The numbered puzzles. A number always gives the same puzzle, and they get harder as it grows.
import random
import ./bands { Pattern }
import ./garnets { Recipe }
import ./puzzle { Puzzle }

pub type Level = Int where it >= 1, "puzzles are numbered from 1"

// The widest bed that fits beside its picture on a screen of 80 columns.
pub const max_width = 7

const max_band_pulses = 8

// The last of these is used from then on.
const garnet_recipes = [
  Recipe { width: 4, depth: 5, garnets: 1, pulses: 2 },
  Recipe { width: 5, depth: 5, garnets: 2, pulses: 3 },
  Recipe { width: 5, depth: 6, garnets: 2, pulses: 4 },
  Recipe { width: 6, depth: 5, garnets: 3, pulses: 4 },
  Recipe { width: 7, depth: 6, garnets: 3, pulses: 5 },
]

// Every third puzzle has garnets.
pub fn puzzle_at(level: Level) -> Puzzle {
  var rng = random.new(level)
  if level % 3 == 0 {
    garnets.make(garnet_recipes[min(level / 3, garnet_recipes.size) - 1], edit rng)
  } else {
    band_puzzle(level - level / 3 - 1, edit rng)
  }
}

// `stage` is how many puzzles of bands come before this one.
fn band_puzzle(stage: Int, edit rng: random.Rng) -> Puzzle {
  // The first pattern is too small for more than a pulse or two, so it isn't used again.
  pattern = Pattern.all[if stage == 0 { 0 } else { 1 + (stage - 1) % (Pattern.all.size - 1) }]
  growth = stage.ceil_div(2)
  bands.make(pattern, min(3 + growth, max_width), min(1 + growth, max_band_pulses), edit rng)
}
