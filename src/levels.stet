// The numbered puzzles. A number always gives the same puzzle, and they get harder as it grows.
import random
import ./bands { Pattern }
import ./garnets { Recipe }
import ./puzzle { Puzzle }

pub type Level = Int where it >= 1, "puzzles are numbered from 1"

// The widest bed that fits beside its picture on a screen of 80 columns.
pub const max_width = 7

const max_band_pulses = 8

// The last of these is used from then on.
const garnet_recipes = [
  Recipe { width: 4, depth: 5, garnets: 1, pulses: 2 },
  Recipe { width: 5, depth: 5, garnets: 2, pulses: 3 },
  Recipe { width: 5, depth: 6, garnets: 2, pulses: 4 },
  Recipe { width: 6, depth: 5, garnets: 3, pulses: 4 },
  Recipe { width: 7, depth: 6, garnets: 3, pulses: 5 },
]

// From puzzle 10 on, at least two tries in five succeed, so this many leaves next to no chance that
// any number runs out. Using them all would take about a quarter of a second.
const max_tries = 200

// A number that did run out of tries would get one of these, which are made when the program is
// built.
const spare_bands: Puzzle = make(2, max_tries) else panic("puzzle 2 can be made")
const spare_garnets: Puzzle = make(3, max_tries) else panic("puzzle 3 can be made")

pub fn puzzle_at(level: Level) -> Puzzle uses nothing {
  // Every number gives a puzzle. The search for garnets recurses once for each hidden pulse.
  claim terminates
  claim never panics except ["deep recursion"]

  make_or_spare(level, max_tries)
}

fn make_or_spare(level: Level, tries: Size) -> Puzzle {
  make(level, tries) else if has_garnets(level) { spare_garnets } else { spare_bands }
}

fn has_garnets(level: Level) -> Bool { level % 3 == 0 }

fn make(level: Level, tries: Size) -> Puzzle? {
  var rng = random.new(level)
  if has_garnets(level) {
    garnets.make(garnet_recipes[min(level / 3, garnet_recipes.size) - 1], tries, edit rng)
  } else {
    band_puzzle(level - level / 3 - 1, tries, edit rng)
  }
}

// `stage` is how many puzzles of bands come before this one.
fn band_puzzle(stage: Int, tries: Size, edit rng: random.Rng) -> Puzzle? {
  // The first pattern is too small for more than a pulse or two, so it isn't used again.
  pattern = Pattern.all[if stage == 0 { 0 } else { 1 + (stage - 1) % (Pattern.all.size - 1) }]
  growth = stage.ceil_div(2)
  width = min(3 + growth, max_width)
  bands.make(pattern, width, min(1 + growth, max_band_pulses), tries, edit rng)
}
