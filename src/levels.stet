// The numbered puzzles. A number always gives the same puzzle, and they get harder as it grows.
import random
import ./bands { Pattern }
import ./garnets { Recipe }
import ./puzzle { Puzzle }

pub type Level = Int where it >= 1, "puzzles are numbered from 1"

// The widest bed that fits beside its picture on a screen of 80 columns.
pub const max_width = 7

const max_band_pulses = 8

// The last of these is used from then on.
const garnet_recipes = [
  Recipe { width: 4, depth: 5, garnets: 1, pulses: 2 },
  Recipe { width: 5, depth: 5, garnets: 2, pulses: 3 },
  Recipe { width: 5, depth: 6, garnets: 2, pulses: 4 },
  Recipe { width: 6, depth: 5, garnets: 3, pulses: 4 },
  Recipe { width: 7, depth: 6, garnets: 3, pulses: 5 },
]

// From puzzle 10 on, at least two tries in five succeed, so this many leaves next to no chance that
// any number runs out. Using them all would take about a quarter of a second.
const max_tries = 200

// A number that did run out of tries would get one of these, which are made when the program is
// built.
const spare_bands: Puzzle = make(2, max_tries) else panic("puzzle 2 can be made")
const spare_garnets: Puzzle = make(3, max_tries) else panic("puzzle 3 can be made")

pub fn puzzle_at(level: Level) -> Puzzle uses nothing {
  // Every number gives a puzzle. The search for garnets recurses once for each hidden pulse.
  claim terminates
  claim never panics except ["deep recursion"]

  make_or_spare(level, max_tries)
}

fn make_or_spare(level: Level, tries: Size) -> Puzzle {
  make(level, tries) else if has_garnets(level) { spare_garnets } else { spare_bands }
}

fn has_garnets(level: Level) -> Bool { level % 3 == 0 }

// What a puzzle's maker is asked for.
type Plan = bands(pattern: Pattern, width: Size, pulses: Size) | garnets(Recipe)

fn make(level: Level, tries: Size) -> Puzzle? {
  var rng = random.new(level)
  match plan_at(level) {
    :bands(pattern, width, pulses) => bands.make(pattern, width, pulses, tries, edit rng)
    :garnets(recipe) => garnets.make(recipe, tries, edit rng)
  }
}

fn plan_at(level: Level) -> Plan {
  if has_garnets(level) {
    return :garnets(garnet_recipes[min(level / 3, garnet_recipes.size) - 1])
  }

  // This many puzzles of bands come before this one.
  stage = level - level / 3 - 1

  // The first pattern is too small for more than a pulse or two, so it isn't used again.
  pattern = Pattern.all[if stage == 0 { 0 } else { 1 + (stage - 1) % (Pattern.all.size - 1) }]
  growth = stage.ceil_div(2)
  :bands(pattern, min(3 + growth, max_width), min(1 + growth, max_band_pulses))
}

pub data Outline { title: Text, par: Size }

// Gives a puzzle's title and par without making it, which would take up to 20 ms.
pub fn outline_at(level: Level) -> Outline {
  match plan_at(level) {
    :bands(pattern, _, pulses) => Outline { title: pattern.title, par: pulses }
    :garnets(recipe) => Outline { title: recipe.title(), par: recipe.pulses }
  }
}
