// Makes puzzles whose goal is to bring every garnet to the surface.
//
// The garnets are buried side by side, so that what one pulse spills tends to cover another's work.
// The hidden pulses are then found by trying those beneath the garnets.
import random { Rng }
import ./bed { Bed, rim }
import ./grain { Grain }
import ./pulse { Pulse, max_strength }
import ./puzzle { Puzzle, buries_garnet }

pub data Recipe { width: Size, depth: Size, garnets: Size, pulses: Size }
  where 0 < garnets <= width and 2 <= depth <= rim

pub fn Recipe.title(self) -> Text {
  match @garnets {
    1 => "Lone Garnet"
    2 => "Twin Garnets"
    else => "Garnet Seam"
  }
}

const sands = Grain.all.filter(grain => grain != :garnet)

// Of this many puzzles, the one with the fewest solutions is kept.
const drafts = 4

// Returns none if none of the beds that it tries meets the recipe.
pub fn make(recipe: Recipe, tries: Size, edit rng: Rng) -> Puzzle? {
  var made = List<(Puzzle, Size)>()
  for _ in 0..tries {
    if draft(recipe, edit rng) is some(found) { made.push(found) }
    if made.size == drafts { break }
  }

  (puzzle, _) = try made.min_by(((_, solutions)) => solutions)
  puzzle
}

// Returns a puzzle and how many solutions were found, or none if it was too easy or too hard.
fn draft(recipe: Recipe, edit rng: Rng) -> (Puzzle, Size)? {
  bed = bury(recipe, edit rng)
  if not ways_up(bed, recipe.pulses - 1).is_empty() { return none }

  ways = ways_up(bed, recipe.pulses)
  (try Puzzle.from_pulses(recipe.title(), :garnets, bed, try ways.first()), ways.size)
}

// Returns a level bed of mixed sand, with a garnet inside each of some neighboring columns.
fn bury(recipe: Recipe, edit rng: Rng) -> Bed {
  var columns = List.filled_by(recipe.width, _ => {
    List.filled_by(recipe.depth, _ => sands[rng.below(sands.size)])
  })

  first = rng.below(recipe.width - recipe.garnets + 1)
  for column in first..first + recipe.garnets {
    invariant every grains in columns { grains.size == recipe.depth }

    columns[column][rng.below(recipe.depth - 1)] = :garnet
  }

  Bed(columns)
}

// Lists the ways to uncover every garnet within `limit` pulses, each of them under a buried garnet.
fn ways_up(bed: Bed, limit: Int) -> List<List<Pulse>> {
  decreases max(limit, 0)

  // A pulse lifts only one column, so each of these needs at least one.
  buried = bed.columns.count(column => buries_garnet(column))
  if buried == 0 { return [[]] }
  if buried > limit { return [] }

  var ways = List<List<Pulse>>()
  for vent, column in bed.columns {
    if not buries_garnet(column) { continue }
    for strength in 1..=max_strength {
      pulse = Pulse { vent, strength }
      for rest in ways_up(bed.after(pulse), limit - 1) { ways.push([pulse] + rest) }

      // More strength would lift nothing more.
      if pulse.lift(column) == column.size { break }
    }
  }

  ways
}
