// Makes puzzles whose goal is a picture of bands.
//
// Random pulses would never leave neat bands, so the hidden pulses are chosen last to first: each
// is one that could have left the bed as it is.
import random { Rng }
import ./bed { Bed, drift, rim }
import ./grain { Grain }
import ./pulse { Pulse, strength_to_lift }
import ./puzzle { Puzzle }

// The bands are listed from the floor up. A heavy band over a light one takes more thought, since
// no single pulse can lay it.
pub table Pattern | title: Str    | bands: [Grain] {
  first_light     | "First Light" | [:slate, :chalk]
  shoreline       | "Shoreline"   | [:slate, :amber, :chalk]
  water_lily      | "Water Lily"  | [:slate, :jade, :shell]
  dunes           | "Dunes"       | [:slate, :amber, :amber, :chalk]
  orchard         | "Orchard"     | [:slate, :amber, :jade, :shell]
  chalk_seam      | "Chalk Seam"  | [:slate, :chalk, :slate, :jade]
  sandstone       | "Sandstone"   | [:amber, :shell, :amber, :chalk]
  daybreak        | "Daybreak"    | [:slate, :jade, :amber, :shell, :chalk]
  moss_agate      | "Moss Agate"  | [:jade, :chalk, :slate, :jade, :chalk]
  old_flood       | "Old Flood"   | [:slate, :amber, :shell, :jade, :chalk]
}

// The best mixed of this many puzzles is kept.
const drafts = 12

// Returns none if every try comes to a dead end, as it does with too many pulses for the picture.
pub fn make(pattern: Pattern, width: Size, pulses: Size, tries: Size, edit rng: Rng) -> Puzzle? {
  picture = Bed(List.filled(width, copy pattern.bands))
  var made = List<Puzzle>()
  for _ in 0..tries {
    if draft(pattern.title, picture, pulses, edit rng) is some(puzzle) { made.push(puzzle) }
    if made.size == drafts { break }
  }

  made.max_by(puzzle => disorder(puzzle.hidden.start(), pattern))
}

// Returns none if it comes to a bed that no pulse could have left.
fn draft(title: Str, picture: Bed, count: Size, edit rng: Rng) -> Puzzle? {
  var bed = picture, pulses = List<Pulse>()
  for _ in 0..count {
    steps = steps_back(bed, edit rng)
    chosen = try choose(steps, edit rng)
    pulses.insert(0, steps[chosen].pulse)
    bed = steps[chosen].before
  }

  Puzzle.from_pulses(title, :picture(picture), bed, pulses)
}

type StepBack { before: Bed, pulse: Pulse, lifted: Size }

// Picks a step's position, or none if there are no steps. A pulse that lifts more mixes more, and
// is better to watch, so it's likelier.
fn choose(steps: [StepBack], edit rng: Rng) -> Size? {
  claim if result is some(at) { at < steps.size }

  if steps.is_empty() { return none }
  odds = steps.map(step => F64(step.lifted).powi(4))
  var left = rng.float() * odds.sum()
  for at, share in odds[..odds.size - 1] {
    if left < share { return at }
    left -= share
  }

  steps.size - 1
}

fn steps_back(bed: Bed, edit rng: Rng) -> List<StepBack> {
  var steps = List<StepBack>()
  for vent in 0..bed.width() {
    for lifted in 1..=rim {
      if step_back(bed, vent, lifted, edit rng) is some(step) { steps.push(step) }
    }
  }

  steps
}

// Gathers the grains that a pulse would have spilled, and shuffles them in under the vent's column.
// Returns none unless a pulse really does put them back.
fn step_back(bed: Bed, vent: Size, lifted: Size, edit rng: Rng) -> StepBack? {
  var columns = bed.columns, gathered = List<Grain>()
  for turn in reverse 0..lifted {
    aside = vent + drift(turn)
    gathered.push(try columns[if 0 <= aside < bed.width() { aside } else { vent }].pop())
  }

  if columns[vent].size + lifted > rim { return none }
  pulse = Pulse { vent, strength: try strength_to_lift(gathered) }
  rng.shuffle(edit gathered)
  for height, grain in gathered { columns[vent].insert(height, grain) }
  before = Bed(columns)
  if before == bed or before.after(pulse) != bed { return none }
  StepBack { before, pulse, lifted }
}

// Counts the places in the picture that don't yet hold the right grain.
fn disorder(bed: Bed, pattern: Pattern) -> Int {
  var wrong = 0
  for height, band in pattern.bands {
    wrong += bed.columns.count(column => column.get(height) != band)
  }

  wrong
}
