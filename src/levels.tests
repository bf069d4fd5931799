import codec
import sha256
import ./sketch { sketch_of }

fn is_solved_by_hidden_pulses(puzzle: Puzzle) -> Bool {
  var bed = copy puzzle.hidden.start()
  for pulse in puzzle.hidden.pulses { bed = bed.after(pulse) }
  puzzle.goal.is_met(bed) and not puzzle.goal.is_met(puzzle.hidden.start())
}

test "any number gives a puzzle that can be solved, and the same one each time" (level: Level) {
  puzzle = puzzle_at(level)
  expect is_solved_by_hidden_pulses(puzzle)
  expect puzzle.hidden.start().width() <= max_width
  expect puzzle == puzzle_at(level)
}

fn outline_of(puzzle: Puzzle) -> Outline { Outline { title: puzzle.title, par: puzzle.par() } }

test "an outline has its puzzle's title and par" (level: Level) {
  expect outline_at(level) == outline_of(puzzle_at(level))
}

test "so does that of every early puzzle, while the patterns and pars are changing" {
  for level in 1..=30 { expect outline_at(level) == outline_of(puzzle_at(level)) }
}

test "the first hundred puzzles, and the very last, can be solved" {
  for level in 1..=100 { expect is_solved_by_hidden_pulses(puzzle_at(level)) }
  expect is_solved_by_hidden_pulses(puzzle_at(Int.max_value()))
}

test "a number needs far fewer tries than it's allowed" (level: Level) {
  expect make(level, max_tries / 4) == puzzle_at(level)
}

test "a number that runs out of tries gets an early puzzle of its kind" {
  expect make_or_spare(100, 0) == puzzle_at(2)
  expect make_or_spare(99, 0) == puzzle_at(3)
}

test "the puzzles start easy and get harder" {
  expect List.filled_by(12, at => puzzle_at(at + 1).par()) == [1, 2, 2, 2, 3, 3, 3, 4, 4, 4, 5, 4]
}

test "every third puzzle has garnets" {
  level = each(1..=9)
  expect (puzzle_at(level).goal is :garnets) == (level is 3 | 6 | 9)
}

// All that a player can see of a puzzle: its title, its bed, its goal, and its hidden pulses as
// vent:strength.
fn summary(level: Level) -> Text {
  puzzle = puzzle_at(level)
  goal = match puzzle.goal {
    :picture(picture) => sketch_of(picture.columns)
    :garnets => "garnets"
  }

  pulses = puzzle.hidden.pulses.map(pulse => "{pulse.vent + 1}:{pulse.strength}").join(" ")
  "{puzzle.title}: {sketch_of(puzzle.hidden.start().columns)} to {goal} by {pulses}"
}

// Covers fifty puzzles in a row.
fn fingerprint(first: Level) -> Text {
  summaries = List.filled_by(50, at => summary(first + at))
  codec.hex(sha256.sha256(summaries.join("\n"))[..8])
}

// A number is a player's only way back to a puzzle. If either of the next two tests fails, the
// change has taken puzzles away from those who noted their numbers.
test summary {
  1 => "First Light: |cScScS| to Sc|Sc|Sc by 2:4"
  2 => "Shoreline: |acaSSacc||aSSc to Sac|Sac|Sac|Sac by 4:3 2:5"
  3 => "Lone Garnet: sSasa|sajja|asacS|aGccs to garnets by 4:1 4:1"
  4 => "Water Lily: sSj||jSsjssjS|S to Sjs|Sjs|Sjs|Sjs by 1:1 3:5"
  5 => "Dunes: S|aacaccaaaS||SSaa|acSac to Saac|Saac|Saac|Saac|Saac by 4:4 5:4 2:5"
  6 => "Twin Garnets: jsjSS|ajaGc|caSGs|csSjc|SjsSs to garnets by 2:4 3:3 2:3"
}

// The runs cover every pattern and recipe, numbers on both sides of 2^32, and the very last.
test fingerprint {
  1                    => "7e6ef8771b831a13"
  51                   => "d11e85a8b8885503"
  101                  => "ae4bc72fd748b852"
  1_000_000            => "3c3efe4bf491cb35"
  4_294_967_290        => "32a224f7f692baff"
  Int.max_value() - 49 => "32bb58c393b6c0c5"
}
