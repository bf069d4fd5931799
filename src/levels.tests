fn is_solved_by_hidden_pulses(puzzle: Puzzle) -> Bool {
  var bed = copy puzzle.hidden.start()
  for pulse in puzzle.hidden.pulses { bed = bed.after(pulse) }
  puzzle.goal.is_met(bed) and not puzzle.goal.is_met(puzzle.hidden.start())
}

test "any number gives a puzzle that can be solved, and the same one each time" (level: Level) {
  puzzle = puzzle_at(level)
  expect is_solved_by_hidden_pulses(puzzle)
  expect puzzle.hidden.start().width() <= max_width
  expect puzzle == puzzle_at(level)
}

test "the first hundred puzzles, and the very last, can be solved" {
  for level in 1..=100 { expect is_solved_by_hidden_pulses(puzzle_at(level)) }
  expect is_solved_by_hidden_pulses(puzzle_at(Int.max_value()))
}

test "the puzzles start easy and get harder" {
  expect List.filled_by(12, at => puzzle_at(at + 1).par()) == [1, 2, 2, 2, 3, 3, 3, 4, 4, 4, 5, 4]
}

test "every third puzzle has garnets" {
  level = each(1..=9)
  expect (puzzle_at(level).goal is :garnets) == (level is 3 | 6 | 9)
}
