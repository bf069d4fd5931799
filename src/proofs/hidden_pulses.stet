// Why every puzzle can be solved.
part of game

// A player who sends the hidden pulses is never refused, and solves the puzzle with three stars.
pub fn hidden_pulses_win(puzzle: Puzzle) -> Bool {
  claim succeeds and result

  var game = Game(puzzle)
  for at, pulse in puzzle.hidden.pulses {
    invariant game.played.beds[at] == puzzle.hidden.beds[at]

    game.fire(pulse)
  }

  game.is_solved() and game.stars() == 3
}
