// Turns a game into the progress that's saved, and back. Only Game's own module may build one.
part of game

import ./progress { Progress, SavedBest }

pub fn Game.progress(self) -> Progress {
  Progress {
    played: @played.pulses,
    is_solved: @is_solved(),
    dropped: if @dropped is some(attempt) { attempt.pulses } else { [] },
    best: @best.map(best => SavedBest { pulses: best.trail.pulses, had_help: best.had_help }),
    has_had_help: @has_had_help,
  }
}

// Plays the progress again on the puzzle. Returns none if no version could have saved it.
pub fn Game.restore(puzzle: Puzzle, progress: Progress) -> Game? {
  claim if result is some(game) { game.puzzle == puzzle and game.progress() == progress }

  played = try puzzle.play(progress.played)
  if puzzle.goal.is_met(played.end()) != progress.is_solved { return none }

  var best: Best? = none
  if progress.best is some(solution) {
    trail = try puzzle.play(solution.pulses)
    if not puzzle.goal.is_met(trail.end()) { return none }
    if solution.had_help and not progress.has_had_help { return none }
    best = Best { trail, had_help: solution.had_help }
  }

  var dropped: Trail? = none
  if not progress.dropped.is_empty() {
    attempt = try puzzle.play(progress.dropped)
    if not (played.pulses.is_empty() and is_recorded(puzzle, attempt, best)) { return none }
    dropped = attempt
  }

  if not is_recorded(puzzle, played, best) { return none }
  Game { puzzle, played, dropped, best, has_had_help: progress.has_had_help }
}
