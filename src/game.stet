// The play on one puzzle.
part restore, proofs/hidden_pulses

import ./bed { Bed }
import ./pulse { Pulse }
import ./puzzle { Puzzle }
import ./trail { Trail }

// The player's solution with the fewest pulses.
pub data Best { trail: Trail, had_help: Bool }

pub type Game {
  pub readonly puzzle: Puzzle,
  pub readonly played: Trail,
  // What was played before starting over, for as long as undo can bring it back.
  pub readonly dropped: Trail? = none,
  pub readonly best: Best? = none,
  // True once the player has had a hint, or has watched the hidden pulses.
  pub readonly has_had_help: Bool = false,
}
  // Every bed is reached from the puzzle's first, by pulses that had grains to lift.
  claim @puzzle.allows(@played)
  claim every method { @puzzle == old @puzzle }

  // Bringing an attempt back never costs the player a pulse that they've sent since.
  claim if @dropped is some(attempt) {
    @played.pulses.is_empty() and not attempt.pulses.is_empty() and @puzzle.allows(attempt)
  }

  // A best really solves the puzzle, and never gets worse.
  claim if @best is some(best) {
    @puzzle.allows(best.trail) and @puzzle.goal.is_met(best.trail.end())
  }

  claim every method { @keeps_best_of(old self) }

  // No solution goes unrecorded.
  claim is_recorded(@puzzle, @played, @best)
  claim if @dropped is some(attempt) { is_recorded(@puzzle, attempt, @best) }

  // Nothing but help counts as help, and it's never forgotten.
  claim every method except [note_help] { @has_had_help == old @has_had_help }
  claim if @best is some(best) and best.had_help { @has_had_help }

// True if the best is the one that it was before, or a shorter one.
pub spec fn Game.keeps_best_of(self, before: Game) -> Bool {
  earlier = before.best else return true
  @best is some(best) and (best == earlier or best.trail.pulses.size < earlier.trail.pulses.size)
}

// True unless the trail is a solution that beats this best.
fn is_recorded(puzzle: Puzzle, trail: Trail, best: Best?) -> Bool {
  not puzzle.goal.is_met(trail.end())
    or (best is some(kept) and kept.trail.pulses.size <= trail.pulses.size)
}

pub fn Game.new(take puzzle: Puzzle) -> Game {
  claim result.puzzle == old puzzle and result.played.pulses.is_empty() and result.dropped is none
  claim result.best is none and not result.has_had_help

  played = Trail(puzzle.hidden.start())
  Game { puzzle, played }
}

pub fn Game.bed(self) -> read Bed {
  claim @played.beds.last() == result

  @played.end()
}

pub fn Game.is_solved(self) -> Bool {
  claim result == @puzzle.goal.is_met(@played.beds[@played.pulses.size])

  @puzzle.goal.is_met(@bed())
}

pub spec fn Game.counts(self, pulse: Pulse) -> Bool {
  @puzzle.counts(@played.beds, @played.pulses, pulse)
}

pub fn Game.fire(edit self, pulse: Pulse) {
  require pulse.vent < @bed().width()

  claim succeeds == (old self).counts(pulse)
  claim if fails { self == old self } else { @played.pulses == old @played.pulses + [pulse] }
  claim (old @played).is_rewound(@played, (old @played).pulses.size)
  claim if succeeds { @dropped is none }

  // A pulse that would solve the puzzle is never refused.
  claim if not (old self).is_solved() and @puzzle.goal.is_met((old self).bed().after(pulse)) {
    succeeds
  }

  // A pulse that gets nowhere never takes the count over par.
  claim if succeeds and (old @played).beds.has(@bed()) { @played.pulses.size <= @puzzle.par() }

  // A solution becomes the best unless an earlier one was as short.
  claim if succeeds and @is_solved() and not (old self).has_best_within(@played.pulses.size) {
    @best is some(best) and best.trail == @played and best.had_help == @has_had_help
  } else {
    @best == old @best
  }

  if @puzzle.refusal(@played, pulse) is some(refusal) { fail refusal }
  @played.run(pulse)
  @dropped = none
  if not is_recorded(@puzzle, @played, @best) {
    @best = Best { trail: @played, had_help: @has_had_help }
  }
}

pub spec fn Game.has_best_within(self, pulses: Int) -> Bool {
  @best is some(best) and best.trail.pulses.size <= pulses
}

// Takes back the last pulse, or a restart.
pub fn Game.undo(edit self) {
  claim @is_undone(old self)

  if @dropped.take() is some(attempt) { @played = attempt } else { @played.undo() }
}

pub spec fn Game.is_undone(self, before: Game) -> Bool {
  @dropped is none
    and @best == before.best
    and if before.dropped is some(attempt) {
      @played == attempt
    } else {
      @played.is_rewound(before.played, max(before.played.pulses.size - 1, 0))
    }
}

pub fn Game.restart(edit self) {
  claim @played.is_rewound(old @played, 0) and @best == old @best
  claim if (old @played).pulses.is_empty() { self == old self } else { @dropped == old @played }

  if @played.pulses.is_empty() { return }
  @dropped = replace(edit @played, Trail(@puzzle.hidden.start()))
}

pub fn Game.note_help(edit self) {
  claim @is_helped(old self)

  @has_had_help = true
}

// True if this is the same game as before, but for the player's having had help.
pub spec fn Game.is_helped(self, before: Game) -> Bool {
  @has_had_help
    and @puzzle == before.puzzle
    and @played == before.played
    and @dropped == before.dropped
    and @best == before.best
}

pub const max_stars = 3

// Three for par or better, two for up to two pulses more, and one for any other solution.
pub fn stars_for(pulses: Size, par: Size) -> Size {
  if pulses <= par { max_stars } else if pulses - par <= 2 { 2 } else { 1 }
}

pub fn Game.stars(self) -> Size {
  if @is_solved() { stars_for(@played.pulses.size, @puzzle.par()) } else { 0 }
}
