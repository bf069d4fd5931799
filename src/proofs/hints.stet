// What a player who follows the hints can rely on.
part of game

// Does what the hint says.
fn Game.follow_hint(edit self) {
  require not @is_solved()

  claim succeeds
  claim @hints_left() < (old self).hints_left()
  claim if (old self).hints_left() <= 3 {
    @hints_left() == (old self).hints_left() - 1
      and @played.pulses.size == (old @played).pulses.size + 1
  }

  match @hint() {
    :finish(finish) => @fire(finish.first)
    :next_hidden(pulse) => @fire(pulse)
    :undo(count) => for undone in 0..count {
      invariant @played.is_rewound(old @played, (old @played).pulses.size - undone)

      @undo()
    }
  }
}

// At most how many hints it takes to solve the puzzle. Up to three, it's exact.
spec fn Game.hints_left(self) -> Int { hints_from(@puzzle, @played) }

spec fn hints_from(puzzle: Puzzle, played: Trail) -> Int {
  claim result >= 0
  claim every limit in 0..4 {
    (result <= limit) == can_finish(puzzle, played.beds, played.pulses, limit)
  } by {
    more_will_do(puzzle, played.beds, played.pulses, 0)
    more_will_do(puzzle, played.beds, played.pulses, 1)
    more_will_do(puzzle, played.beds, played.pulses, 2)
  }

  if can_finish(puzzle, played.beds, played.pulses, 0) { return 0 }
  if can_finish(puzzle, played.beds, played.pulses, 1) { return 1 }
  if can_finish(puzzle, played.beds, played.pulses, 2) { return 2 }
  if can_finish(puzzle, played.beds, played.pulses, 3) { return 3 }

  // Each hidden pulse brings a finish nearer, and one hint is enough to get back to their trail.
  par = puzzle.hidden.pulses.size
  bed = played.beds[played.pulses.size]
  step = puzzle.hidden.beds[..par].find_last_where(known => known == bed) else return 4 + par
  3 + par - step
}

// Following the hints from any bed solves the puzzle, and no pulse is refused on the way.
pub fn hints_win(start: Game) -> Bool {
  claim terminates
  claim succeeds and result

  var game = start
  while not game.is_solved() {
    decreases game.hints_left()

    game.follow_hint()
  }

  game.is_solved()
}

// When a hint promises a finish in some number of pulses, following the hints takes exactly that.
pub fn hints_keep_promise(start: Game) -> Bool {
  require not start.is_solved()

  claim succeeds and result

  :finish(promised) = start.hint() else return true
  var game = start
  for sent in 0..promised.count {
    invariant game.hints_left() == promised.count - sent

    if game.is_solved() { return false }
    game.follow_hint()
  }

  game.is_solved() and game.played.pulses.size == start.played.pulses.size + promised.count
}

// No run of fewer pulses than a hint promises would solve the puzzle.
pub fn no_fewer_would_do(start: Game, pulses: [Pulse]) -> Bool {
  require not start.is_solved()
  require pulses.all(pulse => pulse.vent < start.bed().width())

  claim result

  :finish(promised) = start.hint() else return true
  if pulses.size >= promised.count { return true }
  var game = start
  for sent, pulse in pulses {
    invariant game.hints_left() >= promised.count - sent

    game.fire(pulse) catch _ {}
  }

  not game.is_solved()
}
