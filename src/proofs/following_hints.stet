// What a player who follows the hints can rely on.
part of hints

import ../finish { more_will_do }
import ../puzzle { Puzzle }
import ../trail { Trail }

// Does what the hint says.
fn follow_hint(edit game: Game) {
  require not game.is_solved()

  claim succeeds
  claim hints_left(game) < hints_left(old game)
  claim if hints_left(old game) <= 3 {
    hints_left(game) == hints_left(old game) - 1
      and game.played.pulses.size == (old game.played).pulses.size + 1
  }

  match hint_for(game) {
    :finish(finish) => game.fire(finish.first)
    :next_hidden(pulse) => game.fire(pulse)
    :undo(count) => for undone in 0..count {
      invariant game.played.is_rewound(old game.played, (old game.played).pulses.size - undone)

      game.undo()
    }
  }

  // Whether the next hidden pulse was sent or refused, the player now has the bed that it makes.
  spec way = way_back(old game)
  prove if way.undos == 0 and hint_for(old game) is not :finish(_) {
    game.played.beds[game.played.pulses.size] == (old game).bed().after(way.pulse)
  }
}

// At most how many hints it takes to solve the puzzle. Up to three, it's exact.
spec fn hints_left(game: Game) -> Int { hints_from(game.puzzle, game.played) }

spec fn hints_from(puzzle: Puzzle, played: Trail) -> Int {
  claim result >= 0
  claim every limit in 0..4 {
    (result <= limit) == can_finish(puzzle, played.beds, played.pulses, limit)
  } by {
    more_will_do(puzzle, played.beds, played.pulses, 0)
    more_will_do(puzzle, played.beds, played.pulses, 1)
    more_will_do(puzzle, played.beds, played.pulses, 2)
  }

  if can_finish(puzzle, played.beds, played.pulses, 0) { return 0 }
  if can_finish(puzzle, played.beds, played.pulses, 1) { return 1 }
  if can_finish(puzzle, played.beds, played.pulses, 2) { return 2 }
  if can_finish(puzzle, played.beds, played.pulses, 3) { return 3 }

  // Each hidden pulse brings a finish nearer, and one hint is enough to get back to their trail.
  par = puzzle.hidden.pulses.size
  bed = played.beds[played.pulses.size]
  step = puzzle.hidden.beds[..par].find_last_where(known => known == bed) else return 4 + par
  3 + par - step
}

// Following the hints from any bed solves the puzzle, and no pulse is refused on the way.
pub fn hints_win(start: Game) -> Bool {
  claim terminates
  claim succeeds and result

  var game = start
  while not game.is_solved() {
    decreases hints_left(game)

    follow_hint(edit game)
  }

  game.is_solved()
}

// When a hint promises a finish in some number of pulses, following the hints takes exactly that.
pub fn hints_keep_promise(start: Game) -> Bool {
  require not start.is_solved()

  claim succeeds and result

  :finish(promised) = hint_for(start) else return true
  var game = start
  for sent in 0..promised.count {
    invariant hints_left(game) == promised.count - sent

    if game.is_solved() { return false }
    follow_hint(edit game)
  }

  game.is_solved() and game.played.pulses.size == start.played.pulses.size + promised.count
}

// No run of fewer pulses than a hint promises would solve the puzzle.
pub fn no_fewer_would_do(start: Game, pulses: [Pulse]) -> Bool {
  require not start.is_solved()
  require pulses.all(pulse => pulse.vent < start.bed().width())

  claim result

  :finish(promised) = hint_for(start) else return true
  if pulses.size >= promised.count { return true }
  var game = start
  for sent, pulse in pulses {
    invariant hints_left(game) >= promised.count - sent

    game.fire(pulse) catch _ {}
  }

  not game.is_solved()
}
