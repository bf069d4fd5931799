import ./levels { puzzle_at }
import ./sketch { bed_of }

const uncover = Pulse { vent: 0, strength: 1 }
const idle = Pulse { vent: 2, strength: 1 }

fn small_game() -> Game {
  Game(Puzzle.from_pulses("", :garnets, bed_of("Gc||S"), [uncover]) else panic("that solves it"))
}

test "a pulse is refused under an empty column, and once the puzzle is solved" {
  var game = small_game()
  expect game.fire(Pulse { vent: 1, strength: 5 }) fails :nothing_to_lift
  game.fire(uncover)
  expect game.fire(idle) fails :solved
  expect game.played.pulses == [uncover]
}

test "stars go by how many pulses were over par" {
  (wasted, stars) = each((0, 3), (1, 2), (2, 2), (3, 1), (20, 1))
  var game = small_game()
  for _ in 0..wasted { game.fire(idle) }
  expect game.stars() == 0
  game.fire(uncover)
  expect game.stars() == stars
}

test "a restart takes back every pulse" {
  var game = small_game()
  game.fire(idle)
  game.fire(uncover)
  solved = copy game
  game.restart()
  expect game == Game { ..small_game(), dropped: solved.played, best: solved.best }
}

// These cover every pattern and every recipe.
type EarlyLevel = Int where 1 <= it <= 15

test "hints lead to the goal after any pulses" (level: EarlyLevel, pulses: List<Pulse>) {
  var game = Game(puzzle_at(level))
  for pulse in pulses {
    game.fire(Pulse { ..pulse, vent: pulse.vent % game.bed().width() }) catch Refusal(_) {}
  }

  // A near finish can take three pulses, even where par is less.
  for _ in 0..max(game.puzzle.par(), 3) {
    if game.is_solved() { break }
    var hint = game.hint()
    if hint is :undo(count) {
      for _ in 0..count { game.undo() }
      hint = game.hint()
    }

    game.fire(hint.pulse() else panic("it says to undo again"))
  }

  expect game.is_solved()
}
