import ./hints { hint_for }
import ./levels { puzzle_at }
import ./puzzle { Refusal }
import ./samples { EarlyLevel, levels_with_circles }
import ./sketch { bed_of }

const uncover = Pulse { vent: 0, strength: 1 }
const idle = Pulse { vent: 2, strength: 1 }

fn small_game(sketch: Str = "Gc||aS") -> Game {
  Game(Puzzle.from_pulses("", :garnets, bed_of(sketch), [uncover]) else panic("that solves it"))
}

test "a pulse is refused under an empty column, and once the puzzle is solved" {
  var game = small_game()
  expect game.fire(Pulse { vent: 1, strength: 5 }) fails :nothing_to_lift
  game.fire(uncover)
  expect game.fire(idle) fails :solved
  expect game.played.pulses == [uncover]
}

test "stars go by how many pulses were over par" {
  (wasted, stars) = each((0, 3), (1, 2), (2, 2), (3, 1), (20, 1))
  var game = small_game("Gc|aSSSSSSS|aSSSSSSS|aSSSSSSS")
  for sent in 0..wasted { game.fire(Pulse { vent: 1 + sent % 3, strength: 1 }) }
  expect game.stars() == 0
  game.fire(uncover)
  expect game.stars() == stars
}

test "a restart takes back every pulse" {
  var game = small_game()
  game.fire(idle)
  game.fire(uncover)
  solved = copy game
  game.restart()
  expect game == Game { ..small_game(), dropped: solved.played, best: solved.best }
}

test "hidden pulses that go round in a circle still win" {
  expect hidden_pulses_win(puzzle_at(each(levels_with_circles)))
}

test "hints lead to the goal after any pulses" (level: EarlyLevel, pulses: List<Pulse>) {
  var game = Game(puzzle_at(level))
  for pulse in pulses {
    game.fire(Pulse { ..pulse, vent: pulse.vent % game.bed().width() }) catch Refusal(_) {}
  }

  // A near finish can take three pulses, even where par is less.
  for _ in 0..max(game.puzzle.par(), 3) {
    if game.is_solved() { break }
    var hint = hint_for(game)
    if hint is :undo(count) {
      for _ in 0..count { game.undo() }
      hint = hint_for(game)
    }

    game.fire(hint.pulse() else panic("it says to undo again"))
  }

  expect game.is_solved()
}

type Step = send(Pulse) | undo | restart | help | hint

test "a game comes back from its progress" (level: EarlyLevel, steps: [Step; 12]) {
  var game = Game(puzzle_at(level))
  for step in steps {
    match step {
      :send(pulse) => game.fire(Pulse { ..pulse, vent: pulse.vent % game.bed().width() }) catch _ {}
      :undo => game.undo()
      :restart => game.restart()
      :help => game.note_help()
      :hint => if not game.is_solved() and hint_for(game).pulse() is some(pulse) {
        game.fire(pulse)
      }
    }

    expect Game.restore(game.puzzle, game.progress()) == game
  }
}

fn unaided(pulses: [Pulse]) -> SavedBest { SavedBest { pulses, had_help: false } }

test "progress that no player could have made is refused" {
  progress = each(
    Progress { played: [Pulse { vent: 3, strength: 1 }] },
    Progress { played: [Pulse { vent: 1, strength: 1 }] },
    Progress { dropped: [Pulse { vent: 1, strength: 1 }] },
    Progress { played: [uncover, idle], is_solved: true, best: unaided([uncover]) },
    Progress { played: [idle], is_solved: true, best: unaided([uncover]) },
    Progress { played: [idle], dropped: [idle] },
    Progress { played: [uncover], is_solved: true },
    Progress { dropped: [uncover], best: unaided([idle, uncover]) },
    Progress { best: unaided([]) },
    Progress { best: unaided([idle]) },
    Progress { best: unaided([uncover, idle]) },
    Progress { best: SavedBest { pulses: [uncover], had_help: true } },
  )

  expect Game.restore(small_game().puzzle, progress) is none
}
