// Compares the screen with a plain model of the whole game.
import ../bed { Bed }
import ../grain { Grain }
import ../levels { puzzle_at }
import ../player { Player }
import ../pulse { Pulse }
import ../puzzle { Goal }
import ../sight { aimed, picture_on, spring_on, still, ticks_on }
import ../story { story, ticks_for }
import ../typing { escape, keys_to_send }

type Move =
  | send(Pulse)
  | undo
  | start_over
  | next
  | previous
  | hint
  | replay
  | look(Diversion)
  | reopen

// Each of these opens something, presses the keys that would change a game, and closes it.
table Diversion | keys: Str {
  solution      | "s\x1b[B uxnp1\x1b"
  rules         | "? uxnp1\x1b"
  list          | "l\x1b[B\x1b[C uxnp1\x1b"
}

// The game as a player would keep it on paper: for each puzzle, the beds that it has been through,
// and those of an attempt that x crossed out.
type Notebook {
  level: Int,
  beds: Map<Int, List<List<List<Grain>>>> = Map(),
  crossed_out: Map<Int, List<List<List<Grain>>>> = Map(),
}

fn Notebook.open(edit self, level: Int) {
  @level = level
  if not @beds.has(level) { @beds[level] = [puzzle_at(level).hidden.start().columns] }
}

// Notes the move, and returns its keys.
fn Notebook.play(edit self, move: Move, goal: Goal) -> Text {
  edit beds = @beds[@level]
  match move {
    :send(drawn) => {
      now = copy beds[beds.size - 1]
      pulse = Pulse { ..drawn, vent: drawn.vent % now.size }
      (_, after) = story(now, pulse)
      if not (beds.has(after) or goal.is_met(Bed(now))) {
        beds.push(after)
        _ = @crossed_out.swap_remove(@level)
      }

      keys_to_send(pulse)
    }
    :undo => {
      beds.truncate(max(beds.size - 1, 1))
      if @crossed_out.swap_remove(@level) is some(attempt) { beds = attempt }
      "u"
    }
    :start_over => {
      if beds.size > 1 { @crossed_out[@level] = beds }
      beds.truncate(1)
      "x"
    }
    :next => {
      @open(@level + 1)
      "n"
    }
    :previous => {
      @open(max(@level - 1, 1))
      "p"
    }
    :hint => "h"
    :replay => "r{escape}"
    :look(diversion) => diversion.keys
    :reopen => ""
  }
}

fn expect_as_noted(moves: [Move]) {
  var player = Player(2), notebook = Notebook { level: 2 }
  notebook.open(2)
  for move in moves {
    if move is :reopen { player.reopen() }
    _ = player.press(notebook.play(move, player.app.game.puzzle.goal))

    // Esc does nothing but skip to the end of a pulse.
    frame = player.look_after(escape)
    beds = notebook.beds[notebook.level]
    bed = beds[beds.size - 1]
    goal = puzzle_at(notebook.level).goal
    expect frame.text().contains("Puzzle {notebook.level}:")
    expect frame.text().contains("Pulses {beds.size - 1} ")
    expect spring_on(frame)
      == if goal.is_met(Bed(bed)) { still(bed) } else { aimed(bed, player.app.aim) }
    expect ticks_on(frame) == ticks_for(goal, bed)
    if goal is :picture(picture) {
      expect picture_on(frame)
        == List.filled_by(picture.columns[0].size, height => picture.layer(height))
    }
  }
}

test "the screen agrees with a notebook after any moves" (moves: [Move; 16]) {
  expect_as_noted(moves)
}

test "each puzzle keeps its own pulses to undo" {
  first: Move = :send(Pulse { vent: 1, strength: 2 })
  second: Move = :send(Pulse { vent: 3, strength: 3 })
  back: Move = each(:undo, :start_over)
  away: List<Move> = [first, second, :next, second, first, :previous, :previous, first]
  expect_as_noted(away + [:next, back, :next, back, :undo, :previous, :undo, :previous, back])
}

test "each puzzle keeps its own dropped attempt, whatever is looked at in between" {
  first: Move = :send(Pulse { vent: 1, strength: 2 })
  second: Move = :send(Pulse { vent: 3, strength: 3 })
  between: Move = each(:hint, :replay, :look(:solution), :look(:rules), :start_over, :reopen)
  dropping: List<Move> = [first, second, :start_over, :next, first, :start_over]
  expect_as_noted(
    dropping + [:previous, between, :undo, :undo, :next, between, :undo, :undo, :undo]
  )
}
