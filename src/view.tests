import ./grain { Grain }
import ./levels { puzzle_at }
import ./player { Player }
import ./puzzle { Goal }
import ./sight { aimed, invisible_on, palettes, picture_on, shown_in, spring_on, still, ticks_on }
import ./sketch { bed_of }
import ./story { story, ticks_for }
import ./typing { down, escape, keys_to_send, left, right, up }

test "arrows and digits aim, and stop at the ends" {
  var player = Player()
  expect player.press("").contains("Vent 2   Strength 1")
  expect player.press(left + left + down).contains("Vent 1   Strength 1 ■□□□□   Force 3")
  expect player.press((right + up).repeat(9)).contains("Vent 3   Strength 5 ■■■■■   Force 15")
  expect player.press("29").contains("Vent 2 ")
}

test "the forecast lists the grains as they'll drop" {
  var player = Player()
  expect player.app.game.bed() == bed_of("|cScScS|")
  expect player.press("2" + up).contains("Will drop •••↓  • ←  • →")
}

test "Space sends a pulse, u takes it back, and x takes back all" {
  var player = Player()
  expect player.press("2{up} ").contains("Pulses 1")
  expect player.app.game.bed() == bed_of("c|ScSS|c")
  expect player.press("\r").contains("Pulses 2")
  _ = player.press("u")
  expect player.app.game.bed() == bed_of("c|ScSS|c")
  _ = player.press("  x")
  expect player.app.game.played == App(1).game.played

  // The first u brings back the three pulses, and the last has nothing left to take back.
  _ = player.press("uuuuu")
  expect player.app.game == App(1).game
}

test "solving a puzzle earns stars, once the grains have settled" {
  var player = Player()
  expect not player.press("2{up}{up}{up} ").contains("Solved")
  expect player.watch().contains("★ ★ ★  Solved in 1 pulse!")
}

test "the heading gives par, and a longer solution earns fewer stars" {
  (wasted, ending) = each((2, "★ ★ ☆  Solved in 4 pulses!"), (4, "★ ☆ ☆  Solved in 6 pulses!"))
  var player = Player(3)
  expect player.press("1 2 ".repeat(wasted / 2)).contains("Pulses {wasted}   Par 2\n")
  _ = player.press("h h ")
  expect player.watch().contains(ending)
}

test "a puzzle is as it was left when the player comes back" {
  var player = Player()
  expect player.press("2 n4").contains("Puzzle 2: Shoreline")
  screen = player.press("pp")
  expect screen.contains("Puzzle 1: First Light") and screen.contains("Pulses 1")
}

test "there's no puzzle after the last" {
  var player = Player(Int.max_value())
  expect player.press("n").contains("Puzzle {Int.max_value()}")
}

test "a terminal of any size shows the game or asks for room" (columns: u8, rows: u8) {
  var player = Player()
  player.session.resize((Int(columns), Int(rows)))
  screen = player.press("")
  expect screen.contains("q quit") == (columns >= 80 and rows >= 24)
  if 10 <= columns < 80 and rows >= 2 { expect screen.contains("Enlarge") }
}

test "Enter sends no pulse while the terminal is too small to show it" {
  var player = Player()
  player.session.resize((79, 24))
  expect player.press("\r\r").contains("Enlarge")
  player.session.resize((80, 24))
  expect player.press("").contains("Pulses 0")
}

test "keys do the same whether or not the player waits for the grains" {
  var patient = Player(2), hasty = Player(2)
  for key in "2 4 u 1 n p ".chars {
    _ = hasty.press("{key}")
    _ = patient.press("{key}")
    _ = patient.watch()
  }

  expect hasty.watch() == patient.watch() and hasty.app.game == patient.app.game
}

test "u brings back a solved puzzle after x, even twice and with a visit to another" {
  var player = Player(2)
  first_bed = copy player.app.game.bed()
  player.send("4/3 2/5")
  expect player.press("x").contains("Started over. Press u to get your pulses back.")
  expect player.press("xnp").contains("Pulses 0 ") and player.app.game.bed() == first_bed
  expect player.press("u").contains("★ ★ ★  Solved in 2 pulses!")
  expect player.press("r").contains("Your pulse 2 of 2")
  _ = player.press(escape)
  for count in [1, 0, 0] { expect player.press("u").contains("Pulses {count} ") }
}

test "a counted pulse ends the chance to get an attempt back, and a refused one doesn't" {
  var player = Player(2)
  first_bed = copy player.app.game.bed()
  player.send("4/3")
  second_bed = copy player.app.game.bed()
  _ = player.press("x")
  player.send("1/1")
  expect player.press("").contains("isn't counted")
  expect player.press("u").contains("Pulses 1 ") and player.app.game.bed() == second_bed

  _ = player.press("x")
  player.send("2/1")
  for _ in 0..2 {
    expect player.press("u").contains("Pulses 0 ") and player.app.game.bed() == first_bed
  }
}

test "with no pulses played, x does nothing" {
  var player = Player(2)
  screen = player.press(each("4", "4 u", "4 x2"))
  before = copy player.app
  expect player.press("x") == screen and player.app == before
}

test "every screen fits at the largest numbers" {
  var player = Player(Int.max_value() - each(0..3))
  for keys in [
    "",
    "s",
    escape,
    "h ".repeat(8),
    escape,
    "r",
    escape,
    "b",
    escape,
    "?",
    escape,
    "l",
  ] {
    screen = player.press(keys)
    expect screen.contains("q quit") and screen.contains("{player.app.level}")
    expect not screen.contains("…")
  }
}

test "the rules fit on the screen" {
  var player = Player()
  expect player.press("").contains("Press ? for the rules.")
  rules = player.press("?")
  expect rules.contains("◆◆◆ garnet") and rules.contains("Undo is free.")
  expect rules.contains("A pulse that would change nothing, or make a bed that you've had in\n")
  expect rules.contains("this attempt, is usually refused. But while you follow the hidden\n")
  expect rules.contains("pulses exactly, it counts, and you're told how many to undo.")
  expect rules.contains("Esc back to the puzzle")
  expect player.press(each(escape, "\r", "?")).contains("Make this picture")
}

test "the rules give each grain's face and weight" {
  var player = Player()
  rules = player.press("?")
  expect rules.contains("Weight 1:   •  chalk    ○  shell")
  expect rules.contains("Weight 2:  • • amber   ○ ○ jade")
  expect rules.contains("Weight 3:  ••• slate   ◆◆◆ garnet")
}

test "on any terminal with colors, all that's drawn can be seen" {
  palette = each(palettes)

  // Between them, these two have both kinds of goal and every kind of grain.
  var player = Player(each(2, 3))
  for keys in ["", "?", escape, "h ", escape, "h ", escape, "l", escape, "s"] {
    expect invisible_on(shown_in(palette, player.look_after(keys))) == []
  }

  while player.app.mode is :replaying(replay, _) and not replay.is_finished() {
    expect invisible_on(shown_in(palette, player.look_after(right))) == []
  }
}

// The five cells of each place above the open vent, without their colors.
fn places_above_vent(screen: Str) -> List<Text> {
  rows = screen.lines().map(line => line.pad_end(80).char_list())
  middle = rows[17].find('▲') else panic("no vent is open")
  rows[3..17].map(row => row[middle - 2..middle + 3].map(cell => "{cell}").join(""))
}

test "without color, the grains that an amber passes don't look like amber" {
  var player = Player(3), rising = 0
  player.send("4/1")
  var screen = player.press("r")
  while not screen.contains("The bed has settled.") {
    if screen.contains("The lifted grains rise") {
      places = places_above_vent(screen)
      expect not places.has("▐• •▌") and places.any(place => place.contains("• •"))
      rising += 1
    }

    screen = player.press(right)
  }

  expect rising >= 3
}

const all_keys: List<Text> = [
  up,
  down,
  left,
  right,
  escape,
  " ",
  "\r",
  "2",
  "7",
  "u",
  "x",
  "r",
  "b",
  "h",
  "s",
  "n",
  "p",
  "l",
  "?",
]

test "any keys at any time leave a whole screen" (steps: [(u8, Bool); 30]) {
  var player = Player(10)
  for (choice, waits) in steps {
    if waits { player.session.advance(1s) }
    screen = player.press(all_keys[choice % all_keys.size])
    expect screen.contains("q quit") and not screen.contains("…")
  }
}

type TooSmall = (u8, u8) where it.0 < 80 or it.1 < 24

test "nothing changes while the game can't be seen" (size: TooSmall, choices: [u8; 8]) {
  // The player is aiming, watching a pulse, in a replay, reading the rules, or in the list.
  for opening in ["h h", "h ", "h r", "s", "?", "l"] {
    var player = Player(2)
    screen = player.press(opening)
    before = copy player.app
    player.session.resize((Int(size.0), Int(size.1)))
    for choice in choices {
      _ = player.press(all_keys[choice % all_keys.size])
      player.session.advance(1s)
      _ = player.press("")
      expect player.app == before
    }

    player.session.resize((80, 24))
    expect player.press("") == screen
  }
}

test "q quits on a terminal of any size" (columns: u8, rows: u8) {
  var player = Player()
  player.session.resize((Int(columns), Int(rows)))
  _ = player.press("q")
  expect player.session.has_quit()
}

type Move =
  | send(Pulse)
  | undo
  | start_over
  | next
  | previous
  | hint
  | replay
  | look(Diversion)
  | reopen

// Each of these opens something, presses the keys that would change a game, and closes it.
table Diversion | keys: Str {
  solution      | "s\x1b[B uxnp1\x1b"
  rules         | "? uxnp1\x1b"
  list          | "l\x1b[B\x1b[C uxnp1\x1b"
}

// The game as a player would keep it on paper: for each puzzle, the beds that it has been through,
// and those of an attempt that x crossed out.
type Notebook {
  level: Int,
  beds: Map<Int, List<List<List<Grain>>>> = Map(),
  crossed_out: Map<Int, List<List<List<Grain>>>> = Map(),
}

fn Notebook.open(edit self, level: Int) {
  @level = level
  if not @beds.has(level) { @beds[level] = [puzzle_at(level).hidden.start().columns] }
}

// Notes the move, and returns its keys.
fn Notebook.play(edit self, move: Move, goal: Goal) -> Text {
  edit beds = @beds[@level]
  match move {
    :send(drawn) => {
      now = copy beds[beds.size - 1]
      pulse = Pulse { ..drawn, vent: drawn.vent % now.size }
      (_, after) = story(now, pulse)
      if not (beds.has(after) or goal.is_met(Bed(now))) {
        beds.push(after)
        _ = @crossed_out.swap_remove(@level)
      }

      keys_to_send(pulse)
    }
    :undo => {
      beds.truncate(max(beds.size - 1, 1))
      if @crossed_out.swap_remove(@level) is some(attempt) { beds = attempt }
      "u"
    }
    :start_over => {
      if beds.size > 1 { @crossed_out[@level] = beds }
      beds.truncate(1)
      "x"
    }
    :next => {
      @open(@level + 1)
      "n"
    }
    :previous => {
      @open(max(@level - 1, 1))
      "p"
    }
    :hint => "h"
    :replay => "r{escape}"
    :look(diversion) => diversion.keys
    :reopen => ""
  }
}

fn expect_as_noted(moves: [Move]) {
  var player = Player(2), notebook = Notebook { level: 2 }
  notebook.open(2)
  for move in moves {
    if move is :reopen { player.reopen() }
    _ = player.press(notebook.play(move, player.app.game.puzzle.goal))

    // Esc does nothing but skip to the end of a pulse.
    frame = player.look_after(escape)
    beds = notebook.beds[notebook.level]
    bed = beds[beds.size - 1]
    goal = puzzle_at(notebook.level).goal
    expect frame.text().contains("Puzzle {notebook.level}:")
    expect frame.text().contains("Pulses {beds.size - 1} ")
    expect spring_on(frame)
      == if goal.is_met(Bed(bed)) { still(bed) } else { aimed(bed, player.app.aim) }
    expect ticks_on(frame) == ticks_for(goal, bed)
    if goal is :picture(picture) {
      expect picture_on(frame)
        == List.filled_by(picture.columns[0].size, height => picture.layer(height))
    }
  }
}

test "the screen agrees with a notebook after any moves" (moves: [Move; 16]) {
  expect_as_noted(moves)
}

test "each puzzle keeps its own pulses to undo" {
  first: Move = :send(Pulse { vent: 1, strength: 2 })
  second: Move = :send(Pulse { vent: 3, strength: 3 })
  back: Move = each(:undo, :start_over)
  away: List<Move> = [first, second, :next, second, first, :previous, :previous, first]
  expect_as_noted(away + [:next, back, :next, back, :undo, :previous, :undo, :previous, back])
}

test "each puzzle keeps its own dropped attempt, whatever is looked at in between" {
  first: Move = :send(Pulse { vent: 1, strength: 2 })
  second: Move = :send(Pulse { vent: 3, strength: 3 })
  between: Move = each(:hint, :replay, :look(:solution), :look(:rules), :start_over, :reopen)
  dropping: List<Move> = [first, second, :start_over, :next, first, :start_over]
  expect_as_noted(
    dropping + [:previous, between, :undo, :undo, :next, between, :undo, :undo, :undo]
  )
}
