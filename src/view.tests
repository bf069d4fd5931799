// Aiming, solving, the rules and the terminal's size. The other subjects are in view_tests/.
import ./player { Player }
import ./sketch { bed_of }
import ./typing { down, escape, left, right, up }

const all_keys: List<Text> = [
  up,
  down,
  left,
  right,
  escape,
  " ",
  "\r",
  "2",
  "7",
  "u",
  "x",
  "r",
  "b",
  "h",
  "s",
  "n",
  "p",
  "l",
  "?",
]

type TooSmall = (u8, u8) where it.0 < 80 or it.1 < 24

test "arrows and digits aim, and stop at the ends" {
  var player = Player()
  expect player.press("").contains("Vent 2   Strength 1")
  expect player.press(left + left + down).contains("Vent 1   Strength 1 ■□□□□   Force 3")
  expect player.press((right + up).repeat(9)).contains("Vent 3   Strength 5 ■■■■■   Force 15")
  expect player.press("29").contains("Vent 2 ")
}

test "the forecast lists the grains as they'll drop" {
  var player = Player()
  expect player.app.game.bed() == bed_of("|cScScS|")
  expect player.press("2" + up).contains("Will drop •••↓  • ←  • →")
}

test "the example in README.md runs as shown" {
  var player = Player()
  before = player.press(up)
  _ = player.press(" ")
  after = player.watch()
  rows = List.filled_by(7, row => [before, after].map(screen => {
    screen.lines()[11 + row].char_list()[13..38].map(cell => "{cell}").join("")
  }))

  expect rows.map(beds => beds.join("        ")) == [
    "░░░░░     ▐•••▌     ░░░░░        ░░░░░               ░░░░░",
    "░░░░░     ▐ • ▌     ░░░░░        ░░░░░               ░░░░░",
    "  1       ▐•••▌     ░░░░░        ░░░░░     ▐•••▌     ░░░░░",
    "  2       ↑ • ↑     ░░░░░          2       ▐•••▌     ░░░░░",
    "  5       ↑•••↑     ░░░░░          3       ↑ • ↑     ░░░░░",
    "  6       ↑ • ↑     ░░░░░          6  ▐ • ▌↑•••↑▐ • ▌░░░░░",
    "░░░░░░ △ ░░ ▲ ░░ △ ░░░░░░        ░░░░░░ △ ░░ ▲ ░░ △ ░░░░░░",
  ]
}

test "solving a puzzle earns stars, once the grains have settled" {
  var player = Player()
  expect not player.press("2{up}{up}{up} ").contains("Solved")
  expect player.watch().contains("★ ★ ★  Solved in 1 pulse!")
}

test "the heading gives par, and a longer solution earns fewer stars" {
  (wasted, ending) = each((2, "★ ★ ☆  Solved in 4 pulses!"), (4, "★ ☆ ☆  Solved in 6 pulses!"))
  var player = Player(3)
  expect player.press("1 2 ".repeat(wasted / 2)).contains("Pulses {wasted}   Par 2\n")
  _ = player.press("h h ")
  expect player.watch().contains(ending)
}

test "a puzzle is as it was left when the player comes back" {
  var player = Player()
  expect player.press("2 n4").contains("Puzzle 2: Shoreline")
  screen = player.press("pp")
  expect screen.contains("Puzzle 1: First Light") and screen.contains("Pulses 1")
}

test "there's no puzzle after the last" {
  var player = Player(Int.max_value())
  expect player.press("n").contains("Puzzle {Int.max_value()}")
}

test "a terminal of any size shows the game or asks for room" (columns: u8, rows: u8) {
  var player = Player()
  player.session.resize((Int(columns), Int(rows)))
  screen = player.press("")
  expect screen.contains("q quit") == (columns >= 80 and rows >= 24)
  if 10 <= columns < 80 and rows >= 2 { expect screen.contains("Enlarge") }
}

test "a larger terminal has the same screen in its middle" {
  var player = Player(4)
  lines = player.press("").lines().map(line => (" ".repeat(10) + line).trim_end() + "\n")
  player.session.resize((100, 30))
  expect player.press("").trim_end() == ("\n\n\n" + lines.join("")).trim_end()
}

test "Enter sends no pulse while the terminal is too small to show it" {
  var player = Player()
  player.session.resize((79, 24))
  expect player.press("\r\r").contains("Enlarge")
  player.session.resize((80, 24))
  expect player.press("").contains("Pulses 0")
}

test "keys do the same whether or not the player waits for the grains" {
  var patient = Player(2), hasty = Player(2)
  for key in "2 4 u 1 n p ".chars {
    _ = hasty.press("{key}")
    _ = patient.press("{key}")
    _ = patient.watch()
  }

  expect hasty.watch() == patient.watch() and hasty.app.game == patient.app.game
}

test "every screen fits at the largest numbers" {
  var player = Player(Int.max_value() - each(0..3))
  for keys in [
    "",
    "s",
    escape,
    "h ".repeat(8),
    escape,
    "r",
    escape,
    "b",
    escape,
    "?",
    escape,
    "l",
  ] {
    screen = player.press(keys)
    expect screen.contains("q quit") and screen.contains("{player.app.level}")
    expect not screen.contains("…")
  }
}

test "the heading has the game's name only if there's room" {
  var player = Player(Int.max_value() - 1)
  crowded = copy player.press("").lines()[0]
  expect crowded.contains("Puzzle 9223372036854775806: Garnet Seam")
  expect crowded.contains("Pulses 0   Par 5") and not crowded.contains("Sand in the Spring")
  roomy = copy player.press("n").lines()[0]
  expect roomy.contains("Puzzle 9223372036854775807: Daybreak")
  expect roomy.contains("Pulses 0   Par 8") and roomy.contains("Sand in the Spring")
}

test "the rules fit on the screen" {
  var player = Player()
  expect player.press("").contains("Press ? for the rules.")
  rules = player.press("?")
  expect rules.contains("◆◆◆ garnet") and rules.contains("Undo is free.")
  expect rules.contains("A pulse that would change nothing, or make a bed that you've had in\n")
  expect rules.contains("this attempt, is usually refused. But while you follow the hidden\n")
  expect rules.contains("pulses exactly, it counts, and you're told how many to undo.")
  expect rules.contains("Esc back to the puzzle")
  expect player.press(each(escape, "\r", "?")).contains("Make this picture")
}

test "the rules give each grain's face and weight" {
  var player = Player()
  rules = player.press("?")
  expect rules.contains("Weight 1:   •  chalk    ○  shell")
  expect rules.contains("Weight 2:  • • amber   ○ ○ jade")
  expect rules.contains("Weight 3:  ••• slate   ◆◆◆ garnet")
}

test "any keys at any time leave a whole screen" (steps: [(u8, Bool); 30]) {
  var player = Player(10)
  for (choice, waits) in steps {
    if waits { player.session.advance(1s) }
    screen = player.press(all_keys[choice % all_keys.size])
    expect screen.contains("q quit") and not screen.contains("…")
  }
}

test "nothing changes while the game can't be seen" (size: TooSmall, choices: [u8; 8]) {
  // The player is aiming, watching a pulse, in a replay, reading the rules, or in the list.
  for opening in ["h h", "h ", "h r", "s", "?", "l"] {
    var player = Player(2)
    screen = player.press(opening)
    before = copy player.app
    player.session.resize((Int(size.0), Int(size.1)))
    for choice in choices {
      _ = player.press(all_keys[choice % all_keys.size])
      player.session.advance(1s)
      _ = player.press("")
      expect player.app == before
    }

    player.session.resize((80, 24))
    expect player.press("") == screen
  }
}

test "q quits on a terminal of any size" (columns: u8, rows: u8) {
  var player = Player()
  player.session.resize((Int(columns), Int(rows)))
  _ = player.press("q")
  expect player.session.has_quit()
}
