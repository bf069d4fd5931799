// The list of puzzles.
import ../levels { Level }
import ../player { Player }
import ../progress { Progress, SavedBest }
import ../pulse { Pulse }
import ../screen_text { rows_on }
import ../typing { down, escape, left, right, up }

fn selected_on(screen: Str) -> Int? {
  [row] = rows_on(screen).filter(row => row.starts_with(">")) else return none
  (try row[1..].words().first()).to_int()
}

test "the list's selection moves by one or by a page, and stops at the first puzzle" {
  var player = Player()
  expect player.press("").contains("l list")
  expect selected_on(player.press("l{up}{left}")) == 1
  expect selected_on(player.press(right)) == 16
  screen = player.press(up)
  expect selected_on(screen) == 15 and rows_on(screen).size == 15
  expect rows_on(screen)[0] == "1 First Light par 1"
  expect selected_on(player.press(left)) == 1
  expect player.press(down + escape).contains("Puzzle 1: First Light")
  expect player.press("l{right}{down}\r").contains("Puzzle 17: Water Lily")
  expect selected_on(player.press("l")) == 17
}

test "the last page has seven puzzles, and the selection stops at the last" {
  var player = Player(Int.max_value())
  rows = rows_on(player.press("l"))
  expect rows.size == 7 and rows[0].starts_with("9223372036854775801 ")
  expect selected_on(player.press(each(down, right, up + right))) == Int.max_value()
}

test "the list gives each best and what's in progress, and the totals are on every page" {
  var player = Player()
  player.send("2/2 2/4 1/1 3/1")
  _ = player.press("n")
  player.send("4/3 2/5")
  _ = player.press("unh")
  player.send("1/1 4/1 4/1")
  _ = player.press("xn")
  player.send("1/1")
  _ = player.press("n")
  player.send("1/1")
  _ = player.press("xl{right}{up}{up}{up}\r")
  player.send("3/2 7/3 5/5 2/5")

  second_page = player.press("l")
  expect rows_on(second_page)[1] == "> 17 Water Lily par 7 ★★★ 4, under par"
  first_page = player.press(left)
  expect rows_on(first_page)[..5] == [
    "1 First Light par 1 ★☆☆ 4",
    "> 2 Shoreline par 2 ★★★ 2, in progress",
    "3 Lone Garnet par 2 ★★☆ 3 with help",
    "4 Water Lily par 2 in progress",
    "5 Dunes par 3",
  ]

  for screen in [first_page, second_page, player.press(right + right)] {
    expect screen.lines()[0].ends_with("Solved 4   Stars 9")
  }
}

test "Esc leaves the list with the game and the aim as they were" {
  var player = Player(2)
  before = player.press("4{up} {escape}")
  expect player.press("l{down}{right}{escape}") == before
}

test "Enter on the open puzzle resets the aim, which Esc doesn't, and keeps the pulses" {
  var player = Player(4)
  player.send("1/1")
  expect player.press("450{up}{up}l{escape}").contains("Vent 4   Strength 3")
  screen = player.press("l\r")
  expect screen.contains("Vent 3   Strength 1") and screen.contains("Pulses 1 ")
}

test "the list is the same for puzzles that haven't been opened since they were saved" {
  var player = Player()
  player.send("2/4")
  _ = player.press("n")
  player.send("4/3 2/5")
  before = player.press("unh h nl")
  player.reopen()
  expect player.press("l") == before and before.contains("Solved 3   Stars 9")
  expect player.press("{escape}pppnnnl") == before
}

test "the fullest rows fit, however long their numbers" {
  // These are made up, and the list takes them on trust.
  last = each(15, 999_999_990, 1_000_000_005, Int.max_value() - 7)
  count = each(1, 1000)
  pulse = Pulse { vent: 0, strength: 1 }
  best = SavedBest { pulses: List.filled(count, pulse), had_help: true }
  progress = Progress { played: [pulse], best, has_had_help: true }
  saved = List.filled_by(15, at => (Level(last - at), progress))
  var player = Player(last + 1, saved)
  rows = rows_on(player.press("l{up}"))
  expect rows.size == 15 and rows.all(row => row.ends_with(", in progress"))
}
