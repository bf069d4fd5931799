// Bests, the news of a new one, and the mark of help.
import ../player { Player }
import ../screen_text { message_on, rows_on }
import ../typing { escape }

// Solves puzzle 1 by `over`, and then in one pulse, whose grains are still moving.
fn Player.earning_new_best(over: Str = "2/1 2/4") -> Player {
  var player = Player()
  player.send(over)
  _ = player.press("x")
  player.send("2/4")
  player
}

test "a best is the shortest solution so far, and beating it is news" {
  var player = Player()
  screen = player.press("b")
  expect screen.contains("You haven't solved this one yet.") and screen.contains("b best")
  expect not screen.contains("Best")

  player.send("2/2 2/4 1/1 3/1")
  first = player.watch()
  expect first.contains("Best 4\n") and first.contains("★ ☆ ☆") and not first.contains("New best!")

  _ = player.press("x")
  player.send("2/4")
  better = player.watch()
  expect better.contains("Best 1\n") and better.contains("New best!")

  _ = player.press("x")
  player.send("2/2 2/4 1/1 3/1")
  worse = player.watch()
  expect worse.contains("Best 1\n") and worse.contains("★ ☆ ☆") and not worse.contains("New best!")
  expect rows_on(player.press("l"))[0] == "> 1 First Light par 1 ★★★ 1"
}

test "a new best is still announced if its pulse is skipped, but not once it's left" {
  var player = Player.earning_new_best(over: "2/2 2/4 1/1 3/1")
  key = each(escape, "u", "x", "n")
  expect player.press(key).contains("New best!") == (key == escape)
  expect not player.press(escape).contains("New best!")
}

test "a new best is announced even if the key that skips its pulse is refused" {
  var player = Player.earning_new_best()
  key = each(" ", "\r", "h")
  screen = player.press(key)
  expect message_on(screen) == "New best!" and screen.contains("Best 1\n")
  expect message_on(player.press(key))
    == "The spring is at rest. To play this one again, press u or x."
}

test "a new best waits while the player looks at something else" {
  var player = Player.earning_new_best()
  keys = each("r", "b", "s", "?", "l") + each(escape, "\r")
  expect message_on(player.press(keys)) == "New best!"
  expect message_on(player.press(keys)) == ""
}

test "a new best is announced if p skips its pulse, and there's no earlier puzzle" {
  var player = Player.earning_new_best()
  screen = player.press("p")
  expect screen.contains("Puzzle 1:") and message_on(screen) == "New best!"
  again = player.press("p")
  expect message_on(again) == "" and again.contains("Best 1\n")
}

test "a tie keeps the earlier best, and so do undo and starting over" {
  var player = Player(6)
  player.send("3/3 2/4 2/2")
  earlier = copy player.app.game.played.pulses
  _ = player.press(each("uuu", "x"))
  player.send("2/4 3/3 2/3")
  screen = player.watch()
  expect screen.contains("Solved in 3 pulses!") and not screen.contains("New best!")
  _ = player.press("uxb")
  player.expect_replay("Best", earlier)
}

test "help marks a later best, but not an earlier one" {
  var player = Player(3)
  player.send("1/1 4/1 4/1")
  expect player.watch().contains("Best 3\n")
  expect player.press("x" + each("h", "s{escape}") + "np").contains("Best 3\n")
  player.send("4/1 4/1")
  screen = player.watch()
  expect screen.contains("Best 2 with help\n") and screen.contains("★ ★ ★")
}

test "a refused hint isn't help, nor is a replay of one's own, and a tie isn't marked" {
  var player = Player(3)
  player.send("1/1 4/1 4/1")
  expect player.press("h").contains("The spring is at rest.")
  _ = player.press("r{escape}b{escape}?{escape}x")
  player.send("4/1 4/1")
  expect player.watch().contains("Best 2\n")
  _ = player.press("s{escape}x")
  player.send("4/1 4/1")
  expect player.watch().contains("Best 2\n")
}

test "help on one puzzle doesn't mark another" {
  var player = Player(2)
  _ = player.press("hn")
  player.send("4/1 4/1")
  expect player.watch().contains("Best 2\n")
}
