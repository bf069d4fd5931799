// Pulses that get nowhere: those that are refused, and the circles that count with a warning.
import ../hints { hints_keep_promise, hints_win }
import ../grain { Grain }
import ../player { Player }
import ../pulse { Pulse }
import ../samples { EarlyLevel, levels_with_circles }
import ../screen_text { message_on }
import ../story { story }
import ../typing { escape, keys_to_send, left, up }

const changes_nothing = "That would change nothing, so it isn't counted."

fn had_that_bed(undos: Int) -> Text { "You've had that bed. Undo {undos} to get back to it." }

fn that_counts(undos: Int) -> Text {
  "That counts, but you've had this bed. Undo {undos} to have it in fewer pulses."
}

// Sends each pulse, and returns what's said once its grains have settled.
fn Player.messages_after(edit self, pulses: Str) -> List<Text> {
  pulses.words().map(pulse => {
    @send(pulse)
    message_on(@watch())
  })
}

test "a pulse that would lift nothing is explained until the next key" {
  var player = Player()
  expect player.press("1 ").contains("isn't counted")
  expect not player.press("2").contains("isn't counted")
}

test "a pulse that would change nothing is refused, and isn't help" {
  var player = Player(4)
  player.expect_refusal(4, 3, changes_nothing)
  aiming = player.press("")
  expect aiming.contains("Pulses 0 ") and aiming.contains("Vent 4   Strength 3")
  expect aiming.contains("Will drop •••↓")
  player.send("1/1 3/5")
  screen = player.watch()
  expect screen.contains("★ ★ ★  Solved in 2 pulses!") and screen.contains("Best 2\n")
}

test "a dropped attempt outlasts a pulse that would change nothing" {
  var player = Player(4)
  player.send("1/1")
  before = copy player.app.game
  _ = player.press("x")
  player.expect_refusal(4, 1, changes_nothing)
  expect player.press("u").contains("Pulses 1 ") and player.app.game == before
}

test "an empty column and a solved puzzle have their own messages" {
  var player = Player(4)
  player.expect_refusal(2, 1, "That would lift nothing, so it isn't counted.")
  player.send("1/1 3/5")
  player.expect_refusal(1, 1, "The spring is at rest. To play this one again, press u or x.")
}

test "a pulse that would make an earlier bed is refused, and undo gets there" {
  var player = Player()
  first_bed = copy player.app.game.bed()
  player.send("2/1")
  player.expect_refusal(2, 1, had_that_bed(1))
  expect player.press("").contains("Pulses 1 ") and player.press("r").contains("Your pulse 1 of 1")
  expect player.press("{escape}u").contains("Pulses 0 ") and player.app.game.bed() == first_bed
}

test "a bed that was undone, or left by starting over, can be made again" {
  var player = Player(3)
  player.send("3/3 3/1")
  player.expect_refusal(3, 1, had_that_bed(1))
  expect player.press("").contains("Pulses 2 ") and player.press("u").contains("Pulses 1 ")
  player.send("3/1")
  expect player.press("").contains("Pulses 2 ") and player.press("x").contains("Pulses 0 ")
  player.send("3/3")
  expect player.press("").contains("Pulses 1 ")
}

test "if an old save has had the bed twice, a refusal gives the fewest undos" {
  var player = Player.with_played(1, List.filled(3, Pulse { vent: 1, strength: 1 }))
  expect player.press("").contains("Pulses 3 ")
  player.expect_refusal(2, 1, had_that_bed(1))
}

// Sending one weak pulse several times over makes circles common.
test "a refusal says what the story's beds call for" (level: EarlyLevel, runs: [(u8, Bool); 3]) {
  var player = Player(level)
  var beds: List<List<List<Grain>>> = [player.app.game.bed().columns]
  for (drawn, is_weakest) in runs {
    pulse = Pulse { vent: drawn % beds[0].size, strength: if is_weakest { 1 } else { 2 } }
    for _ in 0..6 {
      now = copy beds[beds.size - 1]
      if now[pulse.vent].is_empty() or player.app.game.is_solved() { break }
      (_, after) = story(now, pulse)
      if beds.reversed().find(after) is some(undos) {
        message = if undos == 0 { "{changes_nothing}" } else { had_that_bed(undos) }
        player.expect_refusal(pulse.vent + 1, pulse.strength, message)
        break
      }

      expect player.press(keys_to_send(pulse)).contains("Pulses {beds.size} ")
      beds.push(after)
    }
  }

  game = player.app.game
  expect hints_win(game) and (game.is_solved() or hints_keep_promise(game))
}

test "the hidden pulses' circle is counted only if it's sent exactly as they are" {
  var player = Player(43)
  player.send("4/1 4/1 4/1")
  expect player.press("").contains("Pulses 3 ")
  player.expect_refusal(4, 1, had_that_bed(2))

  _ = player.press("x")
  player.send("7/3 4/1 4/1")
  player.expect_refusal(4, 1, had_that_bed(2))
}

test "a circle that's counted gives a warning, which isn't help" {
  var player = Player(43)
  expect player.messages_after("4/1 4/1") == ["", ""]
  player.send("4/1")
  screen = if each(false, true) { player.press(left) } else { player.watch() }
  expect message_on(screen) == that_counts(3) and screen.contains("Pulses 3 ")

  _ = player.press("uuu")
  player.send("7/1 4/3 7/3 2/3 2/3 5/4")
  solved = player.watch()
  expect solved.contains("★ ★ ★") and solved.contains("Best 6\n")
}

test "each counted pulse of a circle gives the warning, until one is refused" {
  var player = Player(97)
  expect player.messages_after("3/1 3/1 3/1 3/1")
    == ["", that_counts(2), that_counts(2), had_that_bed(1)]
  expect player.press("").contains("Pulses 3 ")
}

test "hidden pulses still earn three stars after a warning" {
  var player = Player(289)
  expect player.messages_after("1/1 7/1 3/2 1/2 1/1 5/5 6/4 3/5")
    == ["", "", "", "", that_counts(2), "", "", ""]
  expect player.press("").contains("★ ★ ★  Solved in 8 pulses!")
}

test "a warning says what the story's beds call for" {
  var player = Player(each(levels_with_circles))
  var beds: List<List<List<Grain>>> = [player.app.game.bed().columns]
  for pulse in copy player.app.game.puzzle.hidden.pulses {
    (_, after) = story(beds[beds.size - 1], pulse)
    expected = beds.find(after).map(first => that_counts(beds.size - first)) else ""
    expect message_on(player.press(keys_to_send(pulse) + escape)) == expected
    beds.push(after)
  }
}

test "a key that skips a circle shows the warning, if it's still true and there's no other news" {
  (keys, message) = each(
    (up, that_counts(3)),
    ("2", that_counts(3)),
    ("z", that_counts(3)),
    ("r\x1b", that_counts(3)),
    ("?\x1b", that_counts(3)),
    ("l\r", that_counts(3)),
    ("22", ""),
    ("u", ""),
    ("n", ""),
    ("x", "Started over. Press u to get your pulses back."),
    ("b", "You haven't solved this one yet."),
    ("h", "That's the next hidden pulse. Press Space to send it."),
    (" ", had_that_bed(2)),
  )

  var player = Player(43)
  player.send("4/1 4/1 4/1")
  expect message_on(player.press(keys)) == message
}

test "a warning goes back to the first time of several" {
  var player = Player(152)
  expect player.messages_after("3/1 3/1 3/1 3/1").last() == that_counts(4)
}

test "a pulse that skips a circle and makes a new bed doesn't get its warning" {
  var player = Player(1829)
  player.send("1/1 1/2")
  expect player.app.messages.unread == [:circled(2)]
  expect player.press(" ").contains("Pulses 3 ") and message_on(player.watch()) == ""
}

test "a hint's finish goes round a bed that the attempt has had, even if that's longer" {
  var player = Player(4)
  player.send("3/5 2/1 2/1 2/1")
  player.expect_refusal(2, 1, had_that_bed(1))
  player.follow_hint(1, 1, "You can finish in 3 pulses.")
  expect player.press("h h {escape}").contains("Solved in 7 pulses!")

  // Through the refused bed, it would have taken two.
  expect player.press("uuuuh").contains("You can finish in 1 pulse.")
}

test "a hint says to undo if the next hidden pulse would be refused" {
  var player = Player(289)
  player.send("7/1 1/1 3/2 1/2")  // The hidden pulses begin 1/1 7/1 3/2 1/2 1/1.
  player.expect_refusal(1, 1, had_that_bed(1))
  expect player.press("h").contains("Undo 1 to rejoin them.")
  expect player.press("uh h h {escape}").contains("Solved in 6 pulses!")
}
