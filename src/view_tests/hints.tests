// What h aims and says.
import ../bed { Bed }
import ../grain { Grain }
import ../player { Player }
import ../pulse { Pulse }
import ../puzzle { Goal }
import ../samples { EarlyLevel }
import ../typing { escape, up }

// Tries every run of up to three pulses, the shortest first and then in the order of a dictionary,
// and returns the first that wins without making a bed that the attempt has had.
fn plain_finish(goal: Goal, had: [Bed]) -> List<Pulse>? {
  var reached = Map.of_pairs([(copy had[had.size - 1].columns, List<Pulse>())])
  for _ in 0..3 {
    var next = Map<List<List<Grain>>, List<Pulse>>()
    for columns, sent in reached {
      bed = Bed(columns)
      for choice in 0..5 * columns.size {
        pulse = Pulse { vent: choice / 5, strength: choice % 5 + 1 }
        after = bed.after(pulse)
        if had.has(after) { continue }
        if goal.is_met(after) { return sent + [pulse] }
        if sent.size < 2 and not next.has(after.columns) { next[after.columns] = sent + [pulse] }
      }
    }

    reached = next
  }

  none
}

type Few = Int where 0 <= it <= 3

test "with no finish near, a hint aims the next hidden pulse or says how many to undo" {
  var player = Player(17)
  expect player.press("2{up}  h").contains("Undo 2 to rejoin")
  expect player.press("uuh").contains("Vent 7   Strength 1")
  expect player.press(" h".repeat(6)).contains("The spring is at rest.")
}

test "pulses that bring the bed back to where it was needn't be undone" {
  var player = Player.with_played(17, List.filled(2, Pulse { vent: 2, strength: 1 }))
  expect player.press("h").contains("That's the next hidden pulse.")
}

test "a hint sees a win that's off the hidden pulses' trail" {
  var player = Player(17)
  player.send("3/2 7/3 5/5")
  screen = player.press("h")
  expect screen.contains("You can finish in 1 pulse. Press Space to send this one.")
  expect screen.contains("Vent 2   Strength 5") and screen.contains("Pulses 3 ")
  expect player.press(" {escape}").contains("★ ★ ★  Solved in 4 pulses!")
}

test "a hint takes the lowest strength that wins" {
  var player = Player(6)
  player.send("3/3 2/4")
  expect player.press("h").contains("Vent 2   Strength 2")
}

test "hints count down to a finish" {
  var player = Player()
  player.send("2/2")
  player.follow_hint(2, 4, "You can finish in 3 pulses.")
  player.follow_hint(1, 1, "You can finish in 2 pulses.")
  player.follow_hint(3, 1, "You can finish in 1 pulse.")
  expect player.press(escape).contains("★ ☆ ☆  Solved in 4 pulses!")
}

test "hints follow the hidden pulses only until a finish is near" {
  var player = Player(17)
  player.send("2/1")
  expect player.press("h").contains("The hidden pulses went another way. Undo 1 to rejoin them.")
  _ = player.press("u")
  for (vent, strength) in [(7, 1), (7, 1), (3, 2)] {
    player.follow_hint(vent, strength, "That's the next hidden pulse. Press Space to send it.")
  }

  player.follow_hint(2, 5, "You can finish in 3 pulses.")
  player.follow_hint(7, 3, "You can finish in 2 pulses.")
  player.follow_hint(5, 5, "You can finish in 1 pulse.")
  expect player.press(escape).contains("Solved in 6 pulses!")
  expect player.press("s").contains("Hidden pulse 1 of 7")
}

test "a hint gives any near finish" (level: EarlyLevel, to_go: Few, strays: [Pulse?; 2]) {
  var player = Player(level)
  hidden = copy player.app.game.puzzle.hidden
  for pulse in hidden.pulses[..max(hidden.pulses.size - 1 - to_go, 0)] {
    player.app.press(:aim_at(pulse.vent, pulse.strength))
    player.app.press(:fire)
  }

  for pulse in strays.filter_map(stray => stray) {
    player.app.press(:aim_at(pulse.vent % hidden.start().width(), pulse.strength))
    player.app.press(:fire)
  }

  screen = player.press("h")
  game = player.app.game
  if game.is_solved() {
    expect screen.contains("The spring is at rest.")
  } else if plain_finish(game.puzzle.goal, game.played.beds) is some(pulses) {
    expect screen.contains("You can finish in {pulses.size} pulse") and player.app.aim == pulses[0]
  } else {
    expect screen.contains("hidden pulse")
  }
}
