// Undoing and starting over.
import ../player { Player }
import ../sketch { bed_of }
import ../typing { escape, up }

test "Space sends a pulse, u takes it back, and x takes back all" {
  var player = Player()
  expect player.press("2{up} ").contains("Pulses 1")
  expect player.app.game.bed() == bed_of("c|ScSS|c")
  expect player.press("\r").contains("Pulses 2")
  _ = player.press("u")
  expect player.app.game.bed() == bed_of("c|ScSS|c")
  _ = player.press("  x")
  expect player.app.game.played == Player().app.game.played

  // The first u brings back the three pulses, and the last has nothing left to take back.
  _ = player.press("uuuuu")
  expect player.app.game == Player().app.game
}

test "u brings back a solved puzzle after x, even twice and with a visit to another" {
  var player = Player(2)
  first_bed = copy player.app.game.bed()
  player.send("4/3 2/5")
  expect player.press("x").contains("Started over. Press u to get your pulses back.")
  expect player.press("xnp").contains("Pulses 0 ") and player.app.game.bed() == first_bed
  expect player.press("u").contains("★ ★ ★  Solved in 2 pulses!")
  expect player.press("r").contains("Your pulse 2 of 2")
  _ = player.press(escape)
  for count in [1, 0, 0] { expect player.press("u").contains("Pulses {count} ") }
}

test "a counted pulse ends the chance to get an attempt back, and a refused one doesn't" {
  var player = Player(2)
  first_bed = copy player.app.game.bed()
  player.send("4/3")
  second_bed = copy player.app.game.bed()
  _ = player.press("x")
  player.send("1/1")
  expect player.press("").contains("isn't counted")
  expect player.press("u").contains("Pulses 1 ") and player.app.game.bed() == second_bed

  _ = player.press("x")
  player.send("2/1")
  for _ in 0..2 {
    expect player.press("u").contains("Pulses 0 ") and player.app.game.bed() == first_bed
  }
}

test "with no pulses played, x does nothing" {
  var player = Player(2)
  screen = player.press(each("4", "4 u", "4 x2"))
  before = copy player.app
  expect player.press("x") == screen and player.app == before
}
