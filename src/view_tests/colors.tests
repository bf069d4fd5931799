// Whole screens on terminals with few colors, or none.
import ../player { Player }
import ../sight { invisible_on, palettes, shown_in }
import ../typing { escape, right }

// The five cells of each place above the open vent, without their colors.
fn places_above_vent(screen: Str) -> List<Text> {
  rows = screen.lines().map(line => line.pad_end(80).char_list())
  middle = rows[17].find('▲') else panic("no vent is open")
  rows[3..17].map(row => row[middle - 2..middle + 3].map(cell => "{cell}").join(""))
}

test "on any terminal with colors, all that's drawn can be seen" {
  palette = each(palettes)

  // Between them, these two have both kinds of goal and every kind of grain.
  var player = Player(each(2, 3))
  for keys in ["", "?", escape, "h ", escape, "h ", escape, "l", escape, "s"] {
    expect invisible_on(shown_in(palette, player.look_after(keys))) == []
  }

  while player.app.mode is :replaying(replay, _) and not replay.is_finished() {
    expect invisible_on(shown_in(palette, player.look_after(right))) == []
  }
}

test "without color, the grains that an amber passes don't look like amber" {
  var player = Player(3), rising = 0
  player.send("4/1")
  var screen = player.press("r")
  while not screen.contains("The bed has settled.") {
    if screen.contains("The lifted grains rise") {
      places = places_above_vent(screen)
      expect not places.has("▐• •▌") and places.any(place => place.contains("• •"))
      rising += 1
    }

    screen = player.press(right)
  }

  expect rising >= 3
}
