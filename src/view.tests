// A Session runs the view with no terminal.
import ./sketch { bed_of }

const up = "\x1b[A"
const down = "\x1b[B"
const right = "\x1b[C"
const left = "\x1b[D"

type Player { app: App, session: ui.Session }

fn Player.new() -> Player { Player { app: App(), session: ui.Session((80, 24)) } }

// Returns the text on the screen after these keys are typed.
fn Player.press(edit self, keys: Str) -> Text {
  @session.send_keys(keys)
  @session.render((edit provider) => with ui.View = edit provider { show(edit @app) }).text()
}

test "arrows and digits aim, and stop at the ends" {
  var player = Player()
  expect player.press(left + down).contains("Vent 1   Strength 1 ■□□□□   Force 3")
  expect player.press((right + up).repeat(9)).contains("Vent 3   Strength 5 ■■■■■   Force 15")
  expect player.press("29").contains("Vent 2 ")
}

test "the forecast lists the grains as they'll drop" {
  var player = Player()
  expect player.press("2" + up).contains("Will drop ◆◆◆↓ • •←  • →")
}

test "Space sends a pulse, and u takes it back" {
  var player = Player()
  _ = player.press("2{up} ")
  expect player.app.played.end() == bed_of("Sja|sG|Sc")
  _ = player.press("uu")
  expect player.app.played == App().played
}
