// What a pulse looks like as it's sent or replayed, and the keys and pace of a replay.
import ../film { Shot }
import ../player { Player }
import ../pulse { Pulse }
import ../samples { EarlyLevel }
import ../sight { moving, spring_on, still, ticks_on }
import ../sketch { bed_of }
import ../typing { down, escape, keys_to_send, left, right, up }

const replay_controls: List<Text> = [up, down, left, right, " ", "r"]

// Which pulse is on show, and which shot of it.
fn Player.on_show(self) -> (Size, Shot) {
  :replaying(replay, _) = @app.mode else panic("the replay has closed")
  (replay.index, replay.shot())
}

test "any pulse can be replayed, and the puzzle is as it was afterwards" {
  var player = Player()
  expect player.press("r").contains("no pulse to replay")
  _ = player.press("2{up}  ")
  before = player.watch()
  expect player.press("r").contains("Your pulse 2 of 2")
  expect player.press(up).contains("Your pulse 1 of 2")
  expect player.press(down).contains("Your pulse 2 of 2")
  expect player.press(up).contains("Your pulse 1 of 2")
  expect player.press(right + right).contains("Force left: 5. The slate weighs 3, so it rises.")
  expect player.app.pace() is none
  _ = player.press(" ")
  expect player.app.pace() == 900ms
  ending = player.watch()
  expect ending.contains("Your pulse 2 of 2") and ending.contains("The bed has settled.")
  expect player.press(each(" ", "r")).contains("The vent opens.")
  expect player.press("uxn{escape}") == before
}

test "watching the hidden pulses doesn't solve the puzzle" {
  var player = Player(3)
  expect player.press("s").contains("Hidden pulse 1 of 2")
  expect player.watch().contains("on top ✓")
  expect not player.press(escape).contains("on top ✓")
}

test "a replay is slow, and lingers on each grain that it weighs" {
  var player = Player()
  _ = player.press("s")
  while player.app.pace() is some(pace) {
    is_weighing = player.press("").contains("Force left")
    expect pace >= if is_weighing { 900ms } else { 300ms }
    player.session.advance(pace)
    _ = player.press("")
  }
}

test "a pulse that's chosen in a replay starts slowly too" {
  var player = Player(2)
  _ = player.press("s")
  player.session.advance(850ms)
  expect player.press(down).contains("Hidden pulse 2 of 2")
  player.session.advance(100ms)
  expect player.press("").contains("The vent opens.")
}

test "a paused replay stays paused when there's no earlier or later pulse" {
  var player = Player(2)
  in_first = player.press("s" + right.repeat(3))
  expect player.press(up) == in_first and player.watch() == in_first

  screen = player.press(down)
  expect screen.contains("Hidden pulse 2 of 2") and screen.contains("The vent opens.")
  expect player.app.pace() is not none

  in_last = player.press(right)
  expect player.press(down) == in_last and player.watch() == in_last
}

test "a playing shot gets exactly its time, whatever key led to it" (steps: [(u8, u8); 8]) {
  var player = Player(2), watched = 0ms
  _ = player.press("s")
  for (waits, choice) in steps {
    for _ in 0..waits % 12 {
      (before, pace) = (player.on_show(), player.app.pace())
      player.session.advance(100ms)
      _ = player.press("")
      watched += 100ms
      expect (player.on_show() != before) == (pace == watched)
      if player.on_show() != before { watched = 0ms }
    }

    (before, pace) = (player.on_show(), player.app.pace())
    _ = player.press(replay_controls[choice % replay_controls.size])
    if player.on_show() != before or pace is none { watched = 0ms }
  }
}

test "a replay of the hidden pulses draws and says what they do" {
  var player = Player(each(1..=6))
  _ = player.press("s")
  player.expect_replay("Hidden", copy player.app.game.puzzle.hidden.pulses)
}

test "so does a replay of the player's" (level: EarlyLevel, drawn: [Pulse; 2]) {
  var player = Player(level)
  for pulse in drawn {
    _ = player.press(keys_to_send(Pulse {
      ..pulse,
      vent: pulse.vent % player.app.game.bed().width(),
    }))
  }

  _ = player.press("r" + up)
  player.expect_replay("Your", copy player.app.game.played.pulses)
}

test "a pulse is drawn truly as it's sent, and the goal waits for it to settle" {
  var player = Player()
  _ = player.press("2  ")
  var frame = player.look_after("{up}{up}{up} "), shots = 0
  while player.app.mode is :settling(replay) {
    expect spring_on(frame) == moving(replay.shot()) and ticks_on(frame) == ["", ""]
    expect frame.text().contains("Vent 2   Strength 4 ")
    player.session.advance(30ms)
    frame = player.look_after("")
    shots += 1
  }

  expect shots > 20
  expect spring_on(frame) == still(bed_of("Sc|Sc|Sc").columns) and ticks_on(frame) == ["✓", "✓"]
}
