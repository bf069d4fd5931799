// Plays the game by its keys. A Session runs the view with no terminal, and nothing is saved.
import extra/term_ui as ui
import extra/tui { Frame }
import ./app { App }
import ./levels { Level }
import ./progress { Progress }
import ./pulse { Pulse }
import ./screen_text { message_on }
import ./shelf { Shelf }
import ./sight { moving, spring_on, still, ticks_on }
import ./story { story, ticks_for }
import ./typing { escape, keys_to_aim, keys_to_send, pulses_of, right }
import ./view { show }

pub data Player { app: App, session: ui.Session }

pub fn Player.new(level: Int = 1, saves: [(Level, Progress)] = []) -> Player {
  var shelf = Shelf()
  for (number, progress) in saves { shelf.add_save(number, progress) }
  Player { app: App(level, shelf), session: ui.Session((80, 24)) }
}

// Starts from a save of these pulses, which an earlier version may have counted.
pub fn Player.with_played(level: Level, played: [Pulse]) -> Player {
  Player(level, [(level, Progress { played })])
}

// Starts again from nothing but the progress on each puzzle.
pub fn Player.reopen(edit self) {
  saved = @app.known_levels().map(level => (level, @app.progress_at(level)))
  self = Player(@app.level, saved)
}

// Returns the text on the screen after these keys are typed.
pub fn Player.press(edit self, keys: Str) -> Text { @look_after(keys).text() }

pub fn Player.look_after(edit self, keys: Str) -> Frame {
  @session.send_keys(keys, uses_alt: false)
  @session.render((edit provider) => with ui.View = edit provider {
    show(edit @app, (edit _app) => {})
  })
}

// Returns the text on the screen once nothing is moving.
pub fn Player.watch(edit self) -> Text {
  while @app.pace() is some(pace) {
    @session.advance(pace)
    _ = @press("")
  }

  @press("")
}

pub fn Player.send(edit self, pulses: Str) {
  for pulse in pulses_of(pulses) { _ = @press(keys_to_send(pulse)) }
}

// Presses h, checks what it aims and says, and sends that pulse.
pub fn Player.follow_hint(edit self, vent: Int, strength: Int, words: Str) {
  screen = @press("h")
  expect screen.contains("Vent {vent}   Strength {strength}") and screen.contains(words)
  _ = @press(" ")
}

// Checks that sending the pulse shows the message, and does nothing else.
pub fn Player.expect_refusal(edit self, vent: Int, strength: Int, message: Str) {
  aiming = @press(keys_to_aim(Pulse { vent: vent - 1, strength }))
  before = copy @app
  screen = @press(" ")
  expect message_on(screen) == message and screen.lines()[..21] == aiming.lines()[..21]
  expect @app.pace() is none
  expect @press(escape) == aiming and @app == before
}

// Steps through a replay that's at its start, and checks every screen against the story.
pub fn Player.expect_replay(edit self, whose: Str, pulses: [Pulse]) {
  goal = copy @app.game.puzzle.goal
  var before = copy @app.game.puzzle.hidden.start().columns
  for index, pulse in pulses {
    (lines, after) = story(before, pulse)
    var frame = @look_after(""), told = List<Text>()
    expect spring_on(frame) == still(before)
    loop {
      :replaying(replay, _) = @app.mode else panic("the replay has closed")
      expect spring_on(frame) == moving(replay.shot())
      expect frame.text().contains("{whose} pulse {index + 1} of {pulses.size}")
      expect frame.text().contains("Vent {pulse.vent + 1}   Strength {pulse.strength} ")
      expect frame.text().contains("[{pulse.vent + 1}]")
      told.push(frame.text().lines()[20].trim())
      if told.last() == "The bed has settled." { break }
      expect ticks_on(frame) == ticks_for(goal, before)
      frame = @look_after(right)
    }

    told.dedup()
    expect told == lines
    expect spring_on(frame) == still(after) and ticks_on(frame) == ticks_for(goal, after)
    _ = @press(right)
    before = after
  }
}
