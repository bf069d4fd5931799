// What the screen shows.
import extra/term_ui as ui
import extra/tui { Frame, Run, Style }
import ./app { App }
import ./badges { best_count, star_row }
import ./bed { Bed }
import ./film { Phase }
import ./game { Game }
import ./keys { action_for }
import ./levels { Level }
import ./messages { Message }
import ./mode { Source }
import ./paint
import ./pulse { Pulse, max_strength }
import ./puzzle_list
import ./replay { Replay }
import ./rules_page

const accent = Style { color: :cyan, bold: true }
const gold = Style { color: :yellow, bold: true }
const warning = Style { color: :red, bold: true }
const screen_columns = 80
const screen_rows = 24
const rows_under_spring = 3

// These end the last line of a replay, the rules and the list.
const leaving_keys = [("Esc", "back to the puzzle"), ("q", "quit")]

// Calls `before_drawing` only if the terminal has room for the game.
pub fn show(edit app: App, before_drawing: fn(edit App)) {
  ui.with_size((columns, rows) => {
    // The game waits until it can be seen, so its keys and its timer are left out too.
    if columns < screen_columns or rows < screen_rows {
      return ui.text(
        "Enlarge the terminal to {screen_columns} by {screen_rows}, or press q to quit."
      )
    }

    before_drawing(edit app)
    margins = (Size((columns - screen_columns) / 2 + 1), Size((rows - screen_rows) / 2))
    ui.column(padding: margins, () => show_game(edit app))
  })

  if ui.is_pressed(:char('q')) { ui.quit() }
}

fn show_game(edit app: App) {
  ui.intercept_keys(event => {
    app.press(action_for(event, app))
    false  // The key is passed on, so that q and Ctrl-C still work.
  })

  if is_shot_over(app) { app.tick() }
  match app.mode {
    :aiming => play_screen(app)
    :settling(replay) => settling_screen(app, replay)
    :replaying(replay, source) => replay_screen(app, replay, source)
    :reading_rules => rules_screen(app)
    :in_list(selected) => list_screen(app, selected)
  }
}

// Each shot has a timer of its own, so it gets its full time however it came to be on show.
fn is_shot_over(app: App) -> Bool {
  app.mode is :settling(replay) | :replaying(replay, _)
    and app.pace() is some(pace)
    and ui.after("pulse {replay.index} shot {replay.at}", pace)
}

fn play_screen(app: App) {
  game = app.game
  heading(app, score(game))
  board(app, game.bed(), (edit frame) => {
    paint.spring(edit frame, game.bed())
    if not game.is_solved() { paint.aim(edit frame, game.bed(), app.aim) }
  })

  // The second line gives way if the messages need its row.
  has_room = 2 + app.messages.shown_in(app.mode).size <= rows_under_spring
  ui.column(height: :fixed(rows_under_spring), () => {
    if game.is_solved() {
      stars_line(game)
      if has_room { ui.label("Press n for the next puzzle.", align: :center) }
    } else {
      strength_line(app.aim)
      if has_room { forecast_line(game.bed(), app.aim) }
    }

    message_lines(app)
  })

  play_key_lines()
}

fn settling_screen(app: App, replay: Replay) {
  heading(app, score(app.game))
  moving_board(app, replay)
  ui.column(height: :fixed(rows_under_spring), () => {
    strength_line(replay.pulse())
    message_lines(app)
  })

  play_key_lines()
}

fn score(game: Game) -> Text { "Pulses {game.played.pulses.size}   Par {game.puzzle.par()}" }

fn play_key_lines() {
  key_line([
    ("←→", "vent"),
    ("↑↓", "strength"),
    ("Space", "pulse"),
    ("u", "undo"),
    ("x", "start over"),
    ("r", "replay"),
    ("b", "best"),
  ])
  key_line([
    ("h", "hint"),
    ("s", "solution"),
    ("n/p", "next/previous"),
    ("l", "list"),
    ("?", "rules"),
    ("q", "quit"),
  ])
}

fn replay_screen(app: App, replay: Replay, source: Source) {
  whose = match source {
    :played => "Your"
    :hidden => "Hidden"
    :best => "Best"
  }

  heading(app, "{whose} pulse {replay.index + 1} of {replay.trail.pulses.size}")
  moving_board(app, replay)
  ui.column(height: :fixed(rows_under_spring), () => {
    strength_line(replay.pulse())
    ui.label(caption(replay.shot().phase), style: gold, align: :center)
    message_lines(app)
  })

  key_line([
    ("←→", "step"),
    ("↑↓", "earlier/later pulse"),
    ("Space", if app.pace() is none { "play " } else { "pause" }),
  ])
  key_line([("r", "again")] + leaving_keys)
}

fn rules_screen(app: App) {
  heading(app, "Rules")
  rules_page.page()
  key_line(leaving_keys)
}

fn list_screen(app: App, selected: Level) {
  heading_with("Puzzles", puzzle_list.totals(app))
  ui.column(height: :fixed(paint.spring_rows + rows_under_spring), padding: (0, 1), () => {
    puzzle_list.page(app, selected)
  })

  key_line([("↑↓", "select"), ("←→", "page"), ("Enter", "open")])
  key_line(leaving_keys)
}

fn caption(phase: Phase) -> Text {
  match phase {
    :waiting => "The vent opens."
    :lifts(grain, force) =>
      "Force left: {force}. The {grain.name} weighs {grain.weight}, so it rises."
    :leaves(grain, force) =>
      "Force left: {force}. The {grain.name} weighs {grain.weight}, so it stays."
    :rising => "The lifted grains rise, and any others sink to the floor."
    :sorting => "Heavy grains sink past lighter ones."
    :spilling => "The grains spill sideways."
    :drops(grain, side) =>
      "The {grain.name} drops {["to the left", "straight down", "to the right"][side + 1]}."
    :slides_back(grain) => "The {grain.name} finds no room there, and slides back."
    :settled => "The bed has settled."
  }
}

fn strength_line(pulse: Pulse) {
  ui.styled_text(
    [
      Run { text: "Vent {pulse.vent + 1}   Strength {pulse.strength} " },
      Run {
        text: "■".repeat(pulse.strength) + "□".repeat(max_strength - pulse.strength),
        style: accent,
      },
      Run { text: "   Force {pulse.force()}" },
    ],
    align: :center,
  )
}

fn forecast_line(bed: Bed, pulse: Pulse) {
  drops = bed.forecast(pulse)
  if drops.is_empty() {
    return ui.label("There are no grains above this vent.", align: :center)
  }

  var runs: List<Run> = [Run { text: "Will drop " }]
  for (grain, column) in drops {
    runs.push(paint.swatch(grain))
    runs.push(Run { text: ["← ", "↓ ", "→ "][column - pulse.vent + 1] })
  }

  ui.styled_text(runs, wraps: false, align: :center)
}

fn stars_line(game: Game) {
  stars = star_row(game.stars(), gap: " ")
  count = game.played.pulses.size.with_noun("pulse", "pulses")
  ui.label("{stars} Solved in {count}!", style: gold, align: :center)
}

fn message_lines(app: App) {
  for message in app.messages.shown_in(app.mode) {
    ui.label(message_text(message), style: gold, align: :center)
  }
}

fn message_text(message: Message) -> Text {
  match message {
    :welcome => "Choose a vent and a strength, and send a pulse. Press ? for the rules."
    :refused(:solved) => "The spring is at rest. To play this one again, press u or x."
    :refused(:nothing_to_lift) => "That would lift nothing, so it isn't counted."
    :refused(:changes_nothing) => "That would change nothing, so it isn't counted."
    :refused(:earlier_bed(undos)) => "You've had that bed. Undo {undos} to get back to it."
    :circled(undos) =>
      "That counts, but you've had this bed. Undo {undos} to have it in fewer pulses."
    :nothing_to_replay => "There's no pulse to replay yet."
    :no_best_to_replay => "You haven't solved this one yet."
    :new_best => "New best!"
    :started_over => "Started over. Press u to get your pulses back."
    :hint(:finish(finish)) =>
      "You can finish in {finish.count.with_noun("pulse", "pulses")}. Press Space to send this one."
    :hint(:next_hidden(_)) => "That's the next hidden pulse. Press Space to send it."
    :hint(:undo(count)) => "The hidden pulses went another way. Undo {count} to rejoin them."
    :damaged_save => "A damaged save was set aside."
  }
}

fn heading(app: App, status: Str) {
  heading_with("Puzzle {app.level}: {app.game.puzzle.title}", status)
}

// The game's name gives way to a long number.
fn heading_with(subject: Str, status: Str) {
  name = "Sand in the Spring"
  gap = 3
  has_room = name.size + gap + subject.size + gap + status.size <= screen_columns - 2
  ui.row(gap: gap, () => {
    if has_room { ui.label(name, style: accent) }
    ui.label(subject, width: :fill)
    ui.label(status)
  })

  ui.separator()
}

// Puts the goal beside the spring, which `draw_spring` paints on a frame of its own.
fn board(app: App, bed: Bed, draw_spring: fn(edit Frame)) {
  ui.row(height: :fixed(paint.spring_rows), gap: 2, () => {
    ui.spacer()
    ui.canvas(
      width: :fixed(paint.spring_cells(bed.width())),
      (edit frame) => draw_spring(edit frame),
    )
    ui.canvas(width: :fixed(paint.goal_cells), (edit frame) => {
      paint.goal(edit frame, app.game.puzzle.goal, bed)
      if app.mode is not :replaying(_, _) { standing(edit frame, app) }
    })

    ui.spacer()
  })
}

// This goes above the goal, since the heading has no room for it.
fn standing(edit frame: Frame, app: App) {
  if app.game.best is some(best) {
    frame.put(1, 0, "Best {best_count(best.trail.pulses.size, best.had_help)}", gold)
  }

  if not app.is_saving { frame.put(1, 1, "Not saving", warning) }
}

// The goal's ticks don't change until the pulse has settled.
fn moving_board(app: App, replay: Replay) {
  bed = replay.trail.beds[replay.index + if replay.shot().phase is :settled { 1 } else { 0 }]
  board(app, bed, (edit frame) => paint.spring_in_motion(edit frame, replay.shot()))
}

fn key_line(keys: [(Str, Str)]) {
  var runs = List<Run>()
  for (key, action) in keys {
    runs.push(Run { text: key, style: accent })
    runs.push(Run { text: " {action}  ", style: Style { dim: true } })
  }

  ui.styled_text(runs, wraps: false, align: :center)
}
