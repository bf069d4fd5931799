// What the screen shows, and what each key does.
import extra/term_ui as ui
import extra/tui { Run, Style }
import ./app { App }
import ./bed { Bed, drift }
import ./grain { heaviest_first }
import ./paint
import ./pulse { Pulse, max_strength }

const accent = Style { color: :cyan, bold: true }

pub fn show(edit app: App) {
  ui.label("Sand in the Spring", style: accent)
  ui.canvas(height: :fixed(paint.spring_rows), (edit frame) => {
    paint.spring(edit frame, app.played.end())
    paint.aim(edit frame, app.played.end(), app.aim)
  })

  strength_line(app.aim)
  forecast_line(app.played.end(), app.aim)
  play_keys(edit app)
  if ui.is_pressed(:char('q'), help: "quit") { ui.quit() }
  ui.key_help()
}

fn play_keys(edit app: App) {
  Pulse { vent, strength } = app.aim
  if ui.is_pressed(:left) { app.aim_at(vent - 1, strength) }
  if ui.is_pressed(:right) { app.aim_at(vent + 1, strength) }
  if ui.is_pressed(:up) { app.aim_at(vent, strength + 1) }
  if ui.is_pressed(:down) { app.aim_at(vent, strength - 1) }
  for at, digit in "123456789".char_list() {
    if ui.is_pressed(:char(digit)) { app.aim_at(at, strength) }
  }

  if ui.is_pressed(:char(' '), help: "pulse") { app.fire() }
  if ui.is_pressed(:char('u'), help: "undo") { app.undo() }
}

fn strength_line(pulse: Pulse) {
  ui.styled_text([
    Run { text: "Vent {pulse.vent + 1}   Strength {pulse.strength} " },
    Run {
      text: "■".repeat(pulse.strength) + "□".repeat(max_strength - pulse.strength),
      style: accent,
    },
    Run { text: "   Force {pulse.force()}" },
  ])
}

// Lists the grains that a pulse would lift, in the order that they'd drop.
fn forecast_line(bed: Bed, pulse: Pulse) {
  column = bed.columns[pulse.vent]
  if column.is_empty() { return ui.label("There are no grains above this vent.") }

  var runs: List<Run> = [Run { text: "Will drop " }]
  for turn, grain in heaviest_first(column[..pulse.lift(column)]) {
    runs.push(paint.swatch(grain))
    runs.push(Run { text: ["← ", "↓ ", "→ "][drift(turn) + 1] })
  }

  ui.styled_text(runs, wraps: false)
}
