// The page that explains the rules.
import extra/term_ui as ui
import extra/tui { Run, Style }
import ./grain { Grain }
import ./paint

const rising = """
  A pulse pushes up from its vent, with a force of 3 for each step
  of strength. A grain rises if the force left after the grains
  beneath it is enough for its weight. The left bank counts it down.
  The grains that don't rise sink to the floor.
  """

const settling = """
  The heaviest grains drop first, and among equals the lowest does.
  They take turns: straight down, one column left, one column right.
  A grain that meets a bank or a full column slides back.
  """

const solving = """
  Make the pictured bands, or have every garnet on the surface at
  once. Par is the number of hidden pulses that made the puzzle, and
  matching it earns three stars. Undo is free.
  A pulse that would change nothing, or make a bed that you've had in
  this attempt, is usually refused. But while you follow the hidden
  pulses exactly, it counts, and you're told how many to undo.
  """

pub fn page() {
  ui.column(gap: 1, padding: (1, 1), () => {
    topic("Weigh", () => {
      for weight in 1..=3 { weight_line(weight) }
    })

    topic("Rise", () => ui.text(rising))
    topic("Settle", () => ui.text(settling))
    topic("Solve", () => ui.text(solving))
  })
}

fn topic(title: Str, body: fn()) {
  ui.row(() => {
    ui.label(title, style: Style { bold: true }, width: :fixed(8))
    ui.column(width: :fill, () => body())
  })
}

fn weight_line(weight: Int) {
  var runs: List<Run> = [Run { text: "Weight {weight}:  " }]
  for grain in Grain.all.filter(grain => grain.weight == weight) {
    runs.push(paint.swatch(grain))
    runs.push(Run { text: " {grain.name}   " })
  }

  ui.styled_text(runs)
}
