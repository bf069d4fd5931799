// The list of puzzles. It makes none of them, so that turning a page has no wait.
import extra/term_ui as ui
import extra/tui { Style }
import ./app { App }
import ./badges { best_count, star_row }
import ./game { stars_for }
import ./levels { Level, outline_at }
import ./progress { Progress }

pub const page_size = 15

// The numbers on the page that has this one.
fn page_of(level: Level) -> List<Level> {
  first = level - (level - 1) % page_size
  List.filled_by(min(page_size, Int.max_value() - first + 1), at => first + at)
}

pub fn totals(app: App) -> Text {
  stars = app.known_levels().filter_map(level => {
    stars_for((try app.progress_at(level).best).pulses.size, outline_at(level).par)
  })

  "Solved {stars.size}   Stars {stars.sum()}"
}

pub fn page(app: App, selected: Level) {
  numbers = page_of(selected)
  digits = "{numbers[numbers.size - 1]}".size
  title_cells = numbers.map(level => outline_at(level).title.size).max() else 0

  // With the longest numbers, a full row has no cell to spare.
  gap = if digits < 10 { 3 } else { 1 }
  for level in numbers {
    outline = outline_at(level)
    cells: List<Text> = [
      (if level == selected { ">" } else { " " }) + "{level}".pad_start(digits + gap - 1),
      outline.title.pad_end(title_cells),
      "par {outline.par}",
      remarks(app.progress_at(level), outline.par).join(", "),
    ]

    ui.label(cells.join(" ".repeat(gap)), style: Style { reverse: level == selected })
  }
}

fn remarks(progress: Progress, par: Size) -> List<Text> {
  var said = List<Text>()
  if progress.best is some(best) {
    count = best.pulses.size
    said.push("{star_row(stars_for(count, par))} {best_count(count, best.had_help)}")
    if count < par { said.push("under par") }
  }

  if progress.is_in_progress() { said.push("in progress") }
  said
}
