// Draws the spring and its grains, cell by cell.
import extra/tui { Color, Frame, Run, Style }
import ./bed { Bed, rim }
import ./film { Shot }
import ./grain { Grain }
import ./pulse { Pulse }
import ./puzzle { Goal }

const column_cells = 5

// There's open water above the rim, for the grains that a pulse lifts.
const water_rows = rim + 4

// The surface, the water, the floor and the vents' numbers.
pub const spring_rows = water_rows + 3

pub const goal_cells = 26

const floor_row = water_rows + 1
const rock: Color = :rgb(84, 72, 62)
const foam: Color = :rgb(150, 225, 240)

// A terminal with 16 colors shows the nearest hue, however faint. There these are white, magenta,
// yellow, green, blue and red, and the water is cyan.
table color_of(grain: Grain) -> Color {
  :chalk  => :rgb(240, 236, 224)
  :shell  => :rgb(232, 184, 216)
  :amber  => :rgb(226, 162, 60)
  :jade   => :rgb(96, 178, 128)
  :slate  => :rgb(116, 124, 156)
  :garnet => :rgb(208, 24, 64)
}

// The dots count a grain's weight. Every face differs, so that the game works without color.
table face_of(grain: Grain) -> Str {
  :chalk  => " • "
  :shell  => " ○ "
  :amber  => "• •"
  :jade   => "○ ○"
  :slate  => "•••"
  :garnet => "◆◆◆"
}

fn style_of(grain: Grain) -> Style {
  ink: Color = if grain is :slate | :garnet { :rgb(250, 248, 248) } else { :rgb(36, 34, 44) }
  Style { color: ink, background: color_of(grain) }
}

// A grain, to put in a line of text.
pub fn swatch(grain: Grain) -> Run { Run { text: face_of(grain), style: style_of(grain) } }

// The width of a spring, with a bank on each side.
pub fn spring_cells(width: Size) -> Size { (width + 2) * column_cells }

// The screen's row for a height above the floor.
fn row_at(height: Int) -> Int { water_rows - height }

// The screen's cell at the middle of a column.
fn middle_of(column: Int) -> Int { (column + 1) * column_cells + column_cells / 2 }

// The water darkens with depth.
fn water_at(height: Int) -> Color { :rgb(8, u8(36 + 3 * height), u8(52 + 4 * height)) }

pub fn spring(edit frame: Frame, bed: Bed) {
  basin(edit frame, bed.width())
  for column, grains in bed.columns {
    for height, grain in grains { resting_grain(edit frame, column, height, grain) }
  }
}

// One that's being passed has shaded edges, or without color it would take on the other's looks.
fn resting_grain(
  edit frame: Frame,
  column: Size,
  height: Int,
  grain: Grain,
  is_passed: Bool = false,
) {
  edges = Style { color: color_of(grain), background: water_at(height) }
  frame.put(middle_of(column) - 2, row_at(height), if is_passed { "▒   ▒" } else { "▐   ▌" }, edges)
  frame.put(middle_of(column) - 1, row_at(height), face_of(grain), style_of(grain))
}

// A grain in the water is drawn narrower, so that one at rest still shows behind it.
pub fn spring_in_motion(edit frame: Frame, shot: Shot) {
  basin(edit frame, shot.resting.size)
  open_vent(edit frame, shot.vent)
  if shot.phase is :rising | :sorting | :spilling { bubbles(edit frame, shot) }
  for column, grains in shot.resting {
    across = 2 * (column - shot.vent)
    for at, grain in grains {
      height = if column == shot.vent { shot.gap + at } else { at }
      is_passed = shot.cloud.any(mote => mote.across == across and mote.height == height)
      resting_grain(edit frame, column, height, grain, is_passed)
    }
  }

  for mote in shot.cloud {
    middle = middle_of(shot.vent) + [-column_cells, -3, 0, 3, column_cells][mote.across + 2]
    frame.put(middle - 1, row_at(mote.height), face_of(mote.grain), style_of(mote.grain))
  }
}

// The bubbles trail from the cloud's lowest grain, so they rise with it.
fn bubbles(edit frame: Frame, shot: Shot) {
  top = shot.cloud[0].height
  for height in 0..top {
    wake = ["°o°", " ° ", "o .", ". °"][(top - 1 - height) % 4]
    frame.put(middle_of(shot.vent) - 1, row_at(height), wake, Style {
      color: foam,
      background: water_at(height),
    })
  }
}

// Marks the grains that a pulse would lift. The left bank shows the force that's left for each of
// them, and for the first that stays.
pub fn aim(edit frame: Frame, bed: Bed, pulse: Pulse) {
  open_vent(edit frame, pulse.vent)
  column = bed.columns[pulse.vent]
  lifted = pulse.lift(column)
  for height in 0..lifted {
    jet = Style { color: foam, background: :rgb(24, 112, 168), bold: true }
    for side in [-2, 2] {
      frame.put(middle_of(pulse.vent) + side, row_at(height), "↑", jet)
    }
  }

  for height in 0..min(lifted + 1, column.size) {
    force_left = pulse.force() - column[..height].sum(grain => grain.weight)
    color: Color = if height < lifted { foam } else { :rgb(255, 140, 120) }
    frame.put(0, row_at(height), "{force_left}  ".pad_start(column_cells), Style {
      color,
      background: rock,
    })
  }
}

fn open_vent(edit frame: Frame, vent: Size) {
  frame.put(middle_of(vent) - 1, floor_row, " ▲ ", Style { color: rock, background: foam })
  frame.put(middle_of(vent) - 1, floor_row + 1, "[{vent + 1}]", Style { color: :cyan, bold: true })
}

fn basin(edit frame: Frame, width: Size) {
  cells = spring_cells(width)
  stone = Style { color: :rgb(130, 114, 98), background: rock }
  frame.put(0, 0, "~".repeat(cells), Style { color: foam, background: water_at(water_rows) })
  for height in 0..water_rows {
    frame.put(0, row_at(height), " ".repeat(cells), Style { background: water_at(height) })
  }

  for height in 0..rim {
    for left in [0, cells - column_cells] {
      frame.put(left, row_at(height), "░".repeat(column_cells), stone)
    }
  }

  frame.put(0, floor_row, "░".repeat(cells), stone)
  for vent in 0..width {
    frame.put(middle_of(vent) - 1, floor_row, " △ ", Style { color: foam, background: rock })
    frame.put(middle_of(vent), floor_row + 1, "{vent + 1}", Style { dim: true })
  }
}

// Draws the goal level with the spring's floor, and shows how much of it the bed meets.
pub fn goal(edit frame: Frame, wanted: Goal, bed: Bed) {
  match wanted {
    :picture(picture) => picture_goal(edit frame, picture, bed)
    :garnets => garnet_goal(edit frame, bed)
  }
}

const done = Style { color: :green, bold: true }

fn picture_goal(edit frame: Frame, picture: Bed, bed: Bed) {
  depth = picture.columns.map(column => column.size).max() else 0
  frame.put(1, row_at(depth + 1), "Make this picture", Style { bold: true })
  border = "───".repeat(picture.width())
  frame.put(1, row_at(depth), "╭{border}╮", Style {})
  frame.put(1, floor_row, "╰{border}╯", Style {})
  for height in 0..depth {
    band = picture.layer(height)
    var runs: List<Run> = [Run { text: "│" }]
    for place in band {
      runs.push(place.map(grain => swatch(grain)) else Run { text: "   " })
    }

    runs.push(Run { text: "│" })
    if bed.layer(height) == band { runs.push(Run { text: " ✓", style: done }) }
    frame.put_row(1, row_at(height), runs)
  }
}

fn garnet_goal(edit frame: Frame, bed: Bed) {
  var row = row_at(6)
  frame.put(1, row, "Have every garnet on", Style { bold: true })
  frame.put(1, row + 1, "the surface at once", Style { bold: true })
  row += 3
  for vent, column in bed.columns {
    for height, grain in column {
      if grain != :garnet { continue }
      cover = column.size - 1 - height
      state = if cover == 0 {
        Run { text: "on top ✓", style: done }
      } else {
        Run { text: "under {cover}" }
      }

      frame.put_row(1, row, [swatch(grain), Run { text: " Vent {vent + 1}: " }, state])
      row += 1
    }
  }
}
