// Reads a frame as a player would. It knows a grain only by its swatch on the page of rules.
import colors { ColorSupport }
import extra/tui { Display, Frame, Modes, Pane, Style }
import ./film { Shot }
import ./grain { Grain }
import ./paint { swatch }
import ./pulse { Pulse }

pub const palettes: List<ColorSupport> = [:ansi16, :ansi256, :true_color]

// Returns the frame as a terminal with only these colors shows it.
pub fn shown_in(palette: ColorSupport, frame: Frame) -> Frame {
  var display = Display.new(Modes { palette }), terminal = Pane.new(frame.columns, frame.rows, 0)
  _ = terminal.push(display.draw(frame))
  terminal.frame(0)
}

// Returns the text that's the same color as what's behind it.
pub fn invisible_on(frame: Frame) -> List<Text> {
  frame.runs().flat_map(runs => runs.filter_map(run => {
    is_hidden = run.style.color == run.style.background and run.style.color is not :usual
    if is_hidden and not run.text.is_blank() { run.text } else { none }
  }))
}

type Cell { char: Char, style: Style }

fn cells_of(frame: Frame) -> List<List<Cell>> {
  frame.runs().map(runs => {
    runs.flat_map(run => run.text.char_list().map(char => Cell { char, style: run.style }))
  })
}

// Returns the grain whose face and color are on the three cells around this one.
fn face_at(row: [Cell], middle: Int, swatches: [List<Cell>]) -> Grain? {
  if not 1 <= middle < row.size - 1 { return none }
  Grain.all[try swatches.find_where(cells => row[middle - 1..middle + 2] == cells)]
}

fn all_swatches() -> List<List<Cell>> {
  Grain.all.map(grain => {
    swatch(grain).text.char_list().map(char => Cell { char, style: swatch(grain).style })
  })
}

// A place in the spring. `across` is in cells from the middle of the first column.
pub data Place { across: Int, height: Int }

// A grain at rest has wide edges in its color. One in the water has only a face, which may cover
// that of a grain at rest, whose edges are then shaded. One that the next pulse would lift has
// arrows in place of its edges.
pub data Sight {
  edges: Map<Place, Grain> = Map(),
  faces: Map<Place, Grain> = Map(),
  arrows: Set<Place> = Set(),
  shaded: Set<Place> = Set(),
}

pub fn spring_on(frame: Frame) -> Sight {
  rows = cells_of(frame)
  surface = rows.find_where(row => row.any(cell => cell.char == '~')) else panic("no surface")
  floor = rows.find_where(row => row.any(cell => cell.char is '△' | '▲')) else panic("no floor")
  first = rows[floor].find_where(cell => cell.char is '△' | '▲') else panic("no vent")
  end = rows[surface].find_last_where(cell => cell.char == '~') else panic("no surface")
  swatches = all_swatches()
  var sight = Sight {}
  for at in surface + 1..floor {
    row = rows[at]
    var middle = 2
    while middle < end - 1 {
      place = Place { across: middle - first, height: floor - 1 - at }
      sides = (row[middle - 2].char, row[middle + 2].char)
      if sides is ('▐', '▌') | ('▒', '▒') {
        color = row[middle - 2].style.color
        sight.edges[place] = Grain.all.first_where(grain => swatch(grain).style.background == color)
          else panic("no grain has that color")
      }

      if sides is ('▒', '▒') { _ = sight.shaded.add(place) }
      if sides is ('↑', '↑') { _ = sight.arrows.add(place) }

      // Two faces can touch, so no cell is read twice.
      if face_at(row, middle, swatches) is some(grain) {
        sight.faces[place] = grain
        middle += 3
      } else {
        middle += 1
      }
    }
  }

  sight
}

// What ought to be seen of these columns at rest.
pub fn still(columns: [List<Grain>]) -> Sight { moving(Shot { vent: 0, resting: columns }) }

// What ought to be seen while the player aims this pulse.
pub fn aimed(columns: [List<Grain>], pulse: Pulse) -> Sight {
  var sight = still(columns), force = 3 * pulse.strength
  for height, grain in columns[pulse.vent] {
    force -= grain.weight
    if force < 0 { break }
    place = Place { across: 5 * pulse.vent, height }
    _ = sight.edges.swap_remove(place)
    _ = sight.arrows.add(place)
  }

  sight
}

// What ought to be seen in this shot.
pub fn moving(shot: Shot) -> Sight {
  var sight = Sight {}
  for column, grains in shot.resting {
    for at, grain in grains {
      place = Place {
        across: 5 * column,
        height: if column == shot.vent { shot.gap + at } else { at },
      }

      sight.edges[place] = grain
      sight.faces[place] = grain
    }
  }

  for mote in shot.cloud {
    aside = mote.across.sign() * [0, 3, 5][mote.across.abs()]
    place = Place { across: 5 * shot.vent + aside, height: mote.height }
    sight.faces[place] = mote.grain
    if sight.edges.has(place) { _ = sight.shaded.add(place) }
  }

  sight
}

// Returns the rows of the goal's picture, from the floor up.
pub fn picture_on(frame: Frame) -> List<List<Grain?>> {
  swatches = all_swatches()
  cells_of(frame).reversed().filter_map(row => {
    left = try row.find_where(cell => cell.char == '│')
    right = try row.find_last_where(cell => cell.char == '│')
    List.filled_by((right - left) / 3, column => face_at(row, left + 2 + 3 * column, swatches))
  })
}

// Returns what the goal says beside each of its bands or garnets, from the top down.
pub fn ticks_on(frame: Frame) -> List<Text> {
  frame.text().lines().filter_map(line => {
    if line.contains("│") { return "{(try line.split_text("│").last()).trim()}" }
    "{(try line.cut_text("◆◆◆ Vent ").1).trim()}"
  })
}
