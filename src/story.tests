// A plain model of a pulse and of the goal, to check the screen against.
import ./grain { Grain }
import ./pulse { Pulse }
import ./puzzle { Goal }

// What a replay ought to say of a pulse, and the bed that this story leaves. It shares no code with
// the game or the film.
pub fn story(columns: [List<Grain>], pulse: Pulse) -> (List<Text>, List<List<Grain>>) {
  var lines: List<Text> = ["The vent opens."]
  var bed = copy columns, lifted = List<Grain>(), force = 3 * pulse.strength
  for grain in columns[pulse.vent] {
    fate = if force >= grain.weight { "rises" } else { "stays" }
    lines.push("Force left: {force}. The {grain.name} weighs {grain.weight}, so it {fate}.")
    if force < grain.weight { break }
    lifted.push(bed[pulse.vent].remove(0))
    force -= grain.weight
  }

  dropping = lifted.sorted_by(grain => -grain.weight)
  lines.push("The lifted grains rise, and any others sink to the floor.")
  if dropping != lifted { lines.push("Heavy grains sink past lighter ones.") }
  if lifted.size > 1 { lines.push("The grains spill sideways.") }
  for turn, grain in dropping {
    (column, way) = match turn % 3 {
      0 => (pulse.vent + 0, "straight down")
      1 => (pulse.vent - 1, "to the left")
      else => (pulse.vent + 1, "to the right")
    }

    if bed.get(column) is some(grains) and grains.size < 10 {
      lines.push("The {grain.name} drops {way}.")
      bed[column].push(grain)
    } else {
      lines.push("The {grain.name} finds no room there, and slides back.")
      bed[pulse.vent].push(grain)
    }
  }

  lines.push("The bed has settled.")
  lines.dedup()
  (lines, bed)
}

// What the goal ought to show of a bed: for a picture, which bands are ticked, from the top down.
pub fn ticks_for(goal: Goal, columns: [List<Grain>]) -> List<Text> {
  var lines = List<Text>()
  if goal is :picture(picture) {
    for height, band in reverse picture.columns[0] {
      lines.push(if columns.all(column => column.get(height) == band) { "✓" } else { "" })
    }
  }

  for vent, column in columns {
    for height, grain in column {
      cover = column.size - 1 - height
      state = if cover == 0 { "on top ✓" } else { "under {cover}" }
      if grain is :garnet { lines.push("{vent + 1}: {state}") }
    }
  }

  lines
}
