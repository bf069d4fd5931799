import ./pulse { Strength }
import ./sketch { bed_of }

fn pulsed(sketch: Str, vent: Size, strength: Strength) -> Bed {
  bed_of(sketch).after(Pulse { vent, strength })
}

test "the weakest pulse brings a heavy grain from the floor to the top" {
  expect pulsed("c|Gaj|c", 1, 1) == bed_of("c|ajG|c")
}

test "grains drop heaviest first: down, left and right in turn" {
  expect pulsed("|caS|", 1, 2) == bed_of("a|S|c")
  expect pulsed("|cScScS|", 1, 4) == bed_of("Sc|Sc|Sc")
}

test "grains of one weight drop lowest first" {
  expect pulsed("|SG|", 1, 2) == bed_of("G|S|")
  expect pulsed("|GS|", 1, 2) == bed_of("S|G|")
}

test "a grain that meets a bank or a full column slides back" {
  expect pulsed("caS|", 0, 2) == bed_of("Sa|c")
  expect pulsed("|caS", 1, 2) == bed_of("a|Sc")
  expect pulsed("jjjjjjjjj|ccccs|", 1, 2) == bed_of("jjjjjjjjjc|ccs|c")
}

test "a full column with nowhere to spill is sorted where it stands" {
  expect pulsed("cccccaaaaa", 0, 5) == bed_of("aaaaaccccc")
}

test "a pulse under an empty column changes nothing" {
  expect pulsed("a||c", 1, 5) == bed_of("a||c")
}

// The rules as a player is told them. It shares no code with `Bed.after`.
fn plain_after(columns: List<List<Grain>>, vent: Size, force: Int) -> List<List<Grain>> {
  var settled = columns, rising = List<Grain>(), beneath = 0
  settled[vent] = []
  for grain in columns[vent] {
    if force - beneath >= grain.weight { rising.push(grain) } else { settled[vent].push(grain) }
    beneath += grain.weight
  }

  var next: Int = vent
  for weight in [3, 2, 1] {
    for grain in rising.filter(grain => grain.weight == weight) {
      has_room = settled.get(next) is some(column) and column.size < 10
      settled[if has_room { next } else { vent }].push(grain)
      next = if next == vent { vent - 1 } else if next < vent { vent + 1 } else { vent }
    }
  }

  settled
}

test "pulses settle as a plain model says" (bed: Bed, pulses: List<Pulse>) {
  if bed.width() == 0 { return }
  var current = bed
  for drawn in pulses {
    vent = drawn.vent % bed.width()
    expected = plain_after(current.columns, vent, 3 * drawn.strength)
    current = current.after(Pulse { ..drawn, vent })
    expect current.columns == expected
  }
}

test "a forecast allows for banks and for columns that fill up" {
  drops = bed_of("ccccsc|jjjjjjjjj").forecast(Pulse { vent: 0, strength: 2 })
  expect drops.map(((_, column)) => column) == [0, 0, 1, 0, 0, 0]
}

test "a forecast comes true" (bed: Bed, drawn: Pulse) {
  if bed.width() == 0 { return }
  pulse = Pulse { ..drawn, vent: drawn.vent % bed.width() }
  var columns = copy bed.columns
  for (grain, column) in bed.forecast(pulse) {
    _ = columns[pulse.vent].remove(0)
    columns[column].push(grain)
  }

  expect columns == bed.after(pulse).columns
}
