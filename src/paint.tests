import ./sketch { bed_of }

test "columns stand on their vents, between the banks" {
  bed = bed_of("Sa||G")
  var frame = Frame.new((spring_cells(bed.width()), spring_rows))
  spring(edit frame, bed)
  expect frame.text().lines()[floor_row - 2..floor_row + 1]
    == ["░░░░░▐• •▌          ░░░░░", "░░░░░▐•••▌     ▐◆◆◆▌░░░░░", "░░░░░░ △ ░░ △ ░░ △ ░░░░░░"]
}

test "a face shows a grain's weight and kind without color" {
  grain = each(Grain.all)
  expect face_of(grain).replace(" ", "").char_count() == grain.weight
  expect Grain.all.count(other => face_of(other) == face_of(grain)) == 1
}

test "the bank counts down the force, as far as the first grain that stays" {
  bed = bed_of("Saac")
  var frame = Frame.new((spring_cells(bed.width()), spring_rows))
  spring(edit frame, bed)
  aim(edit frame, bed, Pulse { vent: 0, strength: 2 })
  expect frame.text().lines()[floor_row - 4..floor_row + 1] == [
    "░░░░░▐ • ▌░░░░░",
    "  1  ▐• •▌░░░░░",
    "  3  ↑• •↑░░░░░",
    "  6  ↑•••↑░░░░░",
    "░░░░░░ ▲ ░░░░░░",
  ]
}

fn goal_text(wanted: Goal, sketch: Str) -> Text {
  var frame = Frame.new((goal_cells, spring_rows))
  goal(edit frame, wanted, bed_of(sketch))
  frame.text()
}

test "the goal ticks off finished bands and uncovered garnets" {
  expect goal_text(:picture(bed_of("Sc|Sc")), "Scc|S").contains("│ •  • │\n │••••••│ ✓\n")
  expect goal_text(:garnets, "Gcc|SG").contains("Vent 1: under 2\n ◆◆◆ Vent 2: on top ✓")
}
