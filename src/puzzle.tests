import ./sketch { bed_of }

test "every garnet has to be on top of its column" {
  expect Goal.garnets.is_met(bed_of("aG||G|ccc"))
  expect not Goal.garnets.is_met(bed_of(each("aG|Gc", "GG|c")))
}

test "a picture is matched by color, and not just by weight" {
  goal = Goal.picture(bed_of("Sa|Sa"))
  expect goal.is_met(bed_of("Sa|Sa"))
  expect not goal.is_met(bed_of(each("Sa|Sj", "Sa|aS", "Saa|S")))
}

fn with_weak_pulses(sketch: Str, count: Size) -> Puzzle? {
  Puzzle.from_pulses(
    "",
    :garnets,
    bed_of(sketch),
    List.filled(count, Pulse { vent: 0, strength: 1 }),
  )
}

test "pulses make a puzzle only if the last of them solves it" {
  expect with_weak_pulses("SGS", 2)?.par() == 2
  expect with_weak_pulses("SGS", each(0, 1, 3, 5)) is none
  expect with_weak_pulses("SSG", each(0, 3)) is none
}

test "a pulse from a vent that isn't there makes no puzzle" {
  expect Puzzle.from_pulses("", :garnets, bed_of("Gc"), [Pulse { vent: 1, strength: 1 }]) is none
}

test "a pulse that a player would be refused makes no puzzle" {
  pulses = [Pulse { vent: 1, strength: 1 }, Pulse { vent: 0, strength: 1 }]
  expect Puzzle.from_pulses("", :garnets, bed_of("Gc|S"), pulses) is not none
  expect Puzzle.from_pulses("", :garnets, bed_of("Gc|"), pulses) is none
}
