import ./sketch { bed_of }

test "the search finds each way up within its limit" {
  bed = bed_of("|SSSSSGS|")
  expect ways_up(bed, 1).is_empty()
  expect ways_up(bed, 2).has([Pulse { vent: 1, strength: 5 }, Pulse { vent: 1, strength: 1 }])
}

test "strengths that lift the same grains count as one way" {
  expect ways_up(bed_of("|Gc|"), 1).map(way => way[0].strength) == [1, 2]
}

test "a puzzle follows its recipe, and every garnet starts buried" (seed: u8) {
  var rng = random.new(seed)
  puzzle = make(Recipe { width: 5, depth: 5, garnets: 2, pulses: 3 }, 200, edit rng)
    else panic("it gave up")
  columns = puzzle.hidden.start().columns
  expect puzzle.par() == 3 and columns.map(column => column.size) == [5, 5, 5, 5, 5]
  expect columns.count(column => column[..4].has(:garnet)) == 2
}

test "it gives up on a recipe that no bed meets" {
  var rng = random.new(7)
  expect make(Recipe { width: 3, depth: 2, garnets: 3, pulses: 2 }, 200, edit rng) is none
}
