test "every pattern can be made, and its hidden pulses end in level bands" {
  pattern = each(Pattern.all)
  var rng = random.new(7)
  puzzle = make(pattern, 5, 3, edit rng)
  expect puzzle.par() == 3 and puzzle.hidden.end().width() == 5
  expect puzzle.hidden.end().columns.all(column => column == pattern.bands)
}
