test "every pattern can be made, and its hidden pulses end in level bands" {
  pattern = each(Pattern.all)
  var rng = random.new(7)
  puzzle = make(pattern, 5, 3, 200, edit rng) else panic("it gave up")
  expect puzzle.par() == 3 and puzzle.hidden.end().width() == 5
  expect puzzle.hidden.end().columns.all(column => column == pattern.bands)
}

test "it gives up on a picture that no pulse can leave" {
  var rng = random.new(7)
  expect make(:chalk_seam, 1, 20, 200, edit rng) is none
}
