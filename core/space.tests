test "freed cells aren't used again until the rest of the store has been" {
  var space = Space.new(10)
  expect space.reserve(4) == 0
  space.keep_only(Bitmap.new(10))
  expect space.reserve(4) == 4
  expect space.reserve(4) == 0
  expect space.used_cells == 8
}

test "a refusal doesn't keep out a smaller object, or a later one once cells are freed" {
  var space = Space.new(10)
  expect space.reserve(7) == 0
  expect space.reserve(4) is none
  expect space.reserve(3) == 7
  space.keep_only(Bitmap.new(10))
  expect space.reserve(10) == 0
}
