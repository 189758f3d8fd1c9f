import random

test "freed cells aren't used again until the rest of the store has been" {
  var space = Space.new(10)
  expect space.reserve(4) == 0
  space.keep_only(Bitmap.new(10))
  expect space.reserve(4) == 4
  expect space.reserve(4) == 0
  expect space.used_cells == 8
}

test "a refusal doesn't keep out a smaller object, or a later one once cells are freed" {
  var space = Space.new(10)
  expect space.reserve(7) == 0
  expect space.reserve(4) is none
  expect space.reserve(3) == 7
  space.keep_only(Bitmap.new(10))
  expect space.reserve(10) == 0
}

test "a gap may end at the last cell, but not past it" {
  var space = Space.new(70)
  expect space.reserve(65) == 0
  expect space.reserve(6) is none
  expect space.reserve(5) == 65
  expect Space.new(0).reserve(1) is none
}

test "a reservation gets free cells, and is refused only if no gap is large enough" (seed: u32) {
  var rng = random.new(seed)
  size = 3 * region_cells + rng.below(2 * region_cells)
  var space = Space.new(size), blocks = List<(Int, Int)>()
  for _ in 0..200 {
    if rng.below(15) == 0 {
      blocks.retain(_ => rng.below(2) == 0)
      var live = Bitmap.new(size)
      for (start, end) in blocks { live.add_range(start, end) }
      space.keep_only(live)
    }

    cells = 1 + rng.below(if rng.below(3) == 0 { 2 * region_cells } else { 600 })
    starts = [0] + blocks.map(block => block.1)
    ends = blocks.map(block => block.0) + [size]
    gaps = List.filled_by(starts.size, index => (starts[index], ends[index]))
    if space.reserve(cells) is some(at) {
      expect gaps.any(((start, end)) => start <= at and at + cells <= end)
      blocks.push((at, at + cells))
      blocks.sort()
    } else {
      expect gaps.all(((start, end)) => end - start < cells)
    }
  }
}

test "after packing, the free cells can all be used" {
  var space = Space.new(10), live = Bitmap.new(10)
  expect space.reserve(5) == 0
  live.add(3)
  space.keep_only(live)
  expect space.pack().has(3)
  expect space.reserve(5) == 1 and space.reserve(4) == 6
}
