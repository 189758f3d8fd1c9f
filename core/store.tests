test "a write wears each line that it touches once" {
  var store = Store.new(200)
  store.write(63, [1, 2], :program)
  store.write(64, [7; 64], :copying)
  store.write(199, [9], :link_repair)
  expect store.line_wear == [1, 2, 0, 1] and store.worst_line == 2
  expect store.wear.program == Tally { writes: 1, bytes: 2, line_writes: 2 }
  expect store.wear.copying == Tally { writes: 1, bytes: 64, line_writes: 1 }
  expect store.wear.link_repair == Tally { writes: 1, bytes: 1, line_writes: 1 }
  expect store.wear.total() == Tally { writes: 3, bytes: 67, line_writes: 4 }
  expect store.bytes[62..66] == [0, 1, 7, 7]
}

test "writing the same bytes again wears the line again" {
  var store = Store.new(64)
  store.write(0, [0], :program)
  expect store.line_wear == [1]
}

test "write_changes wears just the lines that differ" (at: u8, size: u8, changed: List<u8>) {
  var store = Store.new(512), bytes = List.filled(size, u8(0)), expected = List.filled(8, 0)
  for offset in changed {
    if offset >= size { continue }
    bytes[offset] = 1
    expected[(Int(at) + offset) / 64] = 1
  }

  store.write_changes(at, bytes, :copying)
  expect store.bytes[at..Int(at) + size] == bytes
  expect store.line_wear == expected
  expect store.wear.copying.line_writes == expected.sum()
}

test "each cause has its own tally, and the total has them all" {
  var store = Store.new(256)
  for (cause, times) in [(Cause.program, 1), (:allocation, 2), (:copying, 4), (:link_repair, 8)] {
    for _ in 0..times { store.write(63, [7; 66], cause) }
  }

  expect store.wear == Wear {
    program: Tally { writes: 1, bytes: 66, line_writes: 3 },
    allocation: Tally { writes: 2, bytes: 132, line_writes: 6 },
    copying: Tally { writes: 4, bytes: 264, line_writes: 12 },
    link_repair: Tally { writes: 8, bytes: 528, line_writes: 24 },
  }

  expect store.wear.total() == Tally { writes: 15, bytes: 990, line_writes: 45 }
}

test "a write's spent lines take the spares in address order, and the rest are overrun" {
  var store = Store.new(256, endurance: 2, spares: 2)
  for _ in 0..2 { store.write(64, [1; 192], :program) }
  expect store.line_wear == [0, 2, 2, 2, 0, 0] and store.lines_retired == 0

  store.write(0, [2; 256], :copying)
  expect store.line_wear == [1, 2, 2, 3, 2, 2] and store.bytes == List.filled(256, u8(2))
  expect (store.lines_retired, store.spares_left, store.overruns) == (2, 0, 1)
  expect store.wear.replacing == Tally { writes: 2, bytes: 128, line_writes: 2 }
  expect store.wear.copying == Tally { writes: 1, bytes: 256, line_writes: 4 }

  store.write(64, [3], :copying)
  expect store.line_wear == [1, 2, 2, 3, 3, 2] and store.overruns == 2
}

test "a short last line is replaced by a copy of 64 bytes, and keeps its contents" {
  var store = Store.new(80, endurance: 2, spares: 1)
  for at in 64..67 { store.write(at, [7], :program) }
  expect store.wear.replacing == Tally { writes: 1, bytes: 64, line_writes: 1 }
  expect store.bytes[64..68] == [7, 7, 7, 0]
}

test "a spent line that's skipped as unchanged isn't replaced" {
  var store = Store.new(128, endurance: 2, spares: 2)
  for _ in 0..2 { store.write(63, [0, 1], :program) }
  store.clear(0, 128, :allocation)
  expect store.line_wear == [2, 2, 2, 0] and store.lines_retired == 1
}

test "a line is nearly worn from nine tenths of its endurance" {
  (endurance, writes) = each((2, 2), (9, 9), (10, 9), (11, 10), (19, 18), (20, 18), (1000, 900))
  var store = Store.new(64, endurance)
  for _ in 1..writes { store.write(0, [1], :program) }
  expect store.nearly_worn_lines == 0
  store.write(0, [1], :program)
  expect store.nearly_worn_lines == 1
}
