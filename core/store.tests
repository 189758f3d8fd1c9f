test "a write wears each line that it touches once" {
  var store = Store.new(200)
  store.write(63, [1, 2], :program)
  store.write(64, [7; 64], :copying)
  store.write(199, [9], :link_repair)
  expect store.line_wear == [1, 2, 0, 1] and store.worst_line == 2
  expect store.wear.program == Tally { writes: 1, bytes: 2, line_writes: 2 }
  expect store.wear.copying == Tally { writes: 1, bytes: 64, line_writes: 1 }
  expect store.wear.link_repair == Tally { writes: 1, bytes: 1, line_writes: 1 }
  expect store.wear.total() == Tally { writes: 3, bytes: 67, line_writes: 4 }
  expect store.bytes[62..66] == [0, 1, 7, 7]
}

test "writing the same bytes again wears the line again" {
  var store = Store.new(64)
  store.write(0, [0], :program)
  expect store.line_wear == [1]
}

test "write_changes wears just the lines that differ" (at: u8, size: u8, changed: List<u8>) {
  var store = Store.new(512), bytes = List.filled(size, u8(0)), expected = List.filled(8, 0)
  for offset in changed {
    if offset >= size { continue }
    bytes[offset] = 1
    expected[(Int(at) + offset) / 64] = 1
  }

  store.write_changes(at, bytes, :copying)
  expect store.bytes[at..Int(at) + size] == bytes
  expect store.line_wear == expected
  expect store.wear.copying.line_writes == expected.sum()
}

test "each cause has its own tally, and the total has them all" {
  var store = Store.new(256)
  for (cause, times) in [(Cause.program, 1), (:allocation, 2), (:copying, 4), (:link_repair, 8)] {
    for _ in 0..times { store.write(63, [7; 66], cause) }
  }

  expect store.wear == Wear {
    program: Tally { writes: 1, bytes: 66, line_writes: 3 },
    allocation: Tally { writes: 2, bytes: 132, line_writes: 6 },
    copying: Tally { writes: 4, bytes: 264, line_writes: 12 },
    link_repair: Tally { writes: 8, bytes: 528, line_writes: 24 },
  }

  expect store.wear.total() == Tally { writes: 15, bytes: 990, line_writes: 45 }
}
