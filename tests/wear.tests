// The wear report, against counts that were worked out by hand. A body is 8 bytes of header, 4 for
// each link, and then the data.
import fragile { Heap, Movement, Policy, Root, Settings, Tally, Wear }
import ./helpers { collect_times, place_of }

fn new_heap() -> Heap {
  Heap.new(Settings { ordinary_bytes: 1024, fragile_bytes: 512, probation: 1 })
}

// Moves a body of 8 + 8 + 100 bytes to the start of the store, where it covers two lines.
fn Heap.archive_page(edit self) -> Root {
  page = @hold(@allocate(links: 2, bytes: 100))
  collect_times(edit self, 2)
  page
}

const page_copy = Tally { writes: 1, bytes: 116, line_writes: 2 }

test "an object that dies young costs no wear" {
  var heap = new_heap()
  for _ in 0..1000 { heap.write(heap.allocate(bytes: 4), 0, "junk") }
  expect heap.report().activity.collections > 10 and heap.report().wear == Wear {}
}

test "copying and the program's writes are counted apart" {
  var heap = new_heap()
  page = heap.get(heap.archive_page())
  heap.write(page, 46, "news")  // This is bytes 62 to 65 of the store.
  heap.write(page, 0, "")
  heap.set_link(page, 0, page)

  report = heap.report()
  expect report.wear
    == Wear { copying: page_copy, program: Tally { writes: 2, bytes: 8, line_writes: 3 } }
  expect heap.line_wear() == [3, 2, 0, 0, 0, 0, 0, 0] and report.worst_line == 3
  expect report.activity.moved_out == Movement { objects: 1, bytes: 116 }
  expect report.fragile_bytes_used == 128 and report.ordinary_bytes_used == 0
}

test "a link is repaired once, when its target moves out, and not when it slides" {
  var heap = new_heap()
  page = heap.archive_page()
  _ = heap.allocate(bytes: 200)  // The caption slides over this.
  caption = heap.allocate(bytes: 4)
  heap.set_link(heap.get(page), 1, caption)
  heap.collect()
  expect heap.report().wear.link_repair == Tally {}

  collect_times(edit heap, 5)
  one_link = Tally { writes: 1, bytes: 4, line_writes: 1 }
  expect heap.report().wear == Wear {
    program: one_link,
    copying: Tally { writes: 2, bytes: 128, line_writes: 3 },
    link_repair: one_link,
  }
}

test "objects that move out together need no repairs" {
  var heap = new_heap()
  first = heap.hold(heap.allocate(links: 1))
  second = heap.allocate(links: 1)
  heap.set_link(second, 0, heap.get(first))
  heap.set_link(heap.get(first), 0, second)
  collect_times(edit heap, 2)
  expect heap.report().wear == Wear { copying: Tally { writes: 2, bytes: 24, line_writes: 2 } }
}

test "marking and freeing write nothing" {
  var heap = new_heap()
  page = heap.archive_page()
  collect_times(edit heap, 10)
  heap.collect_all()
  heap.release(page)
  heap.collect_all()
  expect heap.report().wear == Wear { copying: page_copy }
  expect heap.report().fragile_bytes_used == 0
}

test "a visit to ordinary memory writes a header, and then only the lines that changed" {
  var heap = new_heap()
  page = heap.hold(heap.allocate(bytes: 248))  // The body covers four lines.
  collect_times(edit heap, 2)
  for _ in 0..4 { heap.write(heap.get(page), 0, "a") }
  heap.collect()
  for _ in 0..1000 { heap.write(heap.get(page), 130, "b") }
  collect_times(edit heap, 3)

  report = heap.report()
  expect report.activity.brought_back == Movement { objects: 1, bytes: 256 }
  expect report.activity.moved_out == Movement { objects: 2, bytes: 512 }
  expect report.wear == Wear {
    program: Tally { writes: 4, bytes: 4, line_writes: 4 },
    copying: Tally { writes: 3, bytes: 256 + 64 + 64, line_writes: 6 },
    link_repair: Tally { writes: 1, bytes: 8, line_writes: 1 },
  }

  expect heap.line_wear() == [7, 1, 2, 1, 0, 0, 0, 0]
}

test "an object that's too large for ordinary memory starts in the store, and blank" {
  var heap = Heap.new(Settings { ordinary_bytes: 64, fragile_bytes: 256 })
  film = heap.allocate(bytes: 248)
  expect heap.place(film) == :fragile
  expect heap.report().wear == Wear { allocation: Tally { writes: 1, bytes: 8, line_writes: 1 } }
  heap.write(film, 130, "reel")

  // This takes the first one's place, and has one line to clear.
  remake = heap.allocate(bytes: 248)
  expect heap.bytes(remake) == List.filled(248, u8(0))
  expect heap.report().wear.allocation == Tally { writes: 3, bytes: 8 + 8 + 64, line_writes: 3 }

  _ = heap.hold(remake)
  expect heap.allocate(bytes: 100) fails :full
  expect heap.allocate(bytes: 249) fails :too_large
}

test "the store is compacted as a last resort, and those writes are counted too" {
  var heap = Heap.new(Settings { ordinary_bytes: 128, fragile_bytes: 320, probation: 1 })
  var roots = List<Root>()
  for _ in 0..4 {
    roots.push(heap.hold(heap.allocate(links: 1, bytes: 52)))  // The body is one line.
    collect_times(edit heap, 2)
  }

  heap.set_link(heap.get(roots[0]), 0, heap.get(roots[3]))
  heap.set_link(heap.get(roots[3]), 0, heap.get(roots[3]))
  heap.release(roots[1])
  heap.release(roots[2])
  expect heap.allocate(bytes: 185) fails :full
  expect heap.report().activity.compactions == 0

  _ = heap.allocate(bytes: 184)
  report = heap.report()
  expect report.activity.compactions == 1
  expect report.wear.copying == Tally { writes: 5, bytes: 5 * 64, line_writes: 5 }
  expect report.wear.link_repair == Tally { writes: 1, bytes: 4, line_writes: 1 }
  last = heap.get(roots[3])
  expect heap.link(heap.get(roots[0]), 0) == last and heap.link(last, 0) == last
}

test "a busy counter wears the store only when placement is by age" {
  // The comparison tries both policies, whichever the settings name.
  settings = Settings {
    ordinary_bytes: 1024,
    fragile_bytes: 512,
    probation: 1,
    policy: each(Policy.all),
  }

  comparison = fragile.compare(settings, (edit heap) => {
    counter = heap.hold(heap.allocate(bytes: 8))
    for _ in 0..12 {
      for _ in 0..100 { heap.write(heap.get(counter), 0, "x") }
      heap.collect()
    }
  })

  expect comparison.by_writes.wear == Wear {}
  expect comparison.by_age.wear == Wear {
    program: Tally { writes: 1000, bytes: 1000, line_writes: 1000 },
    copying: Tally { writes: 1, bytes: 16, line_writes: 1 },
  }

  expect "{comparison}".lines().map(line => line.words().list().join(" ")) == [
    "by writes by age",
    "Fragile line writes 0 1,001",
    "by the program 0 1,000",
    "allocating large objects 0 0",
    "copying 0 1",
    "repairing links 0 0",
    "Writes to the most worn line 0 1,001",
    "Fragile bytes written 0 1,016",
    "Objects moved out 0 1",
    "their bytes 0 16",
    "Objects brought back 0 0",
    "their bytes 0 0",
    "Collections 12 12",
    "full ones 0 0",
    "Compactions of the store 0 0",
  ]
}

test "compacting moves only the header of an object that has come back" {
  var heap = Heap.new(Settings { ordinary_bytes: 256, fragile_bytes: 512, probation: 1 })
  film = heap.hold(heap.allocate(bytes: 248))
  page = heap.archive_page()
  for _ in 0..4 { heap.write(heap.get(page), 0, "live") }
  heap.release(film)

  _ = heap.allocate(bytes: 300)
  expect heap.report().activity.compactions == 1 and place_of(heap, page) == :ordinary
  expect heap.report().wear.copying == Tally { writes: 2, bytes: 116 + 8, line_writes: 3 }
  expect heap.bytes(heap.get(page)).starts_with("live")
}
