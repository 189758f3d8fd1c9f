// What compacting the store keeps, and what it costs.
import fragile { Heap, Place, Positive, Root, Settings, Tally }

// The store has eight lines, and an object of over 192 bytes has to start there.
fn new_heap(busy_writes: Positive) -> Heap {
  Heap.new(Settings { ordinary_bytes: 192, fragile_bytes: 512, probation: 2, busy_writes })
}

// Moves a body of one line out to the store.
fn Heap.archive(edit self, links: Size = 0) -> Root {
  root = @hold(@allocate(links, bytes: 56 - 4 * links))
  for _ in 0..3 { @collect() }
  root
}

// Makes an object that fits only if the store's free lines are all together.
fn Heap.force_compaction(edit self, free_lines: Size) {
  _ = @allocate(bytes: free_lines * 64 - 8)
  expect @report().activity.compactions == 1
}

test "an object's recent writes follow it when the store is compacted" {
  var heap = new_heap(busy_writes: 3)
  roots = List.filled_by(4, _ => heap.archive())
  heap.release(roots[1])

  // The first stays where it is, and the third moves to where the second was.
  written = each(0, 2, 3)
  for _ in 0..2 { heap.write(heap.get(roots[written]), 0, "x") }
  heap.force_compaction(free_lines: 5)

  // The third write makes it busy, and makes no other object so.
  for index in [0, 2, 3] { heap.write(heap.get(roots[index]), 0, "x") }
  heap.collect()
  for index in [0, 2, 3] {
    expect heap.place(heap.get(roots[index]))
      == if index == written { Place.ordinary } else { :fragile }
  }
}

test "compacting rewrites only the links whose targets moved" {
  var heap = new_heap(busy_writes: 100)
  (page, fixed, scrap, moving) =
    (heap.archive(links: 5), heap.archive(), heap.archive(), heap.archive())
  young = heap.hold(heap.allocate())
  targets = [page, fixed, moving, young]  // The fifth link is none.
  for index, target in targets { heap.set_link(heap.get(page), index, heap.get(target)) }
  heap.release(scrap)
  expect heap.line_wear() == [5, 1, 1, 1, 0, 0, 0, 0]

  // The page takes one repair, the scrap's line takes the copy, and the last holds the new header.
  heap.force_compaction(free_lines: 5)
  expect heap.line_wear() == [6, 1, 2, 2, 0, 0, 0, 0]
  expect heap.report().wear.link_repair == Tally { writes: 1, bytes: 4, line_writes: 1 }
  for index, target in targets { expect heap.link(heap.get(page), index) == heap.get(target) }
}
