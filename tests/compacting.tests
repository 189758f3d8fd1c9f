// When the store is compacted for an allocation, what that keeps, and what it costs.
import fragile { Heap, Place, Positive, Root, Settings, Tally }
import ./helpers {
  collect_times, keep, line_writes, new_board, place_of, places, small, sweep_count,
}

// The store has eight lines, and an object of over 192 bytes has to start there.
fn new_heap(busy_writes: Positive) -> Heap {
  Heap.new(Settings { ordinary_bytes: 192, fragile_bytes: 512, probation: 2, busy_writes })
}

// Moves a body of one line out to the store.
fn Heap.archive(edit self, links: Size = 0) -> Root {
  root = @hold(@allocate(links, bytes: 56 - 4 * links))
  collect_times(edit self, 3)
  root
}

// Makes an object that fits only if the store's free lines are all together.
fn Heap.force_compaction(edit self, free_lines: Size) {
  _ = @allocate(bytes: free_lines * 64 - 8)
  expect @report().activity.compactions == 1
}

test "an object's recent writes follow it when the store is compacted" {
  var heap = new_heap(busy_writes: 3)
  roots = List.filled_by(4, _ => heap.archive())
  heap.release(roots[1])

  // The first stays where it is, and the third moves to where the second was.
  written = each(0, 2, 3)
  for _ in 0..2 { heap.write(heap.get(roots[written]), 0, "x") }
  heap.force_compaction(free_lines: 5)

  // The third write makes it busy, and makes no other object so.
  for index in [0, 2, 3] { heap.write(heap.get(roots[index]), 0, "x") }
  heap.collect()
  for index in [0, 2, 3] {
    expect place_of(heap, roots[index]) == if index == written { Place.ordinary } else { :fragile }
  }
}

test "compacting rewrites only the links whose targets moved" {
  var heap = new_heap(busy_writes: 100)
  (page, fixed, scrap, moving) =
    (heap.archive(links: 5), heap.archive(), heap.archive(), heap.archive())
  young = heap.hold(heap.allocate())
  targets = [page, fixed, moving, young]  // The fifth link is none.
  for index, target in targets { heap.set_link(heap.get(page), index, heap.get(target)) }
  heap.release(scrap)
  expect heap.line_wear() == [5, 1, 1, 1, 0, 0, 0, 0]

  // The page takes one repair, the scrap's line takes the copy, and the last holds the new header.
  heap.force_compaction(free_lines: 5)
  expect heap.line_wear() == [6, 1, 2, 2, 0, 0, 0, 0]
  expect heap.report().wear.link_repair == Tally { writes: 1, bytes: 4, line_writes: 1 }
  for index, target in targets { expect heap.link(heap.get(page), index) == heap.get(target) }
}

test "compacting makes no write older or younger" {
  var heap = new_heap(busy_writes: 3)
  (scrap, page) = (heap.archive(), heap.archive())
  _ = heap.archive()
  heap.release(scrap)

  // Nine collections have run, and a period is two. These writes are recent until the twelfth ends.
  for _ in 0..2 { heap.write(heap.get(page), 0, "x") }
  earlier = each(0, 1)
  for _ in 0..earlier { heap.collect() }
  heap.force_compaction(free_lines: 6)

  last = each(12, 13)
  while heap.report().activity.collections < last - 1 { heap.collect() }
  heap.write(heap.get(page), 0, "x")
  heap.collect()
  expect place_of(heap, page) == if last == 12 { Place.ordinary } else { :fragile }
}

// Ordinary memory is empty and has 160 bytes. The store has two gaps, of 32 bytes each.
fn heap_with_two_gaps() -> Heap {
  var heap = Heap.new(Settings {
    ordinary_bytes: 160,
    fragile_bytes: 128,
    nursery_percent: 10,
    probation: 1,
  })

  roots = List.filled_by(4, _ => keep(edit heap, 32))
  collect_times(edit heap, 2)
  for index in [0, 2] { heap.release(roots[index]) }
  heap.collect_all()
  heap
}

test "the store is compacted for a small object only if that would make room" {
  // The objects in ordinary memory, and the most bytes that closing the gaps could leave free.
  (sizes, most) = each(([80, 64], 80), ([48, 48], 112), ([80, 80], 0))
  var heap = heap_with_two_gaps()
  for size in sizes { _ = keep(edit heap, size) }
  heap.collect()

  wear = heap.report().wear
  expect keep(edit heap, most + 16) fails :full
  expect heap.report().activity.compactions == 0 and heap.report().wear == wear
  if most == 0 { return }

  sweeps = sweep_count(heap)
  expect keep(edit heap, most) succeeds
  expect heap.report().activity.compactions == 1

  // One of the two is still turned away, so both collections sweep.
  expect sweep_count(heap) == sweeps + 2
}

test "an object is refused, and nothing lost, if a quieter one takes the gap that compacting made" {
  var heap = heap_with_two_gaps()
  page = keep(edit heap, 64)
  heap.collect()
  heap.write(heap.get(page), 0, "news")
  quieter = keep(edit heap, 16)
  expect keep(edit heap, 112) fails :full
  expect heap.report().activity.compactions == 1 and place_of(heap, quieter) == :fragile
  expect heap.bytes(heap.get(page)).starts_with("news")
}

test "a survivor that fits no gap in the store still makes way for a new object" {
  var heap = Heap.new(Settings { ordinary_bytes: 48, fragile_bytes: 96, nursery_percent: 100 })
  scraps = List.filled_by(6, _ => keep(edit heap, 16))
  heap.collect()
  for index in [0, 2, 4, 5] { heap.release(scraps[index]) }
  roots = [heap.hold(heap.allocate(bytes: 24)), heap.hold(heap.allocate(bytes: 24))]
  expect heap.report().activity.compactions == 0

  expect heap.allocate(bytes: 24) succeeds
  expect heap.report().activity.compactions == 1 and places(heap, roots) == [:fragile, :fragile]
}

// A video is too large for ordinary memory.
fn hold_video(edit heap: Heap) -> Root {
  video = heap.allocate(bytes: 2000)
  heap.write(video, 0, [1; 2000])
  heap.hold(video)
}

test "one small object that moves into a video's gap gets the store compacted for the next" {
  (has_board, compactions, writes) = each((true, 1, 231), (false, 0, 197))
  var heap = Heap.new(Settings { ..small, fragile_bytes: 7000 })
  videos = List.filled_by(3, _ => hold_video(edit heap))
  heap.release(videos[0])
  _ = hold_video(edit heap)
  if has_board { _ = heap.hold(new_board(edit heap)) }
  collect_times(edit heap, 4)

  heap.release(videos[1])
  expect heap.allocate(bytes: 2000) succeeds
  expect heap.report().activity.compactions == compactions and line_writes(heap) == writes
}
