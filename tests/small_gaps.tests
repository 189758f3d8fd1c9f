// A store that has room for more objects, but only in gaps that are too small for some of them.
import fragile { Heap, Root, Settings }
import random
import ./helpers {
  collect_times, heap_with_random_gaps, heap_with_small_gaps, keep, line_writes, place_of, scribble,
}

test "quiet pages that fit no gap don't keep a busy counter in a store that's mostly free" {
  var (heap, counter) = heap_with_small_gaps()
  pages = [keep(edit heap, 256), keep(edit heap, 256)]
  collect_times(edit heap, 2)
  for _ in 0..10 {
    scribble(edit heap, counter, 100)
    heap.collect()
  }

  expect place_of(heap, counter) == :ordinary
  expect pages.all(page => place_of(heap, page) is :fragile)
  expect heap.report().wear.program.writes == 200
}

test "nor do they keep a ready object there, though it's never written" {
  var (heap, board) = heap_with_small_gaps()
  for _ in 0..2 { _ = keep(edit heap, 256) }
  collect_times(edit heap, 2)
  ready = heap.hold_ready(heap.get(board))
  heap.collect()
  expect heap.report().activity.compactions == 1 and place_of(heap, ready) == :fragile
  heap.collect()
  expect place_of(heap, ready) == :ordinary
}

test "the gaps are left alone while nothing is kept out, and half of the nursery is free" {
  var (heap, _) = heap_with_small_gaps()
  (size, compactions) = each((768, 0), (784, 1))
  _ = keep(edit heap, size)
  collect_times(edit heap, 10)
  expect heap.report().activity.compactions == compactions
}

test "crowding compacts the store again after a write for each line in use, and sweeps it first" {
  // The copies that replace worn lines don't count.
  var heap = Heap.new(Settings {
    ordinary_bytes: 1024,
    fragile_bytes: 16_384,
    probation: 1,
    endurance: each(none, some(2)),
    spare_lines: 2000,
  })

  roots = List.filled_by(256, _ => keep(edit heap, 64))
  collect_times(edit heap, 2)
  for index in 1..256 by 8 { heap.release(roots[index]) }
  _ = keep(edit heap, 2048)
  expect heap.report().activity.compactions == 1

  // That leaves 240 lines in use, and two pages that fit no gap.
  for index in 2..256 by 16 { heap.release(roots[index]) }
  heap.collect_all()
  for _ in 0..2 { _ = keep(edit heap, 256) }
  collect_times(edit heap, 2)
  scribble(edit heap, roots[0], 239 - heap.report().wear.allocation.line_writes)
  heap.collect()
  before = heap.report().activity
  expect before.compactions == 1

  scribble(edit heap, roots[0], 1)
  heap.collect()
  after = heap.report().activity
  expect after.compactions == 2 and after.full_collections == before.full_collections + 1
}

fn Heap.lines_in_use(self) -> Int { @report().fragile_bytes_used.ceil_div(64) }

// The store has room for every page, so only the size of its gaps can keep one in ordinary memory.
test "small gaps do harm only until the store has worn as much as closing them would" (seed: u32) {
  var rng = random.new(seed)
  var (heap, counter) = heap_with_random_gaps(edit rng)
  var unused = heap.settings.fragile_bytes - heap.report().fragile_bytes_used
  var wear_when_compacted = 0, cramped_rounds = 0
  turns_busy = rng.below(20)
  for round in 0..60 {
    size = 128 + 16 * rng.below(20)
    if rng.below(4) == 0 and size <= min(unused, 1024 - heap.report().ordinary_bytes_used) {
      _ = keep(edit heap, size)
      unused -= size
    }

    if round >= turns_busy { scribble(edit heap, counter, 20) }
    (lines, compactions) = (heap.lines_in_use(), heap.report().activity.compactions)
    has_paid = line_writes(heap) - wear_when_compacted >= lines
    heap.collect()

    // Collections don't go on leaving less than half of the nursery free.
    is_cramped = heap.report().ordinary_bytes_used > 768
    cramped_rounds = if is_cramped and has_paid { cramped_rounds + 1 } else { 0 }
    expect cramped_rounds < 3

    // Nor is the cure worse than the harm.
    if heap.report().activity.compactions > compactions {
      expect has_paid
      wear_when_compacted = line_writes(heap)
    }
  }

  expect place_of(heap, counter) == :ordinary
  expect heap.report().wear.program.writes <= heap.lines_in_use() + 3 * 20
}
