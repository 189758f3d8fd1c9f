// Checks that a collection's time depends on what the heap holds now, and not on what it once held.
// Each past is run at a small size and a large one, which leave the same behind. The large is 2,000
// times the small, so there's a wide margin for a noisy machine.
import fragile { Heap, Ref, Refusal, Root, Settings }
import ./helpers { make }

const allowed_ratio = 10

fn main() -> u8 {
  passed = [
    check("roots that were released", released_roots),
    check("objects that were held ready", once_ready),
    check("links whose target has moved out", repaired_links),
    check("objects that came back and left again", departed_guests),
    check("objects that came back and died", dead_guests),
    check("writes that are no longer recent", old_writes),
    check("collections during a long probation", long_probation),
  ]

  if passed.has(false) { 1 } else { 0 }
}

fn check(name: Str, past: fn(Size) -> Heap fails Refusal) -> Bool {
  (small, large) = (time_collections(past(100)), time_collections(past(200_000)))
  Console.print("{name}: {small} after 100, and {large} after 200,000")
  large <= small * allowed_ratio
}

// Returns the best of several tries, since other work on the machine can only add to a time.
fn time_collections(take heap: Heap) -> Duration {
  var best = 1h
  for _ in 0..10 {
    start = Clock.monotonic()
    for _ in 0..200 { heap.collect() }
    best = min(best, Clock.monotonic() - start)
  }

  best
}

fn new_heap() -> Heap {
  Heap.new(Settings { ordinary_bytes: 16 << 20, fragile_bytes: 16 << 20 })
}

// Lets every quiet object move out, and every write grow old.
fn settle(edit heap: Heap) {
  for _ in 0..10 { heap.collect_all() }
}

// The last one is kept, so it isn't enough to drop the end of the table.
fn released_roots(count: Size) -> Heap {
  var heap = new_heap()
  object = make(edit heap)
  roots = List.filled_by(count, _ => heap.hold(object))
  for root in roots[..count - 1] { heap.release(root) }
  settle(edit heap)
  heap
}

fn once_ready(count: Size) -> Heap {
  var heap = new_heap()
  roots = List.filled_by(count, _ => heap.hold_ready(make(edit heap)))
  settle(edit heap)
  for root in roots[..count - 1] { heap.release(root) }
  settle(edit heap)
  heap
}

fn repaired_links(count: Size) -> Heap {
  var heap = new_heap()
  table = heap.hold(make(edit heap, links: count))
  settle(edit heap)
  placeholder = make(edit heap)
  for index in 0..count { heap.set_link(heap.get(table), index, placeholder) }
  settle(edit heap)
  heap
}

// Moves this many objects out, writes to each so many times, and collects.
fn write_to_archive(edit heap: Heap, count: Size, times: Size) -> Root {
  table = heap.hold(make(edit heap, links: count))
  for index in 0..count {
    item = make(edit heap, bytes: 8)
    heap.set_link(heap.get(table), index, item)
  }

  settle(edit heap)
  for index in 0..count {
    item = heap.link(heap.get(table), index) else panic("a link was lost")
    for _ in 0..times { heap.write(item, 0, "x") }
  }

  heap.collect()
  table
}

fn departed_guests(count: Size) -> Heap {
  var heap = new_heap()
  _ = write_to_archive(edit heap, count, times: heap.settings.busy_writes)
  settle(edit heap)
  heap
}

fn dead_guests(count: Size) -> Heap {
  var heap = new_heap()
  table = write_to_archive(edit heap, count, times: heap.settings.busy_writes)
  heap.release(table)
  settle(edit heap)
  heap
}

fn old_writes(count: Size) -> Heap {
  var heap = new_heap()
  _ = write_to_archive(edit heap, count, times: 1)
  settle(edit heap)
  heap
}

// Each of those collections has a survivor, which dies before the next.
fn long_probation(count: Size) -> Heap {
  var heap = Heap.new(Settings { ..new_heap().settings, probation: 1_000_000 })
  for _ in 0..count {
    root = heap.hold(make(edit heap))
    heap.collect()
    heap.release(root)
  }

  heap
}
