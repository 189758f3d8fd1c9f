// Which memory an object is in, and when it moves.
import fragile { Heap, Place, Policy, Root, Settings }
import random
import ./helpers { collect_times, keep, place_of, places, scribble }

// Survivors have room for 512 bytes.
fn new_heap(policy: Policy = :by_writes) -> Heap {
  Heap.new(Settings {
    ordinary_bytes: 1024,
    fragile_bytes: 8192,
    probation: 2,
    busy_writes: 3,
    policy,
  })
}

test "a quiet survivor moves out when its probation ends" {
  var heap = new_heap()
  first = keep(edit heap, 32)
  heap.collect()
  second = keep(edit heap, 32)
  heap.collect()
  expect places(heap, [first, second]) == [:ordinary, :ordinary]
  heap.collect()
  expect places(heap, [first, second]) == [:fragile, :ordinary]
  heap.collect()
  expect places(heap, [first, second]) == [:fragile, :fragile]
}

test "each probation is as long as was set, whoever dies around it" (seed: u32) {
  var rng = random.new(seed), survivors = List<(Int, Root)>()
  probation = 1 + rng.below(40)
  var heap = Heap.new(Settings { ordinary_bytes: 1 << 14, fragile_bytes: 1 << 14, probation })
  for collection in 0..100 {
    for _ in 0..rng.below(3) { survivors.push((collection, keep(edit heap, 32))) }
    if rng.below(2) == 0 and not survivors.is_empty() {
      heap.release(survivors.remove(rng.below(survivors.size)).1)
    }

    heap.collect()
    for (first, root) in survivors {
      expect (place_of(heap, root) is :fragile) == (collection - first >= probation)
    }
  }
}

test "survivors make way for a new object that's larger than the nursery" {
  var heap = new_heap()
  roots = [keep(edit heap, 128), keep(edit heap, 128), keep(edit heap, 896)]
  expect places(heap, roots) == [:fragile, :ordinary, :ordinary]
}

test "a busy survivor stays for as long as it's busy, unless placement is by age" {
  policy = each(Policy.all)
  var heap = new_heap(policy)
  counter = keep(edit heap, 32)
  for _ in 0..10 {
    scribble(edit heap, counter, 2)
    heap.collect()
  }

  expect places(heap, [counter]) == [if policy is :by_age { :fragile } else { :ordinary }]
  collect_times(edit heap, 4)
  expect places(heap, [counter]) == [:fragile]
}

test "every write of a probation counts, whenever it starts, and none from before it" {
  var heap = new_heap()
  for _ in 0..each(0..4) { heap.collect() }
  roots = [keep(edit heap, 32), keep(edit heap, 32)]
  scribble(edit heap, roots[0], 100)
  heap.collect()
  scribble(edit heap, roots[0], 2)
  scribble(edit heap, roots[1], 3)
  heap.collect()
  heap.collect()
  expect places(heap, roots) == [:fragile, :ordinary]
}

test "when memory is short, the fewest writes per byte leave first, or by age the oldest" {
  policy = each(Policy.all)
  var heap = new_heap(policy)
  roots = [keep(edit heap, 128), keep(edit heap, 256), keep(edit heap, 128)]
  heap.collect()
  for index, times in [6, 10, 7] { scribble(edit heap, roots[index], times) }
  _ = keep(edit heap, 640)
  expect places(heap, roots) == match policy {
    :by_writes => [:ordinary, :fragile, :ordinary]
    :by_age => [:fragile, :ordinary, :ordinary]
  }
}

test "of objects that tie, one in the store stays there, then guests leave, then the oldest" {
  var heap = new_heap()
  (guest, away) = (keep(edit heap, 128), keep(edit heap, 128))
  collect_times(edit heap, 3)
  (older, younger) = (keep(edit heap, 128), keep(edit heap, 128))
  heap.collect()

  // The guest comes back on top of the other two, so its address isn't what sends it out first.
  scribble(edit heap, guest, 3)
  heap.collect()
  for root in [away, older, younger] { scribble(edit heap, root, 3) }
  roots = [away, guest, older, younger]
  expect places(heap, roots) == [:fragile, :ordinary, :ordinary, :ordinary]

  // The garbage forces a collection, and the new object leaves room for just this many of the four.
  kept = each(0..4)
  _ = heap.allocate()
  _ = keep(edit heap, 1024 - kept * 128)
  expect places(heap, roots) == List.filled(4 - kept, Place.fragile) + List.filled(kept, :ordinary)
}

test "an object that turns busy comes back at the next collection, and leaves when it's quiet" {
  var heap = new_heap()
  score = keep(edit heap, 32)
  collect_times(edit heap, 3)
  scribble(edit heap, score, 2)
  heap.collect()
  expect places(heap, [score]) == [:fragile]

  scribble(edit heap, score, 1)
  heap.collect()
  expect places(heap, [score]) == [:ordinary]
  heap.collect()
  expect places(heap, [score]) == [:ordinary]
  heap.collect()
  expect places(heap, [score]) == [:fragile]
}
