// What the tests of the whole heap share.
import fragile { Heap, Place, Ref, Root, Settings }
import random

// Survivors have room for 512 bytes.
pub const small = Settings { ordinary_bytes: 1024, fragile_bytes: 4096 }
pub const large = Settings { ordinary_bytes: 1 << 20, fragile_bytes: 64 << 20 }

// Holds a new object that takes up this many bytes, a multiple of 16, in either memory.
pub fn keep(edit heap: Heap, size: Size) -> Root { heap.hold(heap.allocate(bytes: size - 16)) }

// A board takes up 128 bytes of ordinary memory, and two lines of the store.
pub fn new_board(edit heap: Heap) -> Ref { heap.allocate(bytes: 100) }

pub fn collect_times(edit heap: Heap, times: Size) {
  for _ in 0..times { heap.collect() }
}

// Writes the same one byte each time.
pub fn scribble(edit heap: Heap, root: Root, times: Size) {
  for _ in 0..times { heap.write(heap.get(root), 0, "x") }
}

// A score is an object's first 8 bytes. Each that's written is one more than the last.
pub fn write_scores(edit heap: Heap, root: Root, count: Size) {
  for _ in 0..count {
    heap.write(heap.get(root), 0, u64(score(heap, root) + 1).le_bytes())
  }
}

pub fn score(heap: Heap, root: Root) -> Int { Int(heap.bytes(heap.get(root)).load_le64(0)) }

pub fn place_of(heap: Heap, root: Root) -> Place { heap.place(heap.get(root)) }

pub fn places(heap: Heap, roots: [Root]) -> List<Place> { roots.map(root => place_of(heap, root)) }

pub fn line_writes(heap: Heap) -> Int { heap.report().wear.total().line_writes }

pub fn sweep_count(heap: Heap) -> Int { heap.report().activity.full_collections }

// Survivors have room for 512 bytes. The store is a quarter full, and its gaps are of 192 bytes.
// Returns the heap, and one of the objects in its store.
pub fn heap_with_small_gaps() -> (Heap, Root) {
  var heap = Heap.new(Settings { ordinary_bytes: 1024, fragile_bytes: 16_384, probation: 1 })
  roots = List.filled_by(256, _ => keep(edit heap, 64))
  collect_times(edit heap, 2)
  for index, root in roots {
    if index % 4 != 0 { heap.release(root) }
  }

  heap.collect_all()
  expect heap.report().fragile_bytes_used == 4096
  (heap, roots[0])
}

// Fills a store with small objects, and releases anything from few to most of them.
pub fn heap_with_random_gaps(edit rng: random.Rng) -> (Heap, Root) {
  var heap = Heap.new(Settings {
    ordinary_bytes: 1024,
    fragile_bytes: 4096 + 16 * rng.below(1000),
    probation: 1 + rng.below(3),
  })

  var roots = List<Root>(), unused = heap.settings.fragile_bytes
  while unused > 0 {
    size = min(32 + 16 * rng.below(4), unused)
    roots.push(keep(edit heap, size))
    unused -= size
  }

  collect_times(edit heap, 4)
  percent = 5 + rng.below(80)
  for root in roots[1..] {
    if rng.below(100) < percent { heap.release(root) }
  }

  heap.collect_all()
  (heap, roots[0])
}
