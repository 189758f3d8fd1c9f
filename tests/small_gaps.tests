// A store that has room for more objects, but only in gaps that are too small for some of them.
import fragile { Heap, Root, Settings }

// Makes an object that takes up this many bytes in either memory.
fn Heap.keep(edit self, size: Size) -> Root { @hold(@allocate(bytes: size - 16)) }

fn Heap.scribble(edit self, root: Root, times: Size) {
  for _ in 0..times { @write(@get(root), 0, "x") }
}

// Survivors have room for 512 bytes. The store is a quarter full, and its gaps are of 192 bytes.
// Returns the heap, and one of the objects in its store.
fn heap_with_small_gaps() -> (Heap, Root) {
  var heap = Heap.new(Settings { ordinary_bytes: 1024, fragile_bytes: 16_384, probation: 1 })
  roots = List.filled_by(256, _ => heap.keep(64))
  for _ in 0..2 { heap.collect() }
  for index, root in roots {
    if index % 4 != 0 { heap.release(root) }
  }

  heap.collect_all()
  expect heap.report().fragile_bytes_used == 4096
  (heap, roots[0])
}

test "quiet pages that fit no gap don't keep a busy counter in a store that's mostly free" {
  var (heap, counter) = heap_with_small_gaps()
  pages = [heap.keep(256), heap.keep(256)]
  for _ in 0..2 { heap.collect() }
  for _ in 0..10 {
    heap.scribble(counter, 100)
    heap.collect()
  }

  expect heap.place(heap.get(counter)) == :ordinary
  expect pages.all(page => heap.place(heap.get(page)) is :fragile)
  expect heap.report().wear.program.writes == 200
}
