// Placement when the fragile store has few gaps or none.
import fragile { Heap, Place, Root, Settings }

// Survivors have room for 512 bytes, and probation lasts one collection.
fn new_heap(fragile_bytes: Size) -> Heap {
  Heap.new(Settings { ordinary_bytes: 1024, fragile_bytes, probation: 1, busy_writes: 3 })
}

// Makes an object that takes up this many bytes in either memory.
fn Heap.keep(edit self, size: Size) -> Root { @hold(@allocate(bytes: size - 16)) }

fn Heap.scribble(edit self, root: Root, times: Size) {
  for _ in 0..times { @write(@get(root), 0, "x") }
}

fn Heap.places(self, roots: [Root]) -> List<Place> { roots.map(root => @place(@get(root))) }

// Makes objects of these sizes, and lets them move out.
fn Heap.archive(edit self, sizes: [Size]) -> List<Root> {
  roots = sizes.map(size => @keep(size))
  @collect()
  @collect()
  expect @places(roots).all(place => place is :fragile)
  roots
}

test "of busy objects that have to leave, the fewest writes per byte get the last gap" {
  var heap = new_heap(128)
  roots = List.filled_by(4, _ => heap.keep(128))
  heap.collect()
  for index, times in [5, 4, 6, 7] { heap.scribble(roots[index], times) }
  expect heap.allocate(bytes: 880) fails :full
  expect heap.places(roots) == [:ordinary, :fragile, :ordinary, :ordinary]
}

test "an object that finds no gap doesn't hold back a smaller one" {
  var heap = new_heap(128)
  roots = [heap.keep(64), heap.keep(256), heap.keep(64), heap.keep(32)]
  heap.collect()
  heap.collect()
  expect heap.places(roots) == [:fragile, :ordinary, :fragile, :ordinary]
}

test "a busy object comes back beside those that were turned away, if the survivors have room" {
  var heap = new_heap(128)
  score = heap.archive([128])[0]
  (size, place) = each((384, Place.ordinary), (400, Place.fragile))
  stuck = heap.keep(size)
  heap.collect()
  heap.scribble(score, 3)
  heap.collect()
  expect heap.places([stuck, score]) == [:ordinary, place]
  expect heap.report().ordinary_bytes_used <= 512
}

test "a guest goes home even if the store is full" {
  var heap = new_heap(128)
  score = heap.archive([128])[0]
  stuck = heap.keep(32)
  heap.scribble(score, 3)
  heap.collect()
  expect heap.places([stuck, score]) == [:ordinary, :ordinary]
  heap.collect()
  heap.collect()  // Its writes were still recent at the last one.
  expect heap.places([stuck, score]) == [:ordinary, :fragile]
}

test "an object that was turned away leaves as soon as garbage makes a gap" {
  var heap = new_heap(128)
  page = heap.archive([128])[0]
  stuck = heap.keep(128)
  for _ in 0..3 { heap.collect() }
  expect heap.places([stuck]) == [:ordinary]
  heap.release(page)
  heap.collect()
  expect heap.places([stuck]) == [:fragile]
}

test "a quiet object doesn't take the last gap from a quieter one" {
  var heap = new_heap(128)
  roots = [heap.keep(128), heap.keep(128)]
  heap.collect()
  heap.scribble(roots[0], 2)
  _ = heap.keep(896)
  expect heap.places(roots) == [:ordinary, :fragile]
}

test "an object that outgrows the survivors' room takes its turn for the last gap" {
  var heap = new_heap(256)
  roots = [heap.keep(128), heap.keep(128), heap.keep(256)]
  heap.collect()
  for index, times in [4, 5, each(8, 100)] { heap.scribble(roots[index], times) }

  // This leaves room for 128 bytes. The oldest has no more writes per byte than the largest.
  expect heap.allocate(bytes: 880) fails :full
  expect heap.places(roots) == [:fragile, :ordinary, :ordinary]
}

test "if there isn't room for all that turned busy, the most writes per byte come back" {
  var heap = new_heap(256)
  roots = heap.archive([128, 128])
  _ = heap.keep(384)
  heap.collect()
  busier = each(0, 1)
  for index, root in roots {
    heap.scribble(root, if index == busier { 300 } else { 3 })
  }

  heap.collect()
  expect heap.places([roots[busier], roots[1 - busier]]) == [:ordinary, :fragile]
}
