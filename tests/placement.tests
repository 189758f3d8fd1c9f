// Which memory an object is in, and when it moves.
import fragile { Heap, Place, Root, Settings }

// Survivors have room for 512 bytes.
fn new_heap() -> Heap {
  Heap.new(Settings { ordinary_bytes: 1024, fragile_bytes: 8192, probation: 2 })
}

// Makes an object that takes up this many bytes of ordinary memory.
fn Heap.keep(edit self, size: Size) -> Root { @hold(@allocate(bytes: size - 16)) }

fn Heap.places(self, roots: [Root]) -> List<Place> { roots.map(root => @place(@get(root))) }

test "a quiet survivor moves out when its probation ends" {
  var heap = new_heap()
  first = heap.keep(32)
  heap.collect()
  second = heap.keep(32)
  heap.collect()
  expect heap.places([first, second]) == [:ordinary, :ordinary]
  heap.collect()
  expect heap.places([first, second]) == [:fragile, :ordinary]
  heap.collect()
  expect heap.places([first, second]) == [:fragile, :fragile]
}

test "survivors make way for a new object that's larger than the nursery" {
  var heap = new_heap()
  roots = [heap.keep(128), heap.keep(128), heap.keep(896)]
  expect heap.places(roots) == [:fragile, :ordinary, :ordinary]
}

test "a full heap refuses an object, and takes it once a root is released" {
  var heap = Heap.new(Settings { ordinary_bytes: 256, fragile_bytes: 256 })
  roots = [heap.keep(256), heap.keep(256)]
  expect heap.allocate() fails :full
  heap.release(roots[0])
  expect heap.allocate() succeeds
  expect heap.places(roots[1..]) == [:fragile]
}
