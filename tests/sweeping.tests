// When a collection sweeps the store because of what's been added there.
import fragile { Heap, Settings }

fn new_heap(fragile_bytes: Size) -> Heap {
  Heap.new(Settings { ordinary_bytes: 1024, fragile_bytes })
}

fn Heap.sweeps(self) -> Int { @report().activity.full_collections }

// Makes garbage that's too large for ordinary memory, collects, and returns whether that swept.
fn Heap.sweeps_after(edit self, bytes: Size) -> Bool {
  before = @sweeps()
  expect @place(@allocate(bytes: bytes)) == :fragile
  @collect()
  @sweeps() > before
}

test "a live object's data doesn't put off a sweep" {
  var heap = new_heap(65_536)
  _ = heap.hold(heap.allocate(links: 2, bytes: 4000))
  heap.collect_all()

  // The allowance is 8 + 2 * 4 + 1024.
  (bytes, sweeps, used) = each((1032, false, 5056), (1033, true, 4016))
  expect heap.sweeps_after(bytes) == sweeps
  expect heap.report().fragile_bytes_used == used
}

test "a live object's links put off a sweep, even if they aren't set" {
  var heap = new_heap(65_536)
  _ = heap.hold(heap.allocate(links: 1000))
  heap.collect_all()

  // The allowance is 8 + 1000 * 4 + 1024.
  (bytes, sweeps) = each((5016, false), (5017, true))
  expect heap.sweeps_after(bytes) == sweeps
}

test "an object that was brought back counts toward the allowance" {
  var heap = new_heap(65_536)
  table = heap.hold(heap.allocate(links: 100))
  for _ in 0..5 { heap.collect() }
  expect heap.place(heap.get(table)) == :fragile
  for _ in 0..4 { heap.set_link(heap.get(table), 0, none) }
  heap.collect()
  expect heap.place(heap.get(table)) == :ordinary
  heap.collect_all()

  // The allowance is 8 + 100 * 4 + 1024.
  (bytes, sweeps, used) = each((1416, false, 1840), (1417, true, 416))
  expect heap.sweeps_after(bytes) == sweeps
  expect heap.report().fragile_bytes_used == used
}

test "a large store allows 1/128 of its size, in place of ordinary memory's" {
  var heap = new_heap(1 << 20)
  _ = heap.hold(heap.allocate(links: 2, bytes: 4000))
  heap.collect_all()

  // The allowance is 8 + 2 * 4 + 8192.
  (bytes, sweeps) = each((8200, false), (8201, true))
  expect heap.sweeps_after(bytes) == sweeps
}
