// When a collection sweeps the store because of what's been added there.
import fragile { Heap, Settings }
import random
import ./helpers { collect_times, place_of, sweep_count }
import ./twin { Twin }

fn new_heap(fragile_bytes: Size) -> Heap {
  Heap.new(Settings { ordinary_bytes: 1024, fragile_bytes })
}

// Makes garbage that's too large for ordinary memory, collects, and returns whether that swept.
fn Heap.sweeps_after(edit self, bytes: Size) -> Bool {
  before = sweep_count(self)
  expect @place(@allocate(bytes: bytes)) == :fragile
  @collect()
  sweep_count(self) > before
}

test "a live object's data doesn't put off a sweep" {
  var heap = new_heap(65_536)
  _ = heap.hold(heap.allocate(links: 2, bytes: 4000))
  heap.collect_all()

  // The allowance is 8 + 2 * 4 + 1024.
  (bytes, sweeps, used) = each((1032, false, 5056), (1033, true, 4016))
  expect heap.sweeps_after(bytes) == sweeps
  expect heap.report().fragile_bytes_used == used
}

test "a live object's links put off a sweep, even if they aren't set" {
  var heap = new_heap(65_536)
  _ = heap.hold(heap.allocate(links: 1000))
  heap.collect_all()

  // The allowance is 8 + 1000 * 4 + 1024.
  (bytes, sweeps) = each((5016, false), (5017, true))
  expect heap.sweeps_after(bytes) == sweeps
}

test "an object that was brought back counts toward the allowance" {
  var heap = new_heap(65_536)
  table = heap.hold(heap.allocate(links: 100))
  collect_times(edit heap, 5)
  expect place_of(heap, table) == :fragile
  for _ in 0..4 { heap.set_link(heap.get(table), 0, none) }
  heap.collect()
  expect place_of(heap, table) == :ordinary
  heap.collect_all()

  // The allowance is 8 + 100 * 4 + 1024.
  (bytes, sweeps, used) = each((1416, false, 1840), (1417, true, 416))
  expect heap.sweeps_after(bytes) == sweeps
  expect heap.report().fragile_bytes_used == used
}

test "a large store allows 1/128 of its size, in place of ordinary memory's" {
  var heap = new_heap(1 << 20)
  _ = heap.hold(heap.allocate(links: 2, bytes: 4000))
  heap.collect_all()

  // The allowance is 8 + 2 * 4 + 8192.
  (bytes, sweeps) = each((8200, false), (8201, true))
  expect heap.sweeps_after(bytes) == sweeps
}

test "the allowance isn't rounded to whole cells" {
  // It's 8 + 8200 in the first store, and just under that in the second.
  (fragile_bytes, sweeps) = each((8200 * 128, false), (8200 * 128 - 16, true))
  var heap = new_heap(fragile_bytes)
  _ = heap.hold(heap.allocate(bytes: 4000))
  heap.collect_all()
  expect heap.sweeps_after(8200) == sweeps
}

// A plain model of when the store is due a sweep, written from NOTES.md.
data Ledger {
  twin: Twin,
  have_homes: Set<Int> = Set(),  // The objects that have ever been in the store
  alive: List<Int> = [],         // Those of them that could be reached at the last sweep
}

fn Ledger.is_due(self) -> Bool {
  Settings { ordinary_bytes, fragile_bytes, .. } = @twin.heap.settings
  alive = @alive.map(id => @twin.objects[id])
  added = @twin.heap.report().fragile_bytes_used - alive.sum(object => object.fragile_size())
  allowance = F64(alive.sum(object => 8 + 4 * object.links.size))
    + max(F64(ordinary_bytes), F64(fragile_bytes) / 128.0)
  F64(added) > allowance
}

// A sweep comes before its collection moves anything, so the new arrivals are noted after it.
fn Ledger.note_step(edit self, has_swept: Bool) {
  reachable = @twin.reachable()
  if has_swept { @alive = reachable.keys().filter(id => @have_homes.has(id)) }
  for id, ref in reachable {
    if @twin.heap.place(ref) is :fragile { @have_homes.add(id) }
  }
}

test "a collection sweeps once the allowance is exceeded, and needs another reason before" (
  seed: u32,
) {
  var rng = random.new(seed)

  // A store that fills up is swept for other reasons too, and each of those starts the count again.
  fills_up = each(false, true)
  var ledger = Ledger {
    twin: Twin.new(Settings {
      ordinary_bytes: 16 * (12 + rng.below(40)),
      fragile_bytes: 16 * if fills_up { 50 + rng.below(150) } else { 4000 + rng.below(4000) },
      nursery_percent: 1 + rng.below(100),
      probation: 1 + rng.below(3),
      busy_writes: 1 + rng.below(3),
      policy: if rng.below(5) == 0 { :by_age } else { :by_writes },
    }),
  }

  for _ in 0..400 {
    (before, is_due) = (ledger.twin.heap.report().activity, ledger.is_due())
    event = ledger.twin.step(edit rng)
    after = ledger.twin.heap.report().activity
    sweeps = after.full_collections - before.full_collections
    must_sweep = event is :collected_all or (is_due and after.collections > before.collections)
    if fills_up { expect sweeps >= Int(must_sweep) } else { expect sweeps == Int(must_sweep) }
    ledger.note_step(has_swept: sweeps > 0)

    // What moved out between two sweeps of one allocation can't be seen from here.
    if sweeps > 1 {
      ledger.twin.heap.collect_all()
      ledger.note_step(has_swept: true)
    }
  }
}

// Passes requests through a linked queue, whose nodes move out during each pause. The pages are all
// in the store by then. Returns the room that the nodes took there.
fn queue_cost(
  settings: Settings,
  pages: Size,
  page_bytes: Size,
  length: Size,
  pauses: Size,
) -> Int {
  var heap = Heap.new(settings)
  for _ in 0..pages { _ = heap.hold(heap.allocate(bytes: page_bytes)) }
  for _ in 0..10 { heap.collect_all() }
  before = heap.report().activity.moved_out.bytes

  var queue = [heap.hold(heap.allocate(links: 1, bytes: 36))].list()
  for _ in 0..pauses {
    collect_times(edit heap, 10)
    for _ in 0..500 {
      node = heap.allocate(links: 1, bytes: 36)  // Its body fills three cells.
      heap.set_link(heap.get(queue[queue.size - 1]), 0, node)
      queue.push(heap.hold(node))
      if queue.size > length { heap.release(queue.remove(0)) }
    }
  }

  heap.report().activity.moved_out.bytes - before
}

test "a queue's dead nodes cost little, and no more beside large pages than small" (seed: u32) {
  var rng = random.new(seed)
  settings = Settings {
    ordinary_bytes: 1024 + 16 * rng.below(100),
    fragile_bytes: 100_000 + rng.below(200_000),
    probation: 1 + rng.below(4),
    policy: if rng.below(2) == 0 { :by_age } else { :by_writes },
  }

  (pages, length, pauses) = (rng.below(30), 1 + rng.below(4), 1 + rng.below(3))
  cost = queue_cost(settings, pages, rng.below(2000), length, pauses)
  expect cost == queue_cost(settings, pages, 0, length, pauses)

  // This is README.md's limit. The pages and the queue are all that a sweep can find alive.
  allowance = 8 * pages + 12 * length + max(settings.ordinary_bytes, settings.fragile_bytes / 128)
  expect 0 < cost <= pauses * (allowance + settings.ordinary_bytes)
}
