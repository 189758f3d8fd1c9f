// When a collection sweeps the store, reason by reason.
import fragile { Heap, Place, Root, Settings }
import random
import ./helpers {
  collect_times, heap_with_random_gaps, heap_with_small_gaps, keep, line_writes, new_board,
  place_of, scribble, small, sweep_count, write_scores,
}
import ./twin { Twin }

// ---- What has been added to the store

fn new_heap(fragile_bytes: Size) -> Heap {
  Heap.new(Settings { ordinary_bytes: 1024, fragile_bytes })
}

// Makes garbage that's too large for ordinary memory, collects, and returns whether that swept.
fn Heap.sweeps_after(edit self, bytes: Size) -> Bool {
  before = sweep_count(self)
  expect @place(@allocate(bytes: bytes)) == :fragile
  @collect()
  sweep_count(self) > before
}

test "the store is swept as garbage builds up, and not at every collection" {
  (fragile_bytes, slack) = each((1 << 16, 1024), (1 << 20, 8192))
  var heap = Heap.new(Settings { ordinary_bytes: 1024, fragile_bytes, probation: 1 })
  for _ in 0..200 {
    page = keep(edit heap, 128)
    heap.collect()
    heap.collect()
    heap.release(page)
    expect heap.report().fragile_bytes_used <= slack + 3 * 128
  }

  expect sweep_count(heap) <= 200 * 128 / slack
}

test "a sweep waits until more has been added than the last one scanned, plus some slack" {
  (fragile_bytes, slack) = each((1 << 16, 1024), (1 << 18, 2048))
  var heap = Heap.new(Settings { ordinary_bytes: 1024, fragile_bytes, nursery_percent: 100 })
  for _ in 0..4 { _ = keep(edit heap, 128) }
  heap.collect()
  heap.collect_all()
  expect sweep_count(heap) == 1

  // With no room for survivors, each object moves out at its first collection.
  for _ in 0..slack / 128 {
    _ = keep(edit heap, 128)
    heap.collect()
  }

  _ = keep(edit heap, 4 * 8)  // The four headers that the sweep scanned
  heap.collect()
  _ = keep(edit heap, 16)
  heap.collect()
  expect sweep_count(heap) == 1
  heap.collect()
  expect sweep_count(heap) == 2
}

test "a live object's data doesn't put off a sweep" {
  var heap = new_heap(65_536)
  _ = heap.hold(heap.allocate(links: 2, bytes: 4000))
  heap.collect_all()

  // The allowance is 8 + 2 * 4 + 1024.
  (bytes, sweeps, used) = each((1032, false, 5056), (1033, true, 4016))
  expect heap.sweeps_after(bytes) == sweeps
  expect heap.report().fragile_bytes_used == used
}

test "a live object's links put off a sweep, even if they aren't set" {
  var heap = new_heap(65_536)
  _ = heap.hold(heap.allocate(links: 1000))
  heap.collect_all()

  // The allowance is 8 + 1000 * 4 + 1024.
  (bytes, sweeps) = each((5016, false), (5017, true))
  expect heap.sweeps_after(bytes) == sweeps
}

test "an object that was brought back counts toward the allowance" {
  var heap = new_heap(65_536)
  table = heap.hold(heap.allocate(links: 100))
  collect_times(edit heap, 5)
  expect place_of(heap, table) == :fragile
  for _ in 0..4 { heap.set_link(heap.get(table), 0, none) }
  heap.collect()
  expect place_of(heap, table) == :ordinary
  heap.collect_all()

  // The allowance is 8 + 100 * 4 + 1024.
  (bytes, sweeps, used) = each((1416, false, 1840), (1417, true, 416))
  expect heap.sweeps_after(bytes) == sweeps
  expect heap.report().fragile_bytes_used == used
}

test "a large store allows 1/128 of its size, in place of ordinary memory's" {
  var heap = new_heap(1 << 20)
  _ = heap.hold(heap.allocate(links: 2, bytes: 4000))
  heap.collect_all()

  // The allowance is 8 + 2 * 4 + 8192.
  (bytes, sweeps) = each((8200, false), (8201, true))
  expect heap.sweeps_after(bytes) == sweeps
}

test "the allowance isn't rounded to whole cells" {
  // It's 8 + 8200 in the first store, and just under that in the second.
  (fragile_bytes, sweeps) = each((8200 * 128, false), (8200 * 128 - 16, true))
  var heap = new_heap(fragile_bytes)
  _ = heap.hold(heap.allocate(bytes: 4000))
  heap.collect_all()
  expect heap.sweeps_after(8200) == sweeps
}

// A plain model of when the store is due a sweep, written from NOTES.md.
data Ledger {
  twin: Twin,
  have_homes: Set<Int> = Set(),  // The objects that have ever been in the store
  alive: List<Int> = [],         // Those of them that could be reached at the last sweep
}

fn Ledger.is_due(self) -> Bool {
  Settings { ordinary_bytes, fragile_bytes, .. } = @twin.heap.settings
  alive = @alive.map(id => @twin.objects[id])
  added = @twin.heap.report().fragile_bytes_used - alive.sum(object => object.fragile_size())
  allowance = F64(alive.sum(object => 8 + 4 * object.links.size))
    + max(F64(ordinary_bytes), F64(fragile_bytes) / 128.0)
  F64(added) > allowance
}

// A sweep comes before its collection moves anything, so the new arrivals are noted after it.
fn Ledger.note_step(edit self, has_swept: Bool) {
  reachable = @twin.reachable()
  if has_swept { @alive = reachable.keys().filter(id => @have_homes.has(id)) }
  for id, ref in reachable {
    if @twin.heap.place(ref) is :fragile { @have_homes.add(id) }
  }
}

test "a collection sweeps once the allowance is exceeded, and needs another reason before" (
  seed: u32,
) {
  var rng = random.new(seed)

  // A store that fills up is swept for other reasons too, and each of those starts the count again.
  fills_up = each(false, true)
  var ledger = Ledger {
    twin: Twin.new(Settings {
      ordinary_bytes: 16 * (12 + rng.below(40)),
      fragile_bytes: 16 * if fills_up { 50 + rng.below(150) } else { 4000 + rng.below(4000) },
      nursery_percent: 1 + rng.below(100),
      probation: 1 + rng.below(3),
      busy_writes: 1 + rng.below(3),
      policy: if rng.below(5) == 0 { :by_age } else { :by_writes },
    }),
  }

  for _ in 0..400 {
    (before, is_due) = (ledger.twin.heap.report().activity, ledger.is_due())
    event = ledger.twin.step(edit rng)
    after = ledger.twin.heap.report().activity
    sweeps = after.full_collections - before.full_collections
    must_sweep = event is :collected_all or (is_due and after.collections > before.collections)
    if fills_up { expect sweeps >= Int(must_sweep) } else { expect sweeps == Int(must_sweep) }
    ledger.note_step(has_swept: sweeps > 0)

    // What moved out between two sweeps of one allocation can't be seen from here.
    if sweeps > 1 {
      ledger.twin.heap.collect_all()
      ledger.note_step(has_swept: true)
    }
  }
}

// ---- Links into ordinary memory

// A plain model of how long the store's links into ordinary memory may be followed without a sweep,
// written from NOTES.md. Each page is a whole number of cells, and its links lead to ready boards.
test "pages that link into ordinary memory are swept on time, dropped or not, and no sooner" (
  seed: u32,
) {
  var rng = random.new(seed)
  (ordinary_bytes, slack) = (512 + 16 * rng.below(30), 100 + rng.below(1000))
  var heap = Heap.new(Settings { ordinary_bytes, fragile_bytes: 128 * slack, probation: 1 })
  boards = List.filled_by(1 + rng.below(3), _ => heap.hold_ready(heap.allocate()))
  links = 2 + 4 * rng.below(5)
  var pages = List.filled_by(5 + rng.below(20), _ => {
    page = heap.allocate(links, bytes: 64)
    for index in 0..links {
      heap.set_link(page, index, heap.get(boards[rng.below(boards.size)]))
    }

    heap.hold(page)
  })

  collect_times(edit heap, 2)
  heap.collect_all()
  for _ in 0..2 {
    (sweeps, followed) = (sweep_count(heap), pages.size * links)
    allowance = pages.size * (8 + 4 * links) + max(ordinary_bytes, slack)
    for _ in 0..rng.below(pages.size) { heap.release(pages.swap_remove(rng.below(pages.size))) }

    collect_times(edit heap, 8 * allowance / followed + 1)
    expect sweep_count(heap) == sweeps
    heap.collect()
    expect sweep_count(heap) == sweeps + 1
    expect heap.report().fragile_bytes_used == pages.size * (8 + 4 * links + 64)
  }
}

test "300 links into ordinary memory are followed for sixty collections, and swept at the next" {
  var heap = Heap.new(Settings { ..small, policy: :by_age, probation: 1000 })
  index = heap.hold(heap.allocate(links: 300))
  heap.collect_all()
  counter = heap.hold(heap.allocate(bytes: 8))
  for link in 0..300 { heap.set_link(heap.get(index), link, heap.get(counter)) }

  collect_times(edit heap, 60)
  expect sweep_count(heap) == 1
  heap.collect()
  expect sweep_count(heap) == 2 and line_writes(heap) == 301
}

// ---- A ready object at stake

test "a ready object that's kept out costs one sweep, and none if it comes back or never could" {
  (bytes, busy_bytes, sweeps) = each((100, 300, 0), (100, 400, 1), (497, 400, 0))
  var heap = Heap.new(Settings { ..small, fragile_bytes: 1 << 20 })
  (board, busy) =
    (heap.hold(heap.allocate(bytes: bytes)), heap.hold(heap.allocate(bytes: busy_bytes)))
  for round in 0..30 {
    if round == 10 { _ = heap.hold_ready(heap.get(board)) }
    heap.collect()
    scribble(edit heap, busy, 4)
  }

  expect sweep_count(heap) == sweeps
}

test "a ready page is swept for if it just fits the survivors' share, and not if it's larger" {
  (bytes, place, writes, sweeps) = each((496, Place.ordinary, 16, 1), (497, Place.fragile, 15, 0))
  var heap = Heap.new(small)
  page = heap.hold(heap.allocate(bytes: bytes))
  collect_times(edit heap, 5)
  board = heap.hold(new_board(edit heap))
  collect_times(edit heap, 5)

  // The board comes back for being busy, and is then garbage in the page's way.
  write_scores(edit heap, board, 4)
  heap.collect()
  write_scores(edit heap, board, 4)
  heap.release(board)

  _ = heap.hold_ready(heap.get(page))
  heap.collect()
  expect place_of(heap, page) == place
  expect line_writes(heap) == writes and sweep_count(heap) == sweeps
}

test "a ready board that was kept out is only swept for again when it's held ready again" {
  var heap = Heap.new(small)
  board = heap.hold(new_board(edit heap))
  collect_times(edit heap, 5)
  page = heap.hold(heap.allocate(bytes: 400))
  collect_times(edit heap, 5)
  write_scores(edit heap, page, 4)
  heap.collect()

  _ = heap.hold_ready(heap.get(board))
  heap.collect()
  expect place_of(heap, board) == :fragile and sweep_count(heap) == 1

  heap.release(page)
  heap.collect()
  expect place_of(heap, board) == :fragile and sweep_count(heap) == 1

  _ = heap.hold_ready(heap.get(board))
  heap.collect()
  expect place_of(heap, board) == :ordinary and sweep_count(heap) == 2 and line_writes(heap) == 16
}

// ---- No gap for an object

test "a large object takes a gap if there is one, and then what a sweep frees, before compacting" {
  var heap =
    Heap.new(Settings { ordinary_bytes: 192, fragile_bytes: 512, probation: 2, busy_writes: 3 })
  _ = heap.allocate(bytes: 248)
  _ = heap.hold(heap.allocate(bytes: 248))
  expect heap.report().activity.collections == 0

  _ = heap.allocate(bytes: 248)
  activity = heap.report().activity
  expect activity.full_collections == 1 and activity.compactions == 0
}

test "one page that fits no gap doesn't make every collection mark the store" {
  var (heap, _) = heap_with_small_gaps()
  _ = keep(edit heap, 256)
  collect_times(edit heap, 2)
  sweeps = sweep_count(heap)

  // The store holds four times what ordinary memory can, and its marks add a little to that.
  collect_times(edit heap, 100)
  expect sweep_count(heap) - sweeps == 100 / 5
}

test "the store is swept at once if that may save an allocation, or let a busy object come back" {
  var heap = Heap.new(Settings { ordinary_bytes: 1024, fragile_bytes: 16_384, probation: 1 })
  roots = List.filled_by(32, _ => keep(edit heap, 512))
  for _ in 0..2 { heap.collect_all() }
  heap.release(roots[1])
  page = keep(edit heap, 512)
  collect_times(edit heap, 2)
  expect place_of(heap, page) == :ordinary

  if each(false, true) {
    _ = keep(edit heap, 528)
  } else {
    scribble(edit heap, roots[0], 4)
    heap.collect()
    expect place_of(heap, roots[0]) == :ordinary
  }

  expect place_of(heap, page) == :fragile
}

// Pages come and go, and may be more than the store has room for.
test "the store is marked no faster than collections go through ordinary memory" (seed: u32) {
  var rng = random.new(seed), pages = List<Root>(), marked = 0
  var (heap, _) = heap_with_random_gaps(edit rng)
  (rounds, arrivals, departures) = (200, rng.below(100), rng.below(100))
  for _ in 0..rounds {
    size = 128 + 16 * rng.below(40)
    if rng.below(100) < arrivals and heap.report().ordinary_bytes_used + size <= 1024 {
      pages.push(keep(edit heap, size))
    }

    if rng.below(100) < departures and not pages.is_empty() { heap.release(pages.remove(0)) }
    before = heap.report()
    heap.collect()
    after = heap.report()

    // A sweep that ends a shortage of ordinary memory was worth whatever it cost.
    was_needed = before.ordinary_bytes_used > 768 and after.ordinary_bytes_used <= 768
    if after.activity.full_collections > before.activity.full_collections and not was_needed {
      marked += after.fragile_bytes_used
    }
  }

  expect marked <= 2 * (rounds * 1024 + heap.settings.fragile_bytes)
}

// ---- A worn-out store

// The store's 4,096 bytes are nearly all in use, and it's worn out.
fn worn_out_archive(ordinary_bytes: Size) -> (Heap, Root) {
  var heap = Heap.new(Settings { ..small, ordinary_bytes, endurance: 2 })
  archive = heap.hold(heap.allocate(links: 1, bytes: 4000))
  page = if ordinary_bytes > 0 { some(heap.allocate(bytes: 900)) } else { none }
  heap.set_link(heap.get(archive), 0, page)
  expect heap.write(heap.get(archive), 0, "x") fails :worn_out
  heap.collect_all()
  (heap, archive)
}

test "a worn-out store is swept as often as one with no gaps, or at once to save an allocation" {
  var (heap, archive) = worn_out_archive(1024)
  collect_times(edit heap, 100)
  expect sweep_count(heap) == 1 + 100 / 4

  heap.release(archive)
  heap.collect()
  expect heap.report().fragile_bytes_used == 4016
  match each(0, 1, 2) {
    0 => collect_times(edit heap, 3)
    1 => heap.collect_all()
    else => _ = heap.allocate(bytes: 900)
  }

  expect heap.report().fragile_bytes_used == 0
}

test "a worn-out heap with no ordinary memory refuses every object, and still frees its garbage" {
  var (heap, archive) = worn_out_archive(0)
  expect heap.allocate() fails :worn_out
  heap.release(archive)
  collect_times(edit heap, 300)
  expect heap.report().fragile_bytes_used == 0
}
