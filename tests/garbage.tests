// What garbage that hasn't been swept yet may do to the objects that are alive.
import fragile { Heap, Place, Root, Settings }
import random
import ./helpers { collect_times, place_of, scribble, small, sweep_count }
import ./twin { Twin }

fn Twin.ready_places(self) -> Map<Int, Place> {
  ready = @roots.filter(hold => hold.is_ready)
  Map.of(ready, hold => (hold.id, place_of(@heap, hold.root)))
}

// Follows which ready objects the next collection may not leave in the store for garbage's sake.
data Watch { twin: Twin, earlier_roots: List<Root> = [] }

fn Watch.at_stake(self) -> List<Int> {
  places = @twin.ready_places()
  @twin.roots
    .filter(hold => {
      hold.is_ready and (places[hold.id] is :ordinary or not @earlier_roots.has(hold.root))
    })
    .map(hold => hold.id)
}

fn Watch.expect_no_loss_to_garbage(self) {
  var usual = copy @twin, swept = copy @twin
  usual.heap.collect()
  swept.heap.collect_all()
  (places, fair_places) = (usual.ready_places(), swept.ready_places())
  for id in @at_stake() {
    expect places[id] is :ordinary or fair_places[id] is :fragile
  }
}

fn Watch.step(edit self, edit rng: random.Rng) {
  (before, places) = (@twin.heap.report().activity, @twin.ready_places())
  roots = @twin.roots.map(hold => hold.root)
  _ = @twin.step(edit rng)
  if @twin.heap.report().activity.collections == before.collections { return }

  // An allocation's collection can't be run again without its garbage, but it has to have swept.
  @earlier_roots = roots
  for id, place in @twin.ready_places() {
    if place is :fragile and places.get(id) is some(:ordinary) {
      expect sweep_count(@twin.heap) > before.full_collections
    }
  }
}

test "a ready object is only moved out, or at first left out, if it would be with no garbage" (
  seed: u32,
) {
  var rng = random.new(seed)
  settings = Settings {
    ordinary_bytes: 200 + rng.below(800),
    fragile_bytes: 200 + rng.below(each(1500, 100_000)),
    nursery_percent: 20 + rng.below(70),
    probation: 1 + rng.below(4),
    busy_writes: 1 + rng.below(3),
  }

  var watch = Watch { twin: Twin.new(settings, ready_one_in: 2 + rng.below(3)) }
  for _ in 0..300 {
    watch.step(edit rng)
    watch.expect_no_loss_to_garbage()
  }
}

test "a ready object that's kept out costs one sweep, and none if it comes back or never could" {
  (bytes, busy_bytes, sweeps) = each((100, 300, 0), (100, 400, 1), (497, 400, 0))
  var heap = Heap.new(Settings { ..small, fragile_bytes: 1 << 20 })
  (board, busy) =
    (heap.hold(heap.allocate(bytes: bytes)), heap.hold(heap.allocate(bytes: busy_bytes)))
  for round in 0..30 {
    if round == 10 { _ = heap.hold_ready(heap.get(board)) }
    heap.collect()
    scribble(edit heap, busy, 4)
  }

  expect sweep_count(heap) == sweeps
}

test "a dropped object takes room for less than three probations" {
  probation = each(1..=4)
  var heap = Heap.new(Settings { ..small, probation })
  (page, rival) = (heap.hold(heap.allocate(bytes: 300)), heap.hold(heap.allocate(bytes: 300)))
  collect_times(edit heap, 3 * probation)
  scribble(edit heap, page, 4)
  heap.release(page)

  // A busier object can put off its coming back, and so the end of its new probation.
  scribble(edit heap, rival, 100)
  delay = each(0..=2 * probation)
  collect_times(edit heap, delay)
  heap.release(rival)
  collect_times(edit heap, 3 * probation - delay)
  expect heap.report().ordinary_bytes_used == 0
}

// A plain model of how long the store's links into ordinary memory may be followed without a sweep,
// written from README.md. Each page is a whole number of cells, and its links lead to ready boards.
test "pages that link into ordinary memory are swept on time, dropped or not, and no sooner" (
  seed: u32,
) {
  var rng = random.new(seed)
  (ordinary_bytes, slack) = (512 + 16 * rng.below(30), 100 + rng.below(1000))
  var heap = Heap.new(Settings { ordinary_bytes, fragile_bytes: 128 * slack, probation: 1 })
  boards = List.filled_by(1 + rng.below(3), _ => heap.hold_ready(heap.allocate()))
  links = 2 + 4 * rng.below(5)
  var pages = List.filled_by(5 + rng.below(20), _ => {
    page = heap.allocate(links, bytes: 64)
    for index in 0..links {
      heap.set_link(page, index, heap.get(boards[rng.below(boards.size)]))
    }

    heap.hold(page)
  })

  collect_times(edit heap, 2)
  heap.collect_all()
  for _ in 0..2 {
    (sweeps, followed) = (sweep_count(heap), pages.size * links)
    allowance = pages.size * (8 + 4 * links) + max(ordinary_bytes, slack)
    for _ in 0..rng.below(pages.size) { heap.release(pages.swap_remove(rng.below(pages.size))) }

    collect_times(edit heap, 8 * allowance / followed + 1)
    expect sweep_count(heap) == sweeps
    heap.collect()
    expect sweep_count(heap) == sweeps + 1
    expect heap.report().fragile_bytes_used == pages.size * (8 + 4 * links + 64)
  }
}

test "a sweep keeps just what can be reached, however many links the objects have" (seed: u32) {
  var rng = random.new(seed)

  // Marking's list takes up to 30 of the store's objects, so some have more links than that.
  var heap = Heap.new(Settings { ..small, fragile_bytes: 16_384 * (1 + rng.below(30)) })
  widths = List.filled_by(60, _ => rng.below(if rng.below(5) == 0 { 60 } else { 3 }))
  roots = widths.map(links => heap.hold(heap.allocate(links)))
  collect_times(edit heap, 5)

  targets = widths.map(links => List.filled_by(links, _ => rng.below(widths.size)))
  for id, links in targets {
    for index, target in links {
      heap.set_link(heap.get(roots[id]), index, heap.get(roots[target]))
    }
  }

  for root in roots[3..] { heap.release(root) }
  var reached = Set.of([0, 1, 2]), done = 0
  while done < reached.size {
    reached.extend(targets[reached.key_at(done)])
    done += 1
  }

  heap.collect_all()
  expect heap.report().fragile_bytes_used
    == reached.keys().sum(id => (8 + 4 * widths[id]).round_up(16))
}
