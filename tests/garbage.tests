// What garbage that hasn't been swept yet may cost, in room and in wear.
import fragile { Heap, Place, Root, Settings }
import random
import ./helpers { collect_times, place_of, scribble, small, sweep_count }
import ./twin { Twin }

fn Twin.ready_places(self) -> Map<Int, Place> {
  ready = @roots.filter(hold => hold.is_ready)
  Map.of(ready, hold => (hold.id, place_of(@heap, hold.root)))
}

// Follows which ready objects the next collection may not leave in the store for garbage's sake.
data Watch { twin: Twin, earlier_roots: List<Root> = [] }

fn Watch.at_stake(self) -> List<Int> {
  places = @twin.ready_places()
  @twin.roots
    .filter(hold => {
      hold.is_ready and (places[hold.id] is :ordinary or not @earlier_roots.has(hold.root))
    })
    .map(hold => hold.id)
}

fn Watch.expect_no_loss_to_garbage(self) {
  var usual = copy @twin, swept = copy @twin
  usual.heap.collect()
  swept.heap.collect_all()
  (places, fair_places) = (usual.ready_places(), swept.ready_places())
  for id in @at_stake() {
    expect places[id] is :ordinary or fair_places[id] is :fragile
  }
}

fn Watch.step(edit self, edit rng: random.Rng) {
  (before, places) = (@twin.heap.report().activity, @twin.ready_places())
  roots = @twin.roots.map(hold => hold.root)
  _ = @twin.step(edit rng)
  if @twin.heap.report().activity.collections == before.collections { return }

  // An allocation's collection can't be run again without its garbage, but it has to have swept.
  @earlier_roots = roots
  for id, place in @twin.ready_places() {
    if place is :fragile and places.get(id) is some(:ordinary) {
      expect sweep_count(@twin.heap) > before.full_collections
    }
  }
}

test "a ready object is only moved out, or at first left out, if it would be with no garbage" (
  seed: u32,
) {
  var rng = random.new(seed)
  settings = Settings {
    ordinary_bytes: 200 + rng.below(800),
    fragile_bytes: 200 + rng.below(each(1500, 100_000)),
    nursery_percent: 20 + rng.below(70),
    probation: 1 + rng.below(4),
    busy_writes: 1 + rng.below(3),
  }

  var watch = Watch { twin: Twin.new(settings, ready_one_in: 2 + rng.below(3)) }
  for _ in 0..300 {
    watch.step(edit rng)
    watch.expect_no_loss_to_garbage()
  }
}

test "a dropped object takes room for less than three probations" {
  probation = each(1..=4)
  var heap = Heap.new(Settings { ..small, probation })
  (page, rival) = (heap.hold(heap.allocate(bytes: 300)), heap.hold(heap.allocate(bytes: 300)))
  collect_times(edit heap, 3 * probation)
  scribble(edit heap, page, 4)
  heap.release(page)

  // A busier object can put off its coming back, and so the end of its new probation.
  scribble(edit heap, rival, 100)
  delay = each(0..=2 * probation)
  collect_times(edit heap, delay)
  heap.release(rival)
  collect_times(edit heap, 3 * probation - delay)
  expect heap.report().ordinary_bytes_used == 0
}

// Passes requests through a linked queue, whose nodes move out during each pause. The pages are all
// in the store by then. Returns the room that the nodes took there.
fn queue_cost(
  settings: Settings,
  pages: Size,
  page_bytes: Size,
  length: Size,
  pauses: Size,
) -> Int {
  var heap = Heap.new(settings)
  for _ in 0..pages { _ = heap.hold(heap.allocate(bytes: page_bytes)) }
  for _ in 0..10 { heap.collect_all() }
  before = heap.report().activity.moved_out.bytes

  var queue = [heap.hold(heap.allocate(links: 1, bytes: 36))].list()
  for _ in 0..pauses {
    collect_times(edit heap, 10)
    for _ in 0..500 {
      node = heap.allocate(links: 1, bytes: 36)  // Its body fills three cells.
      heap.set_link(heap.get(queue[queue.size - 1]), 0, node)
      queue.push(heap.hold(node))
      if queue.size > length { heap.release(queue.remove(0)) }
    }
  }

  heap.report().activity.moved_out.bytes - before
}

test "a queue's dead nodes cost little, and no more beside large pages than small" (seed: u32) {
  var rng = random.new(seed)
  settings = Settings {
    ordinary_bytes: 1024 + 16 * rng.below(100),
    fragile_bytes: 100_000 + rng.below(200_000),
    probation: 1 + rng.below(4),
    policy: if rng.below(2) == 0 { :by_age } else { :by_writes },
  }

  (pages, length, pauses) = (rng.below(30), 1 + rng.below(4), 1 + rng.below(3))
  cost = queue_cost(settings, pages, rng.below(2000), length, pauses)
  expect cost == queue_cost(settings, pages, 0, length, pauses)

  // This is the limit in NOTES.md. The pages and the queue are all that a sweep can find alive.
  allowance = 8 * pages + 12 * length + max(settings.ordinary_bytes, settings.fragile_bytes / 128)
  expect 0 < cost <= pauses * (allowance + settings.ordinary_bytes)
}
