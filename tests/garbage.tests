// What garbage that hasn't been swept yet may do to the objects that are alive.
import fragile { Place, Settings }
import random
import ./twin { Twin }

fn Twin.sweeps(self) -> Int { @heap.report().activity.full_collections }

fn Twin.ready_places(self) -> Map<Int, Place> {
  ready = @roots.filter(hold => hold.is_ready)
  Map.of(ready, hold => (hold.id, @heap.place(@heap.get(hold.root))))
}

// Follows which ready objects the next collection may not leave in the store for garbage's sake.
data Watch { twin: Twin, earlier_roots: List<fragile.Root> = [] }

fn Watch.at_stake(self) -> List<Int> {
  places = @twin.ready_places()
  @twin.roots
    .filter(hold => {
      hold.is_ready and (places[hold.id] is :ordinary or not @earlier_roots.has(hold.root))
    })
    .map(hold => hold.id)
}

fn Watch.expect_no_loss_to_garbage(self) {
  var usual = copy @twin, swept = copy @twin
  usual.heap.collect()
  swept.heap.collect_all()
  (places, fair_places) = (usual.ready_places(), swept.ready_places())
  for id in @at_stake() {
    expect places[id] is :ordinary or fair_places[id] is :fragile
  }
}

fn Watch.step(edit self, edit rng: random.Rng) {
  (before, places) = (@twin.heap.report().activity, @twin.ready_places())
  roots = @twin.roots.map(hold => hold.root)
  _ = @twin.step(edit rng)
  if @twin.heap.report().activity.collections == before.collections { return }

  // An allocation's collection can't be run again without its garbage, but it has to have swept.
  @earlier_roots = roots
  for id, place in @twin.ready_places() {
    if place is :fragile and places.get(id) is some(:ordinary) {
      expect @twin.sweeps() > before.full_collections
    }
  }
}

test "a ready object is only moved out, or at first left out, if it would be with no garbage" (
  seed: u32,
) {
  var rng = random.new(seed)
  settings = Settings {
    ordinary_bytes: 200 + rng.below(800),
    fragile_bytes: 200 + rng.below(each(1500, 100_000)),
    nursery_percent: 20 + rng.below(70),
    probation: 1 + rng.below(4),
    busy_writes: 1 + rng.below(3),
  }

  var watch = Watch { twin: Twin.new(settings, ready_one_in: 2 + rng.below(3)) }
  for _ in 0..300 {
    watch.step(edit rng)
    watch.expect_no_loss_to_garbage()
  }
}
