// README.md's server, which outlives its store.
import fragile { Heap, Root, Settings }

fn count_view(edit heap: Heap, edit views: Root) {
  count = (heap.bytes(heap.get(views)).load_le64(0) + 1).le_bytes()
  heap.write(heap.get(views), 0, count) catch :worn_out {
    // The old counter can only be read now, so a copy in ordinary memory takes over.
    counter = heap.allocate(bytes: 8)
    heap.write(counter, 0, count)
    heap.release(views)
    views = heap.hold(counter)
  }
}

fn health(heap: Heap) -> Str {
  report = heap.report()
  if report.is_worn_out { return "worn out, and serving from ordinary memory" }
  if report.nearly_worn_lines > report.spares_left { "short of spares" } else { "fine" }
}

test "a server is warned, notices the end, and goes on serving" {
  var heap = Heap.new(Settings {
    ordinary_bytes: 64 << 10,
    fragile_bytes: 16 << 20,
    policy: :by_age,
    endurance: 1000,
    spare_lines: 10,
  })

  story = heap.hold(heap.allocate(bytes: 5))
  heap.write(heap.get(story), 0, "Storm")
  var views = heap.hold(heap.allocate(bytes: 8)), states = List<Text>()
  for _ in 0..100_000 {
    reply = heap.allocate(bytes: 200)
    heap.write(reply, 0, copy heap.bytes(heap.get(story)))
    expect heap.bytes(reply).starts_with("Storm")
    count_view(edit heap, edit views)
    if states.last() != health(heap) { states.push(health(heap)) }
  }

  expect states == ["fine", "short of spares", "worn out, and serving from ordinary memory"]
  expect heap.bytes(heap.get(views)).load_le64(0) == 100_000
  expect heap.place(heap.get(story)) == :fragile and heap.place(heap.get(views)) == :ordinary
}
