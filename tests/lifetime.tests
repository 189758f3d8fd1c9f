// Follows a store through random work until it wears out, and then beyond. Until then, the same
// work on a heap with no endurance says where each object belongs, and how often each line is
// written.
import fragile { Place, Settings, Tally, Wear }
import random
import ./twin { Twin }

test "a store places as if it had no endurance, wears out on time, and then loses nothing" (
  seed: u32,
) {
  var rng = random.new(seed)

  // A small store is often compacted, and a small ordinary memory sends new objects to the store.
  settings = Settings {
    ordinary_bytes: 100 + rng.below(1200),
    fragile_bytes: 200 + rng.below(if rng.below(2) == 0 { 2000 } else { 20_000 }),
    nursery_percent: 1 + rng.below(100),
    probation: 1 + rng.below(3),
    busy_writes: 1 + rng.below(3),
    policy: if rng.below(5) == 0 { :by_age } else { :by_writes },
    endurance: 2 + rng.below(if rng.below(2) == 0 { 2 } else { 20 }),
    spare_lines: rng.below(each(3, 100)),
  }

  ready_one_in = each(none, some(3))
  var twin = Twin.new(settings, ready_one_in)
  var lasting = Twin.new(Settings { ..settings, endurance: none }, ready_one_in)
  for _ in 0..400 {
    if twin.is_worn_out() {
      step_worn_out(edit twin, edit rng)
    } else {
      step_together(edit twin, edit lasting, edit rng)
    }
  }

  _ = twin.reachable()
}

fn places(twin: Twin) -> Map<Int, Place> {
  Map.of_pairs(twin.reachable().map((id, ref) => (id, twin.heap.place(ref))))
}

fn step_together(edit twin: Twin, edit lasting: Twin, edit rng: random.Rng) {
  (earlier, earlier_wear) = (twin.heap.report(), copy twin.heap.line_wear())
  var same_rng = copy rng
  event = lasting.step(edit same_rng)
  _ = twin.step(edit rng)

  // These hold of the call that wears the store out, too.
  (report, expected) = (twin.heap.report(), lasting.heap.report())
  expect report.activity == expected.activity
  expect report.ordinary_bytes_used == expected.ordinary_bytes_used
  expect report.fragile_bytes_used == expected.fragile_bytes_used
  expect Wear { ..report.wear, program: expected.wear.program, replacing: Tally {} }
    == expected.wear
  check_totals(twin)

  Lifetimes { retired, serving } = lifetimes(lasting.heap.line_wear(), endurance(twin))
  expect report.is_worn_out == (retired.size > twin.heap.settings.spare_lines)
  if report.is_worn_out and event is :wrote(..) | :relinked(..) {
    expect twin.heap.line_wear() == earlier_wear and report.wear == earlier.wear
    expect report.spares_left == earlier.spares_left and report.overruns == 0
    return
  }

  expect places(twin) == places(lasting)
  if report.is_worn_out { return }
  expect report.wear.program == expected.wear.program
  expect report.lines_retired == retired.size and report.overruns == 0
  expect twin.heap.line_wear().sorted()
    == (retired + serving + List.filled(report.spares_left, 0)).sorted()
}

fn endurance(twin: Twin) -> Int {
  twin.heap.settings.endurance else panic("it has an endurance")
}

// What each line or spare would have taken, if there were no end of spares.
data Lifetimes { retired: List<Int> = [], serving: List<Int> = [] }

fn lifetimes(writes_per_line: [Int], endurance: Int) -> Lifetimes {
  var result = Lifetimes {}
  for writes in writes_per_line {
    var taken = 0
    for _ in 0..writes {
      if taken == endurance {
        result.retired.push(taken)
        taken = 1
      }

      taken += 1
    }

    result.serving.push(taken)
  }

  result
}

// The report agrees with the list of wear.
fn check_totals(twin: Twin) {
  (report, counts, limit) = (twin.heap.report(), twin.heap.line_wear(), endurance(twin))
  retired = report.lines_retired
  expect report.wear.total().line_writes == counts.sum() and report.worst_line == counts.max()
  expect report.wear.replacing
    == Tally { writes: retired, bytes: 64 * retired, line_writes: retired }
  expect retired + report.spares_left == twin.heap.settings.spare_lines
  expect report.nearly_worn_lines == counts.count(count => 10 * count >= 9 * limit) - retired
  expect report.overruns == counts.sum(count => max(count - limit, 0))
  expect report.overruns == 0 or (report.spares_left == 0 and report.is_worn_out)
}

// The twin itself checks what's refused, and that everything reads back.
fn step_worn_out(edit twin: Twin, edit rng: random.Rng) {
  (before, wear_before) = (twin.heap.report(), copy twin.heap.line_wear())
  places_before = places(twin)
  event = twin.step(edit rng)

  after = twin.heap.report()
  expect after.is_worn_out and after.wear == before.wear and twin.heap.line_wear() == wear_before
  expect after.activity.compactions == before.activity.compactions
  expect after.activity.moved_out == before.activity.moved_out
  expect after.activity.brought_back == before.activity.brought_back
  for id, place in places(twin) { expect place == (places_before.get(id) else Place.ordinary) }

  if event is :collected_all {
    expect after.ordinary_bytes_used == twin.ordinary_size()
    expect after.fragile_bytes_used
      <= twin.reachable().keys().sum(id => twin.objects[id].fragile_size())
  }
}
