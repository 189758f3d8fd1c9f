// What marking finds alive.
import fragile { Heap, Settings }
import random
import ./helpers { collect_times, small }

test "a sweep keeps just what can be reached, however many links the objects have" (seed: u32) {
  var rng = random.new(seed)

  // Marking's list takes up to 30 of the store's objects, so some have more links than that.
  var heap = Heap.new(Settings { ..small, fragile_bytes: 16_384 * (1 + rng.below(30)) })
  widths = List.filled_by(60, _ => rng.below(if rng.below(5) == 0 { 60 } else { 3 }))
  roots = widths.map(links => heap.hold(heap.allocate(links)))
  collect_times(edit heap, 5)

  targets = widths.map(links => List.filled_by(links, _ => rng.below(widths.size)))
  for id, links in targets {
    for index, target in links {
      heap.set_link(heap.get(roots[id]), index, heap.get(roots[target]))
    }
  }

  for root in roots[3..] { heap.release(root) }
  var reached = Set.of([0, 1, 2]), done = 0
  while done < reached.size {
    reached.extend(targets[reached.key_at(done)])
    done += 1
  }

  heap.collect_all()
  expect heap.report().fragile_bytes_used
    == reached.keys().sum(id => (8 + 4 * widths[id]).round_up(16))
}
