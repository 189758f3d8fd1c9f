import random

test "each link that's put in comes out once, whether it was listed or spilled" (seed: u32) {
  var rng = random.new(seed), inside = Set<u32>()

  // The largest has several regions, and takes more steps to fill its list.
  (most, steps) = each((100, 200), (20_000, 200), (300_000, 2000))
  cells = 1 + rng.below(most)
  var pending = Pending.new(cells)
  for _ in 0..steps {
    at = rng.below(cells)
    link = if rng.below(4) == 0 { Link.ordinary(at).pack() } else { Link.fragile(at).pack() }
    if rng.below(5) < 2 {
      expect if pending.pop() is some(next) { inside.swap_remove(next) } else { inside.is_empty() }
    } else if inside.add(link) {
      pending.push(link)
    }
  }

  while pending.pop() is some(next) { expect inside.swap_remove(next) }
  expect inside.is_empty()
}
