import fragile { Settings }
import random
import ./twin { Twin }

test "a heap agrees with the model through random work" (seed: u32) {
  var rng = random.new(seed)
  var twin = Twin.new(Settings {
    ordinary_bytes: 200 + rng.below(2000),
    fragile_bytes: rng.below(if rng.below(2) == 0 { 3000 } else { 50_000 }),
    nursery_percent: 1 + rng.below(100),
    probation: 1 + rng.below(3),
    busy_writes: 1 + rng.below(3),
    policy: if rng.below(5) == 0 { :by_age } else { :by_writes },
  })

  for _ in 0..400 { _ = twin.step(edit rng) }
  _ = twin.reachable()
}
