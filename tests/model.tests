import fragile { Settings }
import random
import ./twin { Twin }

test "a heap agrees with the model through random work" (seed: u32) {
  var rng = random.new(seed)
  settings = Settings {
    ordinary_bytes: 200 + rng.below(2000),
    fragile_bytes: rng.below(if rng.below(2) == 0 { 3000 } else { 50_000 }),
    nursery_percent: 1 + rng.below(100),
    probation: 1 + rng.below(3),
    busy_writes: 1 + rng.below(3),
    policy: if rng.below(5) == 0 { :by_age } else { :by_writes },
  }

  var twin = Twin.new(settings, ready_one_in: each(none, some(2)))
  for _ in 0..400 { _ = twin.step(edit rng) }
  _ = twin.reachable()
}

test "placing by age, work goes just the same whether or not it holds objects ready" (seed: u32) {
  var rng = random.new(seed), same_rng = random.new(seed)
  settings = Settings { ordinary_bytes: 1024, fragile_bytes: each(2048, 20_000), policy: :by_age }
  var usual = Twin.new(settings), ready = Twin.new(settings, ready_one_in: 2)
  for _ in 0..200 {
    expect ready.step(edit same_rng) == usual.step(edit rng)
    expect ready.heap.report() == usual.heap.report()
  }

  expect ready.heap.line_wear() == usual.heap.line_wear()
}
