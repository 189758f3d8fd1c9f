// Wears out stores of a real size. Each load checks what it reads back, and prints how long it
// took.
import fragile { Heap, Ref, Settings }
import ./helpers { check }

const memories = Settings { ordinary_bytes: 4 << 20, fragile_bytes: 256 << 20 }

fn main() {
  replace_every_line()
  outlive_a_full_store()
}

// There are as many spares as there can be. Each write after the first replaces all of the lines.
fn replace_every_line() {
  (size, spare_lines) = (64 << 20, 1 << 28)
  var heap = Heap.new(Settings { ..memories, endurance: 2, spare_lines })
  film = heap.allocate(bytes: size - 8)
  start = Clock.monotonic()
  for take_number in 1..=10 { heap.write(film, 0, List.filled(size - 8, u8(take_number))) }

  // The header's line is one write ahead of the rest.
  report = heap.report()
  check(report.lines_retired == 8 * size / 64 + 1 and report.worst_line == 2)
  check(heap.line_wear().size == memories.fragile_bytes / 64 + spare_lines)
  check(heap.bytes(film).all(byte => byte == 10))
  Console.print(
    "{report.lines_retired.with_commas()} lines replaced in {Clock.monotonic() - start}"
  )
}

fn outlive_a_full_store() {
  (length, requests) = (4_000_000, 20_000_000)
  var heap = Heap.new(Settings { ..memories, endurance: 1000, spare_lines: 1000 })
  head = heap.hold(heap.allocate(links: 1, bytes: 8))
  for number in 0..length {
    object = heap.allocate(links: 1, bytes: 52)
    heap.write(object, 0, u64(number).le_bytes())
    heap.set_link(object, 0, heap.link(heap.get(head), 0))
    heap.set_link(heap.get(head), 0, object)
  }

  for _ in 0..20 { heap.collect() }
  while not heap.report().is_worn_out {
    heap.write(heap.get(head), 0, "x") catch :worn_out {}
  }

  before = heap.report()
  start = Clock.monotonic()
  for number in 0..requests {
    heap.write(heap.allocate(links: 2, bytes: 24), 0, u64(number).le_bytes())
  }

  each = (Clock.monotonic() - start).float_seconds() * 1e9 / F64(requests)
  Console.print("short-lived objects beside a worn-out store: {each.to_fixed(1)} ns each")

  // The store holds about 62 times what ordinary memory can.
  after = heap.report()
  sweeps = after.activity.full_collections - before.activity.full_collections
  check(sweeps <= 1 + (after.activity.collections - before.activity.collections) / 60)
  check(after.wear == before.wear and after.overruns == 0 and after.spares_left == 0)
  check_chain(heap, heap.get(head), length)
}

fn check_chain(heap: Heap, head: Ref, length: Size) {
  var next = heap.link(head, 0), left = length
  while next is some(object) {
    left -= 1
    check(Int(heap.bytes(object).load_le64(0)) == left)
    next = heap.link(object, 0)
  }

  check(left == 0)
}
