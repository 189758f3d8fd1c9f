// Runs the heap at a real size, with 4 MiB of ordinary memory and up to 1 GiB of fragile. Each load
// checks what it reads back, and prints how long it took.
import fragile { Heap, Ref, Refusal, Root, Settings }
import random
import ./helpers { check, make }

fn main() {
  run("short-lived objects", 1 << 30, 50_000_000, churn)
  run("a chain that fills the store", 1 << 30, 16_000_000, chain)
  run("writes to more busy objects than fit", 1 << 30, 10_000_000, crowd)
  run("requests beside a million links to one counter", 1 << 30, 5_000_000, shared_counter)
  run("replacements in a store that's 90% full", 1 << 28, 300_000, nearly_full)
  run("more ready objects than fit", 1 << 28, 1_000_000, all_ready)
}

fn run(name: Str, fragile_bytes: Size, count: Size, load: fn(edit Heap, Size) fails Refusal) {
  var heap = Heap.new(Settings { ordinary_bytes: 4 << 20, fragile_bytes })
  start = Clock.monotonic()
  load(edit heap, count)
  each = (Clock.monotonic() - start).float_seconds() * 1e9 / F64(count)
  activity = heap.report().activity
  Console.print("{name}: {count.with_commas()} at {each.to_fixed(1)} ns each")
  Console.print(
    "  {activity.collections} collections, {activity.full_collections} full, {activity.compactions} compactions"
  )
}

fn number_in(heap: Heap, object: Ref) -> Int { Int(heap.bytes(object).load_le64(0)) }

fn set_number(edit heap: Heap, object: Ref, number: Int) {
  heap.write(object, 0, u64(number).le_bytes())
}

fn item_at(heap: Heap, table: Root, index: Size) -> Ref {
  heap.link(heap.get(table), index) else panic("a link was lost")
}

fn new_item(edit heap: Heap, table: Root, index: Size, links: Size, bytes: Size) -> Ref {
  item = make(edit heap, links, bytes)
  heap.set_link(heap.get(table), index, item)
  item
}

fn churn(edit heap: Heap, count: Size) {
  for number in 0..count {
    object = make(edit heap, 2, 24)
    check(number_in(heap, object) == 0)
    set_number(edit heap, object, number)
  }

  check(heap.report().wear.total().writes == 0)
}

fn chain(edit heap: Heap, count: Size) {
  head = heap.hold(make(edit heap, 1, 0))
  for number in 0..count {
    object = make(edit heap, 1, 52)
    set_number(edit heap, object, number)
    heap.set_link(object, 0, heap.link(heap.get(head), 0))
    heap.set_link(heap.get(head), 0, object)
  }

  heap.collect_all()
  var next = heap.link(heap.get(head), 0), left = count
  while next is some(object) {
    left -= 1
    check(number_in(heap, object) == left)
    next = heap.link(object, 0)
  }

  check(left == 0)
}

fn crowd(edit heap: Heap, count: Size) {
  size = 200_000
  table = heap.hold(make(edit heap, size, 0))
  for index in 0..size { _ = new_item(edit heap, table, index, 0, 8 + index % 64) }

  var rng = random.new(1), expected = List.filled(size, 0)
  for _ in 0..count {
    index = rng.below(rng.below(size) + 1)
    counter = item_at(heap, table, index)
    set_number(edit heap, counter, number_in(heap, counter) + 1)
    expected[index] += 1
    _ = make(edit heap, 0, 16)
  }

  for index, total in expected { check(number_in(heap, item_at(heap, table, index)) == total) }
}

fn shared_counter(edit heap: Heap, count: Size) {
  size = 1_000_000
  counter = heap.hold(make(edit heap, 0, 8))
  table = heap.hold(make(edit heap, size, 0))
  for request in 0..count {
    index = request % size
    if request < size {
      heap.set_link(new_item(edit heap, table, index, 1, 100), 0, heap.get(counter))
    }

    linked = heap.link(item_at(heap, table, index), 0) else panic("a link was lost")
    set_number(edit heap, linked, number_in(heap, linked) + 1)
    _ = make(edit heap, 0, 200)
  }

  check(number_in(heap, heap.get(counter)) == count)
}

fn nearly_full(edit heap: Heap, count: Size) {
  size = heap.settings.fragile_bytes * 9 / 10 / 4096
  table = heap.hold(make(edit heap, size, 0))
  var rng = random.new(1)
  for step in 0..count {
    index = if step < size { step } else { rng.below(size) }
    set_number(edit heap, new_item(edit heap, table, index, 0, 8 + rng.below(8192)), index)
  }

  for index in 0..size { check(number_in(heap, item_at(heap, table, index)) == index) }
}

// Each takes 32 bytes, so the survivors' share holds 65,536. Once that's full, nothing more moves.
fn all_ready(edit heap: Heap, count: Size) {
  roots = List.filled_by(count, number => {
    object = make(edit heap, 0, 8)
    set_number(edit heap, object, number)
    heap.hold(object)
  })

  for _ in 0..5 { heap.collect() }
  for root in roots { _ = heap.hold_ready(heap.get(root)) }
  for _ in 0..5 {
    heap.collect()
    activity = heap.report().activity
    check(activity.moved_out.objects == count and activity.brought_back.objects == 65_536)
  }

  for number, root in roots { check(number_in(heap, heap.get(root)) == number) }
}
