// What it costs to send an object back to its place in the store.
import fragile { Heap, Root, Settings }

const large = Settings { ordinary_bytes: 1 << 20, fragile_bytes: 64 << 20 }

fn Heap.line_writes(self) -> Int { @report().wear.total().line_writes }

fn Heap.collect_times(edit self, times: Size) {
  for _ in 0..times { @collect() }
}

// Each is a number that the object didn't have before.
fn Heap.write_scores(edit self, root: Root, count: Size) {
  for _ in 0..count {
    @write(@get(root), 0, (@bytes(@get(root)).load_le64(0) + 1).le_bytes())
  }
}

fn Heap.keep_busy_for_a_round(edit self, counter: Root) {
  for _ in 0..12 {
    @collect()
    @write_scores(counter, 4)
  }
}

test "an index's links to a busy counter aren't rewritten when it goes back" {
  set_time_limit(120s)
  var heap = Heap.new(large)
  counter = heap.hold(heap.allocate(bytes: 8))
  index = heap.hold(heap.allocate(links: 100_000, bytes: 8))
  for link in 0..100_000 { heap.set_link(heap.get(index), link, heap.get(counter)) }
  heap.keep_busy_for_a_round(counter)
  expect heap.line_writes() == 6251

  for trip in 1..=100 {
    heap.write_scores(index, 4)
    heap.keep_busy_for_a_round(counter)
    expect heap.line_writes() == 6251 + 6 * trip
  }

  for link in 0..100_000 { expect heap.link(heap.get(index), link) == heap.get(counter) }
}

test "nor are its links to a thousand ready boards" {
  var heap = Heap.new(large)
  index = heap.hold(heap.allocate(links: 1000))
  boards = List.filled_by(1000, _ => heap.hold_ready(heap.allocate(bytes: 100)))
  for link, board in boards { heap.set_link(heap.get(index), link, heap.get(board)) }
  heap.collect_times(10)
  expect heap.line_writes() == 63

  for trip in 1..=3 {
    ready = heap.hold_ready(heap.get(index))
    heap.collect()
    heap.release(ready)
    heap.collect_times(10)
    expect heap.line_writes() == 63 + 2 * trip
  }

  for link, board in boards { expect heap.link(heap.get(index), link) == heap.get(board) }
}
