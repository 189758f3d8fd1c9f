// Objects that are held ready, against counts that were worked out by hand.
import fragile { Heap, Place, Ref, Root, Settings }

// Survivors have room for 512 bytes.
const small = Settings { ordinary_bytes: 1024, fragile_bytes: 4096 }

// A board takes up 128 bytes of ordinary memory, and two lines of the store.
fn Heap.new_board(edit self) -> Ref { @allocate(bytes: 100) }

fn Heap.write_scores(edit self, board: Root, count: Size) {
  for score in 1..=count { @write(@get(board), 0, u64(score).le_bytes()) }
}

fn Heap.score(self, board: Root) -> Int { Int(@bytes(@get(board)).load_le64(0)) }

fn Heap.place_of(self, root: Root) -> Place { @place(@get(root)) }

fn Heap.collect_times(edit self, times: Size) {
  for _ in 0..times { @collect() }
}

fn Heap.line_writes(self) -> Int { @report().wear.total().line_writes }

test "a ready board waits in ordinary memory, and a million scores wear nothing" {
  var heap = Heap.new(Settings {
    ordinary_bytes: 1 << 20,
    fragile_bytes: 64 << 20,
    endurance: 100_000,
    spare_lines: 16,
  })

  board = heap.hold_ready(heap.new_board())
  heap.collect_times(100)
  expect heap.place_of(board) == :ordinary

  heap.write_scores(board, 1_000_000)
  expect heap.score(board) == 1_000_000
  expect heap.line_writes() == 0 and heap.report().spares_left == 16
}

test "what a ready object links to isn't ready" {
  var heap = Heap.new(small)
  board = heap.hold_ready(heap.allocate(links: 1, bytes: 100))
  other = heap.allocate(bytes: 100)
  heap.set_link(heap.get(board), 0, other)
  heap.collect_times(4)
  expect heap.place_of(board) == :ordinary
  expect heap.link(heap.get(board), 0) is some(linked) and heap.place(linked) == :ordinary

  heap.collect()
  expect heap.place_of(board) == :ordinary and heap.line_writes() == 2
  expect heap.link(heap.get(board), 0) is some(linked) and heap.place(linked) == :fragile
}

test "a released board is freed, and doesn't pass its readiness on to the next" {
  var heap = Heap.new(small)
  first = heap.hold_ready(heap.new_board())
  heap.collect_times(10)
  heap.release(first)
  second = heap.hold(heap.new_board())
  heap.collect()
  expect heap.report().ordinary_bytes_used == 128

  heap.collect_times(4)
  expect heap.place_of(second) == :fragile and heap.line_writes() == 2
  expect not heap.is_held(first)  // objects.tests shows that using it panics.
}

test "probation runs while an object is ready" {
  var heap = Heap.new(small)
  board = heap.hold(heap.new_board())
  ready = heap.hold_ready(heap.get(board))
  heap.collect_times(2)
  heap.release(ready)
  heap.collect_times(2)
  expect heap.place_of(board) == :ordinary
  heap.collect()
  expect heap.place_of(board) == :fragile
}

test "writes are counted while an object is ready, so it stays after a burst until it's quiet" {
  var heap = Heap.new(small)
  board = heap.hold(heap.new_board())
  ready = heap.hold_ready(heap.get(board))
  heap.collect_times(8)
  heap.write_scores(board, 4)
  heap.release(ready)
  heap.collect_times(8)
  expect heap.place_of(board) == :ordinary
  heap.collect()
  expect heap.place_of(board) == :fragile
}

test "placement by age ignores readiness" {
  comparison = fragile.compare(small, (edit heap) => {
    board = heap.hold_ready(heap.new_board())
    heap.collect_times(10)
    heap.write_scores(board, 1000)
  })

  expect comparison.by_writes.wear.total().line_writes == 0
  expect comparison.by_age.wear.total().line_writes == 1002
}
