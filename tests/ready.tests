// Objects that are held ready, against counts that were worked out by hand.
import fragile { Comparison, Heap, Place, Policy, Ref, Root, Settings }
import ./helpers {
  collect_times, large, line_writes, new_board, place_of, places, score, small, sweep_count,
  write_scores,
}

fn Heap.hold_boards(edit self, count: Size) -> List<Root> {
  List.filled_by(count, _ => @hold(new_board(edit self)))
}

test "a ready board waits in ordinary memory, and a million scores wear nothing" {
  var heap = Heap.new(Settings { ..large, endurance: 100_000, spare_lines: 16 })
  board = heap.hold_ready(new_board(edit heap))
  collect_times(edit heap, 100)
  expect place_of(heap, board) == :ordinary

  write_scores(edit heap, board, 1_000_000)
  expect score(heap, board) == 1_000_000
  expect line_writes(heap) == 0 and heap.report().spares_left == 16
}

test "what a ready object links to isn't ready" {
  var heap = Heap.new(small)
  board = heap.hold_ready(heap.allocate(links: 1, bytes: 100))
  other = heap.allocate(bytes: 100)
  heap.set_link(heap.get(board), 0, other)
  collect_times(edit heap, 4)
  expect place_of(heap, board) == :ordinary
  expect heap.link(heap.get(board), 0) is some(linked) and heap.place(linked) == :ordinary

  heap.collect()
  expect place_of(heap, board) == :ordinary and line_writes(heap) == 2
  expect heap.link(heap.get(board), 0) is some(linked) and heap.place(linked) == :fragile
}

test "a released board is freed, and doesn't pass its readiness on to the next" {
  var heap = Heap.new(small)
  first = heap.hold_ready(new_board(edit heap))
  collect_times(edit heap, 10)
  heap.release(first)
  second = heap.hold(new_board(edit heap))
  heap.collect()
  expect heap.report().ordinary_bytes_used == 128

  collect_times(edit heap, 4)
  expect place_of(heap, second) == :fragile and line_writes(heap) == 2
  expect not heap.is_held(first)  // objects.tests shows that using it panics.
}

test "probation runs while an object is ready" {
  var heap = Heap.new(small)
  board = heap.hold(new_board(edit heap))
  ready = heap.hold_ready(heap.get(board))
  collect_times(edit heap, 2)
  heap.release(ready)
  collect_times(edit heap, 2)
  expect place_of(heap, board) == :ordinary
  heap.collect()
  expect place_of(heap, board) == :fragile
}

test "writes are counted while an object is ready, so it stays after a burst until it's quiet" {
  var heap = Heap.new(small)
  board = heap.hold(new_board(edit heap))
  ready = heap.hold_ready(heap.get(board))
  collect_times(edit heap, 8)
  write_scores(edit heap, board, 4)
  heap.release(ready)
  collect_times(edit heap, 8)
  expect place_of(heap, board) == :ordinary
  heap.collect()
  expect place_of(heap, board) == :fragile
}

test "placement by age ignores readiness" {
  comparison = fragile.compare(small, (edit heap) => {
    board = heap.hold_ready(new_board(edit heap))
    collect_times(edit heap, 10)
    write_scores(edit heap, board, 1000)
  })

  expect comparison.by_writes.wear.total().line_writes == 0
  expect comparison.by_age.wear.total().line_writes == 1002
}

fn compare_a_burst(scores: Size) -> Comparison {
  fragile.compare(Settings { ..small, endurance: 10 }, (edit heap) => {
    board = heap.hold_ready(new_board(edit heap))
    collect_times(edit heap, 5)
    write_scores(edit heap, board, scores)
  })
}

test "a comparison fails if its work wears the store out, even if only by age" {
  comparison = compare_a_burst(scores: 9)
  expect comparison.by_writes.wear.total().line_writes == 0
  expect comparison.by_age.wear.total().line_writes == 11
  expect compare_a_burst(scores: 10) fails :worn_out
}

// The board has one score, and is held in the usual way.
fn heap_with_stored_board(settings: Settings = small) -> (Heap, Root) {
  var heap = Heap.new(settings)
  board = heap.hold(new_board(edit heap))
  write_scores(edit heap, board, 1)
  collect_times(edit heap, 5)
  expect place_of(heap, board) == :fragile and line_writes(heap) == 2
  (heap, board)
}

test "a ready board comes back at the next collection, and stays until its last ready Root goes" {
  var (heap, board) = heap_with_stored_board()
  ref = heap.get(board)
  first = heap.hold_ready(ref)
  expect heap.is_current(ref) and heap.place(ref) == :fragile and line_writes(heap) == 2

  for collections in [1, 20] {
    collect_times(edit heap, collections)
    expect place_of(heap, board) == :ordinary and score(heap, board) == 1
    expect heap.report().activity.brought_back.objects == 1 and line_writes(heap) == 3
  }

  second = heap.hold_ready(heap.get(board))
  heap.release(first)
  heap.collect()
  expect place_of(heap, board) == :ordinary

  guest = heap.get(board)
  heap.release(second)
  expect heap.is_current(guest) and heap.place(guest) == :ordinary and line_writes(heap) == 3
  heap.collect()
  expect place_of(heap, board) == :fragile and line_writes(heap) == 4
}

test "a board comes back once, however many ready Roots and recent writes it has" {
  var (heap, board) = heap_with_stored_board()
  scores = each(0, 3, 4)
  write_scores(edit heap, board, scores)
  for _ in 0..each(1, 3) { _ = heap.hold_ready(heap.get(board)) }
  if each(false, true) { heap.collect_all() } else { heap.collect() }

  report = heap.report()
  expect report.activity.brought_back.objects == 1 and report.ordinary_bytes_used == 128
  expect line_writes(heap) == 3 + scores
}

test "a board that comes back for being ready starts a new probation" {
  var (heap, board) = heap_with_stored_board()
  ready = heap.hold_ready(heap.get(board))
  heap.collect()
  heap.release(ready)
  collect_times(edit heap, 3)
  expect place_of(heap, board) == :ordinary
  heap.collect()
  expect place_of(heap, board) == :fragile
}

test "a board stays in the store if it's released before a collection, or placement is by age" {
  policy = each(Policy.all)
  var (heap, board) = heap_with_stored_board(Settings { ..small, policy })
  ready = heap.hold_ready(heap.get(board))
  if policy is :by_writes { heap.release(ready) }
  heap.collect()
  expect place_of(heap, board) == :fragile and line_writes(heap) == 2
}

test "when memory is short a ready board makes way by its writes per byte, and then comes back" {
  var heap = Heap.new(small)
  (other, board) = (heap.hold(new_board(edit heap)), heap.hold_ready(new_board(edit heap)))
  heap.collect()
  (scores, places) = each((4, [Place.ordinary, :fragile]), (6, [Place.fragile, :ordinary]))
  write_scores(edit heap, other, 5)
  write_scores(edit heap, board, scores)

  // This leaves room for one of the two, and is then garbage.
  _ = heap.allocate(bytes: 880)
  expect [place_of(heap, other), place_of(heap, board)] == places
  heap.collect()
  expect place_of(heap, board) == :ordinary
}

test "thousands of unwritten new pages don't push out a ready board" {
  var heap = Heap.new(large)
  board = heap.hold_ready(new_board(edit heap))
  for _ in 0..3000 { _ = heap.hold(heap.allocate(bytes: 200)) }
  heap.collect()
  expect place_of(heap, board) == :ordinary

  before = line_writes(heap)
  write_scores(edit heap, board, 1_000_000)
  expect line_writes(heap) == before
}

test "of boards that tie, a ready one is the last to leave, though it's the oldest" {
  var heap = Heap.new(small)
  board = heap.hold_ready(new_board(edit heap))
  others = heap.hold_boards(4)
  heap.collect()
  expect place_of(heap, board) == :ordinary and line_writes(heap) == 2
  expect places(heap, others) == [:fragile, :ordinary, :ordinary, :ordinary]
}

test "a ready board comes back in place of the oldest that ties with it" {
  var (heap, board) = heap_with_stored_board()
  others = heap.hold_boards(4)
  _ = heap.hold_ready(heap.get(board))
  heap.collect()
  expect place_of(heap, board) == :ordinary and line_writes(heap) == 6
  expect places(heap, others) == [:fragile, :ordinary, :ordinary, :ordinary]
}

test "a ready board doesn't wait for a survivor that ties with it and has to go anyway" {
  var (heap, board) = heap_with_stored_board()
  _ = heap.hold_ready(heap.get(board))
  pages = List.filled_by(3, _ => heap.hold(heap.allocate(bytes: 176)))
  heap.collect()
  expect heap.report().ordinary_bytes_used == 512
  expect place_of(heap, pages[0]) == :fragile and place_of(heap, board) == :ordinary
}

test "a ready board never beats one with more writes per byte" {
  var heap = Heap.new(small)
  others = heap.hold_boards(4)
  heap.collect()
  for other in others { write_scores(edit heap, other, 1) }
  board = heap.hold_ready(new_board(edit heap))
  heap.collect()
  expect place_of(heap, board) == :fragile and line_writes(heap) == 2
  expect places(heap, others).all(place => place is :ordinary)
}

test "if a ready board has to leave with one that ties with it, the other gets the last gap" {
  var heap = Heap.new(Settings { ..small, fragile_bytes: 128 })
  (board, other) = (heap.hold_ready(new_board(edit heap)), heap.hold(new_board(edit heap)))
  expect heap.allocate(bytes: 1000) fails :full
  expect places(heap, [board, other]) == [:ordinary, :fragile]
}

test "more ready boards than fit are all allocated, and don't take turns" {
  var heap = Heap.new(small)
  boards = List.filled_by(30, _ => heap.hold_ready(new_board(edit heap)))
  heap.collect()
  before = line_writes(heap)
  collect_times(edit heap, 20)
  expect boards.count(board => place_of(heap, board) is :ordinary) == 4
  expect line_writes(heap) == before
}

test "a ready object that's larger than the survivors' share stays out, and pushes out no other" {
  var heap = Heap.new(small)
  board = heap.hold_ready(new_board(edit heap))
  video = heap.hold_ready(heap.allocate(bytes: each(497, 2000)))
  write_scores(edit heap, video, 100)
  collect_times(edit heap, 10)
  expect place_of(heap, board) == :ordinary and place_of(heap, video) == :fragile
  expect heap.report().activity.brought_back.objects == 0
}

// Ten times over, takes nearly all of ordinary memory and then a little.
fn allocate_large_and_small(edit heap: Heap) {
  for _ in 0..10 {
    for bytes in [1008, 100] { _ = heap.allocate(bytes: bytes) }
  }
}

test "each allocation of nearly all of ordinary memory sends a ready board out and back" {
  var heap = Heap.new(small)
  board = heap.hold_ready(new_board(edit heap))
  allocate_large_and_small(edit heap)
  report = heap.report()
  expect place_of(heap, board) == :ordinary and report.activity.brought_back.objects == 10
  expect sweep_count(heap) == 10 and line_writes(heap) == 21 and report.worst_line == 20
}

test "those allocations send a board that isn't ready out just once" {
  var heap = Heap.new(small)
  board = heap.hold(new_board(edit heap))
  allocate_large_and_small(edit heap)
  expect place_of(heap, board) == :fragile and line_writes(heap) == 2 and sweep_count(heap) == 0
}

test "in a nearly full store, a ready object gets allocations refused that its leaving would allow" {
  (is_ready, refusals, writes) = each((true, 10, 1), (false, 4, 6))
  var heap = Heap.new(small)
  for bytes in [3700, 600] { _ = heap.hold(heap.allocate(bytes: bytes)) }
  third = heap.allocate(bytes: 300)
  _ = if is_ready { heap.hold_ready(third) } else { heap.hold(third) }

  for _ in 0..refusals { expect heap.allocate(bytes: 200) fails :full }
  for _ in refusals..10 { expect heap.allocate(bytes: 200) succeeds }
  expect line_writes(heap) == writes
}

test "a worn-out store keeps its ready board" {
  var (heap, board) = heap_with_stored_board(Settings { ..small, endurance: 2 })
  expect write_scores(edit heap, board, 2) fails :worn_out
  ready = heap.hold_ready(heap.get(board))
  heap.collect()
  heap.collect_all()
  expect place_of(heap, ready) == :fragile and score(heap, ready) == 2 and line_writes(heap) == 3
}

// Brings a stored board back for a burst of scores, and then drops it.
fn Heap.hold_election(edit self, board: Root, scores: Size) {
  ready = @hold_ready(@get(board))
  @collect()
  write_scores(edit self, board, scores)
  for root in [ready, board] { @release(root) }
}

test "the last election's board doesn't push out the next" {
  var heap = Heap.new(Settings { ..small, endurance: 100_000, spare_lines: 16 })
  first = heap.hold(heap.allocate(bytes: 300))
  collect_times(edit heap, 100)
  heap.hold_election(first, scores: 1_000_000)

  second = heap.hold_ready(heap.allocate(bytes: 300))
  heap.collect()
  expect place_of(heap, second) == :ordinary
  write_scores(edit heap, second, 1_000_000)
  expect line_writes(heap) == 6 and heap.report().spares_left == 16
}

test "nor does it keep the next one in the store" {
  var heap = Heap.new(small)
  boards = List.filled_by(2, _ => heap.hold(heap.allocate(bytes: 300)))
  collect_times(edit heap, 100)
  heap.hold_election(boards[0], scores: 100)

  _ = heap.hold_ready(heap.get(boards[1]))
  heap.collect()
  expect place_of(heap, boards[1]) == :ordinary and line_writes(heap) == 12
}

test "a dropped page isn't brought back in a ready board's place" {
  var heap = Heap.new(small)
  page = heap.hold(heap.allocate(bytes: 400))
  collect_times(edit heap, 5)
  board = heap.hold_ready(new_board(edit heap))
  collect_times(edit heap, 10)
  write_scores(edit heap, page, 4)
  heap.release(page)
  heap.collect()
  expect place_of(heap, board) == :ordinary
  expect heap.report().activity.brought_back.objects == 0 and line_writes(heap) == 11
}
