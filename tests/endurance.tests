// Lines that wear out, against counts that were worked out by hand.
import fragile { Heap, Root, Settings, Tally }
import ./helpers { collect_times, large, line_writes, place_of, score, small, write_scores }

const frail = Settings { ..small, endurance: 10 }

// The board is at the start of the store, whose first two lines have taken one write each.
data Game { heap: Heap, board: Root }

fn Game.new(settings: Settings, links: Size = 0) -> Game {
  var heap = Heap.new(settings)
  board = heap.hold(heap.allocate(links, bytes: 100))
  collect_times(edit heap, 5)
  Game { heap, board }
}

fn Game.write_scores(edit self, count: Size) { write_scores(edit @heap, @board, count) }

fn Game.shown_score(self) -> Int { score(@heap, @board) }

fn Game.is_in_store(self) -> Bool { place_of(@heap, @board) is :fragile }

test "a line is nearly worn first, and is only replaced by a write past its endurance" {
  var game = Game.new(Settings { ..frail, spare_lines: 2 })
  board = game.heap.get(game.board)
  game.write_scores(7)
  expect game.heap.report().nearly_worn_lines == 0
  game.write_scores(1)
  expect game.heap.report().nearly_worn_lines == 1
  game.write_scores(1)
  expect game.heap.report().lines_retired == 0

  game.write_scores(1)
  report = game.heap.report()
  expect (report.lines_retired, report.nearly_worn_lines, report.spares_left) == (1, 0, 1)
  expect report.wear.replacing == Tally { writes: 1, bytes: 64, line_writes: 1 }
  expect game.heap.line_wear()[64..] == [2, 0]
  expect game.heap.bytes(board).load_le64(0) == 10
}

test "the last spare can be used up, and then a write is refused" {
  var game = Game.new(Settings { ..frail, spare_lines: 2 })
  board = game.heap.get(game.board)
  game.write_scores(27)
  expect not game.heap.report().is_worn_out

  expect game.write_scores(1) fails :worn_out
  expect game.heap.bytes(board).load_le64(0) == 27
  expect game.heap.line_wear() == [10, 1] + List.filled(62, 0) + [10, 10]
  report = game.heap.report()
  expect report.is_worn_out and report.overruns == 0 and line_writes(game.heap) == 31
  expect report.wear.program.line_writes == 27 and report.wear.copying.line_writes == 2
  expect report.wear.replacing == Tally { writes: 2, bytes: 128, line_writes: 2 }

  // That byte is in a line that has hardly been worn.
  expect game.heap.write(board, 90, "x") fails :worn_out
  expect game.heap.write(board, 0, "") succeeds
  expect game.heap.report() == report
}

fn Game.fill_board(edit self, byte: Int) { @heap.write(@heap.get(@board), 0, [u8(byte); 100]) }

test "a write that needs two spares is refused whole if there's one" {
  var game = Game.new(Settings { ..frail, spare_lines: 1 })
  for byte in 1..=9 { game.fill_board(byte) }
  expect game.fill_board(10) fails :worn_out
  expect game.heap.bytes(game.heap.get(game.board)) == [9; 100] and line_writes(game.heap) == 20
  expect game.heap.report().spares_left == 1 and game.heap.report().is_worn_out

  // The spare that's left would do for this.
  expect game.write_scores(1) fails :worn_out
}

test "a write that needs two spares takes both if there are two" {
  var game = Game.new(Settings { ..frail, spare_lines: 2 })
  for byte in 1..=10 { game.fill_board(byte) }
  expect game.heap.line_wear()[64..] == [2, 2] and line_writes(game.heap) == 24
  expect not game.heap.report().is_worn_out
}

test "a link change that wears nothing needs no spare, but a worn-out store refuses it" {
  var game = Game.new(frail, links: 1)
  (first, second) = (game.heap.hold(game.heap.allocate()), game.heap.allocate())
  board = game.heap.get(game.board)
  game.heap.set_link(board, 0, game.heap.get(first))
  game.write_scores(8)
  expect game.heap.set_link(board, 0, second) succeeds
  expect game.heap.report().worst_line == 10 and not game.heap.report().is_worn_out

  expect game.heap.set_link(board, 0, each(none, some(board))) fails :worn_out
  expect game.heap.set_link(board, 0, game.heap.get(first)) fails :worn_out
  expect game.heap.link(board, 0) == second and line_writes(game.heap) == 11

  // The board can still be linked to.
  page = game.heap.allocate(links: 1)
  game.heap.set_link(page, 0, game.heap.get(game.board))
  expect game.heap.link(page, 0) == game.heap.get(game.board)
}

test "the collector's writes use spares too" {
  var game = Game.new(Settings { ..frail, spare_lines: 1 })
  game.write_scores(9)
  game.heap.collect()
  expect not game.is_in_store() and game.heap.report().overruns == 0

  collect_times(edit game.heap, 20)
  expect game.is_in_store() and game.shown_score() == 9
  expect game.heap.line_wear()[64] == 3 and line_writes(game.heap) == 14
  expect not game.heap.report().is_worn_out
}

test "a million scores go through ten spares" {
  var game = Game.new(Settings { ..large, endurance: 100_000, spare_lines: 16 })
  game.write_scores(1_000_000)
  report = game.heap.report()
  expect game.shown_score() == 1_000_000 and line_writes(game.heap) == 1_000_012
  expect (report.lines_retired, report.spares_left, report.worst_line) == (10, 6, 100_000)
}

test "spares add no room for objects" {
  var heap = Heap.new(Settings { ..frail, spare_lines: 100 })
  expect heap.allocate(bytes: 4089) fails :too_large
  _ = heap.hold(heap.allocate(bytes: 4088))
  expect heap.allocate(bytes: 1009) fails :full
}

test "with no endurance the spares are never used, and aren't in the list of wear" {
  var game = Game.new(Settings { ..frail, endurance: none, spare_lines: 2 })
  game.write_scores(100)
  report = game.heap.report()
  expect game.heap.line_wear().size == 64 and report.worst_line == 101
  expect (report.lines_retired, report.spares_left, report.nearly_worn_lines) == (0, 2, 0)
}

test "the largest endurance doesn't overflow" {
  var game = Game.new(Settings { ..frail, endurance: Int.max_value() })
  game.write_scores(3)
  expect game.heap.report().nearly_worn_lines == 0
}

test "a collection with no spare overruns, and what it brought back stays and can be written" {
  var game = Game.new(frail)
  game.write_scores(9)
  game.heap.collect()
  report = game.heap.report()
  expect not game.is_in_store() and report.is_worn_out
  expect report.overruns == 1 and report.worst_line == 11 and report.nearly_worn_lines == 1

  game.write_scores(1)
  collect_times(edit game.heap, 20)
  expect not game.is_in_store() and game.shown_score() == 10 and line_writes(game.heap) == 12

  // It takes up ordinary memory until it's released, and then it's freed from both.
  expect game.heap.allocate(bytes: 881) fails :worn_out
  game.heap.release(game.board)
  expect game.heap.allocate(bytes: 1008) succeeds
  expect game.heap.report().fragile_bytes_used == 0
}

test "once the store is worn out, objects are made as long as ordinary memory can hold them" {
  var game = Game.new(Settings { ..frail, spare_lines: 2 })
  expect game.write_scores(28) fails :worn_out

  var pages = List.filled_by(4, _ => game.heap.hold(game.heap.allocate(bytes: 240)))
  expect game.heap.allocate(bytes: 240) fails :worn_out
  game.heap.release(pages[0])
  pages[0] = game.heap.hold(game.heap.allocate(bytes: 240))
  expect game.heap.allocate(bytes: 2000) fails :worn_out
  expect game.heap.allocate(bytes: 5000) fails :too_large

  collect_times(edit game.heap, 10)
  expect game.is_in_store() and game.shown_score() == 27 and line_writes(game.heap) == 31
  expect pages.all(page => game.heap.place(game.heap.get(page)) is :ordinary)
}

test "what a worn-out store links to stays in ordinary memory, until its owner is garbage" {
  var game = Game.new(frail, links: 1)
  page = game.heap.allocate(bytes: 900)
  game.heap.set_link(game.heap.get(game.board), 0, page)
  game.write_scores(8)
  expect game.write_scores(1) fails :worn_out
  expect game.heap.set_link(game.heap.get(game.board), 0, none) fails :worn_out

  collect_times(edit game.heap, 10)
  linked = game.heap.link(game.heap.get(game.board), 0) else panic("the link was lost")
  expect game.heap.place(linked) == :ordinary
  expect game.heap.write(linked, 0, "news") succeeds
  expect game.heap.allocate(bytes: 900) fails :worn_out

  game.heap.release(game.board)
  expect game.heap.allocate(bytes: 900) succeeds
  expect game.heap.report().fragile_bytes_used == 0 and line_writes(game.heap) == 11
}

test "an allocation that runs out of spares still makes a blank object" {
  var heap = Heap.new(Settings { ..frail, fragile_bytes: 2048, endurance: 2, spare_lines: 1 })
  film = heap.allocate(bytes: 2000)
  heap.write(film, 0, [1; 2000])
  heap.write(film, 56, [2; 128])

  remake = heap.allocate(bytes: 2000)
  expect heap.bytes(remake) == [0; 2000]
  report = heap.report()
  expect (report.lines_retired, report.overruns, report.worst_line) == (1, 3, 3)
  expect line_writes(heap) == 69 and report.is_worn_out
}

test "an allocation follows the old rules to its end, though its first collection overruns" {
  var game = Game.new(frail)
  scrap = game.heap.hold(game.heap.allocate(bytes: 1912))
  game.write_scores(9)
  _ = game.heap.hold(game.heap.allocate(bytes: 1016))
  game.heap.release(scrap)

  // The board comes back with an overrun, and then the store has 2,960 bytes free, in two gaps.
  if each(false, true) {
    expect game.heap.allocate(bytes: 2952) succeeds
    expect game.heap.report().activity.compactions == 1
  } else {
    expect game.heap.allocate(bytes: 2953) fails :full
  }

  expect game.heap.report().is_worn_out and game.shown_score() == 9
}

test "an allocation whose first collection overruns still compacts the store, and collects again" {
  var heap = Heap.new(Settings {
    ordinary_bytes: 256,
    fragile_bytes: 256,
    nursery_percent: 10,
    probation: 1,
    endurance: 2,
  })

  // Each of these takes a line. That leaves two gaps, and the first has taken its endurance.
  roots = List.filled_by(4, _ => heap.hold(heap.allocate(bytes: 48)))
  collect_times(edit heap, 2)
  heap.write(heap.get(roots[0]), 0, "x")
  for index in [0, 2] { heap.release(roots[index]) }
  heap.collect_all()

  // The smaller moves out to the first gap, and the larger fits neither.
  (smaller, larger) = (heap.hold(heap.allocate()), heap.hold(heap.allocate(bytes: 64)))
  expect heap.report().worst_line == 2 and not heap.report().is_worn_out
  expect heap.allocate(bytes: 240) succeeds
  expect heap.report().activity.compactions == 1 and heap.report().is_worn_out
  expect [smaller, larger].all(root => place_of(heap, root) is :fragile)
}
