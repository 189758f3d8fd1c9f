test "watching writes saves most of the server's wear" {
  settings = Settings { ordinary_bytes: 1 << 18, fragile_bytes: 1 << 22 }
  comparison = fragile.compare(settings, (edit heap) => serve(edit heap, 30_000))
  expect comparison.by_writes.activity.brought_back.objects > 0
  expect comparison.by_writes.wear.total().line_writes * 2
    < comparison.by_age.wear.total().line_writes
  expect comparison.by_writes.worst_line * 10 < comparison.by_age.worst_line
}

test "with no endurance, the demo prints what it always has" {
  set_time_limit(120s)
  expect "{fragile.compare(memories, (edit heap) => serve(edit heap, requests))}" == """
                                      by writes         by age
    Fragile line writes                 646,656      1,539,383
      by the program                      4,146        875,664
      allocating large objects                0              0
      copying                           642,401        643,911
      repairing links                       109         19,808
    Writes to the most worn line             95         26,957
    Fragile bytes written            40,051,737     47,113,953
    Objects moved out                    19,944         19,852
      their bytes                    40,216,765     40,108,693
    Objects brought back                    109              0
      their bytes                       220,755              0
    Collections                             668            590
      full ones                              18             17
    Compactions of the store                  0              0
    """
}

test "the demo uses up spares only when placement is by age" {
  set_time_limit(120s)
  settings = Settings { ..memories, endurance: 1000, spare_lines: 1000 }
  comparison = fragile.compare(settings, (edit heap) => serve(edit heap, requests))
  (by_writes, by_age) = (comparison.by_writes, comparison.by_age)
  expect by_writes.wear.total().line_writes == 646_656
  expect by_writes.lines_retired == 0 and by_writes.nearly_worn_lines == 0

  expect by_age.wear.total().line_writes == 1_540_037 and by_age.wear.replacing.line_writes == 654
  expect (by_age.lines_retired, by_age.spares_left, by_age.nearly_worn_lines) == (654, 346, 42)
  expect by_age.worst_line == 1000
}
