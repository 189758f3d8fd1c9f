import ./store { Tally }

// No two of its numbers are the same, so a row that shows the wrong one can't pass.
fn sample(scale: Int) -> Report {
  Report {
    wear: Wear {
      program: Tally { writes: 1 * scale, bytes: 100 * scale, line_writes: 10 * scale },
      allocation: Tally { writes: 2 * scale, bytes: 200 * scale, line_writes: 20 * scale },
      copying: Tally { writes: 4 * scale, bytes: 400 * scale, line_writes: 40 * scale },
      link_repair: Tally { writes: 8 * scale, bytes: 800 * scale, line_writes: 80 * scale },
    },
    worst_line: 31 * scale,
    activity: Activity {
      collections: 53 * scale,
      full_collections: 52 * scale,
      compactions: 51 * scale,
      moved_out: Movement { objects: 61 * scale, bytes: 610 * scale },
      brought_back: Movement { objects: 71 * scale, bytes: 710 * scale },
    },
    ordinary_bytes_used: 91 * scale,
    fragile_bytes_used: 92 * scale,
  }
}

test "each row of a comparison shows its own figure, from each report" {
  comparison = Comparison { by_writes: sample(1), by_age: sample(1000) }
  expect "{comparison}" == """
                                      by writes         by age
    Fragile line writes                     150        150,000
      by the program                         10         10,000
      allocating large objects               20         20,000
      copying                                40         40,000
      repairing links                        80         80,000
    Writes to the most worn line             31         31,000
    Fragile bytes written                 1,500      1,500,000
    Objects moved out                        61         61,000
      their bytes                           610        610,000
    Objects brought back                     71         71,000
      their bytes                           710        710,000
    Collections                              53         53,000
      full ones                              52         52,000
    Compactions of the store                 51         51,000
    """
}

fn sample_with_endurance(scale: Int, is_worn_out: Bool) -> Report {
  report = sample(scale)
  replacing = Tally { writes: 16 * scale, bytes: 1600 * scale, line_writes: 160 * scale }
  Report {
    ..report,
    wear: Wear { ..report.wear, replacing },
    endurance: 99,
    lines_retired: 21 * scale,
    spares_left: 22 * scale,
    nearly_worn_lines: 23 * scale,
    overruns: 24 * scale,
    is_worn_out,
  }
}

test "with an endurance, a comparison shows replacing and five more figures" {
  comparison = Comparison {
    by_writes: sample_with_endurance(1, is_worn_out: false),
    by_age: sample_with_endurance(1000, is_worn_out: true),
  }

  expect "{comparison}" == """
                                      by writes         by age
    Fragile line writes                     310        310,000
      by the program                         10         10,000
      allocating large objects               20         20,000
      copying                                40         40,000
      repairing links                        80         80,000
      replacing worn lines                  160        160,000
    Writes to the most worn line             31         31,000
    Fragile bytes written                 3,100      3,100,000
    Objects moved out                        61         61,000
      their bytes                           610        610,000
    Objects brought back                     71         71,000
      their bytes                           710        710,000
    Collections                              53         53,000
      full ones                              52         52,000
    Compactions of the store                 51         51,000
    Lines retired                            21         21,000
    Spares left                              22         22,000
    Nearly worn lines                        23         23,000
    Overruns                                 24         24,000
    Worn out                                 no            yes
    """
}
