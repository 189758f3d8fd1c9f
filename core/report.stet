// What a heap has done since it was made.
import ./store { Endurance, Wear }

// The bytes are those of the objects' bodies: a header, the links and the data.
pub data Movement { objects: Int = 0, bytes: Int = 0 }

pub fn Movement.add(edit self, bytes: Size) {
  @objects += 1
  @bytes += bytes
}

pub data Activity {
  collections: Int = 0,
  full_collections: Int = 0,  // Those that also marked the fragile store
  compactions: Int = 0,       // Of the fragile store
  moved_out: Movement = Movement {},
  brought_back: Movement = Movement {},
}

pub data Report {
  wear: Wear,
  worst_line: Int,  // How many writes the most worn line has taken
  activity: Activity,

  // These include garbage that hasn't been collected yet.
  ordinary_bytes_used: Int,
  fragile_bytes_used: Int,

  endurance: Endurance? = none,
  lines_retired: Int = 0,
  spares_left: Int = 0,
  nearly_worn_lines: Int = 0,  // Those in service that have taken nine tenths of their endurance
  overruns: Int = 0,           // Line writes past the endurance, for want of a spare
  is_worn_out: Bool = false,
}

// Two reports of the same work, on the same memory.
pub data Comparison { by_writes: Report, by_age: Report }

pub Comparison is Shown {
  fn text(self) -> Text {
    var lines = [table_line("", "by writes", "by age")].list()
    has_endurance = @by_writes.endurance is not none
    baseline = figures(@by_age, has_endurance)
    for index, (label, figure) in figures(@by_writes, has_endurance) {
      lines.push(table_line(label, figure, baseline[index].1))
    }

    lines.join("\n")
  }
}

fn table_line(label: Str, left: Str, right: Str) -> Text {
  "{label.pad_end(28)} {left.pad_start(14)} {right.pad_start(14)}"
}

fn figures(report: Report, has_endurance: Bool) -> List<(Text, Text)> {
  Report { wear, activity, .. } = report
  var counts: List<(Text, Int)> = [
    ("Fragile line writes", wear.total().line_writes),
    ("  by the program", wear.program.line_writes),
    ("  allocating large objects", wear.allocation.line_writes),
    ("  copying", wear.copying.line_writes),
    ("  repairing links", wear.link_repair.line_writes),
  ]

  if has_endurance {
    counts.push(("  replacing worn lines", wear.replacing.line_writes))
  }

  counts += [
    ("Writes to the most worn line", report.worst_line),
    ("Fragile bytes written", wear.total().bytes),
    ("Objects moved out", activity.moved_out.objects),
    ("  their bytes", activity.moved_out.bytes),
    ("Objects brought back", activity.brought_back.objects),
    ("  their bytes", activity.brought_back.bytes),
    ("Collections", activity.collections),
    ("  full ones", activity.full_collections),
    ("Compactions of the store", activity.compactions),
  ]

  rows = counts.map(((label, count)) => (label, count.with_commas()))
  if has_endurance { rows + endurance_figures(report) } else { rows }
}

fn endurance_figures(report: Report) -> List<(Text, Text)> {
  [
    ("Lines retired", report.lines_retired.with_commas()),
    ("Spares left", report.spares_left.with_commas()),
    ("Nearly worn lines", report.nearly_worn_lines.with_commas()),
    ("Overruns", report.overruns.with_commas()),
    ("Worn out", if report.is_worn_out { "yes" } else { "no" }),
  ]
}
