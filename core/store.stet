// The simulated fragile memory. Its bytes are private to this module, and only `write` changes
// them, so nothing can reach them without being counted.

// The store wears in lines. A write wears each line that it touches once, however little of the
// line it covers.
pub const line_size = 64

// How many writes a line can take. A new spare takes two at once: the copy, and the write itself.
pub type Endurance = Int where it >= 2

pub type Cause = program | allocation | copying | link_repair | replacing

pub data Tally { writes: Int = 0, bytes: Int = 0, line_writes: Int = 0 }

pub data Wear {
  program: Tally = Tally {},      // The caller's own writes
  allocation: Tally = Tally {},   // Setting up objects that are too large for ordinary memory
  copying: Tally = Tally {},      // The collector's moving objects into the store, or within it
  link_repair: Tally = Tally {},  // The collector's pointing the way to objects that have moved
  replacing: Tally = Tally {},    // Copying worn lines to the spares that take their places
}

fn Wear.by(self, cause: Cause) -> edit Tally {
  match cause {
    :program => @program
    :allocation => @allocation
    :copying => @copying
    :link_repair => @link_repair
    :replacing => @replacing
  }
}

pub fn Wear.total(self) -> Tally {
  claim result.writes == Cause.all.sum(cause => @by(cause).writes)
  claim result.bytes == Cause.all.sum(cause => @by(cause).bytes)
  claim result.line_writes == Cause.all.sum(cause => @by(cause).line_writes)

  tallies = [@program, @allocation, @copying, @link_repair, @replacing]
  Tally {
    writes: tallies.sum(tally => tally.writes),
    bytes: tallies.sum(tally => tally.bytes),
    line_writes: tallies.sum(tally => tally.line_writes),
  }
}

// A spare answers to the addresses of the line that it replaces. So the bytes stay where they are
// in the simulation, and it's only the counting that moves.
pub type Store {
  pub readonly bytes: List<u8>,
  pub readonly line_wear: List<Int>,  // The store's own lines, and with an endurance the spares
  pub readonly worst_line: Int = 0,
  pub readonly wear: Wear = Wear {},

  pub readonly endurance: Endurance?,
  pub readonly spares_left: Size,
  pub readonly lines_retired: Size = 0,
  pub readonly nearly_worn_lines: Int = 0,
  pub readonly overruns: Int = 0,

  // This is set by a refusal or an overrun. The store still takes writes, so that the call that
  // overran can finish, and it's for the heap to make no more after that.
  pub readonly is_worn_out: Bool = false,

  // With an endurance, how far on in `line_wear` each line's spare is, or 0 if it has none. Memory
  // that's all zeros costs nothing until it's written.
  detours: List<u32>,
}
  // The report's figures agree with the lines' own counts.
  claim @line_wear.sum()
    == @wear.program.line_writes
      + @wear.allocation.line_writes
      + @wear.copying.line_writes
      + @wear.link_repair.line_writes
      + @wear.replacing.line_writes
  claim every count in @line_wear { count <= @worst_line }
  claim @worst_line == 0 or any count in @line_wear { count == @worst_line }
  claim if @endurance is some(limit) {
    @overruns == @line_wear.sum(count => max(count - limit, 0))
      and @nearly_worn_lines + @lines_retired == @line_wear.count(count => 10 * count >= 9 * limit)
  }

  // No line takes more than its endurance until the spares are gone and the store is worn out.
  claim if @endurance is some(limit) {
    every count in @line_wear { count <= limit or (@is_worn_out and @spares_left == 0) }
  }
  claim if @endurance is none { not @is_worn_out and @lines_retired == 0 and @overruns == 0 }

  // The spares are used in order, and no two lines share one.
  claim if @endurance is not none {
    @detours.size == (@bytes.size + 63) / 64
      and @line_wear.size == @detours.size + @lines_retired + @spares_left
      and (every spare in @detours.size + @lines_retired..@line_wear.size {
        @line_wear[spare] == 0
      })
      and every line, detour in @detours {
        line + detour < @detours.size + @lines_retired
          and every other in 0..line { other + @detours[other] != line + detour }
      }
  }

// Whether any of the `size` bytes from `at` is in the line.
spec fn touches(at: Int, size: Int, line: Int) -> Bool {
  at < (line + 1) * line_size and line * line_size < at + size
}

// The place in `line_wear` that counts a line's writes now, and how many it has taken.
spec fn Store.place_of(self, line: Int) -> Int {
  if 0 <= line < @detours.size { line + @detours[line] } else { line }
}

spec fn Store.taken_by(self, line: Int) -> Int { @line_wear.get(@place_of(line)) else 0 }

spec fn Store.needs_spare(self, line: Int) -> Bool {
  @endurance is some(limit) and @taken_by(line) >= limit
}

// How many of the lines from `first` up to `end` need a spare.
spec fn Store.spent_among(self, first: Int, end: Int) -> Int {
  claim result >= 0
  decreases max(end - first, 0)

  if end <= first { 0 } else { @spent_among(first, end - 1) + Int(@needs_spare(end - 1)) }
}

// How many spares a write of these bytes needs.
pub spec fn Store.spares_for(self, at: Int, size: Int) -> Int {
  if @endurance is none or size == 0 { 0 } else { @spent_among(at / 64, (at + size + 63) / 64) }
}

// Whether each line from `first` up to `end` has taken one write, and no other has. Those that were
// spent have the next spares in address order, as far as those went, and keep their old counts.
spec fn Store.has_worn(self, before: Store, first: Int, end: Int) -> Bool {
  (every place, count in @line_wear {
    count == before.line_wear.get(place) or any line in first..end { @place_of(line) == place }
  })
    and every line in 0..@detours.size {
      turn = before.spent_among(first, line)
      if first <= line < end and before.needs_spare(line) and turn < before.spares_left {
        @place_of(line) == @detours.size + before.lines_retired + turn and @taken_by(line) == 2
      } else {
        @place_of(line) == before.place_of(line)
          and @taken_by(line) == before.taken_by(line) + Int(first <= line < end)
      }
    }
}

// Whether a spare has been used for each line that needed one, and an overrun counted for the rest.
spec fn Store.has_replaced(self, before: Store, needed: Int) -> Bool {
  used = min(needed, before.spares_left)
  @endurance == before.endurance
    and @spares_left == before.spares_left - used
    and @lines_retired == before.lines_retired + used
    and @overruns == before.overruns + needed - used
    and @is_worn_out == (before.is_worn_out or needed > used)
}

// Whether just these line writes have been added to the tallies, with the copies that they caused.
spec fn Store.has_counted(self, before: Store, cause: Cause, lines: Int) -> Bool {
  @bytes == before.bytes and @line_wear.size == before.line_wear.size and every kind: Cause {
    copies = if kind is :replacing { @lines_retired - before.lines_retired } else { 0 }
    @wear.by(kind).writes == before.wear.by(kind).writes + copies
      and @wear.by(kind).bytes == before.wear.by(kind).bytes + 64 * copies
      and @wear.by(kind).line_writes
        == before.wear.by(kind).line_writes + copies + if kind == cause { lines } else { 0 }
  }
}

// Whether nothing has changed, except perhaps that the store has refused a write.
pub spec fn Store.is_unwritten_since(self, before: Store) -> Bool {
  @bytes == before.bytes
    and @line_wear == before.line_wear
    and @wear == before.wear
    and @spares_left == before.spares_left
    and @overruns == before.overruns
}

pub fn Store.new(size: Size, endurance: Endurance? = none, spares: Size = 0) -> Store {
  lines = size.ceil_div(line_size)
  Store {
    bytes: List.filled(size, u8(0)),
    line_wear: List.filled(if endurance is none { lines } else { lines + spares }, 0),
    endurance,
    spares_left: spares,
    detours: List.filled(if endurance is none { 0 } else { lines }, u32(0)),
  }
}

// Returns whether a write that can be refused may go ahead. One that needs more spares than are
// left wears the store out. The size is 0 for a change that's kept outside the store.
pub inline fn Store.admit(edit self, at: Size, size: Size) -> Bool {
  claim result == (not old @is_worn_out and (old self).spares_for(at, size) <= old @spares_left)
  claim identical(self, Store { ..old self, is_worn_out: not result })

  endurance = @endurance else return true
  if @spares_needed(at, size, endurance) > @spares_left { @is_worn_out = true }
  not @is_worn_out
}

fn Store.spares_needed(self, at: Size, size: Size, endurance: Endurance) -> Size {
  proved require @endurance == endurance
  claim result == @spares_for(at, size)

  if size == 0 { return 0 }

  var needed = 0
  for line in at / line_size..(at + size - 1) / line_size + 1 {
    // Each line so far that has taken its endurance needs one spare.
    invariant needed == @spent_among(at / 64, line)

    if @is_spent(line, endurance) { needed += 1 }
  }

  needed
}

// Replaces the worn lines that it touches while there are spares, and overruns the rest.
pub inline fn Store.write(edit self, at: Size, bytes: [u8], cause: Cause) {
  require not bytes.is_empty(), at + bytes.size <= @bytes.size
  claim @bytes.size == old @bytes.size and @bytes[at..at + bytes.size] == bytes
  claim @line_wear.size == old @line_wear.size
  claim if @endurance is none {
    every line, count in @line_wear {
      count == (old @line_wear)[line] + Int(touches(at, bytes.size, line))
    }
  } else {
    @has_worn(old self, at / 64, (at + bytes.size + 63) / 64)
  }

  claim @has_replaced(old self, (old self).spares_for(at, bytes.size))

  // The write is counted under its own cause, and each copy to a spare under replacing.
  claim every kind: Cause {
    (before, after) = (old @wear.by(kind), @wear.by(kind))
    copies = if kind is :replacing { @lines_retired - old @lines_retired } else { 0 }
    if kind == cause or copies > 0 {
      after.writes == before.writes + Int(kind == cause) + copies
        and after.bytes == before.bytes + (if kind == cause { bytes.size } else { 0 }) + 64 * copies
    } else {
      after == before
    }
  }

  // No byte changes without being counted.
  claim every index, byte in @bytes { at <= index < at + bytes.size or byte == (old @bytes)[index] }

  // These are kept apart, so that a store with no endurance doesn't pay for the other's work.
  if @endurance is some(endurance) {
    @write_with_endurance(at, bytes, endurance, cause)
  } else {
    @write_without_endurance(at, bytes, cause)
  }
}

fn Store.write_without_endurance(edit self, at: Size, bytes: [u8], cause: Cause) {
  proved require @endurance is none and not bytes.is_empty() and at + bytes.size <= @bytes.size

  @bytes[at..at + bytes.size].copy_from(bytes)
  first = at / line_size
  end = (at + bytes.size - 1) / line_size + 1
  for line in first..end {
    @line_wear[line] += 1
    @worst_line = max(@worst_line, @line_wear[line])
  }

  edit tally = @wear.by(cause)
  tally.writes += 1
  tally.bytes += bytes.size
  tally.line_writes += end - first
}

fn Store.write_with_endurance(
  edit self,
  at: Size,
  bytes: [u8],
  endurance: Endurance,
  cause: Cause,
) {
  proved require @endurance == endurance and not bytes.is_empty() and at + bytes.size <= @bytes.size

  @wear_down_all(at / line_size, (at + bytes.size - 1) / line_size + 1, endurance, cause)
  @bytes[at..at + bytes.size].copy_from(bytes)
  edit tally = @wear.by(cause)
  tally.writes += 1
  tally.bytes += bytes.size
}

// Returns the place in `line_wear` of what takes a line's writes: the line, or its latest spare.
fn Store.serving(self, line: Size) -> Size { line + @detours[line] }

fn Store.is_spent(self, line: Size, endurance: Endurance) -> Bool {
  @line_wear[@serving(line)] >= endurance
}

fn Store.wear_down_all(edit self, first: Size, end: Size, endurance: Endurance, cause: Cause) {
  proved require @endurance == endurance and first <= end <= @detours.size
  claim @has_worn(old self, first, end)
    and @has_replaced(old self, (old self).spent_among(first, end))
  claim @has_counted(old self, cause, end - first)

  for line in first..end {
    invariant @has_worn(old self, first, line)
    invariant @has_replaced(old self, (old self).spent_among(first, line))

    // The tallies have kept up with the lines so far.
    invariant @has_counted(old self, cause, line - first)

    @wear_down(line, endurance, cause)
  }
}

fn Store.wear_down(edit self, line: Size, endurance: Endurance, cause: Cause) {
  proved require @endurance == endurance and line < @detours.size
  claim @has_worn(old self, line, line + 1)
    and @has_replaced(old self, Int((old self).needs_spare(line)))
  claim @has_counted(old self, cause, 1)

  if @is_spent(line, endurance) and @spares_left > 0 { @replace(line) }

  edit count = @line_wear[@serving(line)]
  count += 1
  if count > endurance {
    @overruns += 1
    @is_worn_out = true
  }

  // This is nine tenths, rounded up.
  if count == endurance - endurance / 10 { @nearly_worn_lines += 1 }
  @worst_line = max(@worst_line, count)
  @wear.by(cause).line_writes += 1
}

// Retires a spent line, and copies it to the next spare.
fn Store.replace(edit self, line: Size) {
  proved require line < @detours.size and @needs_spare(line) and @spares_left > 0

  spare = @detours.size + @lines_retired
  @detours[line] = u32(spare - line)
  @spares_left -= 1
  @lines_retired += 1
  @nearly_worn_lines -= 1

  @line_wear[spare] += 1
  @wear.replacing.writes += 1
  @wear.replacing.bytes += line_size
  @wear.replacing.line_writes += 1
}

// Has the same effect on the bytes as `write`, but skips the lines that already hold the right
// ones, since reading costs no wear.
pub fn Store.write_changes(edit self, at: Size, bytes: [u8], cause: Cause) {
  require at + bytes.size <= @bytes.size
  claim @bytes.size == old @bytes.size and @bytes[at..at + bytes.size] == bytes
  claim every index, byte in @bytes { at <= index < at + bytes.size or byte == (old @bytes)[index] }

  each_piece(at, bytes.size, (start, end) => {
    piece = bytes[start..end]
    if @bytes[at + start..at + end] != piece { @write(at + start, piece, cause) }
  })
}

// Sets bytes to zero, and skips the lines where they're zero already.
pub fn Store.clear(edit self, at: Size, size: Size, cause: Cause) {
  require at + size <= @bytes.size
  claim @bytes.size == old @bytes.size
  claim every index, byte in @bytes {
    byte == if at <= index < at + size { 0 } else { (old @bytes)[index] }
  }

  zeros = [u8(0); line_size]
  each_piece(at, size, (start, end) => @write_changes(at + start, zeros[..end - start], cause))
}

// Cuts the `size` bytes from `at` where the lines end. The pieces' offsets count from `at`.
pub inline fn each_piece(at: Size, size: Size, visit: fn(Int, Int)) {
  var start = 0
  while start < size {
    end = min(start + line_size - (at + start) % line_size, size)
    visit(start, end)
    start = end
  }
}
