// The simulated fragile memory. Its bytes are private to this module, and only `write` changes
// them, so nothing can reach them without being counted.

import hint

// The store wears in lines. A write wears each line that it touches once, however little of the
// line it covers.
pub const line_size = 64

// How many writes a line can take. A new spare takes two at once: the copy, and the write itself.
pub type Endurance = Int where it >= 2

pub type Cause = program | allocation | copying | link_repair | replacing

pub data Tally { writes: Int = 0, bytes: Int = 0, line_writes: Int = 0 }

pub data Wear {
  program: Tally = Tally {},      // The caller's own writes
  allocation: Tally = Tally {},   // Setting up objects that are too large for ordinary memory
  copying: Tally = Tally {},      // The collector's moving objects into the store, or within it
  link_repair: Tally = Tally {},  // The collector's pointing the way to objects that have moved
  replacing: Tally = Tally {},    // Copying worn lines to the spares that take their places
}

fn Wear.by(self, cause: Cause) -> edit Tally {
  match cause {
    :program => @program
    :allocation => @allocation
    :copying => @copying
    :link_repair => @link_repair
    :replacing => @replacing
  }
}

pub fn Wear.total(self) -> Tally {
  claim result.writes == Cause.all.sum(cause => @by(cause).writes)
  claim result.bytes == Cause.all.sum(cause => @by(cause).bytes)
  claim result.line_writes == Cause.all.sum(cause => @by(cause).line_writes)

  tallies = [@program, @allocation, @copying, @link_repair, @replacing]
  Tally {
    writes: tallies.sum(tally => tally.writes),
    bytes: tallies.sum(tally => tally.bytes),
    line_writes: tallies.sum(tally => tally.line_writes),
  }
}

// A spare answers to the addresses of the line that it replaces. So the bytes stay where they are
// in the simulation, and it's only the counting that moves.
pub type Store {
  pub readonly bytes: List<u8>,
  pub readonly line_wear: List<Int>,  // The store's own lines, and with an endurance the spares
  pub readonly worst_line: Int = 0,
  pub readonly wear: Wear = Wear {},

  pub readonly endurance: Endurance?,
  pub readonly spares_left: Size,
  pub readonly lines_retired: Size = 0,
  pub readonly nearly_worn_lines: Int = 0,
  pub readonly overruns: Int = 0,

  // This is set by a refusal or an overrun. The store still takes writes, so that the call that
  // overran can finish, and it's for the heap to make no more after that.
  pub readonly is_worn_out: Bool = false,

  // With an endurance, how far on in `line_wear` each line's spare is, or 0 if it has none. Memory
  // that's all zeros costs nothing until it's written.
  detours: List<u32>,
}
  // The report's figures agree with the lines' own counts.
  claim @line_wear.sum()
    == @wear.program.line_writes
      + @wear.allocation.line_writes
      + @wear.copying.line_writes
      + @wear.link_repair.line_writes
      + @wear.replacing.line_writes
  claim every count in @line_wear { count <= @worst_line }
  claim @worst_line == 0 or any count in @line_wear { count == @worst_line }

// Whether any of the `size` bytes from `at` is in the line.
spec fn touches(at: Int, size: Int, line: Int) -> Bool {
  at < (line + 1) * line_size and line * line_size < at + size
}

// Whether nothing has changed, except perhaps that the store has refused a write.
pub spec fn Store.is_unwritten_since(self, before: Store) -> Bool {
  @bytes == before.bytes
    and @line_wear == before.line_wear
    and @wear == before.wear
    and @spares_left == before.spares_left
    and @overruns == before.overruns
}

pub fn Store.new(size: Size, endurance: Endurance? = none, spares: Size = 0) -> Store {
  lines = size.ceil_div(line_size)
  Store {
    bytes: List.filled(size, u8(0)),
    line_wear: List.filled(if endurance is none { lines } else { lines + spares }, 0),
    endurance,
    spares_left: spares,
    detours: List.filled(if endurance is none { 0 } else { lines }, u32(0)),
  }
}

// Returns whether a write that can be refused may go ahead. One that needs more spares than are
// left wears the store out. The size is 0 for a change that's kept outside the store.
pub inline fn Store.admit(edit self, at: Size, size: Size) -> Bool {
  endurance = @endurance else return true
  if @spares_needed(at, size, endurance) > @spares_left { @is_worn_out = true }
  not @is_worn_out
}

fn Store.spares_needed(self, at: Size, size: Size, endurance: Endurance) -> Size {
  hint.no_inline()
  if size == 0 { return 0 }

  var needed = 0
  for line in at / line_size..(at + size - 1) / line_size + 1 {
    if @is_spent(line, endurance) { needed += 1 }
  }

  needed
}

// Replaces the worn lines that it touches while there are spares, and overruns the rest.
pub fn Store.write(edit self, at: Size, bytes: [u8], cause: Cause) {
  require not bytes.is_empty(), at + bytes.size <= @bytes.size
  spec before = old @wear.by(cause)

  claim @bytes.size == old @bytes.size and @bytes[at..at + bytes.size] == bytes
  claim @line_wear.size == old @line_wear.size
  claim if @endurance is none {
    every line, count in @line_wear {
      count == (old @line_wear)[line] + Int(touches(at, bytes.size, line))
    }
  }

  claim @wear.by(cause).writes == before.writes + 1
    and @wear.by(cause).bytes == before.bytes + bytes.size
  claim every other: Cause { other == cause or @wear.by(other) == old @wear.by(other) }

  // No byte changes without being counted.
  claim every index, byte in @bytes { at <= index < at + bytes.size or byte == (old @bytes)[index] }

  @bytes[at..at + bytes.size].copy_from(bytes)
  first = at / line_size
  end = (at + bytes.size - 1) / line_size + 1
  edit tally = @wear.by(cause)
  tally.writes += 1
  tally.bytes += bytes.size
  if @endurance is some(endurance) { return @wear_down_all(first, end, endurance, cause) }

  tally.line_writes += end - first
  for line in first..end {
    @line_wear[line] += 1
    @worst_line = max(@worst_line, @line_wear[line])
  }
}

// Returns the place in `line_wear` of what takes a line's writes: the line, or its latest spare.
fn Store.serving(self, line: Size) -> Size { line + @detours[line] }

fn Store.is_spent(self, line: Size, endurance: Endurance) -> Bool {
  @line_wear[@serving(line)] >= endurance
}

fn Store.wear_down_all(edit self, first: Size, end: Size, endurance: Endurance, cause: Cause) {
  hint.no_inline()  // This would slow the writes to a store with no endurance.
  for line in first..end { @wear_down(line, endurance, cause) }
}

fn Store.wear_down(edit self, line: Size, endurance: Endurance, cause: Cause) {
  if @is_spent(line, endurance) and @spares_left > 0 { @replace(line) }

  edit count = @line_wear[@serving(line)]
  count += 1
  if count > endurance {
    @overruns += 1
    @is_worn_out = true
  }

  // This is nine tenths, rounded up.
  if count == endurance - endurance / 10 { @nearly_worn_lines += 1 }
  @worst_line = max(@worst_line, count)
  @wear.by(cause).line_writes += 1
}

// Retires a spent line, and copies it to the next spare.
fn Store.replace(edit self, line: Size) {
  spare = @detours.size + @lines_retired
  @detours[line] = u32(spare - line)
  @spares_left -= 1
  @lines_retired += 1
  @nearly_worn_lines -= 1

  @line_wear[spare] += 1
  @wear.replacing.writes += 1
  @wear.replacing.bytes += line_size
  @wear.replacing.line_writes += 1
}

// Has the same effect on the bytes as `write`, but skips the lines that already hold the right
// ones, since reading costs no wear.
pub fn Store.write_changes(edit self, at: Size, bytes: [u8], cause: Cause) {
  require at + bytes.size <= @bytes.size
  claim @bytes.size == old @bytes.size and @bytes[at..at + bytes.size] == bytes
  claim every index, byte in @bytes { at <= index < at + bytes.size or byte == (old @bytes)[index] }

  each_piece(at, bytes.size, (start, end) => {
    piece = bytes[start..end]
    if @bytes[at + start..at + end] != piece { @write(at + start, piece, cause) }
  })
}

// Sets bytes to zero, and skips the lines where they're zero already.
pub fn Store.clear(edit self, at: Size, size: Size, cause: Cause) {
  require at + size <= @bytes.size
  claim @bytes.size == old @bytes.size
  claim every index, byte in @bytes {
    byte == if at <= index < at + size { 0 } else { (old @bytes)[index] }
  }

  zeros = [u8(0); line_size]
  each_piece(at, size, (start, end) => @write_changes(at + start, zeros[..end - start], cause))
}

// Cuts the `size` bytes from `at` where the lines end. The pieces' offsets count from `at`.
pub inline fn each_piece(at: Size, size: Size, visit: fn(Int, Int)) {
  var start = 0
  while start < size {
    end = min(start + line_size - (at + start) % line_size, size)
    visit(start, end)
    start = end
  }
}
