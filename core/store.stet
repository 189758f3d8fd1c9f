// The simulated fragile memory. Its bytes are private to this module, and only `write` changes
// them, so nothing can reach them without being counted.

// The store wears in lines. A write wears each line that it touches once, however little of the
// line it covers.
pub const line_size = 64

pub type Cause = program | allocation | copying | link_repair

pub data Tally { writes: Int = 0, bytes: Int = 0, line_writes: Int = 0 }

pub data Wear {
  program: Tally = Tally {},      // The caller's own writes
  allocation: Tally = Tally {},   // Setting up objects that are too large for ordinary memory
  copying: Tally = Tally {},      // The collector's moving objects into the store, or within it
  link_repair: Tally = Tally {},  // The collector's pointing the way to objects that have moved
}

fn Wear.by(self, cause: Cause) -> edit Tally {
  match cause {
    :program => @program
    :allocation => @allocation
    :copying => @copying
    :link_repair => @link_repair
  }
}

pub fn Wear.total(self) -> Tally {
  claim result.writes == Cause.all.sum(cause => @by(cause).writes)
  claim result.bytes == Cause.all.sum(cause => @by(cause).bytes)
  claim result.line_writes == Cause.all.sum(cause => @by(cause).line_writes)

  tallies = [@program, @allocation, @copying, @link_repair]
  Tally {
    writes: tallies.sum(tally => tally.writes),
    bytes: tallies.sum(tally => tally.bytes),
    line_writes: tallies.sum(tally => tally.line_writes),
  }
}

pub type Store {
  pub readonly bytes: List<u8>,
  pub readonly line_wear: List<Int>,
  pub readonly worst_line: Int,
  pub readonly wear: Wear,
}
  // The report's figures agree with the lines' own counts.
  claim @line_wear.sum()
    == @wear.program.line_writes
      + @wear.allocation.line_writes
      + @wear.copying.line_writes
      + @wear.link_repair.line_writes
  claim every count in @line_wear { count <= @worst_line }
  claim @worst_line == 0 or any count in @line_wear { count == @worst_line }

// Whether any of the `size` bytes from `at` is in the line.
spec fn touches(at: Int, size: Int, line: Int) -> Bool {
  at < (line + 1) * line_size and line * line_size < at + size
}

pub fn Store.new(size: Size) -> Store {
  Store {
    bytes: List.filled(size, u8(0)),
    line_wear: List.filled(size.ceil_div(line_size), 0),
    worst_line: 0,
    wear: Wear {},
  }
}

pub fn Store.write(edit self, at: Size, bytes: [u8], cause: Cause) {
  require not bytes.is_empty(), at + bytes.size <= @bytes.size
  spec before = old @wear.by(cause)

  claim @bytes.size == old @bytes.size and @bytes[at..at + bytes.size] == bytes
  claim @line_wear.size == old @line_wear.size
  claim every line, count in @line_wear {
    count == (old @line_wear)[line] + Int(touches(at, bytes.size, line))
  }

  claim @wear.by(cause).writes == before.writes + 1
    and @wear.by(cause).bytes == before.bytes + bytes.size
  claim every other: Cause { other == cause or @wear.by(other) == old @wear.by(other) }

  // No byte changes without being counted.
  claim every index, byte in @bytes { at <= index < at + bytes.size or byte == (old @bytes)[index] }

  @bytes[at..at + bytes.size].copy_from(bytes)
  first = at / line_size
  end = (at + bytes.size - 1) / line_size + 1
  for line in first..end {
    @line_wear[line] += 1
    @worst_line = max(@worst_line, @line_wear[line])
  }

  edit tally = @wear.by(cause)
  tally.writes += 1
  tally.bytes += bytes.size
  tally.line_writes += end - first
}

// Has the same effect on the bytes as `write`, but skips the lines that already hold the right
// ones, since reading costs no wear.
pub fn Store.write_changes(edit self, at: Size, bytes: [u8], cause: Cause) {
  require at + bytes.size <= @bytes.size
  claim @bytes.size == old @bytes.size and @bytes[at..at + bytes.size] == bytes
  claim every index, byte in @bytes { at <= index < at + bytes.size or byte == (old @bytes)[index] }

  each_piece(at, bytes.size, (start, end) => {
    piece = bytes[start..end]
    if @bytes[at + start..at + end] != piece { @write(at + start, piece, cause) }
  })
}

// Sets bytes to zero, and skips the lines where they're zero already.
pub fn Store.clear(edit self, at: Size, size: Size, cause: Cause) {
  require at + size <= @bytes.size
  claim @bytes.size == old @bytes.size
  claim every index, byte in @bytes {
    byte == if at <= index < at + size { 0 } else { (old @bytes)[index] }
  }

  zeros = [u8(0); line_size]
  each_piece(at, size, (start, end) => @write_changes(at + start, zeros[..end - start], cause))
}

// Cuts the `size` bytes from `at` where the lines end. The pieces' offsets count from `at`.
pub inline fn each_piece(at: Size, size: Size, visit: fn(Int, Int)) {
  var start = 0
  while start < size {
    end = min(start + line_size - (at + start) % line_size, size)
    visit(start, end)
    start = end
  }
}
