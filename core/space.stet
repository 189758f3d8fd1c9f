// Hands out the fragile store's cells. It keeps no free list inside the store, so freeing an object
// writes nothing there.
import ./bitmap { Bitmap }
import ./layout { Address }

const region_cells = 4096

pub type Space {
  pub readonly used: Bitmap,
  pub readonly used_cells: Size = 0,

  // Where the next search starts. It moves on past each reservation, even if cells before that have
  // been freed, which spreads the wear over the whole store. `search_from` and `pack` also move it.
  pub readonly cursor: Size = 0,

  // No gap is larger than this. It saves searching a full store again for each object.
  gap_limit: Size,

  // The same for the gaps that begin in each region, so that a search can pass over crowded ones.
  region_limits: List<u32>,
}
  claim @used_cells == @used.rank(@used.size)
  claim @region_limits.size == (@used.size + region_cells - 1) / region_cells
  claim every at in 0..@used.size { not is_gap(@used, at, @gap_limit + 1) }
  claim every at in 0..@used.size {
    not begins_gap(@used, at, @region_limits[at / region_cells] + 1)
  }

// Whether this many cells from `at` are all in the store, and free.
pub spec fn is_gap(used: Bitmap, at: Int, cells: Int) -> Bool {
  0 <= at and at + cells <= used.size and every cell in at..at + cells { not used.is_set(cell) }
}

// The same, where `at` is the first cell of its gap.
spec fn begins_gap(used: Bitmap, at: Int, cells: Int) -> Bool {
  is_gap(used, at, cells) and (at == 0 or used.is_set(at - 1))
}

pub spec fn has_gap(used: Bitmap, cells: Int) -> Bool {
  any at in 0..used.size { is_gap(used, at, cells) }
}

pub fn Space.new(cells: Size) -> Space {
  claim result.used.size == cells and result.used_cells == 0

  region_limits = List.filled(cells.ceil_div(region_cells), u32(cells))
  Space { used: Bitmap.new(cells), gap_limit: cells, region_limits }
}

pub fn Space.reserve(edit self, cells: Size) -> Address? {
  require cells > 0

  // No cell is handed out twice, and none is withheld.
  claim if result is some(at) {
    is_gap(old @used, at, cells)
  } else {
    not has_gap(old @used, cells)
  }

  claim @used.size == old @used.size
  claim every cell in 0..@used.size {
    @used.is_set(cell)
      == ((old @used).is_set(cell) or (result is some(at) and at <= cell < at + cells))
  }

  if cells > @gap_limit { return none }
  at = @find_gap(@cursor, cells) else @find_gap(0, cells) else {
    @gap_limit = cells - 1
    return none
  }

  spec before = @used
  @used.add_range(at, at + cells)
  proof bitmap.filling_a_run(before, @used, at, at + cells, @used.size)
  @used_cells += cells
  @cursor = at + cells

  // What's left of the gap may now begin in a later region.
  if @cursor < @used.size { @region_limits[@cursor / region_cells] = u32(@gap_limit) }
  at
}

// Puts the cursor back, for a caller whose reservations since then are about to be dropped.
pub fn Space.search_from(edit self, cursor: Size) { @cursor = cursor }

fn Space.find_gap(edit self, start: Size, cells: Size) -> Size? {
  require cells > 0
  claim identical(@used, old @used) and @gap_limit == old @gap_limit
  claim if result is some(gap) {
    is_gap(@used, gap, cells)
  } else {
    every gap in start..@used.size { not begins_gap(@used, gap, cells) }
  }

  var at = start
  while at < @used.size {
    // The search has missed no gap.
    invariant every passed in start..at { not begins_gap(@used, passed, cells) }
    invariant at >= @used.size or every passed in max(start, at - at % region_cells)..at {
      at - at % region_cells < start or not begins_gap(@used, passed, 1)
    }

    region = at / region_cells
    end = min((region + 1) * region_cells, @used.size)
    if cells > @region_limits[region] {
      at = end
      continue
    }

    var largest = 0
    while at < end {
      // It has missed none in this region either.
      invariant every passed in start..at { not begins_gap(@used, passed, cells) }

      // A gap that runs on past the region's end hides no other.
      invariant every passed in end..at { not begins_gap(@used, passed, 1) }
      invariant region * region_cells < start
        or every passed in region * region_cells..at { not begins_gap(@used, passed, largest + 1) }

      gap = @used.next_clear(at, end)
      at = if gap == end { end } else { @used.next_set(gap, min(gap + cells, @used.size)) }
      if at - gap == cells { return gap }
      largest = max(largest, at - gap)
    }

    // The first region may have gaps before the start, which this search hasn't seen.
    if region * region_cells >= start { @region_limits[region] = u32(largest) }
  }

  none
}

// Frees every cell but these, and returns those that were in use.
pub fn Space.keep_only(edit self, take live: Bitmap) -> ignorable Bitmap {
  require live.size == @used.size
  claim identical(@used, old live) and identical(result, old @used)

  @used_cells = live.count()
  @gap_limit = live.size - @used_cells
  @region_limits.fill(u32(@gap_limit))
  prove every at in 0..live.size { not is_gap(live, at, @gap_limit + 1) } by {
    a_gap_is_free(live, at, @gap_limit + 1)
  }

  replace(edit @used, live)
}

pub fn Space.free_cells(self) -> Size { @used.size - @used_cells }

// Gathers the used cells at the start of the store, and returns where they were.
pub fn Space.pack(edit self) -> Bitmap {
  claim identical(result, old @used) and @used.size == old @used.size
  claim every cell in 0..@used.size { @used.is_set(cell) == (cell < old @used_cells) }

  var packed = Bitmap.new(@used.size)
  if @used_cells > 0 { packed.add_range(0, @used_cells) }
  @cursor = @used_cells
  @keep_only(packed)
}

proof fn a_gap_is_free(used: Bitmap, at: Int, cells: Int) {
  require cells > 0
  claim if is_gap(used, at, cells) { cells <= used.size - used.rank(used.size) }

  if is_gap(used, at, cells) { bitmap.clear_run_adds_nothing(used, at, at + cells) }
}

pub proof fn a_gap_is_clear_of(used: Bitmap, gap: Int, cells: Int, start: Int, end: Int) {
  require is_gap(used, gap, cells),
    cells > 0,
    start < end,
    every cell in start..end { used.is_set(cell) }
  claim end <= gap or gap + cells <= start
}
