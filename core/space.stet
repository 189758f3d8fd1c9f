// Hands out the fragile store's cells. It keeps no free list inside the store, so freeing an object
// writes nothing there.
import ./bitmap { Bitmap }
import ./layout { Address }

const region_cells = 4096

pub type Space {
  pub readonly used: Bitmap,
  pub readonly used_cells: Size = 0,

  // Each search starts where the last one ended, even if cells before that have been freed. That
  // spreads the wear over the whole store.
  cursor: Size = 0,

  // No gap is larger than this. It saves searching a full store again for each object.
  gap_limit: Size,

  // The same for the gaps that begin in each region, so that a search can pass over crowded ones.
  region_limits: List<u32>,
}

pub fn Space.new(cells: Size) -> Space {
  region_limits = List.filled(cells.ceil_div(region_cells), u32(cells))
  Space { used: Bitmap.new(cells), gap_limit: cells, region_limits }
}

// Returns none only if there's no gap that large.
pub fn Space.reserve(edit self, cells: Size) -> Address? {
  require cells > 0

  if cells > @gap_limit { return none }
  at = @find_gap(@cursor, cells) else @find_gap(0, cells) else {
    @gap_limit = cells - 1
    return none
  }

  @used.add_range(at, at + cells)
  @used_cells += cells
  @cursor = at + cells

  // What's left of the gap may now begin in a later region.
  if @cursor < @used.size { @region_limits[@cursor / region_cells] = u32(@gap_limit) }
  at
}

fn Space.find_gap(edit self, start: Size, cells: Size) -> Size? {
  var at = start
  while at < @used.size {
    region = at / region_cells
    end = min((region + 1) * region_cells, @used.size)
    if cells > @region_limits[region] {
      at = end
      continue
    }

    var largest = 0
    while at < end {
      gap = @used.next_clear(at, end)
      at = if gap == end { end } else { @used.next_set(gap, min(gap + cells, @used.size)) }
      if at - gap == cells { return gap }
      largest = max(largest, at - gap)
    }

    // The first region may have gaps before the start, which this search hasn't seen.
    if region * region_cells >= start { @region_limits[region] = u32(largest) }
  }

  none
}

fn Space.forget_limits(edit self) {
  @gap_limit = @free_cells()
  @region_limits.fill(u32(@gap_limit))
}

// Frees every cell but these.
pub fn Space.keep_only(edit self, take live: Bitmap) {
  require live.size == @used.size

  @used_cells = live.count()
  @used = live
  @forget_limits()
}

pub fn Space.free_cells(self) -> Size { @used.size - @used_cells }

// Gathers the used cells at the start of the store, and returns where they were.
pub fn Space.pack(edit self) -> Bitmap {
  scattered = replace(edit @used, Bitmap.new(@used.size))
  if @used_cells > 0 { @used.add_range(0, @used_cells) }
  @cursor = @used_cells
  @forget_limits()
  scattered
}
