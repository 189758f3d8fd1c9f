// Hands out the fragile store's cells. It keeps no free list inside the store, so freeing an object
// writes nothing there.
import ./bitmap { Bitmap }
import ./layout { Address }

pub type Space {
  pub readonly used: Bitmap,
  pub readonly used_cells: Size = 0,

  // Each search starts where the last one ended, even if cells before that have been freed. That
  // spreads the wear over the whole store.
  cursor: Size = 0,

  // No gap is larger than this. It saves searching a full store again for each object.
  gap_limit: Size,
}

pub fn Space.new(cells: Size) -> Space { Space { used: Bitmap.new(cells), gap_limit: cells } }

// Returns none only if there's no gap that large.
pub fn Space.reserve(edit self, cells: Size) -> Address? {
  require cells > 0

  if cells > @gap_limit { return none }
  at = @used.find_gap(@cursor, cells) else @used.find_gap(0, cells) else {
    @gap_limit = cells - 1
    return none
  }

  @used.add_range(at, at + cells)
  @used_cells += cells
  @cursor = at + cells
  at
}

// Frees every cell but these.
pub fn Space.keep_only(edit self, take live: Bitmap) {
  require live.size == @used.size

  @used_cells = live.count()
  @gap_limit = live.size - @used_cells
  @used = live
}

pub fn Space.free_cells(self) -> Size { @used.size - @used_cells }

// Gathers the used cells at the start of the store, and returns where they were.
pub fn Space.pack(edit self) -> Bitmap {
  scattered = replace(edit @used, Bitmap.new(@used.size))
  if @used_cells > 0 { @used.add_range(0, @used_cells) }
  @cursor = @used_cells
  @gap_limit = @free_cells()
  scattered
}
