// Counts an object's recent writes. Time is cut into periods as long as a probation, and a write is
// recent during its own period and the next. So every object is judged over the same stretch of
// time, and that stretch covers the whole of any probation that's ending.

pub data Writes { this_period: u32 = 0, last_period: u32 = 0 }

pub fn Writes.recent(self) -> Size { Int(@this_period) + @last_period }

// An object that's written four billion times in a period is as busy as one can be.
pub fn Writes.plus_one(self) -> Writes {
  claim result.this_period == min(@this_period + 1, (1 << 32) - 1)
  claim result.last_period == @last_period

  Writes { ..self, this_period: @this_period.saturating_add(1) }
}

pub fn Writes.in_next_period(self) -> Writes { Writes { last_period: @this_period } }

// In ordinary memory, the counts are the object's prefix.
pub inline fn Writes.load(memory: [u8], prefix: Size) -> Writes {
  Writes { this_period: memory.load_le32(prefix), last_period: memory.load_le32(prefix + 4) }
}

pub inline fn Writes.store(self, edit memory: [u8], prefix: Size) {
  memory.store_le32(prefix, @this_period)
  memory.store_le32(prefix + 4, @last_period)
}
