// A bit for each cell of a memory, kept apart from that memory. It serves as the collector's marks
// and as the allocator's record of what's in use, so neither has to write to what it describes.

const all_ones = u64.max_value()

pub type Bitmap { words: List<u64>, pub readonly size: Size }

pub fn Bitmap.new(size: Size) -> Bitmap {
  Bitmap { words: List.filled(size.ceil_div(64), u64(0)), size }
}

pub fn Bitmap.has(self, at: Size) -> Bool { (@words[at / 64] >> (at % 64)) & 1 == 1 }

pub fn Bitmap.add(edit self, at: Size) { @words[at / 64] |= u64(1) << (at % 64) }

pub fn Bitmap.add_range(edit self, start: Size, end: Size) {
  require start < end <= @size

  each_mask(start, end, (word, mask) => { @words[word] |= mask })
}

pub fn Bitmap.remove_range(edit self, start: Size, end: Size) {
  require start < end <= @size

  each_mask(start, end, (word, mask) => { @words[word] &= ~mask })
}

// Calls visit with each word that the range reaches, and the bits of it that the range covers.
inline fn each_mask(start: Size, end: Size, visit: fn(Int, u64)) {
  require start < end

  last = (end - 1) / 64
  var mask = all_ones <<% (start % 64)
  for word in start / 64..last {
    visit(word, mask)
    mask = all_ones
  }

  visit(last, mask & (all_ones >> (63 - (end - 1) % 64)))
}

pub fn Bitmap.clear(edit self) { @words.fill(0) }

pub fn Bitmap.count(self) -> Int { @words.sum(word => word.count_ones()) }

// Returns the first set bit in start..end, or end if there's none.
pub fn Bitmap.next_set(self, start: Size, end: Size) -> Size { @next(start, end, 0) }

// Returns the first clear bit in start..end, or end if there's none.
pub fn Bitmap.next_clear(self, start: Size, end: Size) -> Size { @next(start, end, all_ones) }

inline fn Bitmap.next(self, start: Size, end: Size, flip: u64) -> Size {
  require end <= @size

  var at: Int = start
  while at < end {
    rest = (@words[at / 64] ^ flip) >> (at % 64)
    if rest != 0 { return min(at + rest.trailing_zeros(), end) }
    at += 64 - at % 64
  }

  end
}

// Says in constant time how many of a bitmap's set bits are below a place. That's where the cell at
// that place goes when the marked cells slide together.
pub type Ranks { pub readonly bitmap: read Bitmap, before_word: List<u32> }

pub fn Ranks.new(bitmap: Bitmap) -> Ranks {
  var before_word = List.filled(bitmap.words.size + 1, u32(0))
  for index, word in bitmap.words {
    before_word[index + 1] = before_word[index] + u32(word.count_ones())
  }

  Ranks { bitmap, before_word }
}

pub fn Ranks.below(self, at: Size) -> Size {
  require at <= @bitmap.size

  whole_words = Int(@before_word[at / 64])
  if at % 64 == 0 { return whole_words }
  whole_words + (@bitmap.words[at / 64] <<% (64 - at % 64)).count_ones()
}
