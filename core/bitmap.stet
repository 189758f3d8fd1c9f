// A bit for each cell of a memory, kept apart from that memory. It serves as the collector's marks
// and as the allocator's record of what's in use, so neither has to write to what it describes.

const all_ones = u64.max_value()

pub type Bitmap { words: List<u64>, pub readonly size: Size }
  claim @words.size == (@size + 63) / 64
  claim every at in @size..@words.size * 64 { not has_bit(@words[at / 64], at % 64) }

// What the claims mean by a bit's being set.
pub spec fn Bitmap.is_set(self, at: Int) -> Bool {
  0 <= at < @size and at / 64 < @words.size and has_bit(@words[at / 64], at % 64)
}

// How many of the bits below a place are set.
pub spec fn Bitmap.rank(self, at: Int) -> Int {
  claim 0 <= result <= max(at, 0)

  if at <= 0 { 0 } else { @rank(at - 1) + Int(@is_set(at - 1)) }
}

pub fn Bitmap.new(size: Size) -> Bitmap {
  claim result.size == size
  claim every at in 0..size { not result.is_set(at) }

  Bitmap { words: List.filled(size.ceil_div(64), u64(0)), size }
}

pub fn Bitmap.has(self, at: Size) -> Bool {
  claim result == @is_set(at)

  (@words[at / 64] >> (at % 64)) & 1 == 1
}

pub fn Bitmap.add(edit self, at: Size) {
  require at < @size
  claim @size == old @size
  claim every bit in 0..@size { @is_set(bit) == (bit == at or (old self).is_set(bit)) }

  @words[at / 64] |= u64(1) << (at % 64)
}

pub fn Bitmap.remove(edit self, at: Size) {
  require at < @size
  claim @size == old @size
  claim every bit in 0..@size { @is_set(bit) == (bit != at and (old self).is_set(bit)) }

  @words[at / 64] &= ~(u64(1) << (at % 64))
}

pub fn Bitmap.add_range(edit self, start: Size, end: Size) {
  require start < end <= @size
  claim @size == old @size
  claim every bit in 0..@size {
    @is_set(bit) == (start <= bit < end or (old self).is_set(bit))
  }

  fill_bits(edit @words, start, end, true)
}

pub fn Bitmap.remove_range(edit self, start: Size, end: Size) {
  require start < end <= @size
  claim @size == old @size
  claim every bit in 0..@size {
    @is_set(bit) == (not (start <= bit < end) and (old self).is_set(bit))
  }

  fill_bits(edit @words, start, end, false)
}

inline fn fill_bits(edit words: [u64], start: Size, end: Size, is_set: Bool) {
  require start < end
  claim every word in 0..words.size {
    every bit in 0..64 {
      has_bit(words[word], bit)
        == if start <= word * 64 + bit < end { is_set } else { has_bit((old words)[word], bit) }
    }
  }

  last = (end - 1) / 64
  var mask = all_ones <<% (start % 64)
  for next in start / 64..last {
    invariant every bit in 0..64 { has_bit(mask, bit) == (start <= next * 64 + bit) }
    invariant every word in 0..words.size {
      every bit in 0..64 {
        has_bit(words[word], bit)
          == if start <= word * 64 + bit and word < next {
            is_set
          } else {
            has_bit((old words)[word], bit)
          }
      }
    }

    words[next] = filled(words[next], mask, is_set)
    mask = all_ones
  }

  words[last] = filled(words[last], mask & (all_ones >> (63 - (end - 1) % 64)), is_set)
}

inline fn filled(word: u64, mask: u64, is_set: Bool) -> u64 {
  claim every bit in 0..64 {
    has_bit(result, bit) == if has_bit(mask, bit) { is_set } else { has_bit(word, bit) }
  }

  if is_set { word | mask } else { word & ~mask }
}

pub fn Bitmap.count(self) -> Int {
  claim result == @rank(@size)

  proof whole_words_rank(self, @words.size)
  proof clear_run_adds_nothing(self, @size, @words.size * 64)
  @words.sum(word => word.count_ones())
}

// Returns the first set bit in start..end, or end if there's none.
pub fn Bitmap.next_set(self, start: Size, end: Size) -> Size {
  claim result == end or (start <= result < end and @is_set(result))
  claim every at in start..result { not @is_set(at) }

  @next(start, end, true)
}

// Returns the first clear bit in start..end, or end if there's none.
pub fn Bitmap.next_clear(self, start: Size, end: Size) -> Size {
  claim result == end or (start <= result < end and not @is_set(result))
  claim every at in start..result { @is_set(at) }

  @next(start, end, false)
}

inline fn Bitmap.next(self, start: Size, end: Size, is_set: Bool) -> Size {
  require end <= @size
  claim result == end or (start <= result < end and @is_set(result) == is_set)
  claim every at in start..result { @is_set(at) != is_set }

  flip = if is_set { 0 } else { all_ones }
  var at: Int = start
  while at < end {
    invariant every passed in start..min(at, end) { @is_set(passed) != is_set }

    rest = (@words[at / 64] ^ flip) >> (at % 64)
    prove every bit in 0..64 {
      has_bit(@words[at / 64] ^ flip, bit) == (has_bit(@words[at / 64], bit) == is_set)
    }

    proof finds_the_lowest_bit(@words[at / 64] ^ flip, at % 64)
    if rest != 0 { return min(at + rest.trailing_zeros(), end) }
    at += 64 - at % 64
  }

  end
}

// Says in constant time how many of a bitmap's set bits are below a place. That's where the cell at
// that place goes when the marked cells slide together.
pub type Ranks { pub readonly bitmap: read Bitmap, before_word: List<u32> }
  claim @before_word.size == @bitmap.words.size + 1
  claim every word, before in @before_word { before == @bitmap.rank(word * 64) }

pub fn Ranks.new(bitmap: Bitmap) -> Ranks {
  claim identical(result.bitmap, bitmap)

  var before_word = List.filled(bitmap.words.size + 1, u32(0))
  for index, word in bitmap.words {
    proof rank_in_word(bitmap, index, 64)
    before_word[index + 1] = before_word[index] + u32(word.count_ones())
  }

  Ranks { bitmap, before_word }
}

pub fn Ranks.below(self, at: Size) -> Size {
  require at <= @bitmap.size
  claim result == @bitmap.rank(at)

  whole_words = Int(@before_word[at / 64])
  if at % 64 == 0 { return whole_words }
  proof rank_in_word(@bitmap, at / 64, at % 64)
  whole_words + (@bitmap.words[at / 64] <<% (64 - at % 64)).count_ones()
}

// A run of set bits stays in one piece when the set bits slide together.
pub proof fn set_run_adds_its_size(bitmap: Bitmap, start: Int, end: Int) {
  require 0 <= start <= end, every at in start..end { bitmap.is_set(at) }
  claim every at in start..=end { bitmap.rank(at) == bitmap.rank(start) + at - start }
}

pub proof fn clear_run_adds_nothing(bitmap: Bitmap, start: Int, end: Int) {
  require 0 <= start <= end, every at in start..end { not bitmap.is_set(at) }
  claim bitmap.rank(end) == bitmap.rank(start)
}

// No two set bits slide to the same place, or past each other.
pub proof fn ranks_keep_order(bitmap: Bitmap, low: Int, high: Int) {
  require 0 <= low <= high
  claim bitmap.rank(low) + Int(low < high and bitmap.is_set(low)) <= bitmap.rank(high)
  claim bitmap.rank(high) - bitmap.rank(low) <= high - low
}

pub proof fn filling_a_run(before: Bitmap, after: Bitmap, start: Int, end: Int, at: Int) {
  require 0 <= start <= end, 0 <= at <= after.size
  require every bit in start..end { not before.is_set(bit) }
  require every bit in 0..after.size {
    after.is_set(bit) == (start <= bit < end or before.is_set(bit))
  }

  claim after.rank(at) == before.rank(at) + min(at, end) - min(at, start)
}

proof fn finds_the_lowest_bit(word: u64, from: Int) {
  require 0 <= from < 64

  spec lowest = from + (word >> from).trailing_zeros()
  claim (word >> from) == 0 or has_bit(word, lowest)
  claim every bit in 0..64 {
    if from <= bit < lowest { not has_bit(word, bit) }
  }

  claim (word >> from) != 0 or lowest >= 64
}

proof fn counts_one_more_bit(word: u64, bits: Int) {
  require 1 <= bits < 64
  claim (word <<% (63 - bits)).count_ones()
    == (word <<% (64 - bits)).count_ones() + Int(has_bit(word, bits))
}

proof fn rank_in_word(bitmap: Bitmap, word: Int, bits: Int) {
  require 0 <= word < bitmap.words.size, 1 <= bits <= 64
  decreases bits
  claim bitmap.rank(word * 64 + bits)
    == bitmap.rank(word * 64) + (bitmap.words[word] <<% (64 - bits)).count_ones()

  prove bitmap.is_set(word * 64 + bits - 1) == has_bit(bitmap.words[word], bits - 1)

  if bits > 1 {
    rank_in_word(bitmap, word, bits - 1)
    counts_one_more_bit(bitmap.words[word], bits - 1)
  }
}

proof fn whole_words_rank(bitmap: Bitmap, words: Int) {
  require 0 <= words <= bitmap.words.size
  claim bitmap.rank(words * 64) == bitmap.words[..words].sum(word => word.count_ones())

  if words > 0 {
    whole_words_rank(bitmap, words - 1)
    rank_in_word(bitmap, words - 1, 64)
  }
}

// Once the set bits have slid together, there are no gaps between them.
pub proof fn every_rank_is_taken(bitmap: Bitmap, end: Int, place: Int) {
  require 0 <= place < bitmap.rank(end)
  decreases end
  claim any at in 0..end { bitmap.is_set(at) and bitmap.rank(at) == place }

  if place < bitmap.rank(end - 1) { every_rank_is_taken(bitmap, end - 1, place) }
}

pub proof fn ranks_never_fall(bitmap: Bitmap) {
  claim every high in 0..=bitmap.size {
    every low in 0..=high { bitmap.rank(low) <= bitmap.rank(high) }
  }
}
