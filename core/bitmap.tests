data Change { start: u8, size: u8, is_set: Bool }

test "a Bitmap agrees with a list of Bools" (changes: List<Change>, start: u8) {
  size = each(256, 300)
  var bitmap = Bitmap.new(size), plain = List.filled(size, false)
  for change in changes {
    end = min(Int(change.start) + change.size + 1, size)
    plain[change.start..end].fill(change.is_set)
    if not change.is_set {
      bitmap.remove_range(change.start, end)
    } else if change.size == 0 {
      bitmap.add(change.start)
    } else {
      bitmap.add_range(change.start, end)
    }
  }

  ranks = Ranks.new(bitmap)
  for at in 0..size { expect bitmap.has(at) == plain[at] }
  for at in 0..=size { expect ranks.below(at) == plain[..at].count(bit => bit) }
  expect bitmap.count() == plain.count(bit => bit)

  places = List.filled_by(size - start, offset => start + offset)
  expect bitmap.next_set(start, size) == (places.first_where(at => plain[at]) else size)
  expect bitmap.next_clear(start, size) == (places.first_where(at => not plain[at]) else size)
}
