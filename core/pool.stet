// A table whose entries keep their numbers while others come and go.

pub type Pool<T: Plain> { slots: List<T?> = [], vacant: List<u32> = [] }
  claim every index in @vacant { index < @slots.size and @slots[index] is none }
  claim every later in 0..@vacant.size {
    every earlier in 0..later { @vacant[earlier] != @vacant[later] }
  }

pub spec fn Pool.entry(self, index: Int) -> T? {
  if 0 <= index < @slots.size { @slots[index] } else { none }
}

pub fn Pool.new() -> Pool<T> {
  claim result.size() == 0

  Pool {}
}

// How many entries there are, which is what it costs to go through them.
pub fn Pool.size(self) -> Size { @slots.size }

pub fn Pool.add(edit self, take entry: T) -> Size {
  claim (old self).entry(result) is none and identical(@entry(result), some(old entry))
  claim every other: Int {
    other == result or identical(@entry(other), (old self).entry(other))
  }

  claim @size() == old @size() + 1

  if @vacant.pop() is some(index) {
    @slots[index] = entry
    return index
  }

  @slots.push(entry)
  @slots.size - 1
}

pub fn Pool.get(self, index: Size) -> edit T? { try (try @slots.get(index)) }

pub fn Pool.at(self, index: Size) -> edit T { @slots[index] else panic("the entry was removed") }

pub fn Pool.remove(edit self, index: Size) -> ignorable T {
  claim identical((old self).entry(index), some(result)) and @entry(index) is none
  claim every other: Int {
    other == index or identical(@entry(other), (old self).entry(other))
  }

  claim @size() == old @size() - 1

  entry = @slots[index].take() else panic("the entry was already removed")
  @vacant.push(u32(index))
  entry
}

pub fn Pool.each(self, visit: fn(Size, T)) {
  for index, slot in @slots {
    if slot is some(entry) { visit(index, entry) }
  }
}

pub fn Pool.replace_each(edit self, change: fn(T) -> T) {
  claim every index: Int {
    if (old self).entry(index) is some(entry) {
      identical(@entry(index), some(change(entry)))
    } else {
      @entry(index) is none
    }
  }

  for edit slot in @slots {
    if edit slot is some(entry) { entry = change(entry) }
  }
}

pub fn Pool.retain(edit self, keep: fn(T) -> Bool) {
  claim every index: Int {
    if (old self).entry(index) is some(entry) and keep(entry) {
      identical(@entry(index), some(entry))
    } else {
      @entry(index) is none
    }
  }

  for index in 0..@slots.size {
    if @slots[index] is some(entry) and not keep(entry) { @remove(index) }
  }
}
