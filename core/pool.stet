// A table whose entries keep their numbers while others come and go.

pub type Pool<T: Plain> { slots: List<T?> = [], vacant: List<u32> = [] }

pub fn Pool.new() -> Pool<T> { Pool {} }

pub fn Pool.add(edit self, take entry: T) -> Size {
  if @vacant.pop() is some(index) {
    @slots[index] = entry
    return index
  }

  @slots.push(entry)
  @slots.size - 1
}

pub fn Pool.get(self, index: Size) -> edit T? { try (try @slots.get(index)) }

pub fn Pool.at(self, index: Size) -> edit T { @slots[index] else panic("the entry was removed") }

pub fn Pool.remove(edit self, index: Size) -> ignorable T {
  entry = @slots[index].take() else panic("the entry was already removed")
  @vacant.push(u32(index))
  entry
}

pub fn Pool.each(self, visit: fn(Size, T)) {
  for index, slot in @slots {
    if slot is some(entry) { visit(index, entry) }
  }
}

pub fn Pool.edit_each(edit self, visit: fn(edit T)) {
  for edit slot in @slots {
    if edit slot is some(entry) { visit(edit entry) }
  }
}

// Lets keep change each entry, and removes those for which it returns false.
pub fn Pool.retain(edit self, keep: fn(edit T) -> Bool) {
  for index in 0..@slots.size {
    if edit @slots[index] is some(entry) and not keep(edit entry) { @remove(index) }
  }
}
