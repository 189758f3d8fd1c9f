// A table whose entries keep their numbers while others come and go. The entries are kept together,
// in no set order, so going through them costs nothing for those that have gone.

// What a number stands for: the entry at this turn, nothing for now, or nothing at all.
type Slot = used(u32) | set_aside | vacant

pub type Pool<T: Plain> {
  pub readonly entries: List<T> = [],
  pub readonly numbers: List<u32> = [],  // Those of the entries, in the same order
  slots: List<Slot> = [],                // One for each number
  vacant: List<u32> = [],
}
  claim @numbers.size == @entries.size
  claim every turn, number in @numbers {
    number < @slots.size and @slots[number] is :used(place) and place == turn
  }
  claim every number, slot in @slots {
    if slot is :used(turn) { turn < @numbers.size and @numbers[turn] == number }
  }
  claim every number in @vacant { number < @slots.size and @slots[number] is :vacant }
  claim every later in 0..@vacant.size {
    every earlier in 0..later { @vacant[earlier] != @vacant[later] }
  }

pub spec fn Pool.turn_of(self, number: Int) -> Int {
  if 0 <= number < @slots.size and @slots[number] is :used(turn) { turn } else { -1 }
}

pub spec fn Pool.entry(self, number: Int) -> T? {
  if 0 <= @turn_of(number) < @entries.size { @entries[@turn_of(number)] } else { none }
}

pub fn Pool.new() -> Pool<T> {
  claim result.size() == 0

  Pool {}
}

// How many entries there are, which is what it costs to go through them.
pub fn Pool.size(self) -> Size { @numbers.size }

pub fn Pool.add(edit self, take entry: T) -> Size {
  claim (old self).entry(result) is none and identical(@entry(result), some(old entry))
  claim every other: Int {
    other == result or identical(@entry(other), (old self).entry(other))
  }

  claim @size() == old @size() + 1

  number = @vacant.pop() else u32(@slots.size)
  if number == @slots.size { @slots.push(:vacant) }
  @slots[number] = :used(u32(@entries.size))
  @numbers.push(number)
  @entries.push(entry)
  number
}

pub fn Pool.get(self, number: Size) -> edit T? {
  :used(turn) = try @slots.get(number) else return none
  @entries[turn]
}

pub fn Pool.at(self, number: Size) -> edit T {
  :used(turn) = @slots[number] else panic("the entry was removed")
  @entries[turn]
}

pub fn Pool.remove(edit self, number: Size) -> ignorable T {
  claim identical((old self).entry(number), some(result)) and @entry(number) is none
  claim every other: Int {
    other == number or identical(@entry(other), (old self).entry(other))
  }

  claim @size() == old @size() - 1
  claim every turn in 0..(old self).turn_of(number) {
    identical(@entries[turn], (old @entries)[turn])
  }

  entry = @set_aside(number)
  @vacate(number)
  entry
}

// Removes an entry, but keeps its number from `add` until it has been taken up or vacated.
pub fn Pool.set_aside(edit self, number: Size) -> T {
  claim identical((old self).entry(number), some(result)) and @entry(number) is none
  claim every other: Int {
    other == number or identical(@entry(other), (old self).entry(other))
  }

  claim @size() == old @size() - 1
  claim every turn in 0..(old self).turn_of(number) {
    identical(@entries[turn], (old @entries)[turn])
  }

  // The last entry takes its place.
  :used(turn) = @slots[number] else panic("the entry was already removed")
  @slots[@numbers[@numbers.size - 1]] = :used(turn)
  @slots[number] = :set_aside
  _ = @numbers.swap_remove(turn)
  @entries.swap_remove(turn)
}

// Adds an entry under a number that was set aside.
pub fn Pool.take_up(edit self, number: Size, take entry: T) {
  claim (old self).entry(number) is none and identical(@entry(number), some(old entry))
  claim every other: Int {
    other == number or identical(@entry(other), (old self).entry(other))
  }

  claim @size() == old @size() + 1

  if @slots[number] is not :set_aside { panic("the number wasn't set aside") }
  @slots[number] = :used(u32(@entries.size))
  @numbers.push(u32(number))
  @entries.push(entry)
}

// Lets `add` use a number that was set aside.
pub fn Pool.vacate(edit self, number: Size) {
  claim identical(@entries, old @entries) and @numbers == old @numbers
  claim every other: Int { @turn_of(other) == (old self).turn_of(other) }

  if @slots[number] is not :set_aside { panic("the number wasn't set aside") }
  @slots[number] = :vacant
  @vacant.push(u32(number))
}

pub fn Pool.replace_each(edit self, change: fn(T) -> T) {
  claim every number: Int {
    if (old self).entry(number) is some(entry) {
      identical(@entry(number), some(change(entry)))
    } else {
      @entry(number) is none
    }
  }

  @entries = @entries.map(change)
}

pub fn Pool.retain(edit self, keep: fn(T) -> Bool) {
  claim every number: Int {
    if (old self).entry(number) is some(entry) and keep(entry) {
      identical(@entry(number), some(entry))
    } else {
      @entry(number) is none
    }
  }

  for turn, next in copy @numbers {
    invariant every number: Int {
      if (old self).entry(number) is some(entry)
          and ((old self).turn_of(number) >= turn or keep(entry)) {
        identical(@entry(number), some(entry))
      } else {
        @entry(number) is none
      }
    }

    if not keep(@at(next)) { @remove(next) }
  }
}
