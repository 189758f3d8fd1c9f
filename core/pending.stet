// The links that marking has yet to follow. They're kept here and not on the call stack, since a
// chain can be any length. The store can have far more objects than there's memory to list, so once
// the list is long, each of those takes just a bit.
import ./bitmap { Bitmap }
import ./layout { Address, Link }
import ./model { cell_in, is_fragile_link }

// A longer list takes more memory. With a shorter one, more time can go on searching the bits.
const cells_per_listed_link = 1024

const region_cells = 1 << 16

pub type Pending {
  pub readonly limit: Size,  // An object of the store is only listed while the list is shorter.
  listed: List<u32> = [],

  // The first cells of the store's objects that the list had no room for, none of which is below
  // `lowest`. A region has no bits until it needs one.
  spilled: List<Bitmap> = [],
  lowest: Size = 0,
}
  // However they're linked, the list never has more of the store's objects than its limit.
  claim every turn, link in @listed {
    if is_fragile_link(link) { turn < @limit }
  }

  claim every pub method { @limit == old @limit }

  claim every bits in @spilled { bits.size == 0 or bits.size == region_cells }
  claim every cell in 0..@lowest { not is_spilled(@spilled, cell) }

spec fn is_spilled(regions: [Bitmap], cell: Int) -> Bool {
  0 <= cell < regions.size * region_cells
    and regions[cell / region_cells].is_set(cell % region_cells)
}

pub spec fn Pending.has(self, link: Int) -> Bool {
  (any listed in @listed { listed == link })
    or (is_fragile_link(link) and is_spilled(@spilled, cell_in(link)))
}

// No object of the store is here twice.
pub spec fn Pending.has_no_repeats(self) -> Bool {
  every later, link in @listed {
    if is_fragile_link(link) {
      not is_spilled(@spilled, cell_in(link))
        and every earlier in 0..later { @listed[earlier] != link }
    }
  }
}

pub fn Pending.new(store_cells: Size) -> Pending {
  claim result.has_no_repeats() and every link: Int { not result.has(link) }
  claim result.limit * 1024 <= store_cells

  Pending { limit: store_cells / cells_per_listed_link }
}

pub inline fn Pending.push(edit self, link: u32) {
  claim every other: Int { @has(other) == (other == link or (old self).has(other)) }
  claim if (old self).has_no_repeats() and (not is_fragile_link(link) or not (old self).has(link)) {
    @has_no_repeats()
  }

  if @listed.size >= @limit and Link.unpack(link) is :fragile(at) {
    @spill(at)
  } else {
    @listed.push(link)
  }
}

fn Pending.spill(edit self, at: Address) {
  claim @listed == old @listed and @limit == old @limit
  claim every cell: Int {
    is_spilled(@spilled, cell) == (cell == at or is_spilled(old @spilled, cell))
  }

  while @spilled.size <= at / region_cells { @spilled.push(Bitmap.new(0)) }
  edit bits = @spilled[at / region_cells]
  if bits.size == 0 { bits = Bitmap.new(region_cells) }
  bits.add(at % region_cells)
  @lowest = min(@lowest, at)
}

pub inline fn Pending.pop(edit self) -> u32? {
  claim if result is some(link) {
    @has_given_up(old self, link)
  } else {
    @has_no_repeats() and every link: Int { not (old self).has(link) and not @has(link) }
  }

  if @listed.pop() is some(link) { return link }
  Link.fragile(try @unspill()).pack()
}

// Takes the lowest, so that they're scanned in the order that they lie in the store.
fn Pending.unspill(edit self) -> Address? {
  claim @listed == old @listed and @limit == old @limit
  claim if result is some(at) {
    is_spilled(old @spilled, at) and every cell: Int {
      is_spilled(@spilled, cell) == (cell != at and is_spilled(old @spilled, cell))
    }
  } else {
    every cell: Int { not is_spilled(old @spilled, cell) }
  }

  while @lowest / region_cells < @spilled.size {
    start = @lowest.round_down(region_cells)
    edit bits = @spilled[@lowest / region_cells]
    offset = bits.next_set(@lowest - start, bits.size)
    if offset < bits.size {
      bits.remove(offset)
      @lowest = start + offset
      return @lowest
    }

    @lowest = start + region_cells
  }

  none
}

// Whether the link has been taken out, and no other.
pub spec fn Pending.has_given_up(self, before: Pending, link: Int) -> Bool {
  before.has(link)
    and (every other: Int { other == link or @has(other) == before.has(other) })
    and if before.has_no_repeats() {
      @has_no_repeats() and (not is_fragile_link(link) or not @has(link))
    }
}
