// Why compacting the store keeps each object's bytes and links.

part of fragile

spec fn packed_link(link: Int, used: Bitmap) -> Int {
  if is_fragile_link(link) { fragile_link(used.rank(cell_in(link))) } else { link }
}

// Whether the first `size` bytes of a body have been copied, with their links packed, and no other
// byte has changed.
spec fn is_packed_copy(
  after: [u8],
  to: Int,
  before: [u8],
  from: Int,
  links: Int,
  size: Int,
  used: Bitmap,
) -> Bool {
  differs_only_in(after, before, to, to + size)
    and (every offset in 0..size {
      8 <= offset < 8 + 4 * links or after.get(to + offset) == before.get(from + offset)
    })
    and every index in 0..links {
      8 + 4 * index >= size
        or link_at(after, to, index) == packed_link(link_at(before, from, index), used)
    }
}

spec fn links_to_repair(memory: [u8], body: Int, links: Int, used: Bitmap) -> Int {
  if links <= 0 { return 0 }
  last = link_at(memory, body, links - 1)
  links_to_repair(memory, body, links - 1, used) + Int(packed_link(last, used) != last)
}

// What a home holds: a guest's header, or any other object's whole body.
spec data StoredPart { links: Int, size: Int }

spec fn stored_part(bytes: [u8], body: Int) -> StoredPart {
  links = word_at(bytes, body)
  if links == (1 << 32) - 1 { return StoredPart { links: 0, size: 8 } }
  StoredPart { links, size: 8 + 4 * links + word_at(bytes, body + 4) }
}

spec fn Heap.cells_at_home(self, home: Int) -> Int {
  if word_at(@store.bytes, home * 16) != (1 << 32) - 1 {
    return (stored_part(@store.bytes, home * 16).size + 15) / 16
  }

  guest = @guests.entry(word_at(@store.bytes, home * 16 + 4)) else return 0
  (8 + 4 * word_at(@ordinary, guest.at * 16 + 8) + word_at(@ordinary, guest.at * 16 + 12) + 15) / 16
}

spec fn Heap.packed_site(self, id: Int) -> Site {
  home = @model.site(id).home else return @model.site(id)
  Site { ..@model.site(id), home: @space.used.rank(home) }
}

spec fn Heap.packed_model(self) -> Model {
  claim result.objects == @model.objects and result.sites.size == @model.sites.size
  claim every id, site in result.sites { site == @packed_site(id) }

  Model { ..@model, sites: range_list(0, @model.sites.size).map(id => @packed_site(id)) }
}

spec fn is_packing(used: Bitmap, move: Move) -> Bool {
  move.after.sites.size == move.before.sites.size and every id in 0..move.before.sites.size {
    packed_link(move.before.link(id), used) == move.after.link(id)
  }
}

spec fn Heap.has_packed_counts(self, before: Heap) -> Bool {
  (every key, writes in @fragile_writes {
    any home, earlier in before.fragile_writes {
      key == before.space.used.rank(home) and writes == earlier
    }
  })
    and every home, _ in before.fragile_writes {
      any key, _ in @fragile_writes { key == before.space.used.rank(home) }
    }
}

// Whether these bytes have the object where compacting puts it.
spec fn Heap.is_packed(self, bytes: [u8], id: Int) -> Bool {
  home = @model.site(id).home else return true
  to = @space.used.rank(home) * 16
  word_at(bytes, to) == word_at(@store.bytes, home * 16)
    and word_at(bytes, to + 4) == word_at(@store.bytes, home * 16 + 4)
    and (@model.site(id).at is not none
      or (has_data(bytes, to, @model.object(id))
        and every index in 0..@model.object(id).links.size {
          link_at(bytes, to, index)
            == packed_link(link_at(@store.bytes, home * 16, index), @space.used)
        }))
}

// The objects below this cell have been packed, and the rest are untouched.
spec fn Heap.is_packed_below(self, bytes: [u8], end: Int) -> Bool {
  differs_only_in(bytes, @store.bytes, 0, end * 16) and every id in 0..@model.sites.size {
    if @model.site(id).home is some(home) and home < end { @is_packed(bytes, id) }
  }
}

spec fn Heap.starts_a_home(self, at: Int) -> Bool {
  at >= @space.used.size or @model.find(fragile_link(at)) is not none
}

proof fn finds_the_next_home(heap: Heap, from: Int, next: Int) {
  require heap.is_laid_out(), heap.has_no_stray_fragile_cells()
  require from == 0 or any id in 0..heap.model.sites.size {
    heap.model.site(id).home == from - heap.model.object(id).fragile_cells()
  }

  require next == heap.space.used.size or (from <= next and heap.space.used.is_set(next))
  require every cell in from..next { not heap.space.used.is_set(cell) }
  claim heap.starts_a_home(next)
  claim every id in 0..heap.model.sites.size {
    heap.model.site(id).home is not some(home) or not (from <= home < next)
  }
}

// A home's cells are all in use, so they stay together, and below all that came after them.
proof fn a_home_stays_whole(heap: Heap, id: Int, home: Int) {
  spec used = heap.space.used
  spec cells = heap.model.object(id).fragile_cells()

  require heap.is_laid_out(), heap.model.site(id).home == home

  claim every cell in home..=home + cells { used.rank(cell) == used.rank(home) + cell - home }
  claim every later in home + cells..=used.size { used.rank(home) + cells <= used.rank(later) }
}

proof fn packing_an_object(start: Heap, before: Heap, bytes: [u8], home: Int, end: Int, next: Int) {
  spec used = start.space.used
  spec id = start.model.find(fragile_link(home)) else -1
  spec object = start.model.object(id)
  spec stored = stored_part(before.store.bytes, home * 16)
  spec to = used.rank(home) * 16

  require start.is_intact(), start.model.site(id).home == home
  require before.ordinary == start.ordinary,
    identical(before.guests, start.guests),
    start.is_packed_below(before.store.bytes, home)
  require is_packed_copy(bytes, to, before.store.bytes, home * 16, stored.links, stored.size, used)
  require end == home + before.cells_at_home(home), end <= next or next == used.size
  require every cell in end..next { not used.is_set(cell) }

  claim end == home + object.fragile_cells() and start.is_packed_below(bytes, next)

  model.a_write_spares_a_body(
    before.store.bytes,
    start.store.bytes,
    0,
    home * 16,
    home * 16,
    object,
  )

  prove end == home + object.fragile_cells()
  prove start.is_packed(bytes, id)
  prove every other in 0..start.model.sites.size {
    if start.model.site(other).home is some(at) {
      used.is_set(at) and (other == id or at < home or at >= end)
    }
  }

  prove every other in 0..start.model.sites.size {
    if start.model.site(other).home is some(lower) and lower < home {
      start.is_packed(bytes, other)
    }
  } by {
    if start.model.site(other).home is some(lower) and lower < home {
      a_home_stays_whole(start, other, lower)
      prove lower + start.model.object(other).fragile_cells() <= home
      model.a_write_spares_a_body(
        bytes,
        before.store.bytes,
        to,
        to + stored.size,
        used.rank(lower) * 16,
        start.model.object(other),
      )
    }
  }
}

proof fn packing_keeps_objects_apart(before: Heap, after: Heap) {
  spec used = before.space.used

  require before.is_sound(), after.model == before.packed_model()
  require identical(after, Heap {
    ..before,
    space: after.space,
    store: after.store,
    model: after.model,
  })

  require after.store.bytes.size == before.store.bytes.size, after.space.used.size == used.size
  require every cell in 0..used.size {
    after.space.used.is_set(cell) == (cell < used.rank(used.size))
  }

  claim after.is_laid_out()
    and after.has_no_stray_cells()
    and after.ordinary_side_matches(before.model)
  claim is_packing(used, Move { before: before.model, after: after.model })

  prove every id in 0..before.model.sites.size {
    if before.model.site(id).home is some(home) {
      used.rank(home) + before.model.object(id).fragile_cells() <= used.rank(used.size)
        and (every cell in home..=home + before.model.object(id).fragile_cells() {
          used.rank(cell) == used.rank(home) + cell - home
        })
        and every later in home + before.model.object(id).fragile_cells()..=used.size {
          used.rank(home) + before.model.object(id).fragile_cells() <= used.rank(later)
        }
    }
  } by {
    if before.model.site(id).home is some(home) { a_home_stays_whole(before, id, home) }
  }

  prove every id in 0..before.model.sites.size { after.model.site(id) == before.packed_site(id) }
  prove after.model.has_no_overlaps()
  prove after.model.is_closed()
  prove every place in 0..used.rank(used.size) {
    any id in 0..after.model.sites.size { after.model.has_fragile_cell(id, place) }
  } by {
    bitmap.every_rank_is_taken(used, used.size, place)
  }
}

proof fn packed_homes_match(before: Heap, after: Heap) {
  spec used = before.space.used

  require before.is_settled(),
    after.model == before.packed_model(),
    before.is_packed_below(after.store.bytes, used.size)
  require is_packing(used, Move { before: before.model, after: after.model }),
    after.has_packed_counts(before)
  require every number: Int {
    if before.bridges.entry(number) is some(bridge) {
      after.bridges.entry(number) is some(now)
        and now.owner == used.rank(bridge.owner)
        and now.index == bridge.index
        and now.target == bridge.target
    } else {
      after.bridges.entry(number) is none
    }
  }

  require every number: Int {
    if before.guests.entry(number) is some(guest) {
      after.guests.entry(number) is some(now)
        and now.home == used.rank(guest.home)
        and now.at == guest.at
    } else {
      after.guests.entry(number) is none
    }
  }

  claim after.fragile_side_matches(after.model) and after.bridges_lead_in()

  prove every id in 0..before.model.sites.size {
    after.model.site(id) == before.packed_site(id) and before.is_packed(after.store.bytes, id)
  }

  prove every id in 0..after.model.sites.size { after.home_matches(id, after.model) }
  prove after.bridges_have_owners()
  prove after.counts_have_objects()
}
