// Closes the gaps between the fragile store's objects. That may rewrite most of them, so it's only
// done when an allocation would otherwise be refused.

part of fragile

// This has to follow a full collection, so that every object in both memories is alive.
fn Heap.compact_store(edit self) {
  used = @space.pack()
  ranks = Ranks.new(used)
  var at = used.next_set(0, used.size)
  while at < used.size { at = used.next_set(at + @pack_object(at, ranks), used.size) }

  @pack_ordinary_links(ranks)
  @roots.replace_each(held => Held { ..held, link: packed(held.link, ranks) })
  @bridges.replace_each(bridge => Bridge { ..bridge, owner: u32(ranks.below(bridge.owner)) })
  @guests.replace_each(guest => Guest { ..guest, home: u32(ranks.below(guest.home)) })
  @fragile_writes =
    Map.of_pairs(@fragile_writes.map((home, writes) => (u32(ranks.below(home)), writes)))
  @activity.compactions += 1
}

fn Heap.pack_ordinary_links(edit self, used: Ranks) {
  var at = 0
  while at < @top {
    shape = @ordinary_shape(at)
    for index in 0..shape.links {
      slot = link_slot(ordinary_body(at), index)
      @ordinary.store_le32(slot, packed(@ordinary.load_le32(slot), used))
    }

    at += shape.ordinary_cells()
  }
}

// Returns what a link has to become once the gaps are closed.
inline fn packed(link: u32, used: Ranks) -> u32 {
  claim result == packed_link(link, used.bitmap)

  :fragile(at) = Link.unpack(link) else return link
  Link.fragile(used.below(at)).pack()
}

// Moves an object down, or repairs its links if it needn't move, and returns its size in cells.
fn Heap.pack_object(edit self, at: Address, used: Ranks) -> Size {
  spec stored = stored_part(old @store.bytes, at * 16)
  claim identical(self, Heap { ..old self, store: @store })
  claim is_packed_copy(
    @store.bytes,
    used.bitmap.rank(at) * 16,
    old @store.bytes,
    at * 16,
    stored.links,
    stored.size,
    used.bitmap,
  )
  claim result == (old self).cells_at_home(at)

  spot = @locate_from_home(at)
  shape = @shape(spot)
  from = fragile_body(at)
  to = fragile_body(used.below(at))

  // A guest's home has nothing worth keeping but its header.
  part = if spot.place is :ordinary { Shape { links: 0, bytes: 0 } } else { shape }
  prove part.links == stored.links and part.body_size() == stored.size
  if to < from { @copy_down(from, to, part, used) } else { @repair_in_place(from, part, used) }
  shape.fragile_cells()
}

// Goes a line at a time, and puts the links right on the way, so that each line is written once.
fn Heap.copy_down(edit self, from: Size, to: Size, shape: Shape, used: Ranks) {
  proved require to < from and to % cell_size == 0
  claim identical(self, Heap { ..old self, store: @store })
  claim is_packed_copy(
    @store.bytes,
    to,
    old @store.bytes,
    from,
    shape.links,
    shape.body_size(),
    used.bitmap,
  )

  var line = [u8(0); store.line_size]
  store.each_piece(to, shape.body_size(), (start, end) => {
    invariant identical(self, Heap { ..old self, store: @store })
    invariant start <= shape.body_size() and (start % cell_size == 0 or start == shape.body_size())
    invariant is_packed_copy(
      @store.bytes,
      to,
      old @store.bytes,
      from,
      shape.links,
      start,
      used.bitmap,
    )

    spec before = @store.bytes
    line[..end - start].copy_from(@store.bytes[from + start..from + end])
    spec raw = line
    first = max(start, header_size) - start
    for word in first / link_size..(min(end, shape.data_offset()) - start) / link_size {
      invariant differs_only_in(line, raw, first, word * 4)
      invariant every done in first / 4..word {
        word_at(line, done * 4) == packed_link(word_at(raw, done * 4), used.bitmap)
      }

      line.store_le32(word * link_size, packed(line.load_le32(word * link_size), used))
    }

    @store.write(to + start, line[..end - start], :copying)
    prove every index in 0..shape.links {
      if start <= 8 + 4 * index < end {
        link_at(old @store.bytes, from, index) == word_at(raw, (2 + index - start / 4) * 4)
          and link_at(@store.bytes, to, index) == word_at(line, (2 + index - start / 4) * 4)
      }
    }

    prove every index in 0..shape.links {
      if 8 + 4 * index < start {
        link_at(@store.bytes, to, index) == link_at(before, to, index)
      }
    }
  })
}

fn Heap.repair_in_place(edit self, body: Size, shape: Shape, used: Ranks) {
  claim identical(self, Heap { ..old self, store: @store })
  claim is_packed_copy(
    @store.bytes,
    body,
    old @store.bytes,
    body,
    shape.links,
    shape.body_size(),
    used.bitmap,
  )

  // Only the links that change are written.
  claim @store.wear.link_repair.writes - old @store.wear.link_repair.writes
    == links_to_repair(old @store.bytes, body, shape.links, used.bitmap)

  for index in 0..shape.links {
    invariant identical(self, Heap { ..old self, store: @store })
    invariant is_packed_copy(
      @store.bytes,
      body,
      old @store.bytes,
      body,
      shape.links,
      8 + 4 * index,
      used.bitmap,
    )
    invariant @store.wear.link_repair.writes - old @store.wear.link_repair.writes
      == links_to_repair(old @store.bytes, body, index, used.bitmap)

    slot = link_slot(body, index)
    link = @store.bytes.load_le32(slot)
    prove link == link_at(old @store.bytes, body, index)
    repaired = packed(link, used)
    if repaired != link { @store.write(slot, repaired.le_bytes(), :link_repair) }
  }
}

// Returns how many ordinary cells these objects would free, if the store's gaps were all one.
fn Heap.gain_from_compacting(self, turned_away: [Shape]) -> Size {
  var free = @space.free_cells(), gain = 0
  for shape in turned_away {
    if shape.fragile_cells() > free { continue }
    free -= shape.fragile_cells()
    gain += shape.ordinary_cells()
  }

  gain
}
