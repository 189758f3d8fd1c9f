// Closes the gaps between the fragile store's objects. That may rewrite most of them, so it's only
// done when an allocation would otherwise be refused.

part of fragile

// This has to follow a full collection, so that every object in both memories is alive.
fn Heap.compact_store(edit self) {
  used = @space.pack()
  ranks = Ranks.new(used)
  var at = used.next_set(0, used.size)
  while at < used.size { at = used.next_set(at + @pack_object(at, ranks), used.size) }

  @pack_ordinary_links(ranks)
  @roots.replace_each(held => Held { ..held, link: packed(held.link, ranks) })
  @bridges.replace_each(bridge => Bridge { ..bridge, owner: u32(ranks.below(bridge.owner)) })
  @guests.replace_each(guest => Guest { ..guest, home: u32(ranks.below(guest.home)) })
  @fragile_writes =
    Map.of_pairs(@fragile_writes.map((home, writes) => (u32(ranks.below(home)), writes)))
  @activity.compactions += 1
}

fn Heap.pack_ordinary_links(edit self, used: Ranks) {
  var at = 0
  while at < @top {
    shape = @ordinary_shape(at)
    for index in 0..shape.links {
      slot = link_slot(ordinary_body(at), index)
      @ordinary.store_le32(slot, packed(@ordinary.load_le32(slot), used))
    }

    at += shape.ordinary_cells()
  }
}

// Returns what a link has to become once the gaps are closed.
inline fn packed(link: u32, used: Ranks) -> u32 {
  :fragile(at) = Link.unpack(link) else return link
  Link.fragile(used.below(at)).pack()
}

// Moves an object down, or repairs its links if it needn't move, and returns its size in cells.
fn Heap.pack_object(edit self, at: Address, used: Ranks) -> Size {
  spot = @locate_from_home(at)
  shape = @shape(spot)
  from = fragile_body(at)
  to = fragile_body(used.below(at))

  // A guest's home has nothing worth keeping but its header.
  part = if spot.place is :ordinary { Shape { links: 0, bytes: 0 } } else { shape }
  if to < from { @copy_down(from, to, part, used) } else { @repair_in_place(from, part, used) }
  shape.fragile_cells()
}

// Goes a line at a time, and puts the links right on the way, so that each line is written once.
fn Heap.copy_down(edit self, from: Size, to: Size, shape: Shape, used: Ranks) {
  var line = [u8(0); store.line_size]
  store.each_piece(to, shape.body_size(), (start, end) => {
    line[..end - start].copy_from(@store.bytes[from + start..from + end])
    for offset in max(start, header_size)..min(end, shape.data_offset()) by link_size {
      line.store_le32(offset - start, packed(line.load_le32(offset - start), used))
    }

    @store.write(to + start, line[..end - start], :copying)
  })
}

fn Heap.repair_in_place(edit self, body: Size, shape: Shape, used: Ranks) {
  for index in 0..shape.links {
    slot = link_slot(body, index)
    link = @store.bytes.load_le32(slot)
    repaired = packed(link, used)
    if repaired != link { @store.write(slot, repaired.le_bytes(), :link_repair) }
  }
}

// Returns how many ordinary cells these objects would free, if the store's gaps were all one.
fn Heap.gain_from_compacting(self, turned_away: [Shape]) -> Size {
  var free = @space.free_cells(), gain = 0
  for shape in turned_away {
    if shape.fragile_cells() > free { continue }
    free -= shape.fragile_cells()
    gain += shape.ordinary_cells()
  }

  gain
}
