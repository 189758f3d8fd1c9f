// Closes the gaps between the fragile store's objects. That may rewrite most of them, so it's only
// done when an allocation would otherwise be refused, or when the gaps are doing harm.

part of fragile

// This has to follow a full collection, so that every object in both memories is alive.
fn Heap.compact_store(edit self) {
  spec premise = (old self).is_sound()
  claim if premise { @is_sound() and @keeps_all_of(old self) }

  // Each object's recent writes go with it.
  claim if premise { @has_packed_counts(old self) }

  move: ProofOnly<Move> = proof_only(Move { before: @model, after: @packed_model() })
  used = @space.pack()
  ranks = Ranks.new(used)
  @pack_store(ranks, proof_only(old self))
  @model = proof_only(move.after)
  proof if premise { packing_keeps_objects_apart(old self, self) }

  @pack_ordinary_links(ranks, move)
  @roots.replace_each(held => Held { ..held, link: packed(held.link, ranks) })
  @bridges.replace_each(bridge => Bridge { ..bridge, owner: u32(ranks.below(bridge.owner)) })
  @guests.replace_each(guest => Guest { ..guest, home: u32(ranks.below(guest.home)) })
  @fragile_writes = packed_counts(@fragile_writes, ranks)
  @activity.compactions += 1
  @wear_after_compaction = @wear_toward_compacting()
  proof if premise {
    packed_homes_match(old self, self)
    roots_follow_their_objects(old self, self)
  }
}

// `start` is the heap as it was before its cells were gathered.
fn Heap.pack_store(edit self, ranks: Ranks, start: ProofOnly<Heap>) {
  spec premise = start.is_sound()
    and identical(ranks.bitmap, start.space.used)
    and identical(old self, Heap { ..start, space: old @space })
  claim identical(self, Heap { ..old self, store: @store })
  claim if premise { start.is_packed_below(@store.bytes, ranks.bitmap.size) }

  used = ranks.bitmap
  var at = used.next_set(0, used.size)
  proof if premise { finds_the_next_home(start, 0, at) }
  while at < used.size {
    invariant if premise {
      start.is_packed_below(@store.bytes, at) and start.starts_a_home(at)
    }

    spec before = self
    spec home = at
    end = at + @pack_object(at, ranks)
    at = used.next_set(end, used.size)
    proof if premise {
      packing_an_object(start, before, @store.bytes, home, end, at)
      finds_the_next_home(start, end, at)
    }
  }
}

fn Heap.pack_ordinary_links(edit self, used: Ranks, move: ProofOnly<Move>) {
  spec premise = (old self).is_relinked_below(0, move)
    and (old self).has_no_stray_ordinary_cells()
    and is_packing(used.bitmap, move)
  claim identical(self, Heap { ..old self, ordinary: @ordinary })
  claim if premise { @is_laid_out() and @ordinary_side_matches(move.after) }

  var at = 0
  while at < @top {
    invariant if premise {
      @is_relinked_below(at, move) and (at >= @top or @model.occupant(at) != -1)
    }

    spec before = self
    spec object = @model.object(@model.occupant(at))
    body = ordinary_body(at)
    shape = @ordinary_shape(at)
    prove if premise {
      has_body(@ordinary, body, object, move.before) and is_shape_of(shape, object)
    }

    for index in 0..shape.links {
      invariant differs_only_in(@ordinary, before.ordinary, body + 8, body + 8 + 4 * index)
      invariant if premise { has_links_below(@ordinary, body, object, index, move.after) }

      slot = link_slot(body, index)
      prove if premise {
        link_at(@ordinary, body, index) == move.before.link(object.links[index])
      }

      @ordinary.store_le32(slot, packed(@ordinary.load_le32(slot), used))
    }

    proof if premise {
      relinking_an_object(before, self, move, at, at + shape.ordinary_cells())

      // Ordinary memory has no gaps, so the walk lands on the next object.
      another_object_follows(self, at)
    }

    at += shape.ordinary_cells()
  }
}

fn packed_counts(counts: Map<u32, Writes>, used: Ranks) -> Map<u32, Writes> {
  claim every key, writes in result {
    any home, before in counts { key == used.bitmap.rank(home) and writes == before }
  }

  claim every home, _ in counts {
    any key, _ in result { key == used.bitmap.rank(home) }
  }

  var moved_counts = Map<u32, Writes>()
  for home, writes in counts { moved_counts[u32(used.below(home))] = writes }
  moved_counts
}

// Returns what a link has to become once the gaps are closed.
inline fn packed(link: u32, used: Ranks) -> u32 {
  claim result == packed_link(link, used.bitmap)

  :fragile(at) = Link.unpack(link) else return link
  Link.fragile(used.below(at)).pack()
}

// Moves an object down, or repairs its links if it needn't move, and returns its size in cells.
fn Heap.pack_object(edit self, at: Address, used: Ranks) -> Size {
  spec stored = stored_part(old @store.bytes, at * 16)
  claim identical(self, Heap { ..old self, store: @store })
  claim is_packed_copy(
    @store.bytes,
    used.bitmap.rank(at) * 16,
    old @store.bytes,
    at * 16,
    stored.links,
    stored.size,
    used.bitmap,
  )
  claim result == (old self).cells_at_home(at)

  spot = @locate_from_home(at)
  shape = @shape(spot)
  from = fragile_body(at)
  to = fragile_body(used.below(at))

  // A guest's home has nothing worth keeping but its header.
  part = if spot.place is :ordinary { Shape { links: 0, bytes: 0 } } else { shape }
  prove part.links == stored.links and part.body_size() == stored.size
  if to < from { @copy_down(from, to, part, used) } else { @repair_in_place(from, part, used) }
  shape.fragile_cells()
}

// Goes a line at a time, and puts the links right on the way, so that each line is written once.
fn Heap.copy_down(edit self, from: Size, to: Size, shape: Shape, used: Ranks) {
  proved require to < from and to % cell_size == 0
  claim identical(self, Heap { ..old self, store: @store })
  claim is_packed_copy(
    @store.bytes,
    to,
    old @store.bytes,
    from,
    shape.links,
    shape.body_size(),
    used.bitmap,
  )

  var line = [u8(0); store.line_size]
  store.each_piece(to, shape.body_size(), (start, end) => {
    invariant start <= shape.body_size() and (start % cell_size == 0 or start == shape.body_size())
    invariant is_packed_copy(
      @store.bytes,
      to,
      old @store.bytes,
      from,
      shape.links,
      start,
      used.bitmap,
    )

    line[..end - start].copy_from(@store.bytes[from + start..from + end])
    spec raw = line
    first = max(start, header_size) - start
    for word in first / link_size..(min(end, shape.data_offset()) - start) / link_size {
      invariant differs_only_in(line, raw, first, word * 4)
      invariant every done in first / 4..word {
        word_at(line, done * 4) == packed_link(word_at(raw, done * 4), used.bitmap)
      }

      line.store_le32(word * link_size, packed(line.load_le32(word * link_size), used))
    }

    @store.write(to + start, line[..end - start], :copying)
    prove every index in 0..shape.links {
      if start <= 8 + 4 * index < end {
        link_at(old @store.bytes, from, index) == word_at(raw, (2 + index - start / 4) * 4)
          and link_at(@store.bytes, to, index) == word_at(line, (2 + index - start / 4) * 4)
      }
    }
  })
}

fn Heap.repair_in_place(edit self, body: Size, shape: Shape, used: Ranks) {
  claim identical(self, Heap { ..old self, store: @store })
  claim is_packed_copy(
    @store.bytes,
    body,
    old @store.bytes,
    body,
    shape.links,
    shape.body_size(),
    used.bitmap,
  )

  // Only the links that change are written.
  claim @store.wear.link_repair.writes - old @store.wear.link_repair.writes
    == links_to_repair(old @store.bytes, body, shape.links, used.bitmap)

  for index in 0..shape.links {
    invariant is_packed_copy(
      @store.bytes,
      body,
      old @store.bytes,
      body,
      shape.links,
      8 + 4 * index,
      used.bitmap,
    )

    slot = link_slot(body, index)
    link = @store.bytes.load_le32(slot)
    prove link == link_at(old @store.bytes, body, index)
    repaired = packed(link, used)
    if repaired != link { @store.write(slot, repaired.le_bytes(), :link_repair) }
  }
}

// Objects that fit no gap can crowd ordinary memory for good, without any allocation being refused.
// Compacting writes each line that's in use about once, so waiting until the store has taken that
// much wear anyway keeps the cure from costing more than all the other writes.
fn Heap.is_worth_compacting(self, plan: Plan) -> Bool {
  lines_in_use = (@space.used_cells * cell_size).ceil_div(store.line_size)
  plan.is_crowded
    and @wear_toward_compacting() - @wear_after_compaction >= lines_in_use
    and @gain_from_compacting(plan.turned_away) > 0
}

// Replacing is left out, so that an endurance doesn't change where anything is placed.
fn Heap.wear_toward_compacting(self) -> Int {
  @store.wear.total().line_writes - @store.wear.replacing.line_writes
}

// Returns how many ordinary cells these objects would free, if the store's gaps were all one.
fn Heap.gain_from_compacting(self, turned_away: [Shape]) -> Size {
  var free = @space.free_cells(), gain = 0
  for shape in turned_away {
    if shape.fragile_cells() > free { continue }
    free -= shape.fragile_cells()
    gain += shape.ordinary_cells()
  }

  gain
}
