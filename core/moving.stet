// Moves the live objects, and repairs the links to them.

part of fragile

// Slides the marked objects down to the start of ordinary memory, keeping their order.
fn Heap.move_objects(edit self, staying: Bitmap) {
  ranks = Ranks.new(staying)
  @roots.edit_each((edit held) => { held.link = moved(Link.unpack(held.link), ranks).pack() })

  var at = staying.next_set(0, staying.size)
  while at < staying.size {
    body = ordinary_body(at)
    shape = Shape.load(@ordinary, body)
    for index in 0..shape.links {
      slot = link_slot(body, index)
      @ordinary.store_le32(slot, moved(load_link(@ordinary, slot), ranks).pack())
    }

    at = staying.next_set(at + shape.ordinary_cells(), staying.size)
  }

  @slide(staying)
}

// Returns what a link has to become once the objects have moved.
inline fn moved(link: Link, ranks: Ranks) -> Link {
  :ordinary(at) = link else return link
  :ordinary(ranks.below(at))
}

// Moves each run of neighbors in one piece, and zeroes what's left over for new objects.
fn Heap.slide(edit self, staying: Bitmap) {
  var to = 0, from = staying.next_set(0, staying.size)
  while from < staying.size {
    end = staying.next_clear(from, staying.size)
    if from != to {
      @ordinary.copy_items(from * cell_size, to * cell_size, (end - from) * cell_size)
    }

    to += end - from
    from = staying.next_set(end, staying.size)
  }

  @ordinary[to * cell_size..@top * cell_size].fill(0)
  @top = to
}
