// Moves the live objects, and repairs the links to them.

part of fragile

// Every link is brought up to date before anything slides, since sliding overwrites the prefixes
// that say where the departing objects go.
fn Heap.carry_out(edit self, plan: Plan) {
  ranks = Ranks.new(plan.staying)
  for departure in plan.departures {
    @ordinary.store_le32(departure.object.at * cell_size, departure.to)
  }

  @roots.replace_each(held => Held { ..held, link: moved(held.link, @ordinary, ranks) })
  @bridges.replace_each(each => Bridge { ..each, target: moved(each.target, @ordinary, ranks) })
  for departure in plan.departures { @move_out(departure, ranks) }
  @guests.replace_each(guest => Guest { ..guest, at: u32(ranks.below(guest.at)) })
  @update_staying_links(plan.staying, ranks)
  @slide(plan.staying)

  // Those that come back go on top, so they start a new probation. They go before the repairs,
  // since their own links then need none.
  for object in plan.returning { @bring_back(object) }
  @repair_bridged_links()
  @end_generation(ranks)
  if @activity.collections % @settings.probation == 0 { @start_period() }
}

// Returns what a link has to become once the objects have moved.
inline fn moved(link: u32, ordinary: [u8], staying: Ranks) -> u32 {
  :ordinary(at) = Link.unpack(link) else return link
  if staying.bitmap.has(at) {
    Link.ordinary(staying.below(at)).pack()
  } else {
    Link.fragile(ordinary.load_le32(at * cell_size)).pack()
  }
}

// Replaces each bridge whose target has moved out with a direct link.
fn Heap.repair_bridged_links(edit self) {
  for number in 0..@bridges.size() {
    bridge = @bridges.get(number) else continue
    if Link.unpack(bridge.target) is :ordinary(_) { continue }
    slot = link_slot(fragile_body(bridge.owner), bridge.index)
    @store.write(slot, bridge.target.le_bytes(), :link_repair)
    @bridges.remove(number)
  }
}

// The links are put right in ordinary memory first, so that the copy is the only fragile write.
fn Heap.move_out(edit self, departure: Departure, staying: Ranks) {
  body = ordinary_body(departure.object.at)
  shape = Shape.load(@ordinary, body)
  for index in 0..shape.links {
    slot = link_slot(body, index)
    target = Link.unpack(moved(@ordinary.load_le32(slot), @ordinary, staying))
    link = @bridge_if_needed(departure.to, index, target)
    @ordinary.store_le32(slot, link.pack())
  }

  contents = @ordinary[body..body + shape.body_size()]
  if departure.object.standing is :guest(number) {
    @store.write_changes(fragile_body(departure.to), contents, :copying)
    @guests.remove(number)
  } else {
    @store.write(fragile_body(departure.to), contents, :copying)
  }

  writes = departure.object.writes
  if writes.recent() > 0 { @fragile_writes[departure.to] = writes }
  @activity.moved_out.add(shape.body_size())
}

fn Heap.bring_back(edit self, object: Candidate) {
  home = fragile_body(object.at)
  shape = Shape.load(@store.bytes, home)
  body = ordinary_body(@top)
  @ordinary[body..body + shape.body_size()].copy_from(@store.bytes[home..home + shape.body_size()])
  for index in 0..shape.links {
    slot = link_slot(body, index)
    :bridge(number) = load_link(@ordinary, slot) else continue
    @ordinary.store_le32(slot, @bridges.remove(number).target)
  }

  object.writes.store(edit @ordinary, body - prefix_size)
  @fragile_writes.swap_remove(u32(object.at))
  number = @guests.add(Guest { home: u32(object.at), at: u32(@top) })
  @store.write(home, guest_header(number).le_bytes(), :link_repair)
  @top += object.cells
  @activity.brought_back.add(shape.body_size())
}

fn Heap.update_staying_links(edit self, staying: Bitmap, ranks: Ranks) {
  var at = staying.next_set(0, staying.size)
  while at < staying.size {
    body = ordinary_body(at)
    shape = Shape.load(@ordinary, body)
    for index in 0..shape.links {
      slot = link_slot(body, index)
      @ordinary.store_le32(slot, moved(@ordinary.load_le32(slot), @ordinary, ranks))
    }

    at = staying.next_set(at + shape.ordinary_cells(), staying.size)
  }
}

// Moves each run of neighbors in one piece, and zeroes what's left over for new objects.
fn Heap.slide(edit self, staying: Bitmap) {
  var to = 0, from = staying.next_set(0, staying.size)
  while from < staying.size {
    end = staying.next_clear(from, staying.size)
    if from != to {
      @ordinary.copy_items(from * cell_size, to * cell_size, (end - from) * cell_size)
    }

    to += end - from
    from = staying.next_set(end, staying.size)
  }

  @ordinary[to * cell_size..@top * cell_size].fill(0)
  @top = to
}

fn Heap.end_generation(edit self, staying: Ranks) {
  if @generation_ends.size == @settings.probation { @generation_ends.pop_front() }
  for index in 0..@generation_ends.size {
    @generation_ends[index] = staying.below(@generation_ends[index])
  }

  @generation_ends.push_back(@top)
  @survivors_end = @top
}

fn Heap.start_period(edit self) {
  @each_ordinary_object((edit memory, body, _) => {
    prefix = body - prefix_size
    Writes.load(memory, prefix).in_next_period().store(edit memory, prefix)
  })

  for _, edit writes in @fragile_writes { writes = writes.in_next_period() }
  @fragile_writes.retain((_, writes) => writes.recent() > 0)
}

inline fn Heap.each_ordinary_object(edit self, visit: fn(edit [u8], Size, Shape)) {
  var at = 0
  while at < @top {
    shape = @ordinary_shape(at)
    visit(edit @ordinary, ordinary_body(at), shape)
    at += shape.ordinary_cells()
  }
}
