// Moves the live objects, and repairs the links to them.

part of fragile

// An object that has been brought back. It keeps its home in the fragile store, and all links to it
// still lead there, where its header names this entry. So bringing it back takes one small write
// however many links it has, and going home again rewrites only the lines that have changed.
type Guest { home: u32, at: u32 }

// The objects that first survived a collection, or came back in it. They lie together, up to `end`.
type Generation { collection: Int, end: Size }

fn Heap.carry_out(edit self, plan: Plan) {
  spec premise = (old self).is_intact() and (old self).can_carry_out(plan)
  claim if premise { @is_sound() and @keeps_all_of(old self) }
  claim if premise and (old self).bridges_lead_in() and plan.moves_nothing() {
    identical(@store, old @store) and @model.has_stayed_put(old @model)
  }

  ranks = Ranks.new(plan.staying)
  @relocate(plan, ranks)
  proof if premise { the_returning_are_still_away(old self, self, plan.returning) }

  // Those that come back go on top, so they start a new probation. They go before the repairs,
  // since their own links then need none.
  for turn, object in plan.returning {
    invariant if premise {
      @is_intact()
        and @has_no_stray_cells()
        and @keeps_all_of(old self)
        and @can_return(plan.returning[turn..])
    }

    spec before = self
    @bring_back(object)
    proof if premise {
      the_returning_are_still_away(before, self, plan.returning[turn + 1..])
    }
  }

  @repair_bridged_links()
  @end_generation(ranks)
  if @activity.collections % @settings.probation == 0 { @start_period() }
}

// Moves the departures out, and slides the rest together. Every link is brought up to date before
// anything slides, since sliding overwrites the prefixes that say where the departures go.
fn Heap.relocate(edit self, plan: Plan, ranks: Ranks) {
  spec premise = (old self).is_intact()
    and (old self).can_move(plan.staying, plan.departures)
    and identical(ranks.bitmap, plan.staying)
  claim if premise {
    @is_intact() and @has_no_stray_cells() and @keeps_all_of(old self)
  }

  claim if premise { @model == (old self).model_after(plan) }
  claim if premise and (old self).bridges_lead_in() and plan.departures.is_empty() {
    identical(@store, old @store) and @bridges_lead_in() and @model.has_stayed_put(old @model)
  }

  move: ProofOnly<Move> = proof_only(Move { before: @model, after: @model_after(plan) })
  @note_destinations(plan.departures)
  spec noted = self
  proof if premise { destinations_forward_links(self, plan, move) }
  @roots.replace_each(held => Held { ..held, link: moved(held.link, @ordinary, ranks) })
  @bridges.replace_each(each => Bridge { ..each, target: moved(each.target, @ordinary, ranks) })
  proof if premise { starting_to_move(noted, self, plan.staying, move) }
  prove if premise and (old self).bridges_lead_in() and plan.departures.is_empty() {
    every number: Int {
      if @bridges.entry(number) is some(bridge) { is_ordinary_link(bridge.target) }
    }
  } by {
    no_target_departs(old self, plan.staying)
  }

  for turn, departure in plan.departures {
    invariant if premise {
      @is_moving(plan.staying, move)
        and @is_headed_for(move.after, plan.staying, plan.departures[turn..])
    }

    spec before = self
    @move_out(departure, ranks, move)
    proof if premise {
      one_fewer_departure(before, self, move.after, plan.staying, plan.departures[turn..])
    }
  }

  @update_staying_links(ranks, move)
  spec relinked = self
  @slide(plan.staying)
  @guests.replace_each(guest => Guest { ..guest, at: u32(ranks.below(guest.at)) })
  @model = proof_only(move.after)
  proof if premise {
    arriving(relinked, self, plan.staying)
    roots_follow_their_objects(old self, self)
  }
}

// Puts each departure's new home in its prefix. The plan has its write counts.
fn Heap.note_destinations(edit self, departures: [Departure]) {
  spec premise = (old self).is_intact() and (old self).can_all_depart(departures)
  claim identical(self, Heap { ..old self, ordinary: @ordinary })
  claim if premise { @is_intact() and @has_noted(departures) }

  for turn, departure in departures {
    invariant if premise { @is_intact() and @has_noted(departures[..turn]) }

    spec before = self
    @ordinary.store_le32(departure.object.at * cell_size, departure.to)
    proof if premise {
      editing_a_prefix(before, self, @model.occupant(departure.object.at), @model)
    }
  }
}

// Returns what a link has to become once the objects have moved.
inline fn moved(link: u32, ordinary: [u8], staying: Ranks) -> u32 {
  claim result == forwarded(link, ordinary, staying.bitmap)

  :ordinary(at) = Link.unpack(link) else return link
  if staying.bitmap.has(at) {
    Link.ordinary(staying.below(at)).pack()
  } else {
    Link.fragile(ordinary.load_le32(at * cell_size)).pack()
  }
}

// The links are put right in ordinary memory first, so that the copy is the only fragile write.
fn Heap.move_out(edit self, departure: Departure, staying: Ranks, move: ProofOnly<Move>) {
  spec id = (old @model).occupant(departure.object.at)
  spec premise = (old self).is_moving(staying.bitmap, move) and (old self).can_depart(departure)
  claim if premise {
    @is_moving(staying.bitmap, move) and @has_moved_out(old self, departure)
  }

  body = ordinary_body(departure.object.at)
  shape = Shape.load(@ordinary, body)
  prove if premise {
    has_body(@ordinary, body, @model.object(id), move.before)
      and is_shape_of(shape, @model.object(id))
  }

  @bridge_departing_links(departure, shape, staying, move)
  spec bridged = self
  contents = @ordinary[body..body + shape.body_size()]
  if departure.object.standing is :guest(number) {
    @store.write_changes(fragile_body(departure.to), contents, :copying)
    @guests.remove(number)
  } else {
    @store.write(fragile_body(departure.to), contents, :copying)
  }

  writes = departure.object.writes
  if writes.recent() > 0 { @fragile_writes[departure.to] = writes }
  @activity.moved_out.add(shape.body_size())
  @model = proof_only(@model.with_site(id, Site { home: departure.to }))
  proof if premise {
    leaving_ordinary_memory(old self, bridged, self, departure, staying.bitmap, move)
  }
}

fn Heap.bring_back(edit self, object: Candidate) {
  spec id = (old self).id_for(object)
  spec premise = (old self).is_intact()
    and (old self).has_no_stray_cells()
    and (old self).describes(object)
    and object.standing is :away
  claim if premise {
    @is_intact() and @has_no_stray_cells() and @keeps_all_of(old self)
  }

  claim if premise {
    @model == (old @model).with_site(id, Site { at: old @top, home: object.at })
  }

  home = fragile_body(object.at)
  shape = Shape.load(@store.bytes, home)
  body = ordinary_body(@top)
  prove if premise {
    (old self).home_matches(id, @model) and is_shape_of(shape, @model.object(id))
  }

  @ordinary[body..body + shape.body_size()].copy_from(@store.bytes[home..home + shape.body_size()])
  number = @guests.add(Guest { home: u32(object.at), at: u32(@top) })
  @set_bridges_aside(number, body, shape, proof_only(old self))

  spec copied = self
  object.writes.store(edit @ordinary, body - prefix_size)
  @fragile_writes.swap_remove(u32(object.at))
  @store.write(home, guest_header(number).le_bytes(), :link_repair)
  @model = proof_only(@model.with_site(id, Site { at: @top, home: object.at }))
  @top += object.cells
  @activity.brought_back.add(shape.body_size())
  proof if premise {
    becoming_a_guest(old self, copied, self, id, object.at, number)
  }
}

fn Heap.update_staying_links(edit self, ranks: Ranks, move: ProofOnly<Move>) {
  spec premise = (old self).is_moving(ranks.bitmap, move)
    and (old self).are_whole_objects(ranks.bitmap)
    and (old self).all_stay(ranks.bitmap)
  claim identical(self, Heap { ..old self, ordinary: @ordinary })
  claim if premise { @is_laid_out() and @ordinary_side_matches(move.after) }

  staying = ranks.bitmap
  var at = staying.next_set(0, staying.size)
  proof if premise { finds_the_next_object(self, staying, 0, at) }
  while at < staying.size {
    invariant if premise {
      @is_relinked_below(at, move)
        and @is_forwarding(staying, move)
        and @starts_an_object(staying, at)
    }

    spec before = self
    spec start = at
    body = ordinary_body(at)
    shape = Shape.load(@ordinary, body)
    prove if premise { is_shape_of(shape, @model.object(@model.occupant(at))) }
    for index in 0..shape.links {
      invariant differs_only_in(@ordinary, before.ordinary, body + 8, body + 8 + 4 * index)
      invariant if premise {
        has_links_below(@ordinary, body, @model.object(@model.occupant(at)), index, move.after)
      }

      slot = link_slot(body, index)
      proof if premise {
        forwarding_a_link(before, @ordinary, staying, move, at, index)
      }

      @ordinary.store_le32(slot, moved(@ordinary.load_le32(slot), @ordinary, ranks))
    }

    at = staying.next_set(at + shape.ordinary_cells(), staying.size)
    proof if premise {
      relinking_an_object(before, self, move, start, at)
      editing_links_keeps_forwarding(before, @ordinary, staying, move, start)
      finds_the_next_object(self, staying, start + shape.ordinary_cells(), at)
    }
  }
}

// Moves each run of neighbors in one piece, and zeroes what's left over for new objects.
fn Heap.slide(edit self, staying: Bitmap) {
  claim identical(self, Heap { ..old self, ordinary: @ordinary, top: @top })
  claim @top == staying.rank(staying.size) and @ordinary.size == old @ordinary.size
  claim if staying.size == old @top {
    has_slid(@ordinary, old @ordinary, staying, staying.size)
      and every at in @top * 16..@ordinary.size {
        @ordinary[at] == if at < staying.size * 16 { 0 } else { (old @ordinary)[at] }
      }
  }

  var to = 0, from = staying.next_set(0, staying.size)
  while from < staying.size {
    invariant from <= staying.size and to == staying.rank(from)

    // What has slid is in its place, and nothing that's still to slide has been overwritten.
    invariant has_slid(@ordinary, old @ordinary, staying, from)
      and differs_only_in(@ordinary, old @ordinary, 0, to * 16)

    spec before = @ordinary
    spec start = from
    end = staying.next_clear(from, staying.size)
    if from != to {
      @ordinary.copy_items(from * cell_size, to * cell_size, (end - from) * cell_size)
    }

    to += end - from
    from = staying.next_set(end, staying.size)
    proof sliding_a_run(@ordinary, before, old @ordinary, staying, start, end, from)
  }

  @ordinary[to * cell_size..@top * cell_size].fill(0)
  @top = to
  prove every cell in 0..staying.size {
    if staying.is_set(cell) { staying.rank(cell) < to }
  }
}

fn Heap.end_generation(edit self, staying: Ranks) {
  // Each generation after the first has a survivor, so they cost no more than the survivors do.
  claim every index in 1..@generations.size {
    @generations[index].end != @generations[index - 1].end
  }

  @probation_start = staying.below(@probation_start)
  for edit generation in @generations { generation.end = staying.below(generation.end) }
  @generations.push(Generation { collection: @activity.collections, end: @top })
  @generations.dedup_by(generation => generation.end)

  // The next collection is the last of the oldest one's probation, and may move it out.
  if @activity.collections + 1 - @generations[0].collection >= @settings.probation {
    @probation_start = @generations.remove(0).end
  }

  @survivors_end = @top
}

fn Heap.start_period(edit self) {
  claim if (old self).is_sound() { @is_sound() and @keeps_all_of(old self) }

  var at = 0
  while at < @top {
    invariant if (old self).is_sound() { @is_sound() and (at >= @top or @model.occupant(at) != -1) }

    spec before = self
    prefix = at * cell_size
    Writes.load(@ordinary, prefix).in_next_period().store(edit @ordinary, prefix)
    proof if (old self).is_sound() {
      editing_a_prefix(before, self, @model.occupant(at), @model)
      another_object_follows(self, at)
    }

    at += @ordinary_shape(at).ordinary_cells()
  }

  for _, edit writes in @fragile_writes { writes = writes.in_next_period() }
  @fragile_writes.retain((_, writes) => writes.recent() > 0)
}
