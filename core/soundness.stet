// Says when a heap really holds what its model says. The claims show that a new heap does, and that
// every call keeps it so. None of this is built.
//
// A step of a collection can only keep it so if the steps before it have done their part. Each
// names what it relies on as its `premise`, and its claims say what follows if that holds.

part of fragile

// This holds between calls, unless one was given a Ref from another heap.
spec fn Heap.is_sound(self) -> Bool { @is_settled() and @has_no_stray_cells() }

spec fn Heap.has_no_stray_cells(self) -> Bool {
  @has_no_stray_ordinary_cells() and @has_no_stray_fragile_cells()
}

// No bridge is waiting to be replaced by a direct link.
spec fn Heap.is_settled(self) -> Bool { @is_intact() and @bridges_lead_in() }

// Every live object is where the model says, with its bytes and links. This also holds between
// most steps of a collection, when some cells belong to no object.
spec fn Heap.is_intact(self) -> Bool {
  @is_laid_out()
    and @ordinary_side_matches(@model)
    and @fragile_side_matches(@model)
    and @roots_lead_somewhere()
}

spec fn Heap.is_laid_out(self) -> Bool {
  @model.objects.size == @model.sites.size <= @era
    and @model.is_closed()
    and @model.has_no_overlaps()
    and @ordinary.size % 16 == 0
    and @top * 16 <= @ordinary.size <= 1 << 34
    and @space.used.size * 16 == @store.bytes.size <= 1 << 34
    and (every at in @top * 16..@ordinary.size { @ordinary[at] == 0 })
    and every id in 0..@model.sites.size {
      (if @model.site(id).at is some(at) {
        0 <= at and at + @model.object(id).ordinary_cells() <= @top
      })
        and if @model.site(id).home is some(home) {
          0 <= home
            and home + @model.object(id).fragile_cells() <= @space.used.size
            and every cell in home..home + @model.object(id).fragile_cells() {
              @space.used.is_set(cell)
            }
        }
    }
}

// The links lead to where `targets` has the objects. While those move, each memory's links are
// brought up to date in turn.
spec fn Heap.ordinary_side_matches(self, targets: Model) -> Bool {
  every id in 0..@model.sites.size {
    if @model.site(id).at is some(at) {
      has_body(@ordinary, at * 16 + 8, @model.object(id), targets)
    }
  }
}

spec fn has_body(memory: [u8], body: Int, object: Object, targets: Model) -> Bool {
  has_data(memory, body, object)
    and every index, target in object.links { link_at(memory, body, index) == targets.link(target) }
}

spec fn Heap.fragile_side_matches(self, targets: Model) -> Bool {
  (every id in 0..@model.sites.size { @home_matches(id, targets) })
    and @bridges_have_owners()
    and @guests_have_homes()
    and @counts_have_objects()
}

spec fn Heap.home_matches(self, id: Int, targets: Model) -> Bool {
  home = @model.site(id).home else return true
  if @model.site(id).at is some(at) {
    return word_at(@store.bytes, home * 16) == (1 << 32) - 1
      and @guests.entry(word_at(@store.bytes, home * 16 + 4)) is some(guest)
      and guest.home == home
      and guest.at == at
  }

  has_data(@store.bytes, home * 16, @model.object(id))
    and every index, target in @model.object(id).links {
      leads_to(@bridges, link_at(@store.bytes, home * 16, index), home, index, targets.link(target))
    }
}

// Whether what's stored as one of a fragile object's links stands for the target.
spec fn leads_to(bridges: Pool<Bridge>, stored: Int, owner: Int, index: Int, target: Int) -> Bool {
  if not is_bridge_link(stored) { return stored == target and not is_ordinary_link(stored) }
  bridges.entry(bridge_in(stored)) is some(bridge)
    and bridge.owner == owner
    and bridge.index == index
    and bridge.target == target
}

spec fn Heap.bridges_have_owners(self) -> Bool {
  every number: Int {
    if @bridges.entry(number) is some(bridge) {
      link_at(@store.bytes, bridge.owner * 16, bridge.index) == bridge_link(number)
        and any id in 0..@model.sites.size {
          @model.site(id) == Site { home: bridge.owner }
            and bridge.index < @model.object(id).links.size
        }
    }
  }
}

spec fn Heap.guests_have_homes(self) -> Bool {
  every number: Int {
    if @guests.entry(number) is some(guest) {
      word_at(@store.bytes, guest.home * 16 + 4) == number and any id in 0..@model.sites.size {
        @model.site(id) == Site { at: guest.at, home: guest.home }
      }
    }
  }
}

spec fn Heap.counts_have_objects(self) -> Bool {
  every home, _ in @fragile_writes {
    any id in 0..@model.sites.size { @model.site(id) == Site { home } }
  }
}

spec fn Heap.roots_lead_somewhere(self) -> Bool {
  every index: Int {
    if @roots.entry(index) is some(held) { @model.find(held.link) is not none }
  }
}

spec fn Heap.has_no_stray_ordinary_cells(self) -> Bool {
  every cell in 0..@top {
    any id in 0..@model.sites.size { @model.has_ordinary_cell(id, cell) }
  }
}

spec fn Heap.has_no_stray_fragile_cells(self) -> Bool {
  every cell in 0..@space.used.size {
    if @space.used.is_set(cell) {
      any id in 0..@model.sites.size { @model.has_fragile_cell(id, cell) }
    }
  }
}

spec fn Heap.bridges_lead_in(self) -> Bool {
  every number: Int {
    if @bridges.entry(number) is some(bridge) { is_ordinary_link(bridge.target) }
  }
}

// The object that a Ref leads to, if the heap is sound and the Ref is one of its own.
spec fn Heap.id_of(self, object: Ref?) -> Int? {
  if @is_sound() and object is some(ref) { @model.find(ref.link) } else { none }
}

spec fn Heap.id_held_by(self, root: Root) -> Int? {
  if @roots.entry(root.index) is some(held) and held.serial == root.serial {
    @model.find(held.link)
  } else {
    none
  }
}

// Whether placement has to treat the object as ready.
spec fn Heap.counts_as_ready(self, id: Int) -> Bool {
  @settings.policy is :by_writes and any root in @ready_roots { @id_held_by(root) == id }
}

// No ready object is to move out, and each that has been held ready since the last collection is to
// be in ordinary memory, unless it's larger than the survivors' share.
spec fn Heap.is_fair_to_the_ready(self, plan: Plan, wanted: Int) -> Bool {
  (every departure in plan.departures {
    not @counts_as_ready(@model.occupant(departure.object.at))
  })
    and every root in @ready_roots {
      if root.serial > @roots_before_collection
          and @id_held_by(root) is some(id)
          and @counts_as_ready(id)
          and @model.site(id).at is none
          and @model.object(id).ordinary_cells() <= @room_for_survivors(wanted) {
        any object in plan.returning { @model.site(id).home == object.at }
      }
    }
}

// No ready object is to move out, unless it's larger than the share.
spec fn Heap.keeps_the_ready(self, plan: Plan, share: Int) -> Bool {
  every departure in plan.departures {
    if @counts_as_ready(@model.occupant(departure.object.at)) { departure.object.cells > share }
  }
}

// Each ready object in the store is to come back, unless it's larger than the share.
spec fn Heap.brings_back_the_ready(self, plan: Plan, share: Int) -> Bool {
  every id in 0..@model.sites.size {
    if @counts_as_ready(id)
        and @model.site(id).at is none
        and @model.object(id).ordinary_cells() <= share {
      any object in plan.returning { @model.site(id).home == object.at }
    }
  }
}

// So a new Root isn't ready by accident.
spec fn Heap.has_made_its_ready_roots(self) -> Bool {
  every root in @ready_roots { root.serial <= @roots_made }
}

// Nothing has moved or been written, and every Ref is as current as it was.
spec fn Heap.has_only_changed_roots(self, before: Heap) -> Bool {
  identical(self, Heap {
    ..before,
    roots: @roots,
    ready_roots: @ready_roots,
    roots_made: @roots_made,
  })
}

spec fn is_spot_of(spot: Spot, site: Site) -> Bool {
  if site.at is some(at) { return spot.place is :ordinary and spot.body == at * 16 + 8 }
  site.home is some(home) and spot.place is :fragile and spot.body == home * 16
}

spec fn is_shape_of(shape: Shape, object: Object) -> Bool {
  shape.links == object.links.size and shape.bytes == object.bytes.size
}

// Every object has the bytes and links that it had, and every Root leads to the same one. Since a
// live object links only to live ones, that covers all that can be reached.
spec fn Heap.keeps_all_of(self, before: Heap) -> Bool {
  @model.objects == before.model.objects
    and every root: Root { @id_held_by(root) == before.id_held_by(root) }
}

// The same, but for one new object, which the Ref leads to.
spec fn Heap.has_added(self, before: Heap, ref: Ref, object: Object) -> Bool {
  @model.objects == before.model.objects + [object]
    and @id_of(ref) == before.model.objects.size
    and every root: Root { @id_held_by(root) == before.id_held_by(root) }
}

// The store is worn out, and nothing else has changed: no object, no count and no Ref.
spec fn Heap.has_only_worn_out(self, before: Heap) -> Bool {
  identical(self, Heap { ..before, store: @store })
    and @store.is_worn_out
    and @store.is_unwritten_since(before.store)
}

spec fn Heap.has_not_worn_out(self, before: Heap) -> Bool {
  @store.is_worn_out == before.store.is_worn_out and @store.overruns == before.store.overruns
}

// Whether the object is in a store that can't take a write of this size, so far past its header.
spec fn Heap.would_refuse(self, id: Int, offset: Int, size: Int) -> Bool {
  @model.site(id).at is none
    and @model.site(id).home is some(home)
    and (@store.is_worn_out or @store.spares_for(home * 16 + 8 + offset, size) > @store.spares_left)
}

// Whether the cells are just those of the live objects that have never left ordinary memory.
spec fn Heap.are_residents(self, cells: Bitmap) -> Bool {
  cells.size == @top and every cell in 0..@top {
    cells.is_set(cell) == any id in 0..@model.sites.size {
      @model.site(id).home is none and @model.has_ordinary_cell(id, cell)
    }
  }
}

spec fn Heap.is_due_a_sweep(self) -> Bool {
  @is_past_allowance()
    or @last_sweep.crossings_since
      > 8 * (@last_sweep.scanned_bytes + max(@ordinary.size, @store.bytes.size / 128))
}

// Whether more than the allowance has been added to the store since its last sweep.
spec fn Heap.is_past_allowance(self) -> Bool {
  beyond_scanned = 16 * (@space.used_cells - @last_sweep.cells_kept) - @last_sweep.scanned_bytes
  beyond_scanned > @ordinary.size and 128 * beyond_scanned > @store.bytes.size
}
