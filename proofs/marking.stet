// Why marking finds all that can be reached, and sweeping frees none of it.

part of fragile

// A partial collection takes every object that has a home to be alive.
spec fn Heap.is_marked(self, marks: Marks, id: Int) -> Bool {
  if @model.site(id).home is some(home) {
    return marks.scope is :partial or marks.fragile.is_set(home)
  }

  @model.site(id).at is some(at) and marks.ordinary.is_set(at)
}

spec fn Heap.is_traced(self, marks: Marks, id: Int) -> Bool {
  @is_marked(marks, id) and (marks.scope is :sweeping or @model.site(id).home is none)
}

spec fn Heap.marked_sites(self, marks: Marks) -> List<Site> {
  claim result.size == @model.sites.size
  claim every id, site in result {
    site == if @is_marked(marks, id) { @model.site(id) } else { Site {} }
  }

  range_list(0, @model.sites.size)
    .map(id => if @is_marked(marks, id) { @model.site(id) } else { Site {} })
}

// Only the cells of marked objects are marked.
spec fn Heap.are_marks(self, marks: Marks) -> Bool {
  marks.ordinary.size == @top
    and marks.fragile.size == (if marks.scope is :sweeping { @space.used.size } else { 0 })
    and (every cell in 0..marks.ordinary.size {
      if marks.ordinary.is_set(cell) {
        any id in 0..@model.sites.size {
          @is_marked(marks, id)
            and @model.site(id).home is none
            and @model.has_ordinary_cell(id, cell)
        }
      }
    })
    and every cell in 0..marks.fragile.size {
      if marks.fragile.is_set(cell) {
        any id in 0..@model.sites.size {
          @is_marked(marks, id) and @model.has_fragile_cell(id, cell)
        }
      }
    }
}

spec fn Heap.is_marker(self, marker: Marker) -> Bool {
  @are_marks(marker.marks) and every link: Int {
    if marker.has_queued(link) {
      any id in 0..@model.sites.size { @is_traced(marker.marks, id) and @model.link(id) == link }
    }
  }
}

spec fn Marker.has_queued(self, link: Int) -> Bool { @pending.has(link) }

// No mark or queued link has gone, and each new mark was queued.
spec fn Marker.extends(self, before: Marker) -> Bool {
  @marks.scope == before.marks.scope
    and @has_only_queued(before)
    and @marks.ordinary.size == before.marks.ordinary.size
    and @marks.fragile.size == before.marks.fragile.size
    and (every link: Int {
      if before.has_queued(link) { @has_queued(link) }
    })
    and (every cell in 0..@marks.ordinary.size {
      if before.marks.ordinary.is_set(cell) {
        @marks.ordinary.is_set(cell)
      } else {
        not @marks.ordinary.is_set(cell) or @has_queued(ordinary_link(cell))
      }
    })
    and every cell in 0..@marks.fragile.size {
      if before.marks.fragile.is_set(cell) {
        @marks.fragile.is_set(cell)
      } else {
        not @marks.fragile.is_set(cell) or @has_queued(fragile_link(cell))
      }
    }
}

// These four are about the first `count` of their kind.
spec fn Heap.has_marked_links(self, marks: Marks, id: Int, count: Int) -> Bool {
  every index, link in @model.object(id).links {
    if index < count and link is some(target) { @is_marked(marks, target) }
  }
}

spec fn Heap.has_marked_roots(self, marks: Marks, count: Int) -> Bool {
  every index: Int {
    if @roots.entry(index) is some(held) and @roots.turn_of(index) < count {
      @has_marked_target(marks, held.link)
    }
  }
}

spec fn Heap.has_marked_bridges(self, marks: Marks, count: Int) -> Bool {
  every number: Int {
    if @bridges.entry(number) is some(bridge) and @bridges.turn_of(number) < count {
      @has_marked_target(marks, bridge.target)
    }
  }
}

spec fn Heap.has_scanned_guests(self, marks: Marks, count: Int) -> Bool {
  every number: Int {
    every id in 0..@model.sites.size {
      if @guests.entry(number) is some(guest)
          and @guests.turn_of(number) < count
          and @model.site(id).at == guest.at {
        @has_marked_links(marks, id, @model.object(id).links.size)
      }
    }
  }
}

spec fn Heap.has_marked_target(self, marks: Marks, link: Int) -> Bool {
  every id in 0..@model.sites.size {
    if @model.is_live(id) and @model.link(id) == link { @is_marked(marks, id) }
  }
}

spec fn Heap.has_marked_entrances(self, marks: Marks) -> Bool {
  @has_marked_roots(marks, @roots.size()) and every id in 0..@model.sites.size {
    if marks.scope is :partial and @model.site(id).home is not none {
      @has_marked_links(marks, id, @model.object(id).links.size)
    }
  }
}

// Whether all of an object's cells are marked, and all that it links to but for the remainder.
spec fn Heap.is_finished(self, marks: Marks, id: Int, rest: Remainder?) -> Bool {
  @has_marked_links(marks, id, @links_followed(id, rest))
    and if @model.site(id).home is some(home) {
      every cell in home..home + @model.object(id).fragile_cells() { marks.fragile.is_set(cell) }
    } else {
      @model.site(id).at is some(at) and every cell in at..at + @model.object(id).ordinary_cells() {
        marks.ordinary.is_set(cell)
      }
    }
}

spec fn Heap.links_followed(self, id: Int, rest: Remainder?) -> Int {
  if rest is some(links) and @is_remainder_of(rest, id) {
    links.start
  } else {
    @model.object(id).links.size
  }
}

spec fn Heap.is_remainder_of(self, rest: Remainder?, id: Int) -> Bool {
  rest is some(links)
    and links.start < links.end
    and is_spot_of(links.spot, @model.site(id))
    and links.end == @model.object(id).links.size
}

spec fn Heap.is_being_marked(self, marker: Marker, rest: Remainder?) -> Bool {
  @is_marker(marker)
    and @has_marked_entrances(marker.marks)
    and (rest is none or any id in 0..@model.sites.size { @is_remainder_of(rest, id) })
    and every id in 0..@model.sites.size {
      if @is_traced(marker.marks, id) {
        marker.has_queued(@model.link(id)) or @is_finished(marker.marks, id, rest)
      }
    }
}

spec fn Heap.is_fully_marked(self, marks: Marks) -> Bool {
  @are_marks(marks) and @has_marked_entrances(marks) and every id in 0..@model.sites.size {
    if @is_traced(marks, id) { @is_finished(marks, id, none) }
  }
}

spec fn Heap.has_swept(self, before: Heap, live: Bitmap) -> Bool {
  identical(@space.used, live)
    and @has_swept_bridges(before, live)
    and (every number: Int {
      if before.guests.entry(number) is some(guest) {
        guest.home >= live.size
          or @guests.entry(number) == if live.is_set(guest.home) { some(guest) } else { none }
      } else {
        @guests.entry(number) is none
      }
    })
    and every home, _ in @fragile_writes { before.fragile_writes.has(home) and live.is_set(home) }
}

spec fn Heap.has_swept_bridges(self, before: Heap, live: Bitmap) -> Bool {
  every number: Int {
    if before.bridges.entry(number) is some(bridge) {
      bridge.owner >= live.size
        or @bridges.entry(number) == if live.is_set(bridge.owner) { some(bridge) } else { none }
    } else {
      @bridges.entry(number) is none
    }
  }
}

proof fn a_bridge_leads_somewhere(heap: Heap, number: Int) {
  require heap.is_intact()
  claim if heap.bridges.entry(number) is some(bridge) {
    bridge.target == 0 or heap.model.find(bridge.target) is not none
  }
}

proof fn no_other_way_leads_in(heap: Heap, marks: Marks) {
  require heap.is_intact(), marks.scope is :partial
  require heap.has_marked_bridges(marks, heap.bridges.size()),
    heap.has_scanned_guests(marks, heap.guests.size())
  claim every id in 0..heap.model.sites.size {
    if heap.model.site(id).home is not none {
      heap.has_marked_links(marks, id, heap.model.object(id).links.size)
    }
  }
}

// The next in the queue is taken off it and scanned, and then the rest of its cells are marked.
proof fn finishing_an_object(
  heap: Heap,
  before: Marker,
  next: Int,
  popped: Marker,
  scanned: Marker,
  after: Marker,
  earlier: Remainder?,
  rest: Remainder?,
) {
  require heap.is_intact(), heap.is_being_marked(before, earlier)
  require popped.pending.has_given_up(before.pending, next), identical(popped.marks, before.marks)

  spec id = heap.model.find(next) else -1

  require scanned.extends(popped),
    heap.is_marker(scanned),
    heap.has_marked_links(scanned.marks, id, heap.links_followed(id, rest))
  require rest == earlier or (earlier is none and heap.is_remainder_of(rest, id))
  require identical(after.pending, scanned.pending), after.marks.scope == scanned.marks.scope
  require after.marks.ordinary.size == scanned.marks.ordinary.size,
    after.marks.fragile.size == scanned.marks.fragile.size
  require every cell in 0..after.marks.ordinary.size {
    after.marks.ordinary.is_set(cell)
      == (scanned.marks.ordinary.is_set(cell)
        or (heap.model.site(id).home is none and heap.model.has_ordinary_cell(id, cell)))
  }

  require every cell in 0..after.marks.fragile.size {
    after.marks.fragile.is_set(cell)
      == (scanned.marks.fragile.is_set(cell) or heap.model.has_fragile_cell(id, cell))
  }

  claim heap.is_being_marked(after, rest)

  prove heap.is_traced(before.marks, id)
  prove every other in 0..heap.model.sites.size {
    heap.is_marked(after.marks, other) == heap.is_marked(scanned.marks, other)
  }

  prove every other in 0..heap.model.sites.size {
    if heap.is_marked(before.marks, other) { heap.is_marked(after.marks, other) }
  }

  prove heap.is_finished(after.marks, id, rest)

  prove every other in 0..heap.model.sites.size {
    if other != id and before.has_queued(heap.model.link(other)) {
      after.has_queued(heap.model.link(other))
    }
  }

  prove every other in 0..heap.model.sites.size {
    if heap.is_traced(after.marks, other) and not heap.is_traced(before.marks, other) {
      after.has_queued(heap.model.link(other))
    }
  }

  prove heap.is_marker(after)
}

proof fn following_a_link(heap: Heap, before: Marker, after: Marker, earlier: Remainder) {
  spec rest = earlier.from(earlier.start + 1)

  require heap.is_intact(),
    heap.is_being_marked(before, earlier),
    after.extends(before),
    heap.is_marker(after)
  require every id in 0..heap.model.sites.size {
    if heap.is_remainder_of(earlier, id)
        and heap.model.object(id).target(earlier.start) is some(target) {
      heap.is_marked(after.marks, target)
    }
  }

  require earlier.start < earlier.end

  claim heap.is_being_marked(after, rest)

  prove every id in 0..heap.model.sites.size {
    if heap.is_marked(before.marks, id) { heap.is_marked(after.marks, id) }
  }

  prove every id in 0..heap.model.sites.size {
    if heap.is_traced(after.marks, id) and not heap.is_traced(before.marks, id) {
      after.has_queued(heap.model.link(id))
    }
  }

  prove every id in 0..heap.model.sites.size {
    if heap.is_finished(before.marks, id, earlier) { heap.is_finished(after.marks, id, rest) }
  }
}

proof fn freeing_the_unmarked(before: Heap, after: Heap, marks: Marks) {
  require before.is_settled(), before.is_fully_marked(marks)
  require after.model == Model { ..before.model, sites: before.marked_sites(marks) }
  require if marks.scope is :sweeping {
    after.has_swept(before, marks.fragile) and identical(after, Heap {
      ..before,
      model: after.model,
      space: after.space,
      bridges: after.bridges,
      guests: after.guests,
      bridges_set_aside: after.bridges_set_aside,
      fragile_writes: after.fragile_writes,
      last_sweep: after.last_sweep,
      activity: after.activity,
    })
  } else {
    identical(after, Heap { ..before, model: after.model, last_sweep: after.last_sweep })
  }

  claim after.is_settled() and after.keeps_all_of(before) and after.are_residents(marks.ordinary)
  claim if marks.scope is :sweeping or before.has_no_stray_fragile_cells() {
    after.has_no_stray_fragile_cells()
  }

  prove every id in 0..before.model.sites.size {
    after.model.is_live(id) == before.is_marked(marks, id)
  }

  prove after.model.is_closed()
  prove after.is_laid_out()
  prove after.ordinary_side_matches(after.model)
  prove every id in 0..after.model.sites.size { after.home_matches(id, after.model) }
  prove after.bridges_have_owners()
  prove after.guests_have_homes()
  prove after.counts_have_objects()
  prove every index: Int {
    if before.roots.entry(index) is some(held) {
      after.model.find(held.link) == before.model.find(held.link)
    }
  }
}
