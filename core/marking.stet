// Finds the objects that are alive.

part of fragile

// A partial collection takes every fragile object to be alive, and so needn't look at any. One
// that's sweeping marks the store too, and frees its garbage.
type Scope = partial | sweeping

// Returns the cells of ordinary memory that hold live residents.
fn Heap.find_live(edit self, scope: Scope) -> Bitmap {
  // Neither marking nor sweeping writes to the fragile store.
  claim identical(@store, old @store)

  claim if (old self).is_settled() {
    @is_settled() and @keeps_all_of(old self) and @are_residents(result)
  }

  claim if (old self).is_settled()
      and (scope is :sweeping or (old self).has_no_stray_fragile_cells()) {
    @has_no_stray_fragile_cells()
  }

  // A sweep starts the count toward the next one from just the objects that it keeps.
  claim if (old self).is_settled() and scope is :sweeping {
    @last_sweep.cells_kept == @space.used_cells
      and @last_sweep.scanned_bytes == @model.allowance_for_objects()
  }

  claim @last_sweep.crossings_since
    == if scope is :sweeping { 0 } else { old @last_sweep.crossings_since + @bridges.size() }

  (marks, scanned_bytes) = @mark(scope)
  spec found = marks
  @model = proof_only(Model { ..@model, sites: (old self).marked_sites(marks) })
  Marks { ordinary, fragile, .. } = take marks
  if scope is :sweeping {
    @sweep(fragile, scanned_bytes)
  } else {
    @last_sweep.crossings_since += @bridges.size()
  }

  proof if (old self).is_settled() { freeing_the_unmarked(old self, self, found) }
  proof if (old self).is_settled() and scope is :sweeping {
    counting_the_marked(old self, found, @model)
  }

  ordinary
}

// The cells of each memory that hold live objects. A guest is marked at its home alone.
type Marks { scope: Scope, ordinary: Bitmap, fragile: Bitmap }

// Returns the marks, and the bytes of header and links in the store's marked objects. This can only
// read the heap, so it can't write to the fragile store.
fn Heap.mark(self, scope: Scope) -> (Marks, Int) {
  claim result.0.scope == scope
  claim if @is_intact() { @is_fully_marked(result.0) }
  claim if @is_intact() { result.1 == @allowance_for_marked(result.0) }

  store_cells = if scope is :sweeping { @space.used.size } else { 0 }
  var marker = Marker {
    marks: Marks { scope, ordinary: Bitmap.new(@top), fragile: Bitmap.new(store_cells) },
    pending: Pending.new(store_cells),
  }

  spec unmarked = marker
  @reach_from_outside(edit marker)
  proof starting_to_count(self, unmarked, marker)

  // What each part of a large index leads to is marked before the next part is queued.
  var scanned_bytes = 0, rest: Remainder? = none
  loop {
    invariant if @is_intact() { @is_being_marked(marker, rest) }

    // The count covers the store's objects that have been marked and have left the queue.
    invariant if @is_intact() {
      marker.has_no_repeats() and scanned_bytes == @scanned_by(marker)
    }

    scanned_bytes += @mark_queued(edit marker, edit rest)
    remainder = rest else break
    rest = @reach_next_part(edit marker, remainder)
  }

  proof if @is_intact() { counting_is_over(self, marker) }
  (marker.marks, scanned_bytes)
}

// Marks and scans objects until none is queued, though it may leave a large one's links in `rest`.
// Returns the bytes of header and links in those that have homes in the store.
inline fn Heap.mark_queued(self, edit marker: Marker, edit rest: Remainder?) -> Int {
  spec premise =
    @is_intact() and @is_being_marked(old marker, old rest) and (old marker).has_no_repeats()
  claim marker.marks.scope == old marker.marks.scope
  claim every link: Int { not marker.has_queued(link) }
  claim if premise { @is_being_marked(marker, rest) and marker.has_no_repeats() }
  claim if premise { @scanned_by(marker) == @scanned_by(old marker) + result }

  var scanned_bytes = 0
  loop {
    invariant if premise { @is_being_marked(marker, rest) and marker.has_no_repeats() }
    invariant if premise {
      @scanned_by(marker) == @scanned_by(old marker) + scanned_bytes
    }

    spec before = marker
    spec earlier = rest
    next = marker.pending.pop() else {
      proof queuing_counts_nothing(self, before, marker)
      return scanned_bytes
    }

    spec popped = marker
    prove if premise { @is_marker(popped) }
    match Link.unpack(next) {
      :ordinary(at) => {
        shape = @scan(edit marker, Spot { place: :ordinary, body: ordinary_body(at) })
        spec scanned = marker
        marker.marks.ordinary.add_range(at, at + shape.ordinary_cells())
        proof if premise {
          finishing_an_object(self, before, next, popped, scanned, marker, earlier, rest)
          counting_an_object(self, before, next, popped, scanned, marker)
        }
      }
      :fragile(at) => {
        shape = @scan_or_put_off(edit marker, edit rest, @locate_from_home(at))
        spec scanned = marker
        marker.marks.fragile.add_range(at, at + shape.fragile_cells())
        scanned_bytes += shape.data_offset()
        proof if premise {
          finishing_an_object(self, before, next, popped, scanned, marker, earlier, rest)
          counting_an_object(self, before, next, popped, scanned, marker)
        }
      }
      :null | :bridge(_) => panic("only objects are queued")
    }
  }
}

// The links of a large index that are yet to be followed. There's at least one.
type Remainder { spot: Spot, start: Size, end: Size }

fn Remainder.from(self, start: Size) -> Remainder? {
  if start < @end { Remainder { ..self, start } } else { none }
}

// A part is as many links as the queue can list, since listing them is quicker than spilling them.
fn Marker.links_per_part(self) -> Size { max(@pending.limit, 1) }

// Like `scan`, but an object with more links than one part has them all left in `rest`. Only one is
// put off at a time, so a large index that's found meanwhile is scanned whole.
inline fn Heap.scan_or_put_off(
  self,
  edit marker: Marker,
  edit rest: Remainder?,
  spot: Spot,
) -> Shape {
  spec premise = @is_intact() and @is_marker(old marker)
  claim marker.extends(old marker)
  claim every id in 0..@model.sites.size {
    if premise and is_spot_of(spot, @model.site(id)) {
      @is_marker(marker)
        and @has_marked_links(marker.marks, id, @links_followed(id, rest))
        and is_shape_of(result, @model.object(id))
        and (rest == old rest or (old rest is none and @is_remainder_of(rest, id)))
    }
  }

  shape = @shape(spot)
  if shape.links <= marker.links_per_part() or rest is not none { return @scan(edit marker, spot) }
  rest = Remainder { spot, start: 0, end: shape.links }
  shape
}

// Returns what's left after that part, if anything.
fn Heap.reach_next_part(self, edit marker: Marker, rest: Remainder) -> Remainder? {
  spec premise = @is_intact() and @is_being_marked(old marker, rest)
  claim marker.extends(old marker) and @scanned_by(marker) == @scanned_by(old marker)
  claim if premise { @is_being_marked(marker, result) }

  stop = min(rest.start + marker.links_per_part(), rest.end)
  for index in rest.start..stop {
    invariant if premise { @is_being_marked(marker, rest.from(index)) }

    spec before = marker
    @reach(edit marker, @target(rest.spot, index))
    proof if premise {
      following_a_link(self, before, marker, Remainder { ..rest, start: index })
    }
  }

  rest.from(stop)
}

// Reaches what the roots hold, and in a partial collection what any fragile object links to.
fn Heap.reach_from_outside(self, edit marker: Marker) {
  spec premise = @is_intact() and @is_marker(old marker)
  claim marker.extends(old marker)
  claim if premise { @is_marker(marker) and @has_marked_entrances(marker.marks) }

  for turn, number in @roots.numbers {
    invariant if premise { @is_marker(marker) and @has_marked_roots(marker.marks, turn) }

    @reach(edit marker, Link.unpack(@roots.at(number).link))
  }

  if marker.marks.scope is :sweeping { return }

  // These are all the ways from the fragile objects into ordinary memory.
  spec after_roots = marker
  for turn, bridge in @bridges.entries {
    invariant marker.extends(after_roots)
    invariant if premise {
      @is_marker(marker) and @has_marked_bridges(marker.marks, turn)
    }

    proof if premise { a_bridge_leads_somewhere(self, @bridges.numbers[turn]) }
    @reach(edit marker, Link.unpack(bridge.target))
  }

  for turn, number in @guests.numbers {
    invariant if premise {
      @is_marker(marker) and @has_scanned_guests(marker.marks, turn)
    }

    guest = @guests.at(number)
    _ = @scan(edit marker, Spot { place: :ordinary, body: ordinary_body(guest.at) })
  }

  proof if premise { no_other_way_leads_in(self, marker.marks) }
}

// Reaches all that an object links to, and returns its shape.
inline fn Heap.scan(self, edit marker: Marker, spot: Spot) -> Shape {
  spec premise = @is_intact() and @is_marker(old marker)
  claim marker.extends(old marker)
  claim every id in 0..@model.sites.size {
    if premise and is_spot_of(spot, @model.site(id)) {
      @is_marker(marker)
        and @has_marked_links(marker.marks, id, result.links)
        and is_shape_of(result, @model.object(id))
    }
  }

  shape = @shape(spot)
  for index in 0..shape.links {
    invariant every id in 0..@model.sites.size {
      if premise and is_spot_of(spot, @model.site(id)) {
        @is_marker(marker) and @has_marked_links(marker.marks, id, index)
      }
    }

    @reach(edit marker, @target(spot, index))
  }

  shape
}

// An object's first cell is marked as it's queued, and the rest when its header is read.
type Marker { marks: Marks, pending: Pending }

inline fn Heap.reach(self, edit marker: Marker, link: Link) {
  claim marker.extends(old marker)
  claim if link is :null { identical(marker, old marker) }
  claim every id in 0..@model.sites.size {
    if @is_intact()
        and @is_marker(old marker)
        and @model.is_live(id)
        and link.pack() == @model.link(id) {
      @is_marker(marker) and @is_marked(marker.marks, id)
    }
  }

  edit marks = marker.marks
  match link {
    :ordinary(at) if not marks.ordinary.has(at) => marks.ordinary.add(at)
    :fragile(at) if marks.scope is :sweeping and not marks.fragile.has(at) => marks.fragile.add(at)
    else => return
  }

  marker.pending.push(link.pack())
}
