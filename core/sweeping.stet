// Decides when a collection sweeps the store, which means marking all of it and freeing its
// garbage. That takes time in proportion to what's alive there, so it needs one of these reasons.
//
// - The caller says that it must. `collect_all` does, and so does an allocation that has to start
//   in the store and finds no gap.
// - Enough has been added to the store, or enough of its bridges crossed: `has_earned_a_sweep`.
// - Garbage may be costing a ready object its place: `fails_a_ready_object`.
// - The store has turned objects away: `is_worth_sweeping`.
// - The store is worn out, and the wait is over or an allocation would be refused: `mark_and_keep`.

part of fragile

// Each sweep makes a new one of these. Before the first, nothing counts as having been alive.
type LastSweep {
  collection: Int = 0,        // The one that it was part of
  cells_kept: Size = 0,       // Those of the store that it left in use
  scanned_bytes: Int = 0,     // The bytes of header and links in those cells' objects
  was_crowded: Bool = false,  // Whether the plan that followed it was
  crossings_since: Int = 0,   // How many bridges the partial collections after it have crossed
}

// The store's marks take one bit for each cell.
const store_bytes_per_mark_byte = 8 * cell_size

// How many bridges collections may cross between sweeps, for each byte of the allowance. With this
// many, the sweeps add a few percent to their time if the bridges' owners are alive after all.
const crossings_per_byte = 8

// Finds what's alive, with a sweep if there's a reason for one, and plans where it all goes.
fn Heap.mark_and_plan(edit self, wanted: Size, must_sweep: Bool) -> Plan {
  claim @era == old @era
  claim if (old self).is_sound() {
    @is_intact() and @keeps_all_of(old self) and @can_carry_out(result)
  }

  // A ready object is only let down once the garbage has been freed.
  claim if (old self).is_sound() and @activity.full_collections == old @activity.full_collections {
    @is_fair_to_the_ready(result, wanted)
  }

  if not must_sweep and not @has_earned_a_sweep() {
    cursor = @space.cursor
    plan = @plan(@find_live(:partial), wanted)
    if not @fails_a_ready_object(plan, wanted) and not @is_worth_sweeping(plan, wanted) {
      return plan
    }

    // Who finds a gap depends on where the search starts. A ready object mustn't fare worse for a
    // plan that had garbage in it.
    if @has_ready_objects() { @space.search_from(cursor) }
  }

  // Sweeping also drops the places that the first plan reserved.
  plan = @plan(@find_live(:sweeping), wanted)
  @last_sweep.was_crowded = plan.is_crowded
  plan
}

// The same for a worn-out store, where everything stays. Nothing more is added there, so only its
// bridges can earn a sweep, and it may have none. Its garbage can still take up ordinary memory, so
// it's also swept as a store with no gaps is.
fn Heap.mark_and_keep(edit self, wanted: Size, must_sweep: Bool) -> Plan {
  claim @era == old @era
  claim if (old self).is_sound() {
    @is_intact() and @keeps_all_of(old self) and @can_carry_out(result)
  }

  claim identical(@store, old @store) and result.moves_nothing()
  claim if (old self).is_sound() { @bridges_lead_in() and @model.has_stayed_put(old @model) }

  if not must_sweep and not @has_earned_a_sweep() and not @has_waited_to_sweep() {
    plan = Plan { staying: @with_guests(@find_live(:partial)) }
    if not @leaves_too_little_free(plan, wanted) { return plan }
  }

  Plan { staying: @with_guests(@find_live(:sweeping)) }
}

// A sweep goes through the live objects' headers and links, ordinary memory, and the store's marks.
// Waiting for that much growth keeps its cost in proportion to the work done. Waiting longer would
// add wear, since garbage gets what it links to copied. Garbage's bridges cost every partial
// collection time, even while nothing is added, so crossing them is work that pays for a sweep too.
fn Heap.has_earned_a_sweep(self) -> Bool {
  claim result == @is_due_a_sweep()

  added = (@space.used_cells - @last_sweep.cells_kept) * cell_size
  mark_bytes = @store.bytes.size / store_bytes_per_mark_byte
  allowance = @last_sweep.scanned_bytes + max(@ordinary.size, mark_bytes)
  added > allowance or @last_sweep.crossings_since > crossings_per_byte * allowance
}

// Whether the plan moves a ready object out, or leaves one in the store that has been held ready
// since the last collection and could fit. Garbage may be the cause, and only a sweep can tell.
// One that has been left there before isn't asked about again, or every collection would sweep.
fn Heap.fails_a_ready_object(self, plan: Plan, wanted: Size) -> Bool {
  claim if @is_intact() and @knows_who_is_ready(plan) {
    result or @is_fair_to_the_ready(plan, wanted)
  }

  if not @has_ready_objects() { return false }
  if plan.departures.any(departure => departure.object.is_held_ready) { return true }

  returning = Set.of(plan.returning.map(object => Link.fragile(object.at).pack()))
  @ready_roots.any(root => {
    if root.serial <= @roots_before_collection { return false }
    object = @get(root)
    spot = @locate(object)
    spot.place is :fragile
      and @shape(spot).ordinary_cells() <= @survivor_cells(wanted)
      and not returning.has(object.link)
  })
}

fn Heap.has_ready_objects(self) -> Bool {
  @settings.policy is :by_writes and not @ready_roots.is_empty()
}

// Whether to look for garbage in the store, on behalf of the objects that it turned away. They may
// be turned away for good, so unless it's urgent, that has to wait.
fn Heap.is_worth_sweeping(self, plan: Plan, wanted: Size) -> Bool {
  if plan.turned_away.is_empty() { return false }

  is_urgent = @leaves_too_little_free(plan, wanted)
    or (plan.is_crowded and not @last_sweep.was_crowded)
    or @is_worth_compacting(plan)
  is_urgent or @has_waited_to_sweep()
}

fn Heap.leaves_too_little_free(self, plan: Plan, wanted: Size) -> Bool {
  plan.staying.count() + wanted > @ordinary_cells()
}

// Whether the collections since the last sweep have gone through as much memory as it left in use,
// and its marks. In a heap with no ordinary memory, each counts as one cell.
fn Heap.has_waited_to_sweep(self) -> Bool {
  mark_cells = @space.used.size / store_bytes_per_mark_byte
  wait = (@last_sweep.cells_kept + mark_cells).ceil_div(max(@ordinary_cells(), 1))
  @activity.collections - @last_sweep.collection >= wait
}

// Frees the fragile objects that weren't marked, along with what's kept on their behalf.
fn Heap.sweep(edit self, take live: Bitmap, scanned_bytes: Int) {
  claim @has_swept(old self, old live)
  claim @last_sweep.cells_kept == @space.used_cells and @last_sweep.scanned_bytes == scanned_bytes

  @guests.retain(guest => live.has(guest.home))
  @give_up_dead_bridges(live)
  @fragile_writes.retain((at, _) => live.has(at))
  @space.keep_only(live)
  @last_sweep = LastSweep {
    collection: @activity.collections,
    cells_kept: @space.used_cells,
    scanned_bytes,
  }

  @activity.full_collections += 1
}
