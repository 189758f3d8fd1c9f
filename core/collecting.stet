// Runs one collection: it marks and plans, carries the plan out, and may then compact the store.

part of fragile

inline fn Heap.collect_when_asked(edit self, must_sweep: Bool) {
  if @store.is_worn_out { @collect_in_place(0, must_sweep) } else { @collect_for(0, must_sweep) }
}

// Collects, and tries to leave at least this many ordinary cells free. Returns the objects that the
// fragile store had no gap for. If too few cells are free, it has been swept for them.
fn Heap.collect_for(edit self, wanted: Size, must_sweep: Bool = false) -> ignorable List<Shape> {
  claim @era > old @era
  claim if (old self).is_sound() { @is_sound() and @keeps_all_of(old self) }

  // Once a sweep is due, nothing is written to the store until it has been swept.
  claim before Store.write { not (old self).is_due_a_sweep() or Heap.sweep returned _ }

  @era += 1
  @activity.collections += 1
  plan = @mark_and_plan(wanted, must_sweep)
  should_compact = @is_worth_compacting(plan)
  @carry_out(plan)
  @roots_before_collection = @roots_made

  // The next collection makes use of the gap. If room is short now, `make_room` decides.
  if should_compact and wanted <= @free_cells() { @compact_store() }
  plan.turned_away
}
