// Keeps a heap going in ordinary memory once its store is worn out. A call chooses between this and
// the usual way before it writes anything, so the one that wears the store out finishes as usual.

part of fragile

fn Heap.make_room_in_place(edit self, cells: Size) fails Refusal {
  claim @era > old @era
  claim if succeeds { @top + cells <= @ordinary.size / 16 }
  claim if (old self).is_sound() { @is_sound() and @keeps_all_of(old self) }
  claim if (old self).is_sound() {
    identical(@store, old @store) and @model.has_stayed_put(old @model)
  }

  @collect_in_place(cells)
  if cells > @free_cells() { fail :worn_out }
}

// Frees garbage, and moves nothing between the memories. If fewer ordinary cells than are wanted
// are then free, everything that's left can be reached.
fn Heap.collect_in_place(edit self, wanted: Size, must_sweep: Bool = false) {
  claim @era > old @era
  claim if (old self).is_sound() { @is_sound() and @keeps_all_of(old self) }
  claim if (old self).is_sound() {
    identical(@store, old @store) and @model.has_stayed_put(old @model)
  }

  @era += 1
  @activity.collections += 1
  plan = @mark_and_keep(wanted, must_sweep)
  spec marked = @model
  @carry_out(plan)

  // Nothing comes to life, so what stayed put through both steps has stayed put in all.
  prove if (old self).is_sound() {
    every id in 0..@model.sites.size {
      if @model.is_live(id) { marked.is_live(id) }
    }
  }
}

spec fn Plan.moves_nothing(self) -> Bool { @departures.is_empty() and @returning.is_empty() }
