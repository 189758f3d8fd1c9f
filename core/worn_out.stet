// Keeps a heap going in ordinary memory once its store is worn out. A call chooses between this and
// the usual way before it writes anything, so the one that wears the store out finishes as usual.

part of fragile

fn Heap.make_room_in_place(edit self, cells: Size) fails Refusal {
  claim @era > old @era
  claim if succeeds { @top + cells <= @ordinary.size / 16 }
  claim if (old self).is_sound() { @is_sound() and @keeps_all_of(old self) }
  claim if (old self).is_sound() {
    identical(@store, old @store) and @model.has_stayed_put(old @model)
  }

  @collect_in_place(cells, @scope_due())
  if cells > @free_cells() { fail :worn_out }
}

// Frees garbage, and moves nothing between the memories. If fewer ordinary cells than are wanted
// are then free, everything that's left can be reached.
fn Heap.collect_in_place(edit self, wanted: Size, scope: Scope) {
  claim @era > old @era
  claim if (old self).is_sound() { @is_sound() and @keeps_all_of(old self) }
  claim if (old self).is_sound() {
    identical(@store, old @store) and @model.has_stayed_put(old @model)
  }

  @era += 1
  @activity.collections += 1
  plan = @mark_and_keep(wanted, scope)
  @carry_out(plan)
}

// Nothing more is added to the store, so the allowance would never bring on another sweep. It's
// swept as one with no gaps is, since its garbage can still take up ordinary memory.
fn Heap.mark_and_keep(edit self, wanted: Size, scope: Scope) -> Plan {
  claim @era == old @era
  claim if (old self).is_sound() {
    @is_intact() and @keeps_all_of(old self) and @can_carry_out(result)
  }

  claim identical(@store, old @store) and result.moves_nothing()
  claim if (old self).is_sound() { @bridges_lead_in() and @model.has_stayed_put(old @model) }

  if scope is :partial and not @has_waited_to_sweep() {
    staying = @with_guests(@find_live(:partial))
    if staying.count() + wanted <= @ordinary_cells() { return Plan { staying } }
  }

  @last_sweep = @activity.collections
  Plan { staying: @with_guests(@find_live(:full)) }
}

spec fn Plan.moves_nothing(self) -> Bool { @departures.is_empty() and @returning.is_empty() }
