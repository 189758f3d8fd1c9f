// Why a plan moves only whole, live objects, each once, to cells that nothing else has.

part of fragile

spec fn Heap.id_for(self, candidate: Candidate) -> Int {
  if candidate.standing is :away {
    @model.find(fragile_link(candidate.at)) else -1
  } else {
    @model.occupant(candidate.at)
  }
}

spec fn Heap.describes(self, candidate: Candidate) -> Bool {
  site = @model.site(@id_for(candidate))
  candidate.cells == @model.object(@id_for(candidate)).ordinary_cells()
    and match candidate.standing {
      :away => site == Site { home: candidate.at }
      :resident => site == Site { at: candidate.at }
      :guest(number) => @guests.entry(number) is some(guest)
        and guest.at == candidate.at
        and site == Site { at: guest.at, home: guest.home }
    }
}

spec fn Heap.are_candidates(self, candidates: [Candidate]) -> Bool {
  placement.are_distinct(candidates) and every each in candidates { @describes(each) }
}

spec fn Heap.know_readiness(self, candidates: [Candidate]) -> Bool {
  every each in candidates { each.is_held_ready == @counts_as_ready(@id_for(each)) }
}

spec fn Heap.knows_who_is_ready(self, plan: Plan) -> Bool {
  every departure in plan.departures {
    departure.object.is_held_ready == @counts_as_ready(@model.occupant(departure.object.at))
  }
}

spec fn Heap.has_the_stored_ready(self, candidates: [Candidate]) -> Bool {
  every id in 0..@model.sites.size {
    if @counts_as_ready(id) and @model.site(id).at is none {
      any each in candidates { each.standing is :away and @model.site(id).home == each.at }
    }
  }
}

// Whether the cells are those of the residents, and of the first so many guests.
spec fn Heap.are_ordinary_cells(self, cells: Bitmap, guests: Int) -> Bool {
  cells.size == @top and every cell in 0..@top {
    cells.is_set(cell) == any id in 0..@model.sites.size {
      @model.has_ordinary_cell(id, cell)
        and (@model.site(id).home is not some(home)
          or @guests.turn_of(word_at(@store.bytes, home * 16 + 4)) < guests)
    }
  }
}

// Each ordinary object has all of its cells set or none, and no other cell is set.
spec fn Heap.are_whole_objects(self, cells: Bitmap) -> Bool {
  cells.size == @top
    and (every id in 0..@model.sites.size {
      if @model.site(id).at is some(at) {
        every cell in at..at + @model.object(id).ordinary_cells() {
          cells.is_set(cell) == cells.is_set(at)
        }
      }
    })
    and every cell in 0..cells.size {
      if cells.is_set(cell) {
        any id in 0..@model.sites.size { @model.has_ordinary_cell(id, cell) }
      }
    }
}

// A walk through the set cells is at the start of an object, or has ended.
spec fn Heap.starts_an_object(self, cells: Bitmap, at: Int) -> Bool {
  at >= cells.size or (cells.is_set(at) and @model.occupant(at) != -1)
}

proof fn finds_the_next_object(heap: Heap, cells: Bitmap, from: Int, next: Int) {
  require heap.is_laid_out(), heap.are_residents(cells) or heap.are_whole_objects(cells)
  require from == 0 or any id in 0..heap.model.sites.size {
    heap.model.site(id).at == from - heap.model.object(id).ordinary_cells()
  }

  require next == cells.size or (from <= next and cells.is_set(next))
  require every cell in from..next { not cells.is_set(cell) }
  claim heap.starts_an_object(cells, next)
}

// The store's cells that a departure will take up.
spec fn Heap.will_take(self, departure: Departure, cell: Int) -> Bool {
  departure.to <= cell < @end_of(departure)
}

spec fn Heap.end_of(self, departure: Departure) -> Int {
  departure.to + @model.object(@model.occupant(departure.object.at)).fragile_cells()
}

// A guest goes home, and a resident to cells that are reserved and that no object has.
spec fn Heap.can_depart(self, departure: Departure) -> Bool {
  id = @model.occupant(departure.object.at)
  @describes(departure.object)
    and departure.object.standing is not :away
    and (@model.site(id).home is not some(home) or home == departure.to)
    and @end_of(departure) <= @space.used.size
    and (every cell in departure.to..@end_of(departure) { @space.used.is_set(cell) })
    and every other in 0..@model.sites.size {
      if other != id and @model.site(other).home is some(home) {
        home + @model.object(other).fragile_cells() <= departure.to or @end_of(departure) <= home
      }
    }
}

spec fn Heap.can_all_depart(self, departures: [Departure]) -> Bool {
  (every departure in departures { @can_depart(departure) }) and every later, second in departures {
    every first in departures[..later] {
      first.object.at != second.object.at
        and (@end_of(first) <= second.to or @end_of(second) <= first.to)
    }
  }
}

spec fn Heap.can_carry_out(self, plan: Plan) -> Bool {
  @can_move(plan.staying, plan.departures) and @can_return(plan.returning)
}

spec fn Heap.can_return(self, returning: [Candidate]) -> Bool {
  @are_candidates(returning) and every object in returning { object.standing is :away }
}

// Each ordinary object stays or departs, and each used cell of the store has or awaits an object.
spec fn Heap.can_move(self, staying: Bitmap, departures: [Departure]) -> Bool {
  @are_whole_objects(staying)
    and (every id in 0..@model.sites.size {
      if @model.site(id).at is some(at) {
        staying.is_set(at) or any departure in departures { departure.object.at == at }
      }
    })
    and (every departure in departures { not staying.is_set(departure.object.at) })
    and @can_all_depart(departures)
    and (every cell in 0..@space.used.size {
      if @space.used.is_set(cell) {
        (any id in 0..@model.sites.size { @model.has_fragile_cell(id, cell) })
          or any departure in departures { @will_take(departure, cell) }
      }
    })
}

spec fn Heap.has_same_cells_in_use(self, before: Heap) -> Bool {
  @space.used.size == before.space.used.size and every cell in 0..@space.used.size {
    @space.used.is_set(cell) == before.space.used.is_set(cell)
  }
}

spec fn Heap.has_reserved(self, before: Heap, object: Candidate, to: Int) -> Bool {
  id = @model.occupant(object.at)
  if @model.site(id).home is some(home) { return to == home and @has_same_cells_in_use(before) }
  cells = @model.object(id).fragile_cells()
  space.is_gap(before.space.used, to, cells)
    and @space.used.size == before.space.used.size
    and every cell in 0..@space.used.size {
      @space.used.is_set(cell) == (to <= cell < to + cells or before.space.used.is_set(cell))
    }
}

proof fn adding_a_departure(
  before: Heap,
  after: Heap,
  earlier: Plan,
  plan: Plan,
  departure: Departure,
) {
  spec object = departure.object

  require before.is_settled(),
    before.can_carry_out(earlier),
    before.describes(object),
    object.standing is not :away
  require every other in earlier.departures { other.object.at != object.at }
  require identical(after, Heap { ..before, space: after.space }),
    after.has_reserved(before, object, departure.to)
  require plan.departures == earlier.departures + [departure],
    plan.returning.is_empty(),
    plan.staying.size == earlier.staying.size
  require every cell in 0..plan.staying.size {
    plan.staying.is_set(cell)
      == (earlier.staying.is_set(cell) and not (object.at <= cell < object.at + object.cells))
  }

  claim after.is_settled() and after.can_carry_out(plan)

  prove after.are_whole_objects(plan.staying)
  if object.standing is :resident {
    cells = after.end_of(departure) - departure.to
    prove every id in 0..before.model.sites.size {
      if before.model.site(id).home is some(home) {
        home + before.model.object(id).fragile_cells() <= departure.to
          or after.end_of(departure) <= home
      }
    } by {
      if before.model.site(id).home is some(home) {
        space.a_gap_is_clear_of(
          before.space.used,
          departure.to,
          cells,
          home,
          home + before.model.object(id).fragile_cells(),
        )
      }
    }

    prove every other in earlier.departures {
      after.end_of(other) <= departure.to or after.end_of(departure) <= other.to
    } by {
      space.a_gap_is_clear_of(before.space.used, departure.to, cells, other.to, after.end_of(other))
    }
  }

  prove after.can_depart(departure)
  prove every other in earlier.departures { after.can_depart(other) }
  prove every other in earlier.departures {
    after.end_of(other) <= departure.to or after.end_of(departure) <= other.to
  }
}
