// Finds room for a new object that doesn't fit in what's free of ordinary memory.

part of fragile

fn Heap.ordinary_cells(self) -> Size { @ordinary.size / cell_size }

fn Heap.free_cells(self) -> Size { @ordinary_cells() - @top }

fn Heap.make_room(edit self, cells: Size) fails Refusal {
  claim @era > old @era
  claim if succeeds { @top + cells <= @ordinary.size / 16 }
  claim if (old self).is_sound() { @is_sound() and @keeps_all_of(old self) }

  turned_away = @collect_for(cells)
  if cells <= @free_cells() { return }
  if cells > @free_cells() + @gain_from_compacting(turned_away) { fail :full }

  @compact_store()
  @collect_for(cells)
  if cells > @free_cells() { fail :full }
}

// An object that's larger than all of ordinary memory has to start in the fragile store.
fn Heap.allocate_in_store(edit self, shape: Shape) -> Ref fails Refusal {
  claim @era >= old @era
  claim if succeeds { @is_current(result) }
  claim if (old self).is_sound() and old @model.sites.size < old @era {
    @is_sound()
      and if succeeds {
        @has_added(old self, result, blank(shape.links, shape.bytes))
      } else {
        @keeps_all_of(old self)
      }
  }

  cells = shape.fragile_cells()
  if cells > @space.used.size { fail :too_large }
  if @store.is_worn_out { fail :worn_out }
  at = @reserve_in_store(cells) else fail :full
  spec before = self
  body = fragile_body(at)
  @store.write(body, shape.header().le_bytes(), :allocation)
  @store.clear(body + header_size, shape.body_size() - header_size, :allocation)
  @model = proof_only(@model.with_new(blank(shape.links, shape.bytes), Site { home: at }))
  proof if (old self).is_sound() and old @model.sites.size < old @era {
    making_a_fragile_object(before, self, shape, at)
  }

  @ref_to(:fragile(at))
}

fn Heap.reserve_in_store(edit self, cells: Size) -> Address? {
  claim @era >= old @era
  claim if (old self).is_sound() { @keeps_all_of(old self) and @is_sound_but_for(result, cells) }

  if @reserve(cells) is some(at) { return at }
  @collect_for(0, must_sweep: true)
  if @reserve(cells) is some(at) { return at }
  if cells > @space.free_cells() { return none }
  @compact_store()
  @reserve(cells)
}

fn Heap.reserve(edit self, cells: Size) -> Address? {
  claim identical(self, Heap { ..old self, space: @space })
  claim if (old self).is_sound() { @is_sound_but_for(result, cells) }

  @space.reserve(cells)
}
