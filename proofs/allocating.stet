// Why a new object is blank, and disturbs no other.

part of fragile

// The heap is sound, apart from any cells that have just been reserved, which no object has.
spec fn Heap.is_sound_but_for(self, reserved: Address?, cells: Int) -> Bool {
  at = reserved else return @is_sound()
  @is_settled()
    and @has_no_stray_ordinary_cells()
    and at + cells <= @space.used.size
    and every cell in 0..@space.used.size {
      if at <= cell < at + cells {
        @space.used.is_set(cell)
          and every id in 0..@model.sites.size { not @model.has_fragile_cell(id, cell) }
      } else {
        not @space.used.is_set(cell)
          or any id in 0..@model.sites.size { @model.has_fragile_cell(id, cell) }
      }
    }
}

spec fn is_blank(memory: [u8], body: Int, shape: Shape) -> Bool {
  end = body + 8 + 4 * shape.links + shape.bytes
  0 <= body
    and end <= memory.size
    and word_at(memory, body) == shape.links
    and word_at(memory, body + 4) == shape.bytes
    and every at in body + 8..end { memory[at] == 0 }
}

// What follows once the new object's own body is right, and the others' are untouched.
proof fn adding_an_object(before: Heap, after: Heap, object: Object, site: Site) {
  spec id = before.model.sites.size

  require before.is_intact(),
    after.model == before.model.with_new(object, site),
    identical(after.roots, before.roots)
  require after.model.has_no_overlaps(),
    after.model.is_live(id),
    every link in object.links { link is none }

  claim after.model.is_closed()
    and after.roots_lead_somewhere()
    and after.model.find(after.model.link(id)) == id
  claim every root: Root { after.id_held_by(root) == before.id_held_by(root) }
  claim every other in 0..id {
    after.model.site(other) == before.model.site(other)
      and after.model.object(other) == before.model.object(other)
  }

  claim every other in 0..id {
    every target in before.model.object(other).links {
      if before.model.is_live(other) { after.model.link(target) == before.model.link(target) }
    }
  }

  prove every index: Int {
    if before.roots.entry(index) is some(held) {
      after.model.find(held.link) == before.model.find(held.link)
    }
  } by {
    if before.roots.entry(index) is some(held) {
      model.a_link_finds_its_object(after.model, before.model.find(held.link) else -1)
    }
  }
}

proof fn making_an_ordinary_object(before: Heap, after: Heap, shape: Shape) {
  spec object = blank(shape.links, shape.bytes)
  spec body = before.top * 16 + 8

  require before.is_sound(), before.model.sites.size < before.era
  require identical(after, Heap {
    ..before,
    ordinary: after.ordinary,
    top: after.top,
    model: after.model,
  })

  require after.model == before.model.with_new(object, Site { at: before.top })
  require after.top == before.top + object.ordinary_cells(), after.top * 16 <= after.ordinary.size
  require differs_only_in(after.ordinary, before.ordinary, body, body + 8),
    is_blank(after.ordinary, body, shape)

  claim after.is_sound() and after.model.find(ordinary_link(before.top)) == before.model.sites.size
  claim every root: Root { after.id_held_by(root) == before.id_held_by(root) }

  adding_an_object(before, after, object, Site { at: before.top })
  model.a_write_spares_ordinary_objects(
    before.model,
    after.ordinary,
    before.ordinary,
    body,
    body + 8,
  )
  prove has_body(after.ordinary, body, object, after.model)
  prove after.is_laid_out()
  prove after.ordinary_side_matches(after.model)
  prove every id in 0..after.model.sites.size { after.home_matches(id, after.model) }
  prove after.fragile_side_matches(after.model)
  prove every cell in before.top..after.top {
    after.model.has_ordinary_cell(before.model.sites.size, cell)
  }

  prove after.has_no_stray_cells()
}

proof fn making_a_fragile_object(before: Heap, after: Heap, shape: Shape, home: Address) {
  spec object = blank(shape.links, shape.bytes)
  spec body = home * 16

  require before.is_sound_but_for(home, object.fragile_cells()),
    before.model.sites.size < before.era
  require identical(after, Heap { ..before, store: after.store, model: after.model })
  require after.model == before.model.with_new(object, Site { home })
  require differs_only_in(after.store.bytes, before.store.bytes, body, body + object.size()),
    is_blank(after.store.bytes, body, shape)

  claim after.is_sound() and after.model.find(fragile_link(home)) == before.model.sites.size
  claim every root: Root { after.id_held_by(root) == before.id_held_by(root) }

  prove every id in 0..before.model.sites.size {
    if before.model.site(id).home is some(other) {
      other + before.model.object(id).fragile_cells() <= home
        or home + object.fragile_cells() <= other
    }
  } by {
    if before.model.site(id).home is some(other) {
      prove max(home, other) >= home + object.fragile_cells()
        or not before.model.has_fragile_cell(id, max(home, other))
    }
  }

  adding_an_object(before, after, object, Site { home })
  model.a_write_spares_homes(
    before.model,
    after.store.bytes,
    before.store.bytes,
    body,
    body + object.size(),
  )
  prove after.home_matches(before.model.sites.size, after.model)
  prove after.is_laid_out()
  prove after.ordinary_side_matches(after.model)
  prove every id in 0..after.model.sites.size { after.home_matches(id, after.model) }
  prove after.bridges_have_owners()
  prove after.guests_have_homes()
  prove after.counts_have_objects()
  prove every cell in home..home + object.fragile_cells() {
    after.model.has_fragile_cell(before.model.sites.size, cell)
  }

  prove after.has_no_stray_cells()
}
