// Why bringing an object back, and replacing bridges with direct links, change no object.

part of fragile

// The object has been copied to the top of ordinary memory, and its first links made direct.
spec fn Heap.is_unbridged_below(self, start: Heap, id: Int, home: Int, count: Int) -> Bool {
  object = start.model.object(id)
  body = start.top * 16 + 8
  differs_only_in(@ordinary, start.ordinary, body, body + object.size())
    and has_data(@ordinary, body, object)
    and (every index, target in object.links {
      link_at(@ordinary, body, index)
        == if index < count {
          start.model.link(target)
        } else {
          link_at(start.store.bytes, home * 16, index)
        }
    })
    and every number: Int {
      @bridges.entry(number)
        == if start.bridges.entry(number) is some(bridge)
            and bridge.owner == home
            and bridge.index < count {
              none
            } else {
              start.bridges.entry(number)
            }
    }
}

proof fn unbridging_a_link(start: Heap, before: Heap, after: Heap, id: Int, home: Int, index: Int) {
  spec slot = start.top * 16 + 16 + 4 * index
  spec stored = word_at(before.ordinary, slot)

  require start.is_intact(),
    start.model.site(id) == Site { home },
    0 <= index < start.model.object(id).links.size
  require before.is_unbridged_below(start, id, home, index)
  require identical(after, Heap { ..before, ordinary: after.ordinary, bridges: after.bridges })
  require differs_only_in(after.ordinary, before.ordinary, slot, slot + 4)
  require word_at(after.ordinary, slot)
    == if is_bridge_link(stored) and before.bridges.entry(bridge_in(stored)) is some(bridge) {
      Int(bridge.target)
    } else {
      stored
    }

  require every number: Int {
    after.bridges.entry(number)
      == if stored == bridge_link(number) { none } else { before.bridges.entry(number) }
  }

  claim after.is_unbridged_below(start, id, home, index + 1)

  prove leads_to(
    start.bridges,
    stored,
    home,
    index,
    start.model.link(start.model.object(id).links[index]),
  )
}

proof fn becoming_a_guest(
  before: Heap,
  copied: Heap,
  after: Heap,
  id: Int,
  home: Int,
  number: Int,
) {
  spec object = before.model.object(id)

  require before.is_intact(), before.has_no_stray_cells(), before.model.site(id) == Site { home }
  require copied.is_unbridged_below(before, id, home, object.links.size)
  require after.model == before.model.with_site(id, Site { at: before.top, home })
  require after.top == before.top + object.ordinary_cells(), after.era == before.era
  require identical(after.space, before.space),
    identical(after.roots, before.roots),
    identical(after.bridges, copied.bridges)
  require differs_only_in(after.ordinary, copied.ordinary, before.top * 16, before.top * 16 + 8)
  require differs_only_in(after.store.bytes, before.store.bytes, home * 16, home * 16 + 8)
  require word_at(after.store.bytes, home * 16) == (1 << 32) - 1,
    word_at(after.store.bytes, home * 16 + 4) == number
  require before.guests.entry(number) is none,
    after.guests.entry(number) is some(guest) and guest.home == home and guest.at == before.top
  require every other: Int {
    other == number or after.guests.entry(other) == before.guests.entry(other)
  }

  require every key, _ in after.fragile_writes { key != home and before.fragile_writes.has(key) }

  claim after.is_intact() and after.has_no_stray_cells() and after.keeps_all_of(before)

  prove every other in 0..after.model.sites.size {
    after.model.link(other) == before.model.link(other)
      and after.model.is_live(other) == before.model.is_live(other)
  }

  prove after.is_laid_out()
  body = before.top * 16 + 8
  model.a_write_spares_ordinary_objects(
    before.model,
    after.ordinary,
    before.ordinary,
    body - 8,
    body + object.size(),
  )
  prove every other in 0..after.model.sites.size {
    if other != id and before.model.site(other).home is some(at) {
      at != home
        and reads_the_same(
          after.store.bytes,
          before.store.bytes,
          at * 16,
          before.model.object(other),
        )
    }
  }

  prove has_body(after.ordinary, body, object, after.model)
  prove after.ordinary_side_matches(after.model)
  prove every other in 0..after.model.sites.size { after.home_matches(other, after.model) }
  prove after.bridges_have_owners()
  prove after.guests_have_homes()
  prove after.counts_have_objects()
  prove after.has_no_stray_ordinary_cells()
  prove after.has_no_stray_fragile_cells()
  prove every index: Int {
    if before.roots.entry(index) is some(held) {
      after.model.find(held.link) == before.model.find(held.link)
    }
  }
}

proof fn repairing_a_link(before: Heap, after: Heap, number: Int) {
  require before.is_intact(),
    identical(after, Heap { ..before, store: after.store, bridges: after.bridges })
  require before.bridges.entry(number) is some(bridge)
    and not is_ordinary_link(bridge.target)
    and link_at(after.store.bytes, bridge.owner * 16, bridge.index) == bridge.target
    and differs_only_in(
      after.store.bytes,
      before.store.bytes,
      bridge.owner * 16 + 8 + 4 * bridge.index,
      bridge.owner * 16 + 12 + 4 * bridge.index,
    )
  require every other: Int {
    after.bridges.entry(other) == if other == number { none } else { before.bridges.entry(other) }
  }

  claim after.is_intact()

  if before.bridges.entry(number) is some(bridge) {
    slot = bridge.owner * 16 + 8 + 4 * bridge.index
    model.a_write_spares_homes(before.model, after.store.bytes, before.store.bytes, slot, slot + 4)
  }

  prove every id in 0..after.model.sites.size { after.home_matches(id, after.model) }
  prove after.guests_have_homes()
}

proof fn another_object_follows(heap: Heap, at: Int) {
  spec end = at + heap.model.object(heap.model.occupant(at)).ordinary_cells()

  require heap.is_laid_out(), heap.has_no_stray_ordinary_cells(), heap.model.occupant(at) != -1

  claim end >= heap.top or heap.model.occupant(end) != -1
}

proof fn the_returning_are_still_away(before: Heap, after: Heap, returning: [Candidate]) {
  require before.can_return(returning),
    after.model.has_no_overlaps(),
    after.model.objects == before.model.objects
  require every object in returning {
    after.model.site(before.id_for(object)) == Site { home: object.at }
  }

  claim after.can_return(returning)
}
