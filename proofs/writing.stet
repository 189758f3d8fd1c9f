// Lemmas for changing one object.

part of fragile

// The prefix is no part of any body.
proof fn editing_a_prefix(before: Heap, after: Heap, id: Int, targets: Model) {
  require before.is_laid_out(), before.ordinary_side_matches(targets)
  require identical(after, Heap { ..before, ordinary: after.ordinary })
  require before.model.site(id).at is some(at)
    and differs_only_in(after.ordinary, before.ordinary, at * 16, at * 16 + 8)
  claim after.is_laid_out() and after.ordinary_side_matches(targets)
}

proof fn writing_bytes_is_sound(
  before: Heap,
  after: Heap,
  id: Int,
  spot: Spot,
  offset: Int,
  bytes: [u8],
) {
  spec object = before.model.object(id)
  spec start = spot.body + 8 + 4 * object.links.size + offset

  require before.is_sound(), is_spot_of(spot, before.model.site(id))
  require 0 <= offset, offset + bytes.size <= object.bytes.size
  require after.model == before.model.with_bytes(id, offset, bytes)
  require identical(after, Heap {
    ..before,
    ordinary: after.ordinary,
    store: after.store,
    model: after.model,
  })

  require if spot.place is :ordinary {
    appears_at(after.ordinary, bytes, start)
      and differs_only_in(after.ordinary, before.ordinary, start, start + bytes.size)
      and after.store.bytes == before.store.bytes
  } else {
    appears_at(after.store.bytes, bytes, start)
      and differs_only_in(after.store.bytes, before.store.bytes, start, start + bytes.size)
      and after.ordinary == before.ordinary
  }

  claim after.is_sound()

  end = start + bytes.size

  // Whichever memory the write is in, it spares the other objects there.
  if spot.place is :ordinary {
    model.a_write_spares_ordinary_objects(before.model, after.ordinary, before.ordinary, start, end)
  } else {
    model.a_write_spares_homes(before.model, after.store.bytes, before.store.bytes, start, end)
  }

  prove after.is_laid_out()
  prove after.ordinary_side_matches(after.model)
  prove every other in 0..after.model.sites.size { after.home_matches(other, after.model) }
  prove after.guests_have_homes()
  prove after.has_no_stray_cells()
}

// Whether one link of a fragile object now stands for the target, and all else is as it was.
spec fn Heap.has_relinked(self, before: Heap, owner: Int, index: Int, target: Int) -> Bool {
  slot = owner * 16 + 8 + 4 * index
  differs_only_in(@store.bytes, before.store.bytes, slot, slot + 4)
    and leads_to(@bridges, word_at(@store.bytes, slot), owner, index, target)
    and every number: Int {
      (if before.bridges.entry(number) is some(bridge)
          and not (bridge.owner == owner and bridge.index == index) {
        @bridges.entry(number) == bridge
      })
        and if @bridges.entry(number) is some(bridge) {
          if bridge.owner == owner and bridge.index == index {
            word_at(@store.bytes, slot) == bridge_link(number)
          } else {
            before.bridges.entry(number) == bridge
          }
        }
    }
}

proof fn setting_a_link_is_sound(before: Heap, after: Heap, id: Int, index: Int, target: Int?) {
  spec site = before.model.site(id)

  require before.is_sound(), 0 <= index < before.model.object(id).links.size
  require target is not some(other) or before.model.is_live(other)
  require after.model == before.model.with_link(id, index, target), after.bridges_lead_in()
  require identical(after, Heap {
    ..before,
    ordinary: after.ordinary,
    store: after.store,
    bridges: after.bridges,
    model: after.model,
  })

  require if site.at is some(at) {
    link_at(after.ordinary, at * 16 + 8, index) == before.model.link(target)
      and differs_only_in(
        after.ordinary,
        before.ordinary,
        at * 16 + 16 + 4 * index,
        at * 16 + 20 + 4 * index,
      )
      and after.store.bytes == before.store.bytes
      and identical(after.bridges, before.bridges)
  } else {
    site.home is some(home)
      and after.has_relinked(before, home, index, before.model.link(target))
      and after.ordinary == before.ordinary
  }

  claim after.is_sound()

  if site.at is some(at) {
    slot = at * 16 + 16 + 4 * index
    model.a_write_spares_ordinary_objects(
      before.model,
      after.ordinary,
      before.ordinary,
      slot,
      slot + 4,
    )
  } else if site.home is some(home) {
    slot = home * 16 + 8 + 4 * index
    model.a_write_spares_homes(before.model, after.store.bytes, before.store.bytes, slot, slot + 4)
  }

  prove after.is_laid_out()
  prove after.ordinary_side_matches(after.model)
  prove every other in 0..after.model.sites.size { after.home_matches(other, after.model) }
  prove after.guests_have_homes()
  prove after.has_no_stray_cells()
}

// A fragile object's link has a bridge just when its target has never left ordinary memory.
proof fn a_bridge_is_for_a_resident(heap: Heap, id: Int, home: Int, index: Int) {
  require heap.is_sound(), heap.model.site(id) == Site { home }
  require 0 <= index < heap.model.object(id).links.size
  claim is_bridge_link(link_at(heap.store.bytes, home * 16, index))
    == heap.model.is_resident(heap.model.object(id).target(index))
}
