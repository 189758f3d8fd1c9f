// A link from the store into ordinary memory holds the number of a bridge, which holds the target.
// A collection updates the bridge as the target slides, so that costs the store no write.
//
// - A bridge is *made* when such a link is set, or when the link's owner moves out.
// - It's *kept* if the link is changed to lead somewhere else in ordinary memory.
// - It's *set aside* while its owner is a guest, and *taken up* when that goes home. It has the
//   same number then, so the link needn't be written again, as rule 15 in NOTES.md requires.
// - It's *given up* once its link no longer leads into ordinary memory, or its owner is freed.

part of fragile

// Carries link `index` of the fragile object `owner`.
type Bridge { owner: u32, index: u32, target: u32 }

// The number that a guest's home still has for link `index`.
type SetAside { index: u32, number: u32 }

// Returns what a fragile object has to store in order to link to the target. If a number was set
// aside for that link, it's taken up, or given up if no bridge is needed.
inline fn Heap.bridge_if_needed(
  edit self,
  owner: Address,
  index: Size,
  target: Link,
  set_aside: u32? = none,
) -> Link {
  if target is not :ordinary(_) {
    if set_aside is some(number) { @bridges.vacate(number) }
    return target
  }

  bridge = Bridge { owner: u32(owner), index: u32(index), target: target.pack() }
  number = set_aside else return :bridge(@bridges.add(bridge))
  @bridges.take_up(number, bridge)
  :bridge(number)
}

// Returns the bridge that a stored link keeps when it's changed to lead to the target, if any.
inline fn kept_bridge(stored: Link, target: Link) -> Address? {
  if stored is :bridge(number) and target is :ordinary(_) { number } else { none }
}

// A link that keeps its bridge isn't written to the store, so it needs no spare.
inline fn Heap.admit_link(edit self, body: Size, index: Size, target: u32) -> Bool {
  spec size = if is_ordinary_link(target)
      and is_bridge_link(link_at(old @store.bytes, body, index)) {
    0
  } else {
    4
  }

  claim result
    == (not old @store.is_worn_out
      and (old @store).spares_for(body + 8 + 4 * index, size) <= old @store.spares_left)
  claim if result { identical(self, old self) } else { @has_only_worn_out(old self) }

  if @store.endurance is none { return true }
  slot = link_slot(body, index)
  keeps_bridge = kept_bridge(load_link(@store.bytes, slot), Link.unpack(target)) is not none
  @store.admit(slot, if keeps_bridge { 0 } else { link_size })
}

fn Heap.set_fragile_link(edit self, owner: Address, index: Size, target: Link) {
  claim every id in 0..@model.sites.size {
    if (old self).is_intact()
        and @model.site(id) == Site { home: owner }
        and index < @model.object(id).links.size
        and target is not :bridge(_) {
      @has_relinked(old self, owner, index, target.pack())
    }
  }

  claim if (old self).bridges_lead_in() { @bridges_lead_in() }
  claim identical(self, Heap { ..old self, store: @store, bridges: @bridges })

  slot = link_slot(fragile_body(owner), index)
  stored = load_link(@store.bytes, slot)
  if kept_bridge(stored, target) is some(number) {
    @bridges.at(number).target = target.pack()
    return
  }

  if stored is :bridge(number) { @bridges.remove(number) }
  link = @bridge_if_needed(owner, index, target)
  @store.write(slot, link.pack().le_bytes(), :program)
}

// Makes a new guest's links direct, since a link in ordinary memory needs no bridge. `start` is the
// heap as it was before the guest's body was copied.
fn Heap.set_bridges_aside(
  edit self,
  guest: Size,
  body: Size,
  shape: Shape,
  start: ProofOnly<Heap>,
) {
  spec home = if (old @guests).entry(guest) is some(entry) { Int(entry.home) } else { -1 }
  spec id = start.model.find(fragile_link(home)) else -1
  spec premise = start.is_intact()
    and start.model.site(id) == Site { home }
    and body == start.top * 16 + 8
    and is_shape_of(shape, start.model.object(id))
    and (old self).is_unbridged_below(start, id, home, 0)
  claim identical(self, Heap {
    ..old self,
    ordinary: @ordinary,
    bridges: @bridges,
    bridges_set_aside: @bridges_set_aside,
  })

  claim if premise { @is_unbridged_below(start, id, home, shape.links) }

  var set_aside = List<SetAside>()
  for index in 0..shape.links {
    invariant if premise { @is_unbridged_below(start, id, home, index) }

    spec before = self
    slot = link_slot(body, index)
    if load_link(@ordinary, slot) is :bridge(number) {
      @ordinary.store_le32(slot, @bridges.set_aside(number).target)
      set_aside.push(SetAside { index: u32(index), number: u32(number) })
    }

    proof if premise { unbridging_a_link(start, before, self, id, home, index) }
  }

  if not set_aside.is_empty() { @bridges_set_aside[u32(guest)] = set_aside }
}

// Rewrites a departure's links in ordinary memory, as the store has to have them after the move.
inline fn Heap.bridge_departing_links(
  edit self,
  departure: Departure,
  shape: Shape,
  staying: Ranks,
  move: ProofOnly<Move>,
) {
  spec object = (old @model).object((old @model).occupant(departure.object.at))
  spec premise = (old self).is_moving(staying.bitmap, move)
    and (old self).can_depart(departure)
    and is_shape_of(shape, object)
  claim identical(self, Heap {
    ..old self,
    ordinary: @ordinary,
    bridges: @bridges,
    bridges_set_aside: @bridges_set_aside,
  })

  claim if premise {
    @is_bridged_below(old self, departure, shape.links, move.after)
  }

  body = ordinary_body(departure.object.at)
  set_aside = @remove_set_aside(departure.object)
  var next = 0
  for index in 0..shape.links {
    invariant if premise { @is_bridged_below(old self, departure, index, move.after) }

    var number: u32? = none
    if next < set_aside.size and set_aside[next].index == index {
      number = set_aside[next].number
      next += 1
    }

    spec before = self
    slot = link_slot(body, index)
    proof if premise {
      forwarding_a_link(old self, @ordinary, staying.bitmap, move, departure.object.at, index)
    }

    target = Link.unpack(moved(@ordinary.load_le32(slot), @ordinary, staying))
    link = @bridge_if_needed(departure.to, index, target, set_aside: number)
    @ordinary.store_le32(slot, link.pack())
    proof if premise {
      bridging_a_link(old self, before, self, departure, index, move.after)
    }
  }
}

inline fn Heap.remove_set_aside(edit self, object: Candidate) -> List<SetAside> {
  :guest(number) = object.standing else return []
  @bridges_set_aside.swap_remove(number) else []
}

// Replaces each bridge whose target has moved out with a direct link.
fn Heap.repair_bridged_links(edit self) {
  claim if (old self).is_intact() { @is_settled() }
  claim identical(self, Heap { ..old self, store: @store, bridges: @bridges })
  claim if (old self).bridges_lead_in() { identical(@store, old @store) }

  var turn = 0
  while turn < @bridges.size() {
    invariant every done in 0..turn { is_ordinary_link(@bridges.entries[done].target) }

    // No repair changes where a link leads.
    invariant if (old self).is_intact() { @is_intact() }

    spec before = self
    bridge = @bridges.entries[turn]
    if Link.unpack(bridge.target) is :ordinary(_) {
      turn += 1
      continue
    }

    number = @bridges.numbers[turn]
    slot = link_slot(fragile_body(bridge.owner), bridge.index)
    @store.write(slot, bridge.target.le_bytes(), :link_repair)
    @bridges.remove(number)  // Another bridge takes this turn.
    proof if (old self).is_intact() { repairing_a_link(before, self, number) }
  }
}

// Gives up the bridges of the objects that a sweep frees, including any that were set aside. The
// guests among those have to have been removed already.
fn Heap.give_up_dead_bridges(edit self, live: Bitmap) {
  claim identical(self, Heap {
    ..old self,
    bridges: @bridges,
    bridges_set_aside: @bridges_set_aside,
  })

  claim @has_swept_bridges(old self, live)

  @bridges.retain(bridge => live.has(bridge.owner))
  for guest, set_aside in @bridges_set_aside {
    if @guests.get(guest) is not none { continue }
    for bridge in set_aside { @bridges.vacate(bridge.number) }
  }

  @bridges_set_aside.retain((guest, _) => @guests.get(guest) is not none)
}
