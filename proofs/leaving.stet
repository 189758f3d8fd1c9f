// Why an object that moves out to the store keeps its bytes and links.

part of fragile

spec fn Heap.has_noted(self, departures: [Departure]) -> Bool {
  every departure in departures { word_at(@ordinary, departure.object.at * 16) == departure.to }
}

// Once these departures have gone and the rest have slid, the objects will be where `after` says.
spec fn Heap.is_headed_for(self, after: Model, staying: Bitmap, departures: [Departure]) -> Bool {
  @can_move(staying, departures)
    and after.objects == @model.objects
    and after.sites.size == @model.sites.size
    and (every departure in departures {
      after.site(@model.occupant(departure.object.at)) == Site { home: departure.to }
    })
    and every id in 0..@model.sites.size {
      if @model.site(id).at is some(at) {
        not staying.is_set(at)
          or after.site(id) == Site { at: staying.rank(at), home: @model.site(id).home }
      } else {
        after.site(id) == @model.site(id)
      }
    }
}

proof fn destinations_forward_links(heap: Heap, plan: Plan, move: Move) {
  require heap.is_intact(),
    heap.can_move(plan.staying, plan.departures),
    heap.has_noted(plan.departures)
  require move.before == heap.model,
    move.after.objects == heap.model.objects,
    move.after.sites.size == heap.model.sites.size
  require every id, site in move.after.sites { site == destination(heap.model.site(id), plan) }
  claim heap.is_forwarding(plan.staying, move)
    and heap.is_headed_for(move.after, plan.staying, plan.departures)
  claim every id in 0..heap.model.sites.size { move.after.is_live(id) == heap.model.is_live(id) }

  prove every id in 0..heap.model.sites.size {
    if heap.model.site(id).at is some(at) { heap.model.occupant(at) == id }
  }
}

// The roots and the bridges have been forwarded.
proof fn starting_to_move(before: Heap, after: Heap, staying: Bitmap, move: Move) {
  require before.is_intact(), before.is_forwarding(staying, move), move.before == before.model
  require identical(after, Heap { ..before, roots: after.roots, bridges: after.bridges })
  require every index: Int {
    if before.roots.entry(index) is some(held) {
      after.roots.entry(index) is some(now)
        and now.serial == held.serial
        and now.link == forwarded(held.link, before.ordinary, staying)
    } else {
      after.roots.entry(index) is none
    }
  }

  require every number: Int {
    if before.bridges.entry(number) is some(bridge) {
      after.bridges.entry(number) is some(now)
        and now.owner == bridge.owner
        and now.index == bridge.index
        and now.target == forwarded(bridge.target, before.ordinary, staying)
    } else {
      after.bridges.entry(number) is none
    }
  }

  claim after.is_moving(staying, move) and after.has_roots_of(before, move.after)

  prove every id in 0..after.model.sites.size { after.home_matches(id, move.after) }
}

// A departure's first links are as the store will have them, with new bridges where they need one.
spec fn Heap.is_bridged_below(
  self,
  start: Heap,
  departure: Departure,
  count: Int,
  targets: Model,
) -> Bool {
  object = start.model.object(start.model.occupant(departure.object.at))
  body = departure.object.at * 16 + 8
  differs_only_in(@ordinary, start.ordinary, body + 8, body + 8 + 4 * count)
    and (every index, target in object.links {
      index >= count
        or leads_to(
          @bridges,
          link_at(@ordinary, body, index),
          departure.to,
          index,
          targets.link(target),
        )
    })
    and every number: Int {
      if start.bridges.entry(number) is some(bridge) {
        @bridges.entry(number) == bridge
      } else if @bridges.entry(number) is some(bridge) {
        bridge.owner == departure.to
          and bridge.index < count
          and link_at(@ordinary, body, bridge.index) == bridge_link(number)
      } else {
        true
      }
    }
}

proof fn bridging_a_link(
  start: Heap,
  before: Heap,
  after: Heap,
  departure: Departure,
  index: Int,
  targets: Model,
) {
  spec object = start.model.object(start.model.occupant(departure.object.at))
  spec slot = departure.object.at * 16 + 16 + 4 * index
  spec stored = word_at(after.ordinary, slot)

  require before.is_bridged_below(start, departure, index, targets), 0 <= index < object.links.size
  require differs_only_in(after.ordinary, before.ordinary, slot, slot + 4)
  require leads_to(after.bridges, stored, departure.to, index, targets.link(object.links[index]))
  require every number: Int {
    if stored == bridge_link(number) {
      before.bridges.entry(number) is none
    } else {
      after.bridges.entry(number) == before.bridges.entry(number)
    }
  }

  claim after.is_bridged_below(start, departure, index + 1, targets)
}

spec fn Heap.has_moved_out(self, before: Heap, departure: Departure) -> Bool {
  @model == before.model.with_site(before.model.occupant(departure.object.at), Site {
    home: departure.to,
  })
    and identical(@space, before.space)
    and @top == before.top
    and @era == before.era
    and every number: Int {
      @guests.entry(number)
        == if departure.object.standing is :guest(own) and own == number {
          none
        } else {
          before.guests.entry(number)
        }
    }
}

proof fn leaving_ordinary_memory(
  before: Heap,
  bridged: Heap,
  after: Heap,
  departure: Departure,
  staying: Bitmap,
  move: Move,
) {
  spec id = before.model.occupant(departure.object.at)
  spec object = before.model.object(id)
  spec body = departure.object.at * 16 + 8
  spec home = departure.to * 16

  require before.is_moving(staying, move), before.can_depart(departure)
  require bridged.is_bridged_below(before, departure, object.links.size, move.after)
  require after.has_moved_out(before, departure),
    after.ordinary == bridged.ordinary,
    identical(after.bridges, bridged.bridges)
  require differs_only_in(after.store.bytes, before.store.bytes, home, home + object.size())
  require every at in home..min(home + object.size(), after.store.bytes.size) {
    bridged.ordinary.get(at - home + body) == after.store.bytes[at]
  }

  require every key, _ in after.fragile_writes {
    key == departure.to or before.fragile_writes.has(key)
  }

  claim after.is_moving(staying, move)

  prove has_body(before.ordinary, body, object, move.before)
  model.a_copy_is_the_same(after.store.bytes, home, after.ordinary, body, object)
  model.a_write_spares_ordinary_objects(
    before.model,
    after.ordinary,
    before.ordinary,
    body + 8,
    body + 8 + 4 * object.links.size,
  )
  editing_links_keeps_forwarding(before, after.ordinary, staying, move, departure.object.at)
  prove every other in 0..after.model.sites.size {
    if other != id and before.model.site(other).home is some(at) {
      at != departure.to
        and reads_the_same(
          after.store.bytes,
          before.store.bytes,
          at * 16,
          before.model.object(other),
        )
    }
  }

  prove after.is_laid_out()
  prove after.is_forwarding(staying, move)
  prove after.ordinary_side_matches(move.before)
  prove every other in 0..after.model.sites.size { after.home_matches(other, move.after) }
  prove after.bridges_have_owners()
  prove after.guests_have_homes()

  prove every key, _ in before.fragile_writes {
    any other in 0..after.model.sites.size { after.model.site(other) == Site { home: key } }
  }
}

proof fn one_fewer_departure(
  before: Heap,
  after: Heap,
  targets: Model,
  staying: Bitmap,
  departures: [Departure],
) {
  require departures.size > 0,
    before.is_laid_out(),
    before.is_headed_for(targets, staying, departures)
  require after.has_moved_out(before, departures[0])
  claim after.is_headed_for(targets, staying, departures[1..])

  prove every other in departures[1..] {
    other.object.at != departures[0].object.at
      and after.model.occupant(other.object.at) == before.model.occupant(other.object.at)
  }

  prove every other in departures[1..] { after.describes(other.object) }
  prove every other in departures[1..] { after.can_depart(other) }
  prove after.can_all_depart(departures[1..])
  prove after.are_whole_objects(staying)
  prove after.can_move(staying, departures[1..])
}
