// Why the objects that stay in ordinary memory keep their bytes and links as they slide together.

part of fragile

// Where the objects were when a move began, and where they'll be when it's over.
spec data Move { before: Model, after: Model }

spec fn Heap.model_after(self, plan: Plan) -> Model {
  claim result.objects == @model.objects and result.sites.size == @model.sites.size
  claim every id, site in result.sites { site == destination(@model.site(id), plan) }

  Model { ..@model, sites: @model.sites.map(site => destination(site, plan)) }
}

spec fn destination(site: Site, plan: Plan) -> Site {
  at = site.at else return site
  if plan.staying.is_set(at) { return Site { ..site, at: plan.staying.rank(at) } }
  turn = plan.departures.find_where(departure => departure.object.at == at) else return Site {}
  Site { home: plan.departures[turn].to }
}

// What a link has to become. An object that leaves has its new home in its prefix.
spec fn forwarded(link: Int, ordinary: [u8], staying: Bitmap) -> Int {
  if not is_ordinary_link(link) { return link }
  if staying.is_set(cell_in(link)) {
    ordinary_link(staying.rank(cell_in(link)))
  } else {
    fragile_link(word_at(ordinary, cell_in(link) * 16))
  }
}

// Forwarding takes each link to where its object will be, and no body is in the way of that.
spec fn Heap.is_forwarding(self, staying: Bitmap, move: Move) -> Bool {
  move.before.has_no_overlaps()
    and move.before.objects == @model.objects
    and move.before.sites.size == @model.sites.size
    and move.after.sites.size == @model.sites.size
    and every id in 0..@model.sites.size {
      forwarded(move.before.link(id), @ordinary, staying) == move.after.link(id)
        and (@model.site(id).at is none or @model.site(id).at == move.before.site(id).at)
    }
}

// The links in the store are up to date, and those in ordinary memory aren't yet.
spec fn Heap.is_moving(self, staying: Bitmap, move: Move) -> Bool {
  @is_laid_out()
    and @is_forwarding(staying, move)
    and @ordinary_side_matches(move.before)
    and @fragile_side_matches(move.after)
}

spec fn Heap.all_stay(self, staying: Bitmap) -> Bool {
  every id in 0..@model.sites.size {
    if @model.site(id).at is some(at) { staying.is_set(at) }
  }
}

spec fn has_links_below(
  memory: [u8],
  body: Int,
  object: Object,
  count: Int,
  targets: Model,
) -> Bool {
  every index, target in object.links {
    index >= count or link_at(memory, body, index) == targets.link(target)
  }
}

// The links are up to date in the ordinary objects below this cell, and not in the rest.
spec fn Heap.is_relinked_below(self, end: Int, move: Move) -> Bool {
  @is_laid_out() and every id in 0..@model.sites.size {
    if @model.site(id).at is some(at) {
      if at < end {
        has_body(@ordinary, at * 16 + 8, @model.object(id), move.after)
      } else {
        has_body(@ordinary, at * 16 + 8, @model.object(id), move.before)
      }
    }
  }
}

// Whether `memory` is the heap's ordinary memory, apart from the links of the object at this cell.
spec fn Heap.has_other_links_at(self, memory: [u8], at: Int) -> Bool {
  @model.occupant(at) != -1
    and differs_only_in(
      memory,
      @ordinary,
      at * 16 + 16,
      at * 16 + 16 + 4 * @model.object(@model.occupant(at)).links.size,
    )
}

proof fn editing_links_keeps_forwarding(
  heap: Heap,
  memory: [u8],
  staying: Bitmap,
  move: Move,
  at: Int,
) {
  require heap.is_forwarding(staying, move), heap.has_other_links_at(memory, at)
  claim every id in 0..heap.model.sites.size {
    forwarded(move.before.link(id), memory, staying) == move.after.link(id)
  }
}

// The object's earlier links have been rewritten in `memory`.
proof fn forwarding_a_link(
  heap: Heap,
  memory: [u8],
  staying: Bitmap,
  move: Move,
  at: Int,
  index: Int,
) {
  spec object = heap.model.object(heap.model.occupant(at))

  require heap.is_forwarding(staying, move),
    heap.model.occupant(at) != -1,
    0 <= index < object.links.size
  require has_body(heap.ordinary, at * 16 + 8, object, move.before)
  require differs_only_in(memory, heap.ordinary, at * 16 + 16, at * 16 + 16 + 4 * index)

  claim forwarded(link_at(memory, at * 16 + 8, index), memory, staying)
    == move.after.link(object.links[index])

  editing_links_keeps_forwarding(heap, memory, staying, move, at)
}

proof fn relinking_an_object(before: Heap, after: Heap, move: Move, at: Int, next: Int) {
  spec object = before.model.object(before.model.occupant(at))

  require before.is_relinked_below(at, move), before.has_other_links_at(after.ordinary, at)
  require identical(after, Heap { ..before, ordinary: after.ordinary })
  require has_links_below(after.ordinary, at * 16 + 8, object, object.links.size, move.after)
  require at < next,
    every id in 0..before.model.sites.size {
      before.model.site(id).at is not some(other)
        or not (at + object.ordinary_cells() <= other < next)
    }

  claim after.is_relinked_below(next, move)

  model.a_write_spares_ordinary_objects(
    before.model,
    after.ordinary,
    before.ordinary,
    at * 16 + 16,
    at * 16 + 16 + 4 * object.links.size,
  )
  prove has_body(after.ordinary, at * 16 + 8, object, move.after)
  prove after.is_laid_out()
}

// Each staying cell below `end` has been copied to its rank.
spec fn has_slid(after: [u8], before: [u8], staying: Bitmap, end: Int) -> Bool {
  after.size == before.size and every at in 0..min(end * 16, before.size) {
    if staying.is_set(at / 16) { after[staying.rank(at / 16) * 16 + at % 16] == before[at] }
  }
}

proof fn sliding_a_run(
  after: [u8],
  before: [u8],
  original: [u8],
  staying: Bitmap,
  start: Int,
  end: Int,
  next: Int,
) {
  spec to = staying.rank(start)

  require 0 <= start <= end <= next
  require every cell in start..end { staying.is_set(cell) }
  require every cell in end..next { not staying.is_set(cell) }
  require has_slid(before, original, staying, start), differs_only_in(before, original, 0, to * 16)
  require differs_only_in(after, before, to * 16, (to + end - start) * 16)
  require every at in start * 16..min(end * 16, before.size) {
    after[at - (start - to) * 16] == before[at]
  }

  claim has_slid(after, original, staying, next) and staying.rank(next) == to + end - start

  bitmap.set_run_adds_its_size(staying, start, end)
}

// Each root has the link of the object that it had, wherever `targets` has that.
spec fn Heap.has_roots_of(self, before: Heap, targets: Model) -> Bool {
  every index: Int {
    if before.roots.entry(index) is some(held) {
      @roots.entry(index) is some(now)
        and now.serial == held.serial
        and now.link == targets.link(before.model.find(held.link))
    } else {
      @roots.entry(index) is none
    }
  }
}

proof fn roots_follow_their_objects(before: Heap, after: Heap) {
  require before.roots_lead_somewhere(),
    after.has_roots_of(before, after.model),
    after.model.has_no_overlaps()
  require after.model.objects == before.model.objects
  require every id in 0..before.model.sites.size {
    if before.model.is_live(id) { after.model.is_live(id) }
  }

  claim after.roots_lead_somewhere() and after.keeps_all_of(before)
}

proof fn sliding_an_object(before: Heap, after: Heap, staying: Bitmap, id: Int, at: Int) {
  spec object = before.model.object(id)
  spec to = staying.rank(at)

  require before.is_laid_out(),
    before.are_whole_objects(staying),
    before.model.site(id).at == at,
    staying.is_set(at)
  require has_body(before.ordinary, at * 16 + 8, object, after.model)
  require has_slid(after.ordinary, before.ordinary, staying, staying.size)

  claim has_body(after.ordinary, to * 16 + 8, object, after.model)
  claim every cell in at..=at + object.ordinary_cells() { staying.rank(cell) == to + cell - at }
  claim to + object.ordinary_cells() <= staying.rank(staying.size)

  bitmap.set_run_adds_its_size(staying, at, at + object.ordinary_cells())
  bitmap.ranks_keep_order(staying, at + object.ordinary_cells(), staying.size)

  prove every byte in to * 16..(to + object.ordinary_cells()) * 16 {
    after.ordinary[byte] == before.ordinary[byte + (at - to) * 16]
  }
}

proof fn arriving(before: Heap, after: Heap, staying: Bitmap) {
  require before.is_laid_out(), before.is_headed_for(after.model, staying, [])
  require before.ordinary_side_matches(after.model), before.fragile_side_matches(after.model)
  require identical(after, Heap {
    ..before,
    ordinary: after.ordinary,
    top: after.top,
    guests: after.guests,
    model: after.model,
  })

  require after.top == staying.rank(staying.size),
    has_slid(after.ordinary, before.ordinary, staying, staying.size)
  require every at in after.top * 16..after.ordinary.size { after.ordinary[at] == 0 }
  require every number: Int {
    if before.guests.entry(number) is some(guest) {
      after.guests.entry(number) is some(now)
        and now.home == guest.home
        and now.at == staying.rank(guest.at)
    } else {
      after.guests.entry(number) is none
    }
  }

  claim after.is_laid_out()
    and after.ordinary_side_matches(after.model)
    and after.fragile_side_matches(after.model)
  claim after.has_no_stray_cells()

  prove every id in 0..before.model.sites.size {
    if before.model.site(id).at is some(at) {
      after.model.site(id) == Site { at: staying.rank(at), home: before.model.site(id).home }
        and has_body(
          after.ordinary,
          staying.rank(at) * 16 + 8,
          before.model.object(id),
          after.model,
        )
        and staying.rank(at) + before.model.object(id).ordinary_cells() <= after.top
        and every cell in at..=at + before.model.object(id).ordinary_cells() {
          staying.rank(cell) == staying.rank(at) + cell - at
        }
    }
  } by {
    if before.model.site(id).at is some(at) { sliding_an_object(before, after, staying, id, at) }
  }

  bitmap.ranks_never_fall(staying)

  prove after.model.has_no_overlaps()
  prove every place in 0..after.top {
    any id in 0..after.model.sites.size { after.model.has_ordinary_cell(id, place) }
  } by {
    bitmap.every_rank_is_taken(staying, staying.size, place)
  }
}

// If nothing departs, then every bridge's target stays.
proof fn no_target_departs(heap: Heap, staying: Bitmap) {
  require heap.is_settled(), heap.all_stay(staying)
  claim every number: Int {
    if heap.bridges.entry(number) is some(bridge) { staying.is_set(cell_in(bridge.target)) }
  }
}
