// Works out where each live object goes. Nothing moves until the whole plan is made.

part of fragile

type Plan {
  staying: Bitmap,  // The ordinary cells of the objects that stay
  departures: List<Departure> = [],
  returning: List<Candidate> = [],
  turned_away: List<Shape> = [],  // Those that were to leave, but found no gap in the store
  is_crowded: Bool = false,       // By those, as `Heap.is_crowded` judges it
}

type Departure { object: Candidate, to: u32 }

// Reserves the departures' places in the fragile store. An object that finds none stays.
fn Heap.plan(edit self, take live: Bitmap, wanted: Size) -> Plan {
  spec premise = (old self).is_settled()
    and (old self).are_residents(old live)
    and (old self).has_no_stray_fragile_cells()
  claim identical(self, Heap { ..old self, space: @space })
  claim if premise { @is_settled() and @can_carry_out(result) }
  claim if premise { @knows_who_is_ready(result) }

  // Unless memory is short, a ready object only leaves if it's larger than the survivors' room.
  spec share = (old self).room_for_survivors(wanted)
  spec has_room = placement.wanted_cells(
    (old self).candidates(old live),
    share,
    old @settings.busy_writes,
  ) <= share
  claim if premise and has_room { @keeps_the_ready(result, share) }

  // And if the store turns nothing away, each that's there and isn't that large comes back.
  claim if premise and has_room and result.turned_away.is_empty() {
    @brings_back_the_ready(result, share)
  }

  room = @survivor_cells(wanted)
  candidates = @candidates(live)
  choice = placement.choose(candidates, room, @settings.busy_writes)
  prove has_room == (placement.wanted_cells(candidates, room, @settings.busy_writes) <= room)
  prove if has_room {
    every each in choice.leaving { not each.is_held_ready or each.cells > share }
  }

  prove if has_room {
    every each in candidates {
      if each.is_held_ready and each.cells <= share { choice.keeping.has(each) }
    }
  }

  // The residents go first, since they may find no gap.
  var plan = @plan_first_departures(live, choice, proof_only(candidates))

  // The others have homes in the store, so they can make up for any that were turned away.
  guests = choice.leaving.filter(each => each.standing is not :resident)
  taken_cells = plan.staying.count() - guests.sum(each => Int(each.cells))
  plan.is_crowded = @is_crowded(choice.keeping, taken_cells, room)
  others = if plan.turned_away.is_empty() {
    Choice { keeping: choice.keeping, leaving: guests }
  } else {
    @choose_again(candidates, guests, plan, taken_cells, room)
  }

  prove if has_room {
    every each in others.leaving { not each.is_held_ready or each.cells > share }
  }

  prove every each in others.leaving { each.standing is :guest(_) }
  prove every each: Candidate {
    others.keeping.count_of(each) + others.leaving.count_of(each) <= candidates.count_of(each)
  }

  @plan_returns(edit plan, others, proof_only(candidates))
  prove every departure in plan.departures { candidates.has(departure.object) }

  // The candidates still say who's ready, and the ready ones among them are in the plan.
  prove if premise {
    @know_readiness(candidates) and @has_the_stored_ready(candidates)
  }

  prove if has_room and plan.turned_away.is_empty() {
    every each in candidates {
      if each.standing is :away and each.is_held_ready and each.cells <= share {
        plan.returning.has(each)
      }
    }
  }

  plan
}

// Starts a plan, in which the residents that were chosen to leave do so if they find a gap.
fn Heap.plan_first_departures(
  edit self,
  take live: Bitmap,
  choice: Choice,
  candidates: ProofOnly<List<Candidate>>,
) -> Plan {
  spec premise = (old self).is_settled()
    and (old self).are_residents(old live)
    and (old self).has_no_stray_fragile_cells()
    and (old self).are_candidates(candidates)
    and every each: Candidate { choice.leaving.count_of(each) <= candidates.count_of(each) }
  claim identical(self, Heap { ..old self, space: @space }) and result.returning.is_empty()
  claim if premise {
    @is_settled() and @can_carry_out(result) and @are_candidates(candidates)
  }

  claim every departure in result.departures {
    departure.object.standing is :resident and choice.leaving.has(departure.object)
  }

  var plan = Plan { staying: @with_guests(live) }
  residents = choice.leaving.filter(each => each.standing is :resident)
  proof if premise { placement.a_selection_is_distinct(residents, candidates) }
  prove if premise { @can_carry_out(plan) and @are_candidates(residents) }
  @send_out(edit plan, residents)
  plan
}

// Whether the cells that are taken already keep out an object that was chosen to come back, or
// leave less than half of the nursery free.
fn Heap.is_crowded(self, keeping: [Candidate], taken_cells: Int, room: Size) -> Bool {
  returning_cells = keeping.sum(each => if each.standing is :away { Int(each.cells) } else { 0 })
  taken_cells > room + @nursery_cells() / 2 or returning_cells > max(room - taken_cells, 0)
}

// Shares out what's left of the room among the objects in the store and the guests that were to go.
fn Heap.choose_again(
  self,
  candidates: [Candidate],
  guests: [Candidate],
  plan: Plan,
  taken_cells: Int,
  room: Size,
) -> Choice {
  waiting = candidates.filter(each => each.standing is :away) + guests
  sent = plan.departures.map(departure => departure.object)
  placement.choose_again(waiting, sent, max(room - taken_cells, 0), room, @settings.busy_writes)
}

// Finishes a plan whose departures are all residents so far. The guests that aren't kept go home,
// and the stored objects that are kept come back.
fn Heap.plan_returns(
  edit self,
  edit plan: Plan,
  choice: Choice,
  candidates: ProofOnly<List<Candidate>>,
) {
  spec premise = (old self).is_settled()
    and (old self).can_carry_out(old plan)
    and (old plan.returning).is_empty()
    and (old self).are_candidates(candidates)
    and (every departure in old plan.departures { departure.object.standing is :resident })
    and (every each in choice.leaving { each.standing is :guest(_) })
    and every each: Candidate {
      choice.keeping.count_of(each) + choice.leaving.count_of(each) <= candidates.count_of(each)
    }

  claim identical(self, Heap { ..old self, space: @space })
  claim if premise { @is_settled() and @can_carry_out(plan) }
  claim plan.turned_away.size >= (old plan.turned_away).size
  claim every each in choice.keeping {
    if each.standing is :away { plan.returning.has(each) }
  }

  claim every departure in plan.departures {
    (old plan.departures).has(departure) or choice.leaving.has(departure.object)
  }

  proof if premise {
    placement.a_selection_is_distinct(choice.leaving, candidates)
  }

  prove if premise {
    every each in choice.leaving {
      every departure in plan.departures { departure.object.at != each.at }
    }
  }

  @send_out(edit plan, choice.leaving)
  prove if premise {
    @is_settled() and @can_carry_out(plan) and @are_candidates(candidates)
  }

  plan.returning = choice.keeping.filter(each => each.standing is :away)
  proof if premise {
    placement.a_selection_is_distinct(plan.returning, candidates)
  }
}

fn Heap.nursery_cells(self) -> Size {
  (@ordinary_cells() * @settings.nursery_percent).ceil_div(100)
}

// The survivors' share, in a collection that has to leave `wanted` cells free.
fn Heap.survivor_cells(self, wanted: Size) -> Size {
  claim result == @room_for_survivors(wanted)

  @ordinary_cells() - max(@nursery_cells(), wanted)
}

spec fn Heap.room_for_survivors(self, wanted: Int) -> Int {
  cells = @ordinary.size / 16
  min(cells * (100 - @settings.nursery_percent) / 100, cells - wanted)
}

// Adds each object to the plan's departures, or to those that are turned away.
fn Heap.send_out(edit self, edit plan: Plan, leaving: [Candidate]) {
  spec premise = (old self).is_settled()
    and (old self).can_carry_out(old plan)
    and (old plan.returning).is_empty()
    and (old self).are_candidates(leaving)
    and every object in leaving {
      object.standing is not :away
        and every departure in old plan.departures { departure.object.at != object.at }
    }

  claim identical(self, Heap { ..old self, space: @space }) and plan.returning == old plan.returning
  claim if premise { @is_settled() and @can_carry_out(plan) }
  claim every departure in plan.departures {
    (old plan.departures).has(departure) or leaving.has(departure.object)
  }

  for turn, object in leaving {
    invariant every departure in plan.departures {
      (old plan.departures).has(departure) or leaving[..turn].has(departure.object)
    }

    invariant if premise { @is_settled() and @can_carry_out(plan) }

    spec before = self
    spec earlier = plan
    prove if premise {
      @describes(object) and every departure in plan.departures { departure.object.at != object.at }
    }

    to = @find_home(object) else {
      plan.turned_away.push(@ordinary_shape(object.at))
      continue
    }

    plan.departures.push(Departure { object, to: u32(to) })
    plan.staying.remove_range(object.at, object.at + object.cells)
    proof if premise {
      adding_a_departure(before, self, earlier, plan, Departure { object, to: u32(to) })
    }
  }
}

// Adds the guests' cells to the residents'.
fn Heap.with_guests(self, take residents: Bitmap) -> Bitmap {
  spec premise = @is_intact() and @are_residents(old residents)
  claim if premise { @are_ordinary_cells(result, @guests.size()) }

  var cells = residents
  for turn, number in @guests.numbers {
    invariant if premise { @are_ordinary_cells(cells, turn) }

    guest = @guests.at(number)
    cells.add_range(guest.at, guest.at + @ordinary_shape(guest.at).ordinary_cells())
  }

  cells
}

fn Heap.find_home(edit self, object: Candidate) -> Address? {
  claim identical(self, Heap { ..old self, space: @space })
  claim if (old self).is_intact()
      and (old self).describes(object)
      and object.standing is not :away {
    if result is some(to) {
      @has_reserved(old self, object, to)
    } else {
      @has_same_cells_in_use(old self)
    }
  }

  if object.standing is :guest(number) { return @guests.at(number).home }
  @space.reserve(@ordinary_shape(object.at).fragile_cells())
}

// The order settles ties of rank, by what's cheapest to be without: first those that are out
// already, then the guests, which have little to write, and then the residents, oldest first.
fn Heap.candidates(self, live: Bitmap) -> List<Candidate> {
  spec premise = @is_intact() and @are_residents(live)
  claim if premise { @are_candidates(result) }

  // Just the ready objects are listed as ready, and that covers all of them that are in the store.
  claim if premise { @know_readiness(result) and @has_the_stored_ready(result) }

  ready = @ready_links()
  var candidates = List<Candidate>()
  for at, writes in @fragile_writes {
    invariant every each in candidates {
      each.standing is :away
        and not _rest.has(u32(each.at))
        and not ready.has(u32(fragile_link(each.at)))
    }

    invariant if premise { @are_candidates(candidates) and @know_readiness(candidates) }

    if writes.recent() < @settings.busy_writes or is_among(:fragile(at), ready) { continue }
    candidates.push(@stored_candidate(at, writes, is_held_ready: false))
  }

  // A link to a guest leads to its home too, but the guests are listed next.
  for link in ready {
    invariant every each in candidates {
      each.standing is :away and not _rest.has(u32(fragile_link(each.at)))
    }

    invariant if premise { @are_candidates(candidates) and @know_readiness(candidates) }
    invariant every id in 0..@model.sites.size {
      if premise
          and @counts_as_ready(id)
          and @model.site(id).at is none
          and not _rest.has(u32(@model.link(id))) {
        any each in candidates { each.standing is :away and @model.site(id).home == each.at }
      }
    }

    :fragile(at) = Link.unpack(link) else continue
    if @locate_from_home(at).place is :ordinary { continue }
    writes = @fragile_writes.get(u32(at)) else Writes {}
    candidates.push(@stored_candidate(at, writes, is_held_ready: true))
  }

  for turn, number in @guests.numbers {
    invariant every each in candidates {
      each.standing is :away
        or (each.standing is :guest(earlier) and @guests.turn_of(earlier) < turn)
    }

    invariant if premise { @are_candidates(candidates) and @know_readiness(candidates) }
    invariant if premise { @has_the_stored_ready(candidates) }

    guest = @guests.at(number)
    candidates.push(@candidate(guest.at, :guest(number), is_among(:fragile(guest.home), ready)))
  }

  var at = live.next_set(0, live.size)
  proof if premise { finds_the_next_object(self, live, 0, at) }
  while at < live.size {
    invariant every each in candidates { each.standing is not :resident or each.at < at }
    invariant if premise { @are_candidates(candidates) and @starts_an_object(live, at) }
    invariant if premise {
      @know_readiness(candidates) and @has_the_stored_ready(candidates)
    }

    resident = @candidate(at, :resident, is_among(:ordinary(at), ready))
    prove if premise { @describes(resident) }
    candidates.push(resident)
    at = live.next_set(at + resident.cells, live.size)
    proof if premise {
      finds_the_next_object(self, live, resident.at + resident.cells, at)
    }
  }

  candidates
}

// Returns the links to the objects that placement has to treat as ready.
fn Heap.ready_links(self) -> Set<u32> {
  claim if @is_intact() {
    every link in result { @model.find(link) is not none }
  }

  claim every id in 0..@model.sites.size {
    if @is_intact() and @model.is_live(id) {
      result.has(u32(@model.link(id))) == @counts_as_ready(id)
    }
  }

  var links = Set<u32>()
  if @settings.policy is :by_age { return links }
  for root in @ready_roots {
    invariant every link in links {
      any done in @ready_roots {
        @is_held(done) and @roots.entry(done.index) is some(held) and held.link == link
      }
    }

    links.add(@get(root).link)
  }

  links
}

// Most work holds nothing ready, and needn't hash a link for each survivor.
inline fn is_among(link: Link, links: Set<u32>) -> Bool {
  not links.is_empty() and links.has(link.pack())
}

inline fn Heap.candidate(
  self,
  at: Address,
  standing: placement.Standing,
  is_held_ready: Bool,
) -> Candidate {
  Candidate {
    at,
    standing,
    cells: u32(@ordinary_shape(at).ordinary_cells()),
    writes: Writes.load(@ordinary, at * cell_size),
    is_on_probation: at >= @probation_start,
    is_held_ready,
  }
}

inline fn Heap.stored_candidate(
  self,
  at: Address,
  writes: Writes,
  is_held_ready: Bool,
) -> Candidate {
  cells = u32(Shape.load(@store.bytes, fragile_body(at)).ordinary_cells())
  Candidate { at, standing: :away, cells, writes, is_on_probation: false, is_held_ready }
}

inline fn Heap.ordinary_shape(self, at: Address) -> Shape {
  Shape.load(@ordinary, ordinary_body(at))
}
