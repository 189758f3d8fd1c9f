// Works out where each live object goes. Nothing moves until the whole plan is made.

part of fragile

type Plan {
  staying: Bitmap,  // The ordinary cells of the objects that stay
  departures: List<Departure> = [],
  returning: List<Candidate> = [],
  turned_away: List<Shape> = [],  // Those that were to leave, but found no gap in the store
}

type Departure { object: Candidate, to: u32 }

// Reserves the departures' places in the fragile store. An object that finds none stays.
fn Heap.plan(edit self, take live: Bitmap, wanted: Size) -> Plan {
  nursery = (@ordinary_cells() * @settings.nursery_percent).ceil_div(100)
  room = @ordinary_cells() - max(nursery, wanted)
  choice = placement.choose(@candidates(live), room, @settings.busy_writes)

  var plan = Plan { staying: live }
  @guests.each((_, guest) => {
    plan.staying.add_range(guest.at, guest.at + @ordinary_shape(guest.at).ordinary_cells())
  })

  for object in choice.leaving {
    to = @find_home(object) else {
      plan.turned_away.push(@ordinary_shape(object.at))
      continue
    }

    plan.departures.push(Departure { object, to: u32(to) })
    plan.staying.remove_range(object.at, object.at + object.cells)
  }

  // If some couldn't leave, there may not be room for all that were to come back.
  plan.returning = placement.choose_returning(choice.keeping, max(room - plan.staying.count(), 0))
  plan
}

fn Heap.find_home(edit self, object: Candidate) -> Address? {
  if object.standing is :guest(number) { return @guests.at(number).home }
  @space.reserve(@ordinary_shape(object.at).fragile_cells())
}

// The order settles ties, by what's cheapest to be without: first those that are out already, then
// the guests, which have little to write, and then the residents from oldest to youngest.
fn Heap.candidates(self, live: Bitmap) -> List<Candidate> {
  var candidates = List<Candidate>()
  for at, writes in @fragile_writes {
    if writes.recent() < @settings.busy_writes { continue }
    cells = u32(Shape.load(@store.bytes, fragile_body(at)).ordinary_cells())
    candidates.push(Candidate { at, standing: :away, cells, writes, is_on_probation: false })
  }

  @guests.each((number, guest) => candidates.push(@candidate(guest.at, :guest(u32(number)))))

  var at = live.next_set(0, live.size)
  while at < live.size {
    resident = @candidate(at, :resident)
    candidates.push(resident)
    at = live.next_set(at + resident.cells, live.size)
  }

  candidates
}

inline fn Heap.candidate(self, at: Address, standing: placement.Standing) -> Candidate {
  Candidate {
    at,
    standing,
    cells: u32(@ordinary_shape(at).ordinary_cells()),
    writes: Writes.load(@ordinary, at * cell_size),
    is_on_probation: @generation_ends.size < @settings.probation or at >= @generation_ends[0],
  }
}

inline fn Heap.ordinary_shape(self, at: Address) -> Shape {
  Shape.load(@ordinary, ordinary_body(at))
}
