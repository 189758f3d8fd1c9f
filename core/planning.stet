// Works out where each live object goes. Nothing moves until the whole plan is made.

part of fragile

type Plan {
  staying: Bitmap,  // The ordinary cells of the objects that stay
  departures: List<Departure> = [],
}

type Departure { from: u32, to: u32 }

// Reserves the departures' places in the fragile store. An object that finds none stays.
fn Heap.plan(edit self, take live: Bitmap, wanted: Size) -> Plan {
  nursery = (@ordinary_cells() * @settings.nursery_percent).ceil_div(100)
  room = @ordinary_cells() - max(nursery, wanted)
  choice = placement.choose(@candidates(live), room, @settings.busy_writes)

  var plan = Plan { staying: live }
  for leaver in choice.leaving {
    shape = Shape.load(@ordinary, ordinary_body(leaver.at))
    to = @space.reserve(shape.fragile_cells()) else continue
    plan.departures.push(Departure { from: u32(leaver.at), to: u32(to) })
    plan.staying.remove_range(leaver.at, leaver.at + leaver.cells)
  }

  plan
}

// Lists the live objects in ordinary memory, oldest first.
fn Heap.candidates(self, live: Bitmap) -> List<Candidate> {
  probation_start = if @generation_ends.size < @settings.probation {
    0
  } else {
    @generation_ends[0]
  }

  var candidates = List<Candidate>(), at = live.next_set(0, live.size)
  while at < live.size {
    cells = Shape.load(@ordinary, ordinary_body(at)).ordinary_cells()
    writes = Writes.load(@ordinary, at * cell_size)
    candidates.push(Candidate {
      at,
      cells: u32(cells),
      writes,
      is_on_probation: at >= probation_start,
    })

    at = live.next_set(at + cells, live.size)
  }

  candidates
}
