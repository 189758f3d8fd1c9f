// Decides which objects belong in ordinary memory. It only sees their numbers, and moves nothing.
import ./layout { Address }
import ./writes { Writes }

pub type Standing =
  | resident    // In ordinary memory, which it has never left
  | guest(u32)  // Back in ordinary memory, under this number
  | away        // In the fragile store

pub data Candidate {
  at: Address,  // In the memory that it's in
  standing: Standing = :resident,
  cells: u32,  // What it takes up in ordinary memory
  writes: Writes,
  is_on_probation: Bool,
}

// What's kept includes those that come back. The leaving are in the order that they should go.
pub data Choice { keeping: List<Candidate> = [], leaving: List<Candidate> = [] }

// Keeps what's busy or on probation, as far as it fits in `room` cells. Those with the fewest
// writes per byte leave first, and of those that tie, the earliest in the list.
pub fn choose(candidates: [Candidate], room: Size, busy_writes: Int) -> Choice {
  var choice = Choice {}, contenders = List<Candidate>(), needed = 0
  for candidate in candidates {
    is_quiet = not candidate.is_on_probation and candidate.writes.recent() < busy_writes

    // One that's larger than all the room has to go anyway, so it mustn't push the others out.
    if is_quiet or candidate.cells > room {
      if candidate.standing is not :away { choice.leaving.push(candidate) }
    } else {
      contenders.push(candidate)
      needed += candidate.cells
    }
  }

  if needed > room { contenders.sort_with(has_fewer_writes_per_byte) }

  var free = room
  while contenders.last() is some(best) {
    if best.cells <= free {
      free -= best.cells
      choice.keeping.push(best)
    } else if best.standing is not :away {
      break  // This one has to leave, and so do all that have fewer writes per byte.
    }

    contenders.pop()
  }

  contenders.retain(candidate => candidate.standing is not :away)
  choice.leaving.append(contenders)
  choice
}

// Multiplying across keeps the comparison exact.
fn has_fewer_writes_per_byte(a: Candidate, b: Candidate) -> Bool {
  a.writes.recent() * b.cells < b.writes.recent() * a.cells
}
