// Decides which objects belong in ordinary memory. It only sees their numbers, and moves nothing.
import ./layout { Address }

pub data Candidate {
  at: Address,
  cells: u32,  // What it takes up in ordinary memory
  is_on_probation: Bool,
}

// The leaving are in the order that they should go.
pub data Choice { keeping: List<Candidate> = [], leaving: List<Candidate> = [] }

// Keeps what's on probation, as far as it fits in `room` cells. The candidates come oldest first,
// and the oldest leave first.
pub fn choose(candidates: [Candidate], room: Size) -> Choice {
  var choice = Choice {}, contenders = List<Candidate>()
  for candidate in candidates {
    // One that's larger than all the room has to go anyway, so it mustn't push the others out.
    if candidate.is_on_probation and candidate.cells <= room {
      contenders.push(candidate)
    } else {
      choice.leaving.push(candidate)
    }
  }

  var free = room
  while contenders.last() is some(best) and best.cells <= free {
    free -= best.cells
    choice.keeping.push(best)
    contenders.pop()
  }

  choice.leaving.append(contenders)
  choice
}
