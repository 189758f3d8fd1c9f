// Decides which objects belong in ordinary memory. It only sees their numbers, and moves nothing.
import ./layout { Address }
import ./writes { Writes }

pub type Standing =
  | resident    // In ordinary memory, which it has never left
  | guest(u32)  // Back in ordinary memory, under this number
  | away        // In the fragile store

pub type Cells = u32 where it > 0

pub data Candidate {
  at: Address,  // In the memory that it's in
  standing: Standing = :resident,
  cells: Cells,  // What it takes up in ordinary memory
  writes: Writes,
  is_on_probation: Bool,
  is_held_ready: Bool = false,
}

// What's kept includes those that come back. The leaving are in the order that they should go,
// which decides who gets the store's last gaps.
pub data Choice { keeping: List<Candidate> = [], leaving: List<Candidate> = [] }

// Keeps what's busy, ready or on probation, as far as it fits in `room` cells. The lowest in
// rank leave first, and of those that rank the same, the earliest in the list.
pub fn choose(candidates: [Candidate], room: Size, busy_writes: Int) -> Choice {
  claim result.keeping.sum(kept => kept.cells) <= room
  claim every kept in result.keeping { deserves_room(kept, room, busy_writes) }

  // Nothing is pushed out while something that it outranks is kept.
  claim every gone in result.leaving {
    every kept in result.keeping {
      if deserves_room(gone, room, busy_writes) { not outranks(gone, kept) }
    }
  }

  // A ready object that could fit only loses its place to those that are ready or busier.
  claim every gone in result.leaving {
    every kept in result.keeping {
      if gone.is_held_ready and gone.cells <= room { kept.is_held_ready or is_busier(kept, gone) }
    }
  }

  // No more are pushed out, or kept out, than have to be.
  claim every each in candidates {
    if deserves_room(each, room, busy_writes) {
      result.keeping.has(each) or has_to_make_way(each, result, room, room, busy_writes)
    }
  }

  // Nothing is made up, listed twice, or both kept and told to leave.
  claim every each: Candidate {
    result.keeping.count_of(each) + result.leaving.count_of(each) <= candidates.count_of(each)
  }

  claim every gone in result.leaving { gone.standing is not :away }
  claim is_in_leaving_order(result.leaving)

  // Whatever is in ordinary memory and isn't kept is told to leave.
  claim every each in candidates {
    each.standing is :away or result.keeping.has(each) or result.leaving.has(each)
  }

  // Unless memory is short, all that's busy, ready or on probation is kept or brought back.
  claim if wanted_cells(candidates, room, busy_writes) <= room {
    (every each in candidates {
      if deserves_room(each, room, busy_writes) { result.keeping.has(each) }
    }) and every gone in result.leaving { not deserves_room(gone, room, busy_writes) }
  }

  var leaving = List<Candidate>(), contenders = List<Candidate>(), needed = 0
  for index, candidate in candidates {
    // What's needed is the size of those so far that deserve room.
    invariant needed == wanted_cells(candidates[..index], room, busy_writes)

    // The contenders take up just that much.
    invariant needed == contenders.sum(each => each.cells)

    // No candidate is listed twice.
    invariant every each: Candidate {
      contenders.count_of(each) + leaving.count_of(each) <= candidates[..index].count_of(each)
    }

    invariant every each in candidates[..index] {
      if deserves_room(each, room, busy_writes) {
        contenders.has(each)
      } else {
        each.standing is :away or leaving.has(each)
      }
    }

    if is_contender(candidate, room, busy_writes) {
      contenders.push(candidate)
      needed += candidate.cells
    } else if candidate.standing is not :away {
      leaving.push(candidate)
    }
  }

  if needed <= room {
    return Choice { keeping: contenders, leaving: in_leaving_order(leaving) }
  }

  contenders.sort_with(ranks_below)
  Choice { keeping, leaving: pushed_out } = keep_the_last(contenders, room)
  leaving.extend(pushed_out)
  choice = Choice { keeping, leaving: in_leaving_order(leaving) }
  prove every gone in pushed_out {
    choice.leaving.has(gone) and deserves_room(gone, room, busy_writes)
  }

  prove every each in contenders {
    choice.keeping.has(each) or has_to_make_way(each, choice, room, room, busy_writes)
  }

  choice
}

// If the store turns objects away, some that were chosen to come back may not fit after all. This
// shares out the cells that are really `free` among the `waiting`, which all have homes in the
// store. None stays ahead of one that outranks it and has been `sent` there already.
pub fn choose_again(
  waiting: [Candidate],
  sent: [Candidate],
  free: Size,
  room: Size,
  busy_writes: Int,
) -> Choice {
  claim result.keeping.sum(kept => kept.cells) <= free
  claim every kept in result.keeping { deserves_room(kept, room, busy_writes) }

  // Nothing is pushed out while something that it outranks is kept.
  claim every gone: Candidate {
    if (sent.has(gone) or result.leaving.has(gone)) and deserves_room(gone, room, busy_writes) {
      every kept in result.keeping { not outranks(gone, kept) }
    }
  }

  // That's the only reason for leaving out one that fits.
  claim every each in waiting {
    if deserves_room(each, room, busy_writes) {
      result.keeping.has(each)
        or has_to_make_way(each, result, free, room, busy_writes)
        or any gone in sent {
          deserves_room(gone, room, busy_writes) and not outranks(each, gone)
        }
    }
  }

  claim every each: Candidate {
    result.keeping.count_of(each) + result.leaving.count_of(each) <= waiting.count_of(each)
  }

  claim every gone in result.leaving { gone.standing is not :away }
  claim every each in waiting {
    each.standing is :away or result.keeping.has(each) or result.leaving.has(each)
  }

  bar = highest_ranked(sent.filter(each => is_contender(each, room, busy_writes)))
  var leaving = List<Candidate>(), contenders = List<Candidate>()
  for index, candidate in waiting {
    invariant every each: Candidate {
      contenders.count_of(each) + leaving.count_of(each) <= waiting[..index].count_of(each)
    }

    invariant every each in contenders {
      deserves_room(each, room, busy_writes) and (bar is not some(gone) or outranks(each, gone))
    }

    invariant every each in leaving {
      each.standing is not :away
        and (not deserves_room(each, room, busy_writes)
          or (bar is some(gone) and not outranks(each, gone)))
    }

    invariant every each in waiting[..index] {
      if deserves_room(each, room, busy_writes)
          and (bar is not some(gone) or outranks(each, gone)) {
        contenders.has(each)
      } else {
        each.standing is :away or leaving.has(each)
      }
    }

    is_outranked = bar is some(gone) and not ranks_below(gone, candidate)
    if is_contender(candidate, room, busy_writes) and not is_outranked {
      contenders.push(candidate)
    } else if candidate.standing is not :away {
      leaving.push(candidate)
    }
  }

  contenders.sort_with(ranks_below)
  Choice { keeping, leaving: pushed_out } = keep_the_last(contenders, free)
  leaving.extend(pushed_out)
  choice = Choice { keeping, leaving }

  prove every each in contenders {
    choice.keeping.has(each) or has_to_make_way(each, choice, free, room, busy_writes)
  }

  prove every gone: Candidate {
    every kept in choice.keeping {
      if bar is some(middle) and not outranks(gone, middle) { not outranks(gone, kept) }
    }
  }

  choice
}

fn highest_ranked(candidates: [Candidate]) -> Candidate? {
  claim if result is some(best) {
    candidates.has(best) and every each in candidates { not outranks(each, best) }
  } else {
    candidates.is_empty()
  }

  var ranking = copy candidates
  ranking.sort_with(ranks_below)
  ranking.last()
}

// One that's larger than all the room has to go anyway, so it mustn't push the others out.
fn is_contender(candidate: Candidate, room: Size, busy_writes: Int) -> Bool {
  is_quiet = not candidate.is_on_probation and candidate.writes.recent() < busy_writes
  (candidate.is_held_ready or not is_quiet) and candidate.cells <= room
}

// Fills the room from the end of the ranking.
fn keep_the_last(ranking: [Candidate], room: Size) -> Choice {
  proved require every later in 0..ranking.size {
    every earlier in 0..later { not ranks_below(ranking[later], ranking[earlier]) }
  }

  claim result.keeping.sum(kept => kept.cells) <= room
  claim every kept in result.keeping { ranking.has(kept) }
  claim every each in ranking {
    each.standing is :away or result.keeping.has(each) or result.leaving.has(each)
  }

  claim every gone in result.leaving {
    every kept in result.keeping { not ranks_below(kept, gone) }
  }

  claim every each: Candidate {
    result.keeping.count_of(each) + result.leaving.count_of(each) <= ranking.count_of(each)
  }

  claim every gone in result.leaving { gone.standing is not :away and ranking.has(gone) }
  claim every each in ranking {
    result.keeping.has(each)
      or is_crowded_out(each, result.keeping, room)
      or any gone in result.leaving {
        not outranks(each, gone) and is_crowded_out(gone, result.keeping, room)
      }
  }

  var keeping = List<Candidate>(), free = room, undecided = ranking.size
  while undecided > 0 {
    invariant free == room - keeping.sum(kept => kept.cells)
    invariant every each: Candidate {
      keeping.count_of(each) <= ranking[undecided..].count_of(each)
    }

    invariant every each in ranking[undecided..] {
      keeping.has(each) or (each.standing is :away and is_crowded_out(each, keeping, room))
    }

    invariant every kept in keeping { ranking[undecided..].has(kept) }

    best = ranking[undecided - 1]
    prove every kept in keeping { not outranks(best, kept) }
    prove is_crowded_out(best, keeping, room) == (best.cells > free)
    if best.cells <= free {
      free -= best.cells
      keeping.push(best)
    } else if best.standing is not :away {
      break  // This one has to leave, and so do all that rank below it.
    }

    undecided -= 1
  }

  Choice { keeping, leaving: ranking[..undecided].filter(each => each.standing is not :away) }
}

// Guests have homes to go to, so only the residents need sorting. The oldest are the lowest.
fn in_leaving_order(leaving: [Candidate]) -> List<Candidate> {
  claim is_permutation(result, leaving)
  claim is_in_leaving_order(result)

  var residents = leaving.filter(each => each.standing is :resident)
  residents.sort_with((a, b) => { ranks_below(a, b) or (a.at < b.at and not ranks_below(b, a)) })

  residents.extend(leaving.filter(each => each.standing is not :resident))
  residents
}

// Objects rank by writes per byte, and a ready one wins a tie. Multiplying across keeps it exact.
fn ranks_below(a: Candidate, b: Candidate) -> Bool {
  (left, right) = (i128(a.writes.recent()) * b.cells, i128(b.writes.recent()) * a.cells)
  left < right or (left == right and b.is_held_ready and not a.is_held_ready)
}

// Whether `a` has more recent writes per byte than `b`.
spec fn is_busier(a: Candidate, b: Candidate) -> Bool {
  recent_writes(a) * b.cells > recent_writes(b) * a.cells
}

// Readiness settles a tie, and nothing else.
spec fn outranks(a: Candidate, b: Candidate) -> Bool {
  is_busier(a, b) or (a.is_held_ready and not b.is_held_ready and not is_busier(b, a))
}

// Of those that need a gap, the lowest in rank go first, and then the oldest.
pub spec fn is_in_leaving_order(leaving: [Candidate]) -> Bool {
  every later, second in leaving {
    every first in leaving[..later] {
      if first.standing is :resident and second.standing is :resident {
        outranks(second, first) or (not outranks(first, second) and first.at <= second.at)
      }
    }
  }
}

// Whether it wouldn't fit beside those of the kept that rank at least as high.
pub spec fn is_crowded_out(candidate: Candidate, keeping: [Candidate], room: Int) -> Bool {
  candidate.cells + keeping.sum(kept => if outranks(candidate, kept) { 0 } else { Int(kept.cells) })
    > room
}

// Either it doesn't fit in the free cells, or one that it may not outlast doesn't.
spec fn has_to_make_way(
  candidate: Candidate,
  choice: Choice,
  free: Int,
  room: Int,
  busy_writes: Int,
) -> Bool {
  is_crowded_out(candidate, choice.keeping, free) or any gone in choice.leaving {
    deserves_room(gone, room, busy_writes)
      and not outranks(candidate, gone)
      and is_crowded_out(gone, choice.keeping, free)
  }
}

spec fn recent_writes(candidate: Candidate) -> Int {
  candidate.writes.this_period + candidate.writes.last_period
}

spec fn deserves_room(candidate: Candidate, room: Int, busy_writes: Int) -> Bool {
  (candidate.is_on_probation or candidate.is_held_ready or recent_writes(candidate) >= busy_writes)
    and candidate.cells <= room
}

pub spec fn wanted_cells(candidates: [Candidate], room: Int, busy_writes: Int) -> Int {
  candidates.sum(each => if deserves_room(each, room, busy_writes) { Int(each.cells) } else { 0 })
}

// No object is listed twice.
pub spec fn are_distinct(candidates: [Candidate]) -> Bool {
  every later, second in candidates {
    every first in candidates[..later] {
      first.at != second.at or (first.standing is :away) != (second.standing is :away)
    }
  }
}

pub proof fn a_selection_is_distinct(part: [Candidate], whole: [Candidate]) {
  require every each: Candidate { part.count_of(each) <= whole.count_of(each) }
  claim every each in part { whole.has(each) }
  claim if are_distinct(whole) { are_distinct(part) }
}
