// Follows random work from outside, and checks each collection's placement and every fragile write
// against the rules in README.md and NOTES.md.
import fragile { Movement, Place, Report, Settings, Tally }
import random
import ./twin { Event, Hold, Twin }

test "every collection places by the rules, and the wear adds up" (seed: u32) {
  var rng = random.new(seed)
  settings = Settings {
    ordinary_bytes: 768 + 16 * rng.below(100),
    fragile_bytes: 100_000,
    nursery_percent: 1 + rng.below(80),
    probation: 1 + rng.below(3),
    busy_writes: 1 + rng.below(3),
    policy: if rng.below(5) == 0 { :by_age } else { :by_writes },
  }

  var audit = Audit { settings, twin: Twin.new(settings, ready_one_in: each(none, some(3))) }
  for _ in 0..300 { audit.step(edit rng) }
}

data History {
  size: Int,  // In ordinary memory
  place: Place = :ordinary,
  has_been_out: Bool = false,
  arrived: Int? = none,  // The collection that it first survived, or that last brought it back
  write_times: List<Int> = [],  // How many collections there had been at each counted write
}

data Audit { settings: Settings, twin: Twin, histories: List<History> = [], collections: Int = 0 }

data Cost { writes: Int = 0, bytes: Int = 0 }

fn Cost.add(edit self, bytes: Int) {
  @writes += 1
  @bytes += bytes
}

fn growth(before: Tally, after: Tally) -> Cost {
  Cost { writes: after.writes - before.writes, bytes: after.bytes - before.bytes }
}

fn Audit.step(edit self, edit rng: random.Rng) {
  earlier = @twin.heap.report()
  before = earlier.wear
  event = @twin.step(edit rng)
  report = @twin.heap.report()
  after = report.wear
  expect growth(before.program, after.program) == @note_write(event)
  expect after.allocation == Tally {}
  expect @twin.heap.line_wear().sum() == after.total().line_writes

  wanted = if event is :made(id) { (@twin.objects[id].body_size() + 8).round_up(16) } else { 0 }
  if report.activity.collections == @collections {
    expect after.copying == before.copying and after.link_repair == before.link_repair
    expect report.activity == earlier.activity
    expect report.ordinary_bytes_used == earlier.ordinary_bytes_used + wanted
  } else {
    expect report.activity.collections == @collections + 1
    places = @places()
    @check_placement(places, wanted)
    @check_copying(places, growth(before.copying, after.copying))
    expect growth(before.link_repair, after.link_repair) == @repairs(places)
    @check_movement(places, earlier, report, wanted)
    @note_collection(places)
  }

  if event is :made(_) { @histories.push(History { size: wanted }) }
}

// Returns what the write should have cost the fragile store.
fn Audit.note_write(edit self, event: Event) -> Cost {
  (id, bytes) = match event {
    :wrote(id, size) => (id, size)
    :relinked(id, before, after) =>
      (id, if @is_resident(before) and @is_resident(after) { 0 } else { 4 })
    :made(_) | :collected_all | :nothing_written => return Cost {}
  }

  edit history = @histories[id]
  if history.arrived is not none and @settings.policy is :by_writes {
    history.write_times.push(@collections)
  }

  if history.place is :fragile and bytes > 0 { Cost { writes: 1, bytes } } else { Cost {} }
}

fn Audit.is_resident(self, link: Int?) -> Bool {
  link is some(id) and not @histories[id].has_been_out
}

// Where each object that lived through the collection is now.
fn Audit.places(self) -> Map<Int, Place> {
  survivors = @twin.reachable().filter((id, _) => id < @histories.size)
  Map.of_pairs(survivors.map((id, ref) => (id, @twin.heap.place(ref))))
}

fn Audit.recent(self, id: Int) -> Int {
  period = @collections / @settings.probation
  @histories[id].write_times.count(time => time / @settings.probation >= period - 1)
}

fn Audit.density(self, id: Int) -> F64 { F64(@recent(id)) / F64(@histories[id].size) }

fn Audit.is_ready(self, id: Int) -> Bool { @twin.is_ready(id) and @settings.policy is :by_writes }

// Of objects that tie on writes per byte, a ready one has the better right to room.
fn Audit.merit(self, id: Int) -> (F64, Bool) { (@density(id), @is_ready(id)) }

// The lower an object ranks, the sooner it gives way. Other ties go against one that's in the
// store, then against one that was brought back, and then against the older.
fn Audit.rank(self, id: Int) -> ((F64, Bool), Int) {
  history = @histories[id]
  seniority = if history.place is :fragile { -2 } else if history.has_been_out { -1 } else { id }
  (@merit(id), seniority)
}

fn Audit.size_of(self, ids: [Int]) -> Int { ids.sum(id => @histories[id].size) }

fn Audit.check_placement(self, places: Map<Int, Place>, wanted: Int) {
  room = min(
    @settings.ordinary_bytes * (100 - @settings.nursery_percent) / 100,
    @settings.ordinary_bytes - wanted,
  )
  var kept = List<Int>(), evicted = List<Int>(), kept_out = List<Int>()
  for id, place in places {
    history = @histories[id]
    age = @collections - (history.arrived else @collections)
    is_on_probation = history.place is :ordinary and age < @settings.probation
    is_busy = @recent(id) >= @settings.busy_writes
    if history.size > room or not (is_on_probation or @is_ready(id) or is_busy) {
      expect place == :fragile
    } else if place is :ordinary {
      kept.push(id)
    } else if history.place is :ordinary {
      evicted.push(id)
    } else {
      kept_out.push(id)
    }
  }

  expect @size_of(kept) <= room
  for id in evicted { expect kept.all(other => @rank(other) >= @rank(id)) }

  // Nothing is left out unless it, or something at least as deserving, really didn't fit.
  for id in evicted + kept_out {
    rivals = kept.filter(other => @merit(other) >= @merit(id))
    blocked = [id] + evicted.filter(other => @merit(other) >= @merit(id))
    expect blocked.any(other => @size_of(rivals) + @histories[other].size > room)
  }
}

fn Audit.check_movement(self, places: Map<Int, Place>, before: Report, after: Report, wanted: Int) {
  var moved_out = before.activity.moved_out, brought_back = before.activity.brought_back
  var ordinary_bytes = wanted, fragile_bytes = 0
  for id, place in places {
    history = @histories[id]
    size = @twin.objects[id].body_size()
    if place is :ordinary { ordinary_bytes += history.size }
    if place is :fragile or history.has_been_out { fragile_bytes += size.round_up(16) }
    if place == history.place { continue }
    edit movement = if place is :fragile { moved_out } else { brought_back }
    movement = Movement { objects: movement.objects + 1, bytes: movement.bytes + size }
  }

  expect after.activity.moved_out == moved_out and after.activity.brought_back == brought_back
  expect after.ordinary_bytes_used == ordinary_bytes and after.fragile_bytes_used == fragile_bytes
}

// An object that goes home again writes its header's line and any others that changed. Which those
// are depends on its address, so wear.tests has the exact count for that.
fn Audit.check_copying(self, places: Map<Int, Place>, actual: Cost) {
  var least = Cost {}, most = Cost {}
  for id, place in places {
    if place is :ordinary or @histories[id].place is :fragile { continue }
    size = @twin.objects[id].body_size()
    least.add(if @histories[id].has_been_out { 8 } else { size })
    most.add(size)
    if @histories[id].has_been_out { most.writes += size.ceil_div(64) }
  }

  expect least.writes <= actual.writes <= most.writes and least.bytes <= actual.bytes <= most.bytes
}

// One header for each object that came back, and each fragile link whose target first moved out.
fn Audit.repairs(self, places: Map<Int, Place>) -> Cost {
  var cost = Cost {}
  for id, place in places {
    if @histories[id].place is :ordinary { continue }
    if place is :ordinary {
      cost.add(8)
      continue
    }

    for link in @twin.objects[id].links {
      if @is_resident(link) and link is some(target) and places[target] is :fragile { cost.add(4) }
    }
  }

  cost
}

// An object that moves out is pinned. Garbage in the store would take part in partial collections,
// and the audit can't see garbage.
fn Audit.note_collection(edit self, places: Map<Int, Place>) {
  refs = @twin.reachable()
  for id, place in places {
    edit history = @histories[id]
    if history.arrived is none or history.place != place { history.arrived = @collections }
    history.place = place
    if place is :fragile and not history.has_been_out {
      history.has_been_out = true
      @twin.pinned.push(Hold { id, root: @twin.heap.hold(refs[id]) })
    }
  }

  @collections += 1
}
