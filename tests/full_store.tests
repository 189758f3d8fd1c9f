// Placement when the fragile store has few gaps or none.
import fragile { Heap, Place, Root, Settings }
import random
import ./helpers { collect_times, keep, place_of, places, scribble }

// Survivors have room for 512 bytes, and probation lasts one collection.
fn new_heap(fragile_bytes: Size) -> Heap {
  Heap.new(Settings { ordinary_bytes: 1024, fragile_bytes, probation: 1, busy_writes: 3 })
}

// Makes objects of these sizes, and lets them move out.
fn Heap.archive(edit self, sizes: [Size]) -> List<Root> {
  roots = sizes.map(size => keep(edit self, size))
  @collect()
  @collect()
  expect places(self, roots).all(place => place is :fragile)
  roots
}

test "of busy objects that have to leave, the fewest writes per byte get the last gap" {
  var heap = new_heap(128)
  roots = List.filled_by(4, _ => keep(edit heap, 128))
  heap.collect()
  for index, times in [5, 4, 6, 7] { scribble(edit heap, roots[index], times) }
  expect heap.allocate(bytes: 880) fails :full
  expect places(heap, roots) == [:ordinary, :fragile, :ordinary, :ordinary]
}

test "an object that finds no gap doesn't hold back a smaller one" {
  var heap = new_heap(128)
  roots = [keep(edit heap, 64), keep(edit heap, 256), keep(edit heap, 64), keep(edit heap, 32)]
  heap.collect()
  heap.collect()
  expect places(heap, roots) == [:fragile, :ordinary, :fragile, :ordinary]
}

test "a busy object comes back beside those that were turned away, if the survivors have room" {
  var heap = new_heap(128)
  score = heap.archive([128])[0]
  (size, place) = each((384, Place.ordinary), (400, Place.fragile))
  stuck = keep(edit heap, size)
  heap.collect()
  scribble(edit heap, score, 3)
  heap.collect()
  expect places(heap, [stuck, score]) == [:ordinary, place]
  expect heap.report().ordinary_bytes_used <= 512
}

test "a guest goes home even if the store is full" {
  var heap = new_heap(128)
  score = heap.archive([128])[0]
  stuck = keep(edit heap, 32)
  scribble(edit heap, score, 3)
  heap.collect()
  expect places(heap, [stuck, score]) == [:ordinary, :ordinary]
  heap.collect()
  heap.collect()  // Its writes were still recent at the last one.
  expect places(heap, [stuck, score]) == [:ordinary, :fragile]
}

test "an object that was turned away leaves as soon as garbage makes a gap" {
  var heap = new_heap(128)
  page = heap.archive([128])[0]
  stuck = keep(edit heap, 128)
  collect_times(edit heap, 3)
  expect places(heap, [stuck]) == [:ordinary]
  heap.release(page)
  heap.collect()
  expect places(heap, [stuck]) == [:fragile]
}

test "a quiet object doesn't take the last gap from a quieter one" {
  var heap = new_heap(128)
  roots = [keep(edit heap, 128), keep(edit heap, 128)]
  heap.collect()
  scribble(edit heap, roots[0], 2)
  _ = keep(edit heap, 896)
  expect places(heap, roots) == [:ordinary, :fragile]
}

test "an object that outgrows the survivors' room takes its turn for the last gap" {
  var heap = new_heap(256)
  roots = [keep(edit heap, 128), keep(edit heap, 128), keep(edit heap, 256)]
  heap.collect()
  for index, times in [4, 5, each(8, 100)] { scribble(edit heap, roots[index], times) }

  // This leaves room for 128 bytes. The oldest has no more writes per byte than the largest.
  expect heap.allocate(bytes: 880) fails :full
  expect places(heap, roots) == [:fragile, :ordinary, :ordinary]
}

test "if there isn't room for all that turned busy, the most writes per byte come back" {
  var heap = new_heap(256)
  roots = heap.archive([128, 128])
  _ = keep(edit heap, 384)
  heap.collect()
  busier = each(0, 1)
  for index, root in roots {
    scribble(edit heap, root, if index == busier { 300 } else { 3 })
  }

  heap.collect()
  expect places(heap, [roots[busier], roots[1 - busier]]) == [:ordinary, :fragile]
}

// A plain model of placement, written from NOTES.md. No page is dropped and each collection is a
// full one, so the store fills from its start, and its only gap is what's left at the end.
data Page {
  root: Root,
  size: Int,
  place: Place = :ordinary,
  has_home: Bool = false,
  is_new: Bool = true,
  ready: Root? = none,
  writes: [Int; 2] = [0, 0],  // In this period and the last
}

fn Page.density(self) -> F64 { F64(@writes.sum()) / F64(@size) }
fn Page.merit(self) -> (F64, Bool) { (@density(), @ready is not none) }
fn Page.is_busy_or_ready(self) -> Bool { @writes.sum() >= 3 or @ready is not none }
fn Page.deserves_room(self) -> Bool { @size <= 512 and (@is_new or @is_busy_or_ready()) }

test "a store that fills up takes objects in the order that the rules give" (seed: u32) {
  var rng = random.new(seed), pages = List<Page>()
  var heap = new_heap(16 * rng.below(60))

  // If pages keep arriving, those that are turned away soon take all of the survivors' room.
  stops_when_full = each(false, true)
  holds_ready = each(false, true)
  for _ in 0..30 {
    for _ in 0..rng.below(4) {
      if stops_when_full and pages.sum(page => page.size) > heap.settings.fragile_bytes { break }
      size = 32 + 16 * rng.below(if rng.below(10) == 0 { 36 } else { 10 })
      if heap.report().ordinary_bytes_used + size > 1024 { continue }
      pages.push(Page { root: keep(edit heap, size), size })
    }

    for edit page in pages {
      if page.is_new or rng.below(2) == 0 { continue }
      page.writes[0] = rng.below(if rng.below(2) == 0 { 3 } else { 30 })
      scribble(edit heap, page.root, page.writes[0])
    }

    for edit page in pages {
      if not holds_ready or rng.below(4) != 0 { continue }
      if page.ready.take() is some(ready) {
        heap.release(ready)
      } else {
        page.ready = heap.hold_ready(heap.get(page.root))
      }
    }

    // NOTES.md doesn't say which of two pages with homes goes first, so their ties are broken here.
    for id in 0..pages.size {
      while pages[id].has_home
          and pages[id].is_busy_or_ready()
          and pages[..id].any(other => other.has_home and other.merit() == pages[id].merit()) {
        pages[id].writes[0] += 1
        scribble(edit heap, pages[id].root, 1)
      }
    }

    heap.collect_all()
    expect_no_wasted_room(heap, pages)
    place_by_the_rules(edit pages, heap.settings.fragile_bytes)
    expect places(heap, pages.map(page => page.root)) == pages.map(page => page.place)
  }
}

// A busy or ready page that has been in the store isn't there now if the survivors have room to
// spare for it. The one excuse is rule 4: another that ranks as high has just been pushed out.
fn expect_no_wasted_room(heap: Heap, before: [Page]) {
  spare = 512 - heap.report().ordinary_bytes_used
  out = before.filter(page => {
    place_of(heap, page.root) is :fragile and (page.is_new or page.is_busy_or_ready())
  })

  for page in out.filter(page => page.has_home and page.size <= spare) {
    expect out.any(other => {
      other != page and other.place is :ordinary and other.merit() >= page.merit()
    })
  }
}

fn place_by_the_rules(edit pages: List<Page>, fragile_bytes: Int) {
  ranking = List.filled_by(pages.size, id => id).sorted_by(id => {
    page = pages[id]
    (page.merit(), if page.place is :fragile { -2 } else if page.has_home { -1 } else { id })
  })

  // The busiest are kept, down to the first that's in ordinary memory and doesn't fit.
  var kept = List<Int>()
  for id in ranking.reversed() {
    page = pages[id]
    if not page.deserves_room() { continue }
    if kept.sum(other => pages[other].size) + page.size <= 512 {
      kept.push(id)
    } else if page.place is :ordinary {
      break
    }
  }

  // Those that need a gap leave if they find one. Any that was pushed out takes the quieter with
  // it.
  var outranked = 0
  for rank, id in ranking {
    gap = fragile_bytes - pages.sum(page => if page.has_home { page.size } else { 0 })
    edit page = pages[id]
    if not kept.has(id) and not page.has_home and page.size <= gap {
      page.place = :fragile
      page.has_home = true
      if page.deserves_room() { outranked = rank + 1 }
    }
  }

  // The room that's left is filled in the same way as before, from those that have homes.
  guests =
    ranking.filter(id => pages[id].has_home and pages[id].place is :ordinary and not kept.has(id))
  for id in guests { pages[id].place = :fragile }
  for id in ranking[outranked..].reversed() {
    used = pages.sum(page => if page.place is :ordinary { page.size } else { 0 })
    edit page = pages[id]
    if page.place is :ordinary or not page.deserves_room() { continue }
    if used + page.size <= 512 { page.place = :ordinary } else if guests.has(id) { break }
  }

  for edit page in pages {
    page = Page { ..page, is_new: false, writes: [0, page.writes[0]] }
  }
}

test "a busy object isn't sent out, or kept out, for a busier one that doesn't fit after all" {
  var heap = new_heap(528)
  (small, large) = (heap.archive([128])[0], heap.archive([400])[0])
  stuck = keep(edit heap, 256)
  if each(false, true) {
    scribble(edit heap, small, 3)
    heap.collect()
    expect places(heap, [stuck, small, large]) == [:ordinary, :ordinary, :fragile]
  }

  for _ in 0..5 {
    scribble(edit heap, small, 3)
    scribble(edit heap, large, 100)
    heap.collect()
    expect places(heap, [stuck, small, large]) == [:ordinary, :ordinary, :fragile]
  }
}

// This is one of the exceptions to rule 5 in NOTES.md.
test "a first move out isn't called off, and takes the quieter with it until the next collection" {
  var heap = new_heap(656)
  (guest, large) = (heap.archive([128])[0], heap.archive([464])[0])
  (stuck, resident) = (keep(edit heap, 256), keep(edit heap, 64))
  scribble(edit heap, guest, 3)
  heap.collect()

  for place in [Place.fragile, :ordinary, :ordinary] {
    for (root, times) in [(guest, 3), (resident, 5), (large, 100)] {
      scribble(edit heap, root, times)
    }

    heap.collect()
    expect places(heap, [stuck, large, resident, guest]) == [:ordinary, :fragile, place, place]
  }
}

test "a full heap refuses an object, and takes it once a root is released" {
  var heap = Heap.new(Settings { ordinary_bytes: 256, fragile_bytes: 256 })
  roots = [keep(edit heap, 256), keep(edit heap, 256)]
  expect heap.allocate() fails :full
  heap.release(roots[0])
  expect heap.allocate() succeeds
  expect places(heap, roots[1..]) == [:fragile]
}
