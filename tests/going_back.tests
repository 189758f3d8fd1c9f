// What it costs to send an object back to its place in the store.
import fragile { Heap, Place, Root, Settings }
import random
import ./helpers { collect_times, large, line_writes, place_of, write_scores }

fn Heap.keep_busy_for_a_round(edit self, counter: Root) {
  for _ in 0..12 {
    @collect()
    write_scores(edit self, counter, 4)
  }
}

test "an index's links to a busy counter aren't rewritten when it goes back" {
  set_time_limit(120s)
  var heap = Heap.new(large)
  counter = heap.hold(heap.allocate(bytes: 8))
  index = heap.hold(heap.allocate(links: 100_000, bytes: 8))
  for link in 0..100_000 { heap.set_link(heap.get(index), link, heap.get(counter)) }
  heap.keep_busy_for_a_round(counter)
  expect line_writes(heap) == 6251

  for trip in 1..=100 {
    write_scores(edit heap, index, 4)
    heap.keep_busy_for_a_round(counter)
    expect line_writes(heap) == 6251 + 6 * trip
  }

  for link in 0..100_000 { expect heap.link(heap.get(index), link) == heap.get(counter) }
}

test "nor are its links to a thousand ready boards" {
  var heap = Heap.new(large)
  index = heap.hold(heap.allocate(links: 1000))
  boards = List.filled_by(1000, _ => heap.hold_ready(heap.allocate(bytes: 100)))
  for link, board in boards { heap.set_link(heap.get(index), link, heap.get(board)) }
  collect_times(edit heap, 10)
  expect line_writes(heap) == 63

  for trip in 1..=3 {
    ready = heap.hold_ready(heap.get(index))
    heap.collect()
    heap.release(ready)
    collect_times(edit heap, 10)
    expect line_writes(heap) == 63 + 2 * trip
  }

  for link, board in boards { expect heap.link(heap.get(index), link) == heap.get(board) }
}

// A plain model of the lines that may be written. Each page takes up whole lines of the store, so
// its lines begin where the store's do.
data Page {
  root: Root,
  lines: Int,
  links: List<Int?>,
  ready: Root? = none,
  place: Place = :ordinary,
  has_home: Bool = false,
  changed: Set<Int> = Set(),  // The lines that it may write when it goes back
}

fn line_of_link(index: Int) -> Int { (8 + 4 * index) / 64 }

data Site { heap: Heap, pages: Map<Int, Page> = Map(), pages_made: Int = 0 }

fn Site.add_page(edit self, edit rng: random.Rng) {
  lines = 1 + rng.below(6)
  links = rng.below(lines * 16 - 2)
  if @heap.report().ordinary_bytes_used + lines * 64 + 16 > @heap.settings.ordinary_bytes { return }
  root = @heap.hold(@heap.allocate(links, bytes: lines * 64 - 8 - 4 * links))
  id = @pages_made
  @pages_made += 1
  @pages[id] = Page { root, lines, links: List.filled(links, none) }
  for index in 0..links { @set_link(id, index, @pick(edit rng)) }
}

fn Site.pick(self, edit rng: random.Rng) -> Int { @pages.key_at(rng.below(@pages.size)) }

fn Site.set_link(edit self, id: Int, index: Int, target: Int?) {
  ref = target.map(other => @heap.get(@pages[other].root))
  @heap.set_link(@heap.get(@pages[id].root), index, ref)
  @pages[id].links[index] = target
  @pages[id].changed.add(line_of_link(index))
}

fn Site.write(edit self, id: Int, edit rng: random.Rng) {
  edit page = @pages[id]
  offset = rng.below(@heap.bytes(@heap.get(page.root)).size)
  @heap.write(@heap.get(page.root), offset, [u8(rng.below(256))])
  page.changed.add((8 + 4 * page.links.size + offset) / 64)
}

fn Site.toggle_ready(edit self, id: Int) {
  edit page = @pages[id]
  if page.ready.take() is some(ready) {
    @heap.release(ready)
  } else {
    page.ready = @heap.hold_ready(@heap.get(page.root))
  }
}

fn Site.drop(edit self, id: Int) {
  for other, page in copy @pages {
    for index, link in page.links {
      if link == id { @set_link(other, index, none) }
    }
  }

  if @pages[id].ready is not none { @toggle_ready(id) }
  @heap.release(@pages[id].root)
  @pages.swap_remove(id)
}

// It frees all garbage, since a dropped page could still go back.
fn Site.collect(edit self) {
  before = @heap.report().wear.copying.line_writes
  @heap.collect_all()
  first_out =
    @pages.filter((_, page) => not page.has_home and place_of(@heap, page.root) is :fragile)

  var allowed = 0
  for _, edit page in @pages {
    if page.place is :fragile { page.changed = Set.of([0]) }
    for index, link in page.links {
      if link is some(target) and first_out.has(target) { page.changed.add(line_of_link(index)) }
    }

    place = place_of(@heap, page.root)
    if page.place is :ordinary and place is :fragile {
      allowed += if page.has_home { page.changed.size } else { page.lines }
      page.has_home = true
    }

    page.place = place
  }

  expect @heap.report().wear.copying.line_writes - before <= allowed
}

test "going back writes only the header, my changes, and links whose targets have moved out" (
  seed: u32,
) {
  var rng = random.new(seed)
  var site = Site {
    heap: Heap.new(Settings {
      ordinary_bytes: 2000 + rng.below(6000),
      fragile_bytes: 1 << 16,
      probation: 1 + rng.below(3),
      busy_writes: 1 + rng.below(3),
    }),
  }

  for _ in 0..300 {
    roll = rng.below(100)
    if site.pages.is_empty() or roll < 10 {
      site.add_page(edit rng)
      continue
    }

    (id, other) = (site.pick(edit rng), site.pick(edit rng))
    links = site.pages[id].links.size
    match roll {
      10..=14 => site.drop(id)
      15..=29 if links > 0 =>
        site.set_link(id, rng.below(links), if roll < 20 { none } else { other })
      15..=59 => site.write(id, edit rng)
      60..=74 => site.toggle_ready(id)
      else => site.collect()
    }
  }

  for _, page in site.pages {
    for index, link in page.links {
      expect site.heap.link(site.heap.get(page.root), index)
        == link.map(target => site.heap.get(site.pages[target].root))
    }
  }
}
