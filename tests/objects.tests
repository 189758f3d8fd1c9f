// Objects, links and roots, as a user of the package sees them.
import fragile { Heap, Refusal, Settings }
import sim
import tasks

fn small_heap() -> Heap {
  Heap.new(Settings { ordinary_bytes: 256, fragile_bytes: 1024 })
}

test "a new object is blank, and keeps what's written to it" {
  var heap = small_heap()
  page = heap.allocate(links: 2, bytes: 5)
  expect heap.bytes(page) == [0, 0, 0, 0, 0] and heap.link_count(page) == 2
  expect heap.link(page, 0) is none

  heap.write(page, 1, "news")
  heap.set_link(page, 1, page)
  expect heap.bytes(page) == "\0news".bytes
  expect heap.link(page, 1) == page

  heap.set_link(page, 1, none)
  expect heap.link(page, 1) is none
}

test "a released root isn't mistaken for the one that takes its place" {
  var heap = small_heap()
  first = heap.hold(heap.allocate())
  heap.release(first)
  second = heap.hold(heap.allocate())
  expect heap.is_held(second) and not heap.is_held(first)
}

test "an object that no memory could hold is refused" {
  var heap = small_heap()
  expect heap.allocate(bytes: each(5000, 1 << 32, 1 << 56)) fails :too_large
  expect heap.allocate(links: each(5000, (1 << 32) - 1, 1 << 56)) fails :too_large
}

test "each refusal says what went wrong" {
  expect "{Refusal.full}" == "the heap is full: release a root, or raise fragile_bytes"
  expect "{Refusal.too_large}"
    == "the object is larger than both memories, or than a header can describe"
  expect "{Refusal.worn_out}"
    == "the fragile store is worn out: only ordinary memory can be written"
}

test "a memory's size is rounded down to 16 bytes" {
  var heap = Heap.new(Settings { ordinary_bytes: 47, fragile_bytes: 79 })
  expect heap.place(heap.allocate(bytes: 16)) == :ordinary
  expect heap.place(heap.allocate(bytes: 17)) == :fragile
  expect heap.allocate(bytes: 56) succeeds
  expect heap.allocate(bytes: 57) fails :too_large
  expect heap.line_wear().size == 1
}

test "the settings' defaults are those in README.md" {
  expect Settings { ordinary_bytes: 0, fragile_bytes: 0 } == Settings {
    ordinary_bytes: 0,
    fragile_bytes: 0,
    nursery_percent: 50,
    probation: 4,
    busy_writes: 4,
    policy: :by_writes,
    endurance: none,
    spare_lines: 0,
  }
}

type Misuse = released | release_twice | past_bytes | past_links | read_past_links

test "each misuse panics" {
  sim.allow_panics(1)
  misuse = each(Misuse.all)
  (is_ready, is_slot_reused) = (each(false, true), each(false, true))
  expect tasks.isolated(() => commit(misuse, is_ready, is_slot_reused)) fails tasks.StopReport {
    ..,
  }

  expect tasks.isolated(() => commit(none, is_ready, is_slot_reused)) succeeds
}

fn commit(misuse: Misuse?, is_ready: Bool, is_slot_reused: Bool) {
  var heap = small_heap()
  root = if is_ready { heap.hold_ready(heap.allocate()) } else { heap.hold(heap.allocate()) }
  heap.release(root)
  current = heap.allocate(links: 1, bytes: 4)
  if is_slot_reused { _ = heap.hold(current) }
  match misuse else return {
    :released => _ = heap.get(root)
    :release_twice => heap.release(root)
    :past_bytes => heap.write(current, 1, "four")
    :past_links => heap.set_link(current, 1, none)
    :read_past_links => _ = heap.link(current, 1)
  }
}

type Outdating = allocation | refusal | collection | full_collection

type Use =
  | bytes
  | write
  | write_nothing
  | link
  | link_count
  | set_link
  | target
  | place
  | hold
  | hold_ready

test "every use of a Ref panics once it's out of date, even if its object hasn't moved" {
  sim.allow_panics(1)
  (cause, use) = (each(Outdating.all), each(Use.all))
  expect tasks.isolated(() => use_ref(use, cause)) fails tasks.StopReport { .. }
  expect tasks.isolated(() => use_ref(use, none)) succeeds
}

fn use_ref(use: Use, after: Outdating?) {
  var heap = small_heap()
  ref = heap.allocate(links: 1, bytes: 4)
  root = heap.hold(ref)
  match after {
    some(:allocation) => _ = heap.allocate()
    some(:refusal) => _ = heap.allocate(bytes: 1 << 40) catch _ {}
    some(:collection) => heap.collect()
    some(:full_collection) => heap.collect_all()
    none => {}
  }

  match use {
    :bytes => _ = heap.bytes(ref)
    :write => heap.write(ref, 0, "x")
    :write_nothing => heap.write(ref, 0, "")
    :link => _ = heap.link(ref, 0)
    :link_count => _ = heap.link_count(ref)
    :set_link => heap.set_link(ref, 0, none)
    :target => heap.set_link(heap.get(root), 0, ref)
    :place => _ = heap.place(ref)
    :hold => _ = heap.hold(ref)
    :hold_ready => _ = heap.hold_ready(ref)
  }
}

test "garbage makes way for new objects, which start blank" {
  var heap = small_heap()
  for _ in 0..100 {
    scrap = heap.allocate(links: 1, bytes: 4)
    expect heap.bytes(scrap) == [0, 0, 0, 0] and heap.link(scrap, 0) is none
    heap.write(scrap, 0, "junk")
    heap.set_link(scrap, 0, scrap)
  }
}
