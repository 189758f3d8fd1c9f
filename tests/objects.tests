// Objects, links and roots, as a user of the package sees them.
import fragile { Heap, Settings }
import sim
import tasks

fn small_heap() -> Heap {
  Heap.new(Settings { ordinary_bytes: 256, fragile_bytes: 1024 })
}

test "a new object is blank, and keeps what's written to it" {
  var heap = small_heap()
  page = heap.allocate(links: 2, bytes: 5)
  expect heap.bytes(page) == [0, 0, 0, 0, 0] and heap.link_count(page) == 2
  expect heap.link(page, 0) is none

  heap.write(page, 1, "news")
  heap.set_link(page, 1, page)
  expect heap.bytes(page) == "\0news".bytes
  expect heap.link(page, 1) == page

  heap.set_link(page, 1, none)
  expect heap.link(page, 1) is none
}

test "a released root isn't mistaken for the one that takes its place" {
  var heap = small_heap()
  first = heap.hold(heap.allocate())
  heap.release(first)
  second = heap.hold(heap.allocate())
  expect heap.is_held(second) and not heap.is_held(first)
}

test "an object that no memory could hold is refused" {
  var heap = small_heap()
  expect heap.allocate(bytes: each(5000, 1 << 32, 1 << 56)) fails :too_large
  expect heap.allocate(links: each(5000, (1 << 32) - 1, 1 << 56)) fails :too_large
}

type Misuse = old_ref | old_target | hold_old | released | release_twice | past_bytes | past_links

test "each misuse panics" {
  sim.allow_panics(1)
  misuse = each(Misuse.all)
  expect tasks.isolated(() => commit(misuse)) fails tasks.StopReport { .. }
  expect tasks.isolated(() => commit(none)) succeeds
}

fn commit(misuse: Misuse?) {
  var heap = small_heap()
  earlier = heap.allocate(links: 1, bytes: 4)
  root = heap.hold(earlier)
  heap.release(root)
  current = heap.allocate(links: 1, bytes: 4)
  match misuse else return {
    :old_ref => _ = heap.bytes(earlier)
    :old_target => heap.set_link(current, 0, earlier)
    :hold_old => _ = heap.hold(earlier)
    :released => _ = heap.get(root)
    :release_twice => heap.release(root)
    :past_bytes => heap.write(current, 1, "four")
    :past_links => heap.set_link(current, 1, none)
  }
}

test "garbage makes way for new objects, which start blank" {
  var heap = small_heap()
  for _ in 0..100 {
    scrap = heap.allocate(links: 1, bytes: 4)
    expect heap.bytes(scrap) == [0, 0, 0, 0] and heap.link(scrap, 0) is none
    heap.write(scrap, 0, "junk")
    heap.set_link(scrap, 0, scrap)
  }
}
