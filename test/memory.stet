// Checks that 20 million objects take no more memory to mark from an index than in a chain, beyond
// what README.md allows the collector. A peak only ever rises, so the chain is marked first.
import fragile { Heap, Ref, Root, Settings }
import unix { Process }
import ./helpers { make }

const count = 20_000_000
const outer_links = 1_000_000
const allowed_bytes = 16 << 20

fn main() -> u8 {
  var heap = Heap.new(Settings { ordinary_bytes: 1 << 20, fragile_bytes: 1 << 30 })
  index = heap.hold(make(edit heap, count, 0))
  build_chain(edit heap, index)
  outer = heap.hold(make(edit heap, outer_links, 0))
  chain = peak_after_marking(edit heap)

  link_each_from_the_index(edit heap, index)
  alone = peak_after_marking(edit heap) - chain

  // Only one index at a time is scanned in parts, so now all of the objects wait at once.
  heap.set_link(heap.get(outer), 0, heap.get(index))
  heap.release(index)
  nested = peak_after_marking(edit heap) - chain

  Console.print("A chain peaks at {chain >> 20} MiB")
  Console.print("An index adds {alone >> 20} MiB, or {nested >> 20} MiB inside another")
  if max(alone, nested) <= allowed_bytes { 0 } else { 1 }
}

// The index's first link leads to the chain, and the others to the index itself.
fn build_chain(edit heap: Heap, index: Root) {
  for link in 0..count {
    object = make(edit heap, 1, 4)
    heap.set_link(object, 0, heap.link(heap.get(index), 0))
    heap.set_link(heap.get(index), link, heap.get(index))
    heap.set_link(heap.get(index), 0, object)
  }

  for _ in 0..5 { heap.collect() }
}

// This writes only to memory that the chain has used already.
fn link_each_from_the_index(edit heap: Heap, index: Root) {
  var next = heap.link(heap.get(index), 0)
  for link in 0..count {
    object = next else panic("an object was lost")
    next = heap.link(object, 0)
    heap.set_link(heap.get(index), link, object)
  }
}

// Marking has to have kept the indexes and all of the objects, of 16 bytes each.
fn peak_after_marking(edit heap: Heap) -> Int {
  heap.collect_all()
  if heap.report().fragile_bytes_used != 32 + 20 * count + 4 * outer_links {
    panic("an object was lost")
  }

  :ok(_, _, peak) = Process.resource_usage() else panic("the peak can't be read")
  peak
}
