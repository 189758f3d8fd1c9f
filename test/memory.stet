// Checks that 20 million objects take no more memory to mark from an index than in a chain, beyond
// what README.md allows the collector. A peak only ever rises, so the chain is marked first.
import fragile { Heap, Ref, Root, Settings }
import unix { Process }

const count = 20_000_000
const allowed_bytes = 16 << 20

fn main() -> u8 {
  var heap = Heap.new(Settings { ordinary_bytes: 1 << 20, fragile_bytes: 1 << 30 })
  index = heap.hold(make(edit heap, count, 0))
  build_chain(edit heap, index)
  chain = peak_after_marking(edit heap)

  link_each_from_the_index(edit heap, index)
  extra = peak_after_marking(edit heap) - chain
  Console.print("A chain peaks at {chain >> 20} MiB, and an index at {extra >> 20} MiB more")
  if extra <= allowed_bytes { 0 } else { 1 }
}

// The index's first link leads to the chain, and the others to the index itself.
fn build_chain(edit heap: Heap, index: Root) {
  for link in 0..count {
    object = make(edit heap, 1, 4)
    heap.set_link(object, 0, heap.link(heap.get(index), 0))
    heap.set_link(heap.get(index), link, heap.get(index))
    heap.set_link(heap.get(index), 0, object)
  }

  for _ in 0..5 { heap.collect() }
}

// This writes only to memory that the chain has used already.
fn link_each_from_the_index(edit heap: Heap, index: Root) {
  var next = heap.link(heap.get(index), 0)
  for link in 0..count {
    object = next else panic("an object was lost")
    next = heap.link(object, 0)
    heap.set_link(heap.get(index), link, object)
  }
}

// Marking has to have kept the index and all of the objects, of 16 bytes each.
fn peak_after_marking(edit heap: Heap) -> Int {
  heap.collect_all()
  if heap.report().fragile_bytes_used != 16 + 20 * count { panic("an object was lost") }
  :ok(_, _, peak) = Process.resource_usage() else panic("the peak can't be read")
  peak
}

fn make(edit heap: Heap, links: Size, bytes: Size) -> Ref {
  heap.allocate(links, bytes) catch e { panic("{e}") }
}
