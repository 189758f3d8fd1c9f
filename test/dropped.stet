// Serves requests beside a million pages that each link to one busy counter. If the pages have been
// dropped, the heap has to notice by itself. If they're alive, it has to look for garbage seldom.
import fragile { Heap, Ref, Root, Settings }
import ./helpers { make }

fn main() -> u8 {
  if [dropped_pages(), live_pages()].has(false) { 1 } else { 0 }
}

fn dropped_pages() -> Bool {
  var (heap, counter, newest) = heap_with_pages()
  heap.release(newest)

  // Each request is slow until the pages are freed, so that mustn't wait for the last of them.
  start = Clock.monotonic()
  serve(edit heap, counter, 2_000_000)
  used = heap.report().fragile_bytes_used
  Console.print("dropped: {used.with_commas()} bytes of the store in use after 2 million requests")
  if used > 0 { return false }

  serve(edit heap, counter, 48_000_000)
  Console.print("  50 million requests took {Clock.monotonic() - start}")
  before = heap.report()
  heap.release(counter)
  for _ in 0..20 { heap.collect() }
  before.fragile_bytes_used == 0 and heap.report().wear == before.wear
}

// A sweep takes about as long as ten of these collections.
fn live_pages() -> Bool {
  var (heap, counter, _) = heap_with_pages()
  before = heap.report().activity
  serve(edit heap, counter, 2_000_000)
  after = heap.report().activity
  collections = after.collections - before.collections
  sweeps = after.full_collections - before.full_collections
  Console.print("alive: {sweeps} of {collections} collections swept the store")
  sweeps * 100 <= collections
}

// Returns the counter's Root, and then the newest page's. Each page links to the one before.
fn heap_with_pages() -> (Heap, Root, Root) {
  var heap = Heap.new(Settings { ordinary_bytes: 1 << 20, fragile_bytes: 1 << 30 })
  counter = heap.hold(make(edit heap, 0, 8))
  heap.collect()

  var newest: Root? = none
  for _ in 0..1_000_000 {
    page = make(edit heap, 2, 200)
    heap.set_link(page, 1, heap.get(counter))
    count(edit heap, counter)
    if newest is some(previous) {
      heap.set_link(page, 0, heap.get(previous))
      heap.release(previous)
    }

    newest = heap.hold(page)
  }

  (heap, counter, newest else panic("there are pages"))
}

fn serve(edit heap: Heap, counter: Root, requests: Size) {
  for _ in 0..requests {
    _ = make(edit heap, 0, 200)
    count(edit heap, counter)
  }
}

fn count(edit heap: Heap, counter: Root) {
  total = heap.bytes(heap.get(counter)).load_le64(0) + 1
  heap.write(heap.get(counter), 0, total.le_bytes()) catch e { panic("{e}") }
}
