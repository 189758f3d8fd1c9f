// Passes requests through a linked queue of one node, beside 100 MiB of pages, and checks the wear.
// The node moves out whenever traffic pauses. Once it's dropped, it keeps the later ones alive.
import fragile { Heap, Ref, Root, Settings }
import ./helpers { make }

const page_count = 25_600
const page_bytes = 4000

data Traffic { requests: Size, pause_every: Size, clears_links: Bool = false }
data Cost { line_writes: Int, sweeps: Int }

fn main() -> u8 {
  many = run("fifty pauses", Traffic { requests: 5_000_000, pause_every: 100_000 })
  one = run("one pause", Traffic { requests: 1_000_000, pause_every: 1_000_000 })
  cleared = run("fifty pauses, clearing links", Traffic {
    requests: 5_000_000,
    pause_every: 100_000,
    clears_links: true,
  })

  passed = many.line_writes <= 2_400_000
    and one.line_writes <= 50_000
    and cleared == Cost { line_writes: 300, sweeps: 0 }
  if passed { 0 } else { 1 }
}

fn run(name: Str, traffic: Traffic) -> Cost {
  var heap = Heap.new(Settings { ordinary_bytes: 1 << 20, fragile_bytes: 256 << 20 })
  newest = make_pages(edit heap)
  pause(edit heap)
  heap.collect_all()

  before = heap.report()
  serve(edit heap, traffic)
  after = heap.report()
  check_pages(heap, newest)

  line_writes = after.wear.total().line_writes - before.wear.total().line_writes
  sweeps = after.activity.full_collections - before.activity.full_collections
  Console.print(
    "{name}: {line_writes.with_commas()} line writes, {sweeps.with_noun("sweep", "sweeps")}"
  )
  Cost { line_writes, sweeps }
}

fn serve(edit heap: Heap, traffic: Traffic) {
  var held = heap.hold(make(edit heap, links: 1, bytes: 200))
  for request in 0..traffic.requests {
    if request % traffic.pause_every == 0 { pause(edit heap) }
    node = make(edit heap, links: 1, bytes: 200)
    heap.set_link(heap.get(held), 0, node)
    if traffic.clears_links { heap.set_link(heap.get(held), 0, none) }
    heap.release(held)
    held = heap.hold(node)
  }
}

fn pause(edit heap: Heap) {
  for _ in 0..10 { heap.collect() }
}

fn contents(number: Size) -> Text { number.zero_pad(8).repeat(page_bytes / 8) }

// Each page links to the one before, and only the newest is held.
fn make_pages(edit heap: Heap) -> Root {
  var newest: Root? = none
  for number in 0..page_count {
    page = make(edit heap, links: 1, bytes: page_bytes)
    heap.write(page, 0, contents(number))
    if newest is some(previous) {
      heap.set_link(page, 0, heap.get(previous))
      heap.release(previous)
    }

    newest = heap.hold(page)
  }

  newest else panic("there are pages")
}

fn check_pages(heap: Heap, newest: Root) {
  var next: Ref? = heap.get(newest)
  for number in reverse 0..page_count {
    page = next else panic("a page was lost")
    if heap.bytes(page) != contents(number).bytes { panic("a page has changed") }
    next = heap.link(page, 0)
  }
}
