// A broadcaster's page server, with 1 MiB of ordinary memory and 256 MiB of fragile. Most stories
// are written once and then only read. A few at a time are live, and are updated all the while, and
// now and then an old one goes live again. Each request builds a reply that's garbage at once.
import fragile { Heap, Ref, Root, Settings }
import random

const requests = 1_000_000
const requests_per_story = 50
const live_stories = 20

// A story's bytes are a count of its updates, and then its text.
const counter_size = 8

const memories = Settings { ordinary_bytes: 1 << 20, fragile_bytes: 256 << 20 }

fn main() {
  Console.print("{fragile.compare(memories, (edit heap) => serve(edit heap, requests))}")
}

fn serve(edit heap: Heap, request_count: Size) {
  var rng = random.new(1)

  // A Ref only lasts until the next allocation, so the index is held by a Root. It has a link to
  // each story, which keeps those alive.
  index = heap.hold(heap.allocate(links: request_count.ceil_div(requests_per_story)))
  var published = 0, live = [0; live_stories]

  for request in 0..request_count {
    if request % requests_per_story == 0 {
      publish(edit heap, index, published, size: 500 + rng.below(3000))
      published += 1
    }

    if request % 2000 == 0 {
      live[rng.below(live_stories)] = if rng.below(4) == 0 {
        rng.below(published)
      } else {
        published - 1
      }
    }

    update(edit heap, story(heap, index, live[rng.below(live_stories)]))
    reply(edit heap, index, rng.below(published))
  }
}

fn story(heap: Heap, index: Root, number: Size) -> Ref {
  heap.link(heap.get(index), number) else panic("the story hasn't been published")
}

fn publish(edit heap: Heap, index: Root, number: Size, size: Size) {
  page = heap.allocate(bytes: counter_size + size)
  heap.write(page, counter_size, "Story {number}")
  heap.set_link(heap.get(index), number, page)
}

fn update(edit heap: Heap, page: Ref) {
  updates = heap.bytes(page).load_le64(0) + 1
  heap.write(page, 0, updates.le_bytes())
}

fn reply(edit heap: Heap, index: Root, number: Size) {
  buffer = heap.allocate(bytes: 400)

  // The story is looked up after the allocation, which may have moved it.
  summary = copy heap.bytes(story(heap, index, number))[counter_size..counter_size + 400]
  heap.write(buffer, 0, summary)
}
