# fragile
This package is a garbage-collected heap for a machine with a little *ordinary memory* and a large
*fragile store*, which wears out with writing. It keeps the objects that you often write in ordinary
memory, and moves the quiet ones to the store. The store is simulated. It wears in *lines* of 64 bytes
and counts every write, so you can see how much wear your program would cause.

## Getting started
Make a program and add this package to it, with this folder's path in place of DIR.

```sh
stet new site tool empty
cd site
stet add DIR local/fragile
```

Save this as src/main.stet, and run it with `stet run src/main.stet`. It serves one story 100,000 times,
and counts the views.

```stet
import local/fragile { Heap, Settings }

fn serve(edit heap: Heap) {
  story = heap.hold(heap.allocate(links: 1, bytes: 5))
  heap.write(heap.get(story), 0, "Storm")
  views = heap.allocate(bytes: 8)
  heap.set_link(heap.get(story), 0, views)

  for _ in 0..100_000 {
    _ = heap.allocate(bytes: 200)  // A reply, which is soon garbage

    // Allocating may have moved things, so start again from the root.
    counter = heap.link(heap.get(story), 0) else panic("the story has a counter")
    count = heap.bytes(counter).load_le64(0)
    heap.write(counter, 0, (count + 1).le_bytes())
  }
}

fn main() {
  settings = Settings { ordinary_bytes: 64 << 10, fragile_bytes: 16 << 20 }
  var heap = Heap.new(settings)
  serve(edit heap)
  Console.print("Writes to the store: {heap.report().wear.total().writes}")

  // This runs the work again on two new heaps, and one of them places by age alone.
  comparison = fragile.compare(settings, serve)
  Console.print("Placing by age: {comparison.by_age.wear.total().writes}")
}
```

The only write to the store is the story's move there. Placing objects by their age alone, as a usual
collector does, sends the counter there too.

```text
Writes to the store: 1
Placing by age: 98542
```

An object has a fixed number of links to other objects, and a fixed number of bytes. **A `Ref` to one
lasts only until the next allocation or collection.** To keep an object, `hold` it and keep the `Root`,
or link to it from something that's held. Using an old Ref or a released Root panics, as does going past
an object's end. Use Refs and Roots only with the heap that made them, which isn't checked.

demo/main.stet is a larger example, a news site with 20,000 stories, which prints a whole comparison.
Run it in this folder with `stet build demo/main.stet -o tmp/demo && tmp/demo`.

## How objects are placed
Objects start in ordinary memory. When that's full, a *collection* frees its garbage and decides where
the survivors go. It leaves part of ordinary memory free for new objects, which is the *nursery*. The
rest is the *survivors' share*.

A survivor is watched for a few collections, which are its *probation*. If it has had enough recent
writes by then, it's *busy* and stays. Otherwise it's *quiet* and moves to the store, and a collection
brings it back if it turns busy. When the share is too small for them all, the objects with the fewest
writes per byte leave first.

Most collections don't look for garbage in the store. One that does is a *sweep*, which the report calls
a full collection. The heap sweeps by itself as the store grows or runs short of room. If the store's
free room is in gaps that are too small, the heap *compacts* it, which can rewrite all that's there.
NOTES.md has the exact rules for all of this.

## Calls and settings
| Call | What it does |
|-|-|
| `allocate(links:, bytes:)` | It makes a blank object, and collects if it has to. It can fail with `:full`, `:too_large` or `:worn_out`. |
| `hold(ref)`, `get(root)`, `release(root)` | These keep an object alive, find it again, and let it go. |
| `hold_ready(ref)` | It holds an object, and keeps it ready for a burst of writes. |
| `bytes(ref)`, `write(ref, offset, bytes)` | These read and change an object's bytes. |
| `link(ref, index)`, `set_link(ref, index, target)`, `link_count(ref)` | These read and change its links. |
| `place(ref)` | It says which memory an object is in. |
| `collect()` | It collects now. Writing never does, so call this if you write for long without allocating. |
| `collect_all()` | It collects, and always sweeps. |
| `report()`, `line_wear()` | These give the wear by cause, the movement, the store's health and each line's writes. |
| `fragile.compare(settings, work)` | It reports on the same work placed by writes and by age. It fails if the work does. |

| Setting | Default | Meaning |
|-|-|-|
| `ordinary_bytes`, `fragile_bytes` | | The memories' sizes, up to 16 GiB each |
| `nursery_percent` | 50 | How much of ordinary memory is the nursery |
| `probation` | 4 | For how many more collections a survivor is watched |
| `busy_writes` | 4 | How many recent writes make an object busy |
| `policy` | `:by_writes` | How objects are placed. `:by_age` ignores writes and readiness. |
| `endurance` | none | How many writes a line can take, at least 2. With none, the store never wears out. |
| `spare_lines` | 0 | How many extra lines there are to replace worn ones, up to 16 GiB of them. They add no room. |

## Getting ready for a burst of writes
A burst of writes to an object in the store all lands there. If you know that one is coming, call
`hold_ready` and then collect. An object is *ready* for as long as such a Root holds it, though the
objects that it links to aren't. A ready object comes back as a busy one does, and isn't sent out for
being quiet.

```stet
import local/fragile { Heap, Settings }

fn main() {
  var heap = Heap.new(Settings { ordinary_bytes: 1 << 20, fragile_bytes: 64 << 20 })
  board = heap.hold(heap.allocate(bytes: 100))
  for _ in 0..100 { heap.collect() }  // It sits untouched all day, and moves to the store.

  ready = heap.hold_ready(heap.get(board))
  heap.collect()  // This is what brings it back.
  for score in 0..1_000_000 { heap.write(heap.get(board), 0, u64(score).le_bytes()) }
  heap.release(ready)

  Console.print("{heap.report().wear.total().line_writes} line writes")
}
```

Two lines are written as the board moves out, and one as it comes back.

```text
3 line writes
```

Being ready reserves no room. A ready object wins a tie, but objects with more writes per byte can still
push it out, and one that's larger than the survivors' share never stays. `place` tells you where it is.
If you drop what took its room, hold it ready again and collect, or call `collect_all()`, to bring it
back sooner.

## Wearing out
With an `endurance`, a line that has taken that many writes is replaced by a spare at its next write.
The report counts the lines that have taken nine tenths of their endurance as nearly worn, which gives
you warning.

The store is *worn out* once a call needs more spares than are left. A write or a link change is then
refused whole, with `:worn_out`. A collection or an allocation finishes anyway, and each of its writes
to a line that got no spare is an *overrun*. After that call, the store's objects can be read, held and
linked to, but not changed. Garbage is still freed, and ordinary memory goes on working until it's full,
when allocations are refused with `:worn_out`. This server is warned, notices the end, and loses no
view.

```stet
import local/fragile { Heap, Root, Settings }

fn count_view(edit heap: Heap, edit views: Root) {
  count = (heap.bytes(heap.get(views)).load_le64(0) + 1).le_bytes()
  heap.write(heap.get(views), 0, count) catch :worn_out {
    // The old counter can only be read now, so a copy in ordinary memory takes over.
    counter = heap.allocate(bytes: 8)
    heap.write(counter, 0, count)
    heap.release(views)
    views = heap.hold(counter)
  }
}

fn health(heap: Heap) -> Str {
  report = heap.report()
  if report.is_worn_out { return "worn out, and serving from ordinary memory" }
  if report.nearly_worn_lines > report.spares_left { "short of spares" } else { "fine" }
}

fn main() {
  // Placing by age sends the busy counter to the store, which brings the end on sooner.
  var heap = Heap.new(Settings {
    ordinary_bytes: 64 << 10,
    fragile_bytes: 16 << 20,
    policy: :by_age,
    endurance: 1000,
    spare_lines: 10,
  })

  story = heap.hold(heap.allocate(bytes: 5))
  heap.write(heap.get(story), 0, "Storm")
  var views = heap.hold(heap.allocate(bytes: 8)), last_health = "fine"
  for request in 0..100_000 {
    reply = heap.allocate(bytes: 200)
    heap.write(reply, 0, copy heap.bytes(heap.get(story)))
    count_view(edit heap, edit views)

    // A collection can wear the store out without anything being refused, so watch the report.
    if health(heap) != last_health {
      last_health = health(heap)
      Console.print("After {request} requests, the store is {last_health}")
    }
  }

  Console.print("{heap.bytes(heap.get(views)).load_le64(0)} views")
}
```

```text
After 12347 requests, the store is short of spares
After 12448 requests, the store is worn out, and serving from ordinary memory
100000 views
```

## Limits
- **Filling the store takes quadratic time if each page has its own Root, or links to an object in
  ordinary memory,** since every collection goes through all of those. Reach the pages through an index
  or a chain, and hold a shared counter by a Root instead of linking each page to it.
- **A cache should leave room, and not evict only when it's refused,** since each refusal costs a sweep.
  Evicting at 95% of the store was hundreds of times faster.
- **Hold no more objects ready than fit in the survivors' share,** since each collection that moves one
  out sweeps first. In 1 MiB, beside 3 million stored pages, serving 100,000 stories with the newest
  3,000 ready took 21 s, against 0.04 s with none ready.
- **Allocations of nearly all of ordinary memory send a ready object out and back,** which wears one
  line twice each time. Keep them within the nursery, or don't hold the object ready meanwhile.
- **A nearly full store has three surprises,** so leave room in it. One small object can take part of a
  gap, and so cause a compaction. A ready object can get an allocation refused, until you stop holding
  it ready and it leaves. And a ready object may need two collections to come back, so check its `place`
  before a burst.
- **Compacting repairs each link of an object that stays put by a write of its own,** so a large index
  can take 16 writes to each of its lines. The only way round is to leave enough room that compacting is
  rare.
- **Until a sweep, garbage in the store keeps alive what it links to,** which may then be copied there
  or have its links repaired. Clear the link of a node that you drop from a list or a queue, and call
  `collect_all()` after you drop many pages.

## What it costs
On one core, making and writing a short-lived object takes about 7 ns, and filling 1 GiB with a chain of
16 million objects and reading it back takes about 3 s. A collection takes time in proportion to the
survivors, the Roots, the store's links into ordinary memory, and its recently written or ready objects.
A sweep adds 10 to 50 ms for each million live objects, or 250 ms if their links lead all over the
store, plus 1 ms for each GiB.

The collector's tables are outside `ordinary_bytes`. They take a few dozen bytes for each thing that a
collection goes through, and 1/128 of the store's size. A sweep or a compaction usually doubles that
last part, and can bring it to 25 MiB for a store of 1 GiB. The simulation's wear counters take 1/8 of
the store's size. With an endurance they take up to 1/16 more, and 8 bytes for each spare that has been
used.

## What's proved
`stet prove --thorough` proves the following for every call that returns or fails, so long as Refs are
used only with the heap that made them.

- **An object that you can reach keeps its bytes and its links, wherever it's moved.** A new object is
  blank, a write or a new link changes just that part of just that object, and reading gives what was
  last put there.
- Each allocation or collection puts every earlier Ref out of date for good, and a new Root is never one
  that was released. Holding and releasing change nothing but the Roots, and only `hold_ready` makes a
  ready one.
- **Marking the live objects and sweeping leave the store and its wear exactly as they were.** Once the
  store's growth or its links into ordinary memory have made a sweep due, a collection writes nothing
  there before it.
- **Each write to the store is counted,** under one cause and in just the lines that it touches, and the
  report agrees with `line_wear()`. That the store changes in no other way isn't proved, though only
  core/store.stet is able to change it.
- **No line takes more than its endurance, except by reported overruns in the one call that wears the
  store out.** After that the store is never written, and nothing moves between the memories.
- A write or a link change is refused exactly when its object is in a store that's worn out or has too
  few spares for it, except that writing no bytes is never refused. That refusal changes no object, Ref,
  line or spare.

For placement by writes, the proofs cover what a collection decides from the counts that it has
recorded. An object *wants room* if it's busy, ready or on probation, and is no larger than the
survivors' share. Until a sweep, garbage can want room too.

- The step that chooses picks all that want room, if they fit. **Otherwise it pushes out none of them
  while it picks one with fewer writes per byte,** and a ready object wins a tie.
- If all that want room fit, each ready one among them is planned to stay. One in the store is to come
  back, unless the store is worn out or has no gap for some other object.
- Only a collection that has swept plans to move a ready object out.

That a Ref is current, that a Root is held and that an access is in bounds are checked on every call.

## What's only tested
`stet test --thorough --scripts` tests the following, by cases that were worked out by hand and by
random work beside plain models. The tests in tests/ are filed by subject, and the scripts in test/ run
at full size.

- No call panics when it's used properly.
- **Each collection puts each object where the rules say.** That takes counting its writes, timing its
  probation, giving the step that chooses the right room, settling other ties and carrying out the
  decision.
- **Garbage is freed, and an allocation is only refused if the store couldn't hold it along with all
  that you can reach.** Garbage doesn't push a ready object out, and the store isn't swept or compacted
  without a reason.
- An endurance changes no object's placement until the store is worn out. An allocation then succeeds
  exactly when ordinary memory could hold it along with all that you can reach there.
- Each write is put down to the right cause, the collector writes no more than NOTES.md allows, and the
  report's figures for movement and for memory in use are right.
- Marking stays within the memory given above, and what a heap once held doesn't slow it after a sweep.
  The times on this page were only measured.
- The examples on this page print what's shown.
