# fragile
A garbage-collected heap for a machine with a little ordinary memory and a great deal of memory that
wears out with writing. The fragile memory is simulated, and counts every write.

Objects start in ordinary memory. One that survives a collection is watched for a few more. If it's
quiet it then moves to the fragile store, and if it's busy it stays. One that turns busy later is
brought back by the next collection, and you can hold one *ready* if you know that writes are coming.
When ordinary memory is short, the objects with the fewest writes per byte leave first.

## Using it
Add this folder to your program with `stet add DIR local/fragile`.

```stet
import local/fragile { Heap, Settings }

fn serve(edit heap: Heap) {
  story = heap.hold(heap.allocate(links: 1, bytes: 5))
  heap.write(heap.get(story), 0, "Storm")
  views = heap.allocate(bytes: 8)
  heap.set_link(heap.get(story), 0, views)

  for _ in 0..100_000 {
    _ = heap.allocate(bytes: 200)  // A reply, which is soon garbage

    // Allocating may have moved things, so start again from the root.
    counter = heap.link(heap.get(story), 0) else panic("the story has a counter")
    count = heap.bytes(counter).load_le64(0)
    heap.write(counter, 0, (count + 1).le_bytes())
  }
}

fn main() {
  settings = Settings { ordinary_bytes: 64 << 10, fragile_bytes: 16 << 20 }
  var heap = Heap.new(settings)
  serve(edit heap)
  Console.print("{heap.report().wear.total().writes} fragile writes")  // 1: the story moved out.

  // This runs the work again on two new heaps, and one of them places by age alone.
  Console.print("{fragile.compare(settings, serve)}")
}
```

An object has a fixed number of links and of bytes. **A `Ref` to one lasts only until the next
allocation or collection.** To keep an object, `hold` it and keep the `Root`, or link to it from
something that's held. Using an old Ref or a released Root panics, as does going past an object's end.
Use Refs and Roots only with the heap that made them, which isn't checked. When you drop an old node
from a linked list or queue, clear its link, or it may get the later nodes copied to the store.

| Call | What it does |
|-|-|
| `allocate(links:, bytes:)` | Makes a blank object, and collects if it has to. It fails with `:full`, `:too_large` or `:worn_out`. |
| `hold(ref)`, `get(root)`, `release(root)` | Keep an object alive, find it again, and let it go |
| `hold_ready(ref)` | Like `hold`, but also keeps it ready for a burst of writes |
| `bytes(ref)`, `write(ref, offset, bytes)` | Read and change its bytes. A change can fail with `:worn_out`. |
| `link(ref, index)`, `set_link(ref, index, target)`, `link_count(ref)` | Read and change its links, likewise |
| `place(ref)` | Says which memory it's in |
| `collect()` | Collects now. Writing never does, so call this if you write for long without allocating. |
| `collect_all()` | The same, but always frees the fragile store's garbage too |
| `report()`, `line_wear()` | Give the wear by cause, the movement, how near the store is to wearing out, and each 64-byte line's writes |
| `fragile.compare(settings, work)` | Reports on the same work placed by writes and by age alone |

| Setting | Default | Meaning |
|-|-|-|
| `ordinary_bytes`, `fragile_bytes` | | The memories' sizes, up to 16 GiB each |
| `nursery_percent` | 50 | How much ordinary memory a collection leaves free. Survivors have the rest. |
| `probation` | 4 | For how many more collections a survivor is watched |
| `busy_writes` | 4 | How many recent writes make an object busy |
| `policy` | `:by_writes` | `:by_age` ignores writes and readiness |
| `endurance` | none | How many writes a line can take, at least 2. With none, the store never wears out. |
| `spare_lines` | 0 | How many extra lines there are to replace worn ones, up to 16 GiB of them. They add no room. |

## Getting ready for a burst of writes
Writing never collects, so a burst of writes to an object in the store all lands there. If you know
that one is coming, call `hold_ready`. It gives a Root that works like any other, and the object is
*ready* for as long as at least one such Root holds it. The objects that it links to aren't.

```stet
import local/fragile { Heap, Settings }

fn main() {
  var heap = Heap.new(Settings { ordinary_bytes: 1 << 20, fragile_bytes: 64 << 20 })
  board = heap.hold(heap.allocate(bytes: 100))
  for _ in 0..100 { heap.collect() }  // It sits untouched all day, and moves to the store.

  ready = heap.hold_ready(heap.get(board))
  heap.collect()  // This is what brings it back.
  for score in 0..1_000_000 { heap.write(heap.get(board), 0, u64(score).le_bytes()) }
  heap.release(ready)

  Console.print("{heap.report().wear.total().line_writes} line writes")  // 3: two out, and one back
}
```

- A ready object isn't sent to the store for being quiet, however long it goes unwritten. One that's
  there already is brought back by the next collection, as a busy one is, and at the same cost.
- Holding it ready, or releasing it, itself moves nothing, writes nothing to the store, and puts no Ref
  out of date.
- Once its last ready Root is released, it's an object like any other. If its probation is over and it's
  quiet, it leaves at the next collection.
- **Being ready wins ties, but doesn't reserve room.** When ordinary memory is short, the fewest writes
  per byte still leave first. Of objects that tie, a ready one is the last to leave and the first to
  come back, even if that pushes out another. So unwritten pages that aren't ready never push out a
  ready board, but written ones can, until there's room again. One that's larger than the survivors'
  whole share doesn't stay, and none comes back from a worn-out store. `place` says where it is.
- **Garbage doesn't cost it its place.** A collection moves a ready object out only if it would also have
  done so with all the garbage freed first. The same goes for leaving one in the store, at the first
  collection after you hold it ready. If it's out for a good reason, and you then drop what took its room,
  it may wait for that to turn quiet. To bring it back sooner, hold it ready again and collect, or
  call `collect_all()`.
- **That can cost a sweep of the whole store,** which takes as long as `collect_all()`: 10 to 50 ms for
  each million objects that are alive, or 250 ms if their links lead all over the store, plus 1 ms for
  each GiB of its size. Each collection that would move a ready object out pays that. So does the first
  after a `hold_ready`, if it would leave that object in the store though it's no larger than the
  survivors' share. No other collection pays for readiness, even while a ready object stays out.
- Placement by age ignores readiness, so that it stays the same yardstick.

## Wearing out
With an `endurance`, a write that touches a line that has taken that many first retires the line, and
copies it to the next spare. That's one write of 64 bytes, which is reported under `wear.replacing`. No
object is placed differently for it, and no Ref goes out of date.

The store is *worn out* once a call needs more spares than are left. A write or a link change is then
refused whole, with `:worn_out`. A collection or an allocation finishes anyway, and each of its writes to
a line that got no spare is an *overrun*. After that call the store is never written again:
- Its objects can be read, held and linked to, but writing to one or setting its link is refused.
- Objects in ordinary memory stay there, and can be written.
- Garbage is still freed in both memories. `collect_all()` frees the store's at once.
- An allocation succeeds if ordinary memory could hold the object along with all that you can reach
  there. Otherwise it's refused with `:worn_out`, or with `:too_large` as before.

This server is warned, notices the end, and goes on serving:

```stet
import local/fragile { Heap, Root, Settings }

fn count_view(edit heap: Heap, edit views: Root) {
  count = (heap.bytes(heap.get(views)).load_le64(0) + 1).le_bytes()
  heap.write(heap.get(views), 0, count) catch :worn_out {
    // The old counter can only be read now, so a copy in ordinary memory takes over.
    counter = heap.allocate(bytes: 8)
    heap.write(counter, 0, count)
    heap.release(views)
    views = heap.hold(counter)
  }
}

fn health(heap: Heap) -> Str {
  report = heap.report()
  if report.is_worn_out { return "worn out, and serving from ordinary memory" }
  if report.nearly_worn_lines > report.spares_left { "short of spares" } else { "fine" }
}

fn main() {
  // Placing by age sends the busy counter to the store, which brings the end on sooner.
  var heap = Heap.new(Settings {
    ordinary_bytes: 64 << 10,
    fragile_bytes: 16 << 20,
    policy: :by_age,
    endurance: 1000,
    spare_lines: 10,
  })

  story = heap.hold(heap.allocate(bytes: 5))
  heap.write(heap.get(story), 0, "Storm")
  var views = heap.hold(heap.allocate(bytes: 8)), last_health = "fine"
  for request in 0..100_000 {
    reply = heap.allocate(bytes: 200)
    heap.write(reply, 0, copy heap.bytes(heap.get(story)))
    count_view(edit heap, edit views)

    // A collection can wear the store out without anything being refused, so watch the report.
    if health(heap) != last_health {
      last_health = health(heap)
      Console.print("After {request} requests, the store is {last_health}")
    }
  }

  Console.print("{heap.bytes(heap.get(views)).load_le64(0)} views")  // 100000: none was lost.
}
```

The report has `lines_retired`, `spares_left`, `overruns`, `is_worn_out` and `nearly_worn_lines`, which
are those in service that have taken at least nine tenths of their endurance. With an endurance, a
comparison shows those five and the replacing, and `line_wear()` lists every spare after the store's own
lines, in order of use. Retired lines keep their counts. `compare` fails if its work does, so catch
`:worn_out` there to see the figures.

## The demo
demo/main.stet is a news site that publishes 20,000 stories and updates a few at a time. Build and
run it with `stet build demo/main.stet -o tmp/demo && tmp/demo`. Its report begins:

```text
                                  by writes         by age
Fragile line writes                 646,656      1,539,383
  by the program                      4,146        875,664
  allocating large objects                0              0
  copying                           642,401        643,911
  repairing links                       109         19,808
Writes to the most worn line             95         26,957
```

## How it spares the store
- Marks, write counts and the record of free space are kept outside it.
- New arrivals go round the whole store, so the wear is spread. They only move again when the store is
  compacted. That's done if an allocation would otherwise be refused, or if objects that fit no gap
  are crowding ordinary memory and the store has already worn about as much as compacting would cost.
- A link from the store into ordinary memory goes through a table, so it's repaired once, when its
  target moves out, and not each time that the target moves.
- An object that's brought back keeps its place in the store. That takes one 8-byte write, however
  many links lead to it. Going back writes only its header, and the lines where you changed something or
  a link's target has since moved out for the first time, unless the store was compacted meanwhile.

## Garbage in the store
Until the store is swept, its garbage keeps alive whatever it links to, and that may be copied there
too. So a collection sweeps the store, before it moves anything, if what's been added there since the
last sweep exceeds an *allowance*. That's the sum of:
- 8 bytes for each object that was alive in the store at the last sweep, and 4 for each of its links,
  set or not. Its data doesn't count.
- The larger of ordinary memory and 1/128 of the store.

**Between two sweeps, the garbage that's copied to the store can still take up the allowance, plus the
size of ordinary memory,** which is the most that one last collection can move. Apart from that, an
object that's dropped after it was brought back may still have its changed lines written to its old
place.

test/queue.stet has 1 MiB of ordinary memory, and 25,600 pages with a link each in a 256 MiB store, so
its allowance is 2.4 MB. Each time that a node of its queue moves out and is dropped, that costs about
47,000 line writes. Clearing the dropped node's link makes it 6.

Dropped objects that link to something in ordinary memory, such as a busy counter, have a cost even while
nothing is added, since each collection follows every such link. So **a collection also sweeps once
those links have been followed, since the last sweep, more than 8 times for each byte of the allowance.**
Until then:
- Each link takes 5 to 10 ns in each collection. That's up to 80 ms in all for each megabyte of the
  allowance, plus one collection.
- If its target moves out, the link is repaired, which is one line write in the dropped object. That
  happens at most once to each. To avoid it, call `collect_all()` before you let the target go quiet.

test/dropped.stet drops a million pages that link to one counter, with an allowance of 24 MB. They're
freed within 200 collections, or about 1.5 s. If the pages stay alive, those sweeps add about 4% to the
collections' time. They can add 25% where the live objects' links lead all over the store.

**A dropped object can take room in ordinary memory until it turns quiet,** and may even be brought back
for the writes that it had. That's over by `3 * probation` collections after you drop it, which is 12 by
default. Until then it can keep out objects that aren't ready. If the store has no gap for it, or is worn
out, it stays until the next sweep.

## What it costs
On one core, with 4 MiB of ordinary memory, test/large.stet makes and writes a short-lived object in
about 7 ns. Filling 1 GiB with a chain of 16 million objects and reading it back takes about 3 s. Most
collections don't mark the store, and take time in proportion to the survivors, the roots, the links
from the store into ordinary memory, and the store's recently written or ready objects. While the store
turns objects away, collections come more often, and each costs about as much more as marking all of
ordinary memory would. An allocation that finds no room otherwise marks the whole store, and so does
each collection that finds a sweep due or has a ready object at stake.

The collector's tables are outside `ordinary_bytes`. They take 1/128 of the store's size, and a few
dozen bytes for each of the things in that list, counting the most that there have been at once. Marking
the store takes another 1/128, so that's about 16 MiB for a store of 1 GiB. **However its objects are
linked, marking takes at most one more 1/128, and 1/2,048 for a list,** so the limit there is 25 MiB.
That last part is only for where very many objects wait to be scanned at once, and one large index needs
little or none of it. Compacting stays within the same limit. The simulation's wear counters take 1/8 of
the store's size. With an endurance they take up to 1/16 more, and 8 bytes for each spare that has been
used.

A worn-out store is marked about once each time that the collections have gone through as much ordinary
memory as it holds, and whenever an allocation finds no room otherwise.

## What's proved
The proofs are about calls that return or fail. That no call panics when it's used properly is only
tested. Those about objects assume that Refs are used only with the heap that made them.

- **An object that you can reach keeps its bytes and its links, wherever it's moved.** A new object is
  blank. A write or a new link changes just that part of just that object, and reading gives what was
  last put there. Each Root and each link leads to the same object after any collection, compaction,
  allocation or refusal. core/model.stet says what a heap should hold, and core/soundness.stet says
  when it does.
- Each write to the store changes only the bytes that it's given, and adds one to the wear of just the
  lines that it touches. It's counted, with its bytes, under exactly one cause. That the store changes in
  no other way isn't proved, though only core/store.stet is able to change it.
- A write first replaces those of its lines that have taken their endurance, in address order and as far
  as the spares go. Each copy is counted under replacing.
- The report gives those counts, and its totals cover all five causes. Its line writes, most worn line,
  overruns and nearly worn lines agree with `line_wear()`.
- **No line takes more than its endurance, except by reported overruns in the one call that wears the
  store out.** Those come only when no spare is left, and never from your own write or link change.
- **A worn-out store is never written again,** and nothing moves between the memories or within the
  store. All that's said above about objects still holds. An allocation is never refused as worn out
  before then, or as full after.
- A write or a link change is refused exactly when its object is in the store, and that's worn out or
  has too few spares for it, except that writing no bytes is never refused. A refusal leaves the store
  worn out, and changes no object, no Ref, no line's wear and no spare.
- Marking and sweeping leave the store and its wear exactly as they were.
- Marking's list never has more than one of the store's objects for each 16 KiB of the store. The memory
  that it takes in all is only tested.
- Once a sweep is due, for what's been added or for the links that have been followed, a collection
  writes nothing to the store until it has swept it. Only a sweep changes the allowance or lowers the
  count of links followed, and it counts the header and links of each object that it keeps there exactly
  once. That a sweep keeps no garbage is only tested.
- Holding an object, ready or not, and releasing it change nothing but the Roots. Only `hold_ready`
  makes a ready Root, and only releasing that Root ends it.
- A search of the store hands out only free room, and fails only if no gap is large enough.
- Compacting keeps the recent writes of each object that's in the store. When it repairs an object in
  place, it counts one repair for each link that changes, and no more.
- Each allocation or collection puts every earlier Ref out of date for good, and a new Root is never
  one that was released.

That a Ref is current, that a Root is held and that an access is in bounds are checked on every call.

### What's proved about placement
These proofs cover what a collection *decides*, from the write counts and ages that it has recorded.
Recording those, and carrying out the decision, are only tested.

An object *wants room* in ordinary memory if it's busy, ready or on probation, and is no larger than the
survivors' share. That share is what `nursery_percent` leaves, or less if a new object needs more than
the nursery. Memory is *short* if those that want room don't all fit. **Until the store is swept, its
garbage can want room too,** and so can whatever that links to. So memory can count as short even though
all that you can reach would fit.

- **Placing by writes, a ready object never moves out just because it's quiet.** What's proved is that,
  unless memory is short, each ready object that wants room stays. One in the store comes back, unless
  the store is worn out or turns an object away for lack of a gap. Placing by age, none counts as ready.
- **Only a collection that has swept the store plans to move a ready object out.** Until the store is worn
  out, the same goes for leaving one there that has a new ready Root and is no larger than the share.
  Keeping track of which Roots are new since the last collection is only tested.

The rest is proved of the step that chooses. That it's given the right amount of room is only tested.
- Only objects that want room are chosen to keep, and they fit in the share. Unless memory is short, all
  of them are chosen.
- **When memory is short, the fewest writes per byte leave first, and a ready object wins a tie.** That's
  an object's *rank*. No object that wants room is pushed out while one of lower rank is chosen. It's left
  out only if it doesn't fit beside the chosen that rank at least as high, or if one that ranks at least
  as high had to leave for that reason.
- Those that leave for the first time are lined up for the store's gaps by rank, and then by address.
- If the store turns objects away, the room that's left is shared out again in the same way. An object
  then also stays out if one that ranks at least as high has just been pushed out.

## What's only tested
- **That each collection puts each object where the rules say.** That takes counting the writes, timing
  probation, working out the room, settling other ties and carrying out the decision. tests/audit.tests
  follows random work in a store with room, and tests/full_store.tests compares one that fills up with a
  plain model. Both run with ready objects and without, but neither has garbage in the store.
  tests/ready.tests has cases worked out by hand.
- That a ready object fares no worse than with all the garbage freed, and how long a dropped object takes
  room. tests/garbage.tests compares `collect()` with `collect_all()` at each step of random work.
- **That garbage is freed, and that an allocation is only refused if the store couldn't hold it along
  with everything reachable.** tests/model.tests checks each refusal during random work.
- **That an endurance changes no object's placement until the store is worn out, and that an allocation
  then succeeds exactly when ordinary memory could hold it.** tests/lifetime.tests does the same random
  work with an endurance and without, and goes on past the end. tests/endurance.tests has cases worked
  out by hand, and checks how often a worn-out store is swept.
- Which cause a write is put down to, that the collector writes no more than it needs to, the figures
  for movement and memory in use, and the text of a comparison. The audit checks each collection, and
  tests/wear.tests and tests/compacting.tests have counts worked out by hand. tests/going_back.tests
  checks each trip back to the store against the lines that may be written.
- That the store isn't swept without a reason, how much garbage is copied between sweeps, and when it's
  swept or compacted for lack of a gap. tests/sweeping.tests compares the sweeps with a plain model, and
  tests/small_gaps.tests covers a store whose gaps are too small. tests/garbage.tests times the sweeps
  that links into ordinary memory bring on.
- Speed and size. test/large.stet runs on stores of up to 1 GiB, and reads back what it wrote.
  test/memory.stet measures the peak while an index of 20 million objects is marked. test/lifetime.stet
  replaces millions of lines, and outlives a store of 256 MiB. test/costs.stet checks that what a heap
  once held doesn't slow its collections, once it's been swept, and test/dropped.stet that it's swept
  unasked.
- The examples above. test/readme.sh builds and runs them in a program that adds this package.
