# Reviews

## 2027-01-09, at 5b2b944
I found one bug, in placement. No data was lost, no count was wrong, and nothing panicked.

### What I tried
All of it but the existing tests and the demo ran in a separate program that adds this package.
- 20,000 random runs of 1,500 steps, with memories from almost nothing to 480 KB, both policies, ready
  objects, endurances, and the largest `probation` and `busy_writes`. They checked bytes, links, each
  refusal, that a worn-out store isn't written, and that all is freed in the end, through 448,000
  compactions.
- A 16 GiB store filled to its last cell, with objects of almost 4 GiB and the most spares allowed. Also
  no ordinary memory, and objects that are too large.
- Replacing pages at random in a 64 MiB store that's 50 to 97% full.
- Ready objects beside garbage, large allocations, many survivors and small gaps.
- The existing tests pass, and the demo and README's examples print what it says.

### Bug 1. A dropped object keeps a ready one in the store, and the burst lands there
**Input.** Two elections in a row. Ordinary memory is 1,024 bytes, the store is 4,096, the endurance is
100,000, and there are 16 spares. A score is a write of 8 bytes at a board's start.
1. Hold a new board of 300 bytes, and collect 100 times. It's in the store.
2. Hold it ready as well, collect, and write 1,000,000 scores. Release both of its Roots.
3. Hold a second new board of 300 bytes ready, and `collect()`.
4. Write 1,000,000 scores to the second board.

**Right answer.** The second board stays in ordinary memory, and step 4 wears nothing. It's the only
object that can be reached, it's both ready and on probation, and it takes 320 of the survivors' 512
bytes. See rules 5 and 15 in NOTES.md, and the ticket's "must hold" 1. None of rule 5's exceptions
applies, and README.md's "Garbage in the store" doesn't say that a live object can lose its place. With
`collect_all()` in step 3, this is what happens.

**What it did.** Step 3 moves the second board to the store, and leaves 320 bytes of ordinary memory in
use for the dropped one. Step 4 then costs 1,000,010 line writes and ten spares, which is the very harm
that the ticket is about. Without step 4, the board is only back at the eighth collection.

I also saw it in these forms:
- The same, with 1 MiB of ordinary memory, a 64 MiB store and boards of 300,000 bytes.
- If the second board is in the store already, holding it ready and collecting doesn't bring it back.
- With nothing ready, in the same small heap: two objects of 300 bytes are in the store. Write to one
  100 times and release it, write to the other 10 times, and `collect()`. The dropped one is brought
  back, and the busy one that's still held stays out.
- With a ready board of 100 bytes in ordinary memory, write 4 times to a stored page of 400 bytes,
  release the page, and `collect()`. The page comes back, and the board is out for eight collections.

### For the owner to decide
README.md or NOTES.md allows each of these, but it could hurt a user.
1. **Many stored pages that link to one busy object make filling the store take quadratic time.** Ordinary
   memory is 64 KiB, and the store is 1 GiB. Hold a board of 100 bytes ready, and collect. Then make a
   chain of pages of 200 bytes that each link to the board too, and write to the board once for each.
   250,000 pages take 1.5 s, 500,000 take 5.5 s and a million take 31 s. I stopped 4 million after more
   than 8 minutes. With no writes to the board, a million take 0.7 s. README.md does count such links
   in each collection's cost, but a counter that every page shares is an ordinary thing to have.
2. **Being ready can itself wear a line out, with no writes at all.** Each trip out and back writes the
   same line twice, and nothing slows the trips. In 64 KiB of ordinary memory, keep an unwritten board of
   100 bytes, and make 2 million objects of under 400 bytes, of which the last 145 are held. With the
   board held as usual, the most worn line takes 4 writes. Held ready, the board comes back 3,263 times,
   and the most worn line takes 6,526. If allocations of almost 64 KiB alternate with small ones 10,000
   times, it's 1 against 20,000.
3. **Unwritten new pages push out a ready board** (NOTES.md's open question). In 1 MiB of ordinary memory,
   hold a new board ready, hold 3,000 new pages of 200 bytes, and collect. The board is in the store, and
   all of a million scores land there.
4. **Where the store's gaps are too small, one collection isn't enough** to bring a ready object back. In
   tests/small_gaps.tests' heap it takes two, so README.md's recipe would leave the burst in the store.
5. **A Root from another heap isn't noticed.** With two heaps that each hold one object, writing through
   the first heap's Root in the second changed the second's object, with no panic.

## 2027-01-09, a second look, at 124b150
I found three more bugs: one in wear, one in speed, and a small one in memory use. No data was lost, no
count was wrong, and nothing panicked when used properly. The code is as it was for the review above, so
its bug and its five questions stand, and I number mine on from them.

### What I tried
All of it ran in separate programs that add this package. Settings that I don't name have their defaults.
- Objects with many links going out and back, large archives that are dropped, and peak memory.
- A full store used as a cache, videos larger than ordinary memory among small captions, and the wear of
  one compaction.
- 50,000 random heaps with garbage, ready objects and often a full store, each followed by 400 collections
  with steady writes or none. All settled: in the last 100 nothing moved and nothing was compacted, and no
  busy or ready object was left in the store while the survivors had room for it.
- 16 GiB of ordinary memory filled to its last cell, and an object with almost 2^32 links.
- Twelve misuses of Refs, Roots, offsets and sizes, each of which panics. A copy of a heap. `stet test` and
  `stet release` in a user's program, with README's server.

### Bug 2. An object that goes back to the store is rewritten whole, though none of its links changed
**Input.** Ordinary memory is 1 MiB, and the store is 64 MiB. A *round* is 12 collections, with 4 writes
to the counter after each, so that it stays busy. Give this work to `compare`:
1. Hold a counter of 8 bytes, and an index with 100,000 links and 8 bytes. Set every link to the counter.
2. Do a round. The index moves to the store, which takes 6,251 line writes.
3. Write the index's 8 bytes 4 times, and do a round, in which it comes back and leaves again.
4. Repeat step 3 until it has been done 100 times.

**Right answer.** Each step 3 costs 6 line writes: my four, the header as it comes back, and the header as
it leaves. That's 6,851 in all. README.md says that when an object leaves again "only the lines that changed
are written", and that a link into ordinary memory is "repaired once, when its target moves out". I changed
no link, and the counter never moved out. If the links lead to a quiet object instead, each does cost 6.

**What it did.** Each step 3 costs 6,256 line writes, which is every line of the index again. Placing by
writes takes **631,851 line writes, and placing by age takes 11,484**, so the policy that's meant to spare
the store wears it 55 times as much.

It needs no writes, and the links needn't share a target. In the same memories, link a stored index to
1,000 ready boards. Hold it ready, collect, release that Root, and collect ten times. That costs 64 line
writes, every time. If the boards are held as usual, it costs 2.

### Bug 3. Pages that were dropped slow every later collection, and are then written to
**Input.** Ordinary memory is 1 MiB, and the store is 1 GiB.
1. Hold a counter of 8 bytes, and collect. Make a chain of a million pages of 200 bytes, each with a link
   to the one before and a link to the counter. Write to the counter once for each, and hold only the
   newest page.
2. Release that page. Now only the counter can be reached.
3. Serve 50 million requests. Each allocates a reply of 200 bytes, and writes to the counter.
4. Release the counter, and `collect()` 20 times.

**Right answer.** Step 3 takes seconds, since the heap holds one object of 8 bytes, and step 4 writes next to
nothing. README.md says, of test/costs.stet, that "what a heap once held doesn't slow its collections". With
one `collect_all()` after step 2, step 3 takes 1.6 s and step 4 writes nothing.

**What it did.** Step 3 takes **101 s**. None of its 10,682 collections sweeps the store, and 223 MB of it
stays in use, so the heap doesn't recover by itself. Step 4 then takes **997,266 line writes**, all but one of
them link repairs in pages that can't be reached. README.md's "Garbage in the store" lists what garbage can
cost in wear, and that isn't among it. A ready board in place of the counter does the same. In question 1
above the pages are alive, and here none is.

### Bug 4. Marking takes far more memory than README.md says
**Input.** Ordinary memory is 1 MiB, and the store is 1 GiB. Hold an index with 20 million links, set each to a
new object with one link and 4 bytes, and call `collect_all()`.

**Right answer.** README.md gives the collector's tables 16 MiB while this store is marked, and a few dozen
bytes for each survivor, root and link into ordinary memory, of which there are only tens of thousands at
once. With the same index, and the same objects in a chain instead, the process peaks at 442 MiB. About 430
of those are the simulated store and its wear counters.

**What it did.** It peaks at 541 MiB, so the collector takes about 100 MiB more, on a machine that's meant to
have little ordinary memory.

### For the owner to decide
README.md or NOTES.md allows each of these, but it could hurt a user. Ordinary memory is 1 MiB and the store
is 64 MiB, unless I say otherwise.

6. **One caption can get the whole store rewritten.** Hold 33 videos of 2,000,000 bytes, filled with ones, and
   replace the first. Hold a caption of 100 bytes, and collect four times. Release the second video, and
   allocate another of its size. The collection that frees its place also moves the caption out, and the
   video then needs a compaction, though 1.1 MB is free elsewhere. The allocation takes 1,000,034 line writes,
   against 31,252 with no caption. Replacing one of 32 videos at random 300 times, with a new caption each
   time, compacts 35 times.
7. **A cache that evicts when it's refused is about 770 times slower.** Hold pages of 500 to 3,500 bytes, and
   on `:full` release the oldest and try again. Once it's full, 10,000 more pages take 27 s and 14,286
   sweeps. Evicting at 95% of the store, they take 35 ms. README.md doesn't advise leaving room.
8. **A ready object can get an allocation refused that moving it out would allow.** Hold objects of
   66,600,000 and 600,000 bytes, and one of 300,000 ready. Allocating 200,000 bytes is refused as `:full`
   all 20 times that I tried, though the store has room for the ready one, and it's never been written.
   Held as usual, it leaves after four refusals, and the allocation succeeds. Rule 6 allows this, since the
   store couldn't hold everything.
9. **Compacting wears an index that stays put 16 times as much as one that moves.** Each link is repaired by a
   write of its own. In 64 KiB and 4 MiB, one compaction took 100,000 line writes for an index of 100,000
   links that stayed, and 6,251 when it moved. So compacting can cost well over the one write for each line
   in use that it waits for.
10. **Holding each page by its own Root makes filling the store quadratic,** as in question 1. In 64 KiB and
    1 GiB, 500,000 pages of 200 bytes take 5.6 s, and a million take 22 s.
