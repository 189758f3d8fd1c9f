# Reviews

## 2027-01-09, at 5b2b944
I found one bug, in placement. No data was lost, no count was wrong, and nothing panicked.

### What I tried
All of it but the existing tests and the demo ran in a separate program that adds this package.
- 20,000 random runs of 1,500 steps, with memories from almost nothing to 480 KB, both policies, ready
  objects, endurances, and the largest `probation` and `busy_writes`. They checked bytes, links, each
  refusal, that a worn-out store isn't written, and that all is freed in the end, through 448,000
  compactions.
- A 16 GiB store filled to its last cell, with objects of almost 4 GiB and the most spares allowed. Also
  no ordinary memory, and objects that are too large.
- Replacing pages at random in a 64 MiB store that's 50 to 97% full.
- Ready objects beside garbage, large allocations, many survivors and small gaps.
- The existing tests pass, and the demo and README's examples print what it says.

### Bug 1. A dropped object keeps a ready one in the store, and the burst lands there
**Input.** Two elections in a row. Ordinary memory is 1,024 bytes, the store is 4,096, the endurance is
100,000, and there are 16 spares. A score is a write of 8 bytes at a board's start.
1. Hold a new board of 300 bytes, and collect 100 times. It's in the store.
2. Hold it ready as well, collect, and write 1,000,000 scores. Release both of its Roots.
3. Hold a second new board of 300 bytes ready, and `collect()`.
4. Write 1,000,000 scores to the second board.

**Right answer.** The second board stays in ordinary memory, and step 4 wears nothing. It's the only
object that can be reached, it's both ready and on probation, and it takes 320 of the survivors' 512
bytes. See rules 5 and 15 in NOTES.md, and the ticket's "must hold" 1. None of rule 5's exceptions
applies, and README.md's "Garbage in the store" doesn't say that a live object can lose its place. With
`collect_all()` in step 3, this is what happens.

**What it did.** Step 3 moves the second board to the store, and leaves 320 bytes of ordinary memory in
use for the dropped one. Step 4 then costs 1,000,010 line writes and ten spares, which is the very harm
that the ticket is about. Without step 4, the board is only back at the eighth collection.

I also saw it in these forms:
- The same, with 1 MiB of ordinary memory, a 64 MiB store and boards of 300,000 bytes.
- If the second board is in the store already, holding it ready and collecting doesn't bring it back.
- With nothing ready, in the same small heap: two objects of 300 bytes are in the store. Write to one
  100 times and release it, write to the other 10 times, and `collect()`. The dropped one is brought
  back, and the busy one that's still held stays out.
- With a ready board of 100 bytes in ordinary memory, write 4 times to a stored page of 400 bytes,
  release the page, and `collect()`. The page comes back, and the board is out for eight collections.

### For the owner to decide
README.md or NOTES.md allows each of these, but it could hurt a user.
1. **Many stored pages that link to one busy object make filling the store take quadratic time.** Ordinary
   memory is 64 KiB, and the store is 1 GiB. Hold a board of 100 bytes ready, and collect. Then make a
   chain of pages of 200 bytes that each link to the board too, and write to the board once for each.
   250,000 pages take 1.5 s, 500,000 take 5.5 s and a million take 31 s. I stopped 4 million after more
   than 8 minutes. With no writes to the board, a million take 0.7 s. README.md does count such links
   in each collection's cost, but a counter that every page shares is an ordinary thing to have.
2. **Being ready can itself wear a line out, with no writes at all.** Each trip out and back writes the
   same line twice, and nothing slows the trips. In 64 KiB of ordinary memory, keep an unwritten board of
   100 bytes, and make 2 million objects of under 400 bytes, of which the last 145 are held. With the
   board held as usual, the most worn line takes 4 writes. Held ready, the board comes back 3,263 times,
   and the most worn line takes 6,526. If allocations of almost 64 KiB alternate with small ones 10,000
   times, it's 1 against 20,000.
3. **Unwritten new pages push out a ready board** (NOTES.md's open question). In 1 MiB of ordinary memory,
   hold a new board ready, hold 3,000 new pages of 200 bytes, and collect. The board is in the store, and
   all of a million scores land there.
4. **Where the store's gaps are too small, one collection isn't enough** to bring a ready object back. In
   tests/small_gaps.tests' heap it takes two, so README.md's recipe would leave the burst in the store.
5. **A Root from another heap isn't noticed.** With two heaps that each hold one object, writing through
   the first heap's Root in the second changed the second's object, with no panic.
