# Notes

## Open questions
None.

## Rules that must always hold
1. An object that I can still reach keeps its bytes and its links, wherever it's moved and however early
   the store is swept.
2. Neither marking nor sweeping ever writes to the fragile store.
3. The wear report counts every write to the fragile store exactly, including the collector's own
   copying and link repairs, and the copies that replace worn lines.
4. When ordinary memory is short, the objects with the fewest writes per byte leave first. A ready object
   is never pushed out while one stays that isn't ready and has no more writes per byte.
5. While there's room, a survivor stays in ordinary memory through its probation. After that a busy or
   ready one stays, any other moves out, and one that turns busy or ready comes back. So, placing by
   writes, a ready object never moves out just because it's quiet.
6. I'm never refused an object that the fragile store could hold along with all that I can reach,
   and a refusal loses nothing.
7. A reference that's out of date is refused, and never leads to some other object. This assumes that
   each Ref and Root is used only with its own heap, which is the caller's duty. A copy of a heap is
   another heap, and so is each of the two that `compare` makes.
8. Once more than the allowance has been added to the store, or its links into ordinary memory have been
   followed more than 8 times for each byte of that, no collection moves anything there without first
   looking for its garbage. Both are counted from the last sweep. The allowance is 8 bytes for each object
   that was alive in the store at that sweep and 4 for each of its links, set or not, plus the larger of
   ordinary memory and 1/128 of the store.
9. No line takes more than its endurance, except by reported overruns in the one call that wears the
   store out.
10. An endurance changes no object's placement until the store is worn out.
11. A worn-out store is never written again, nothing moves between the memories, and everything that I can
    reach still reads back. An allocation then succeeds exactly when ordinary memory could hold the object
    along with all that I can reach there.
12. A refused write or link change alters no object and uses no spare, and my Refs stay current.
13. Holding an object ready, or releasing it, itself moves nothing, writes nothing to the store, and
    puts no Ref out of date.
14. A collection moves a ready object out only if it would also have done so with all the garbage freed
    first. The same goes for leaving one in the store, at the first collection after each `hold_ready` of
    it, even if it was ready already.
15. Unless the store was compacted meanwhile, going back there writes only an object's header, and the
    lines where I changed something or a link's target has since moved out for the first time.

Rules 4, 5 and 6 give way to rule 11, but only once the store is worn out.

Rule 4 has two exceptions. An object that's larger than the survivors' whole share leaves however busy it
is, ready or not, and one that the fragile store has no gap for stays however quiet it is.

Rule 5 has those two, and two more.
- While objects that fit no gap take its room, a busy or ready object stays in the store. The store is
  compacted so that it can come back, but only once it has worn about as much as compacting costs.
- An object's first move out isn't called off. It can be pushed out for a busier one that then doesn't
  fit beside those that the store turned away, and by rule 4 the quieter go with it, though their room
  goes unused. Those that are busy or ready come back at the next collection, but one on probation has
  left early.

## Other rules
### Sizes and counting writes
- An object has at most 2^32 - 1 bytes of data. A memory's size is rounded down to 16 bytes.
- For writes per byte, an object's size is what it takes in ordinary memory: 16 bytes, 4 for each link,
  and its data, rounded up to 16. In the store it takes 8 bytes less before rounding.
- A write call counts once toward placement, however long it is. The wear report counts its bytes and
  lines too.
- Writes to a new object don't count toward placement until it has survived a collection.
- Time is cut into periods of `probation` collections. A write is recent during its own period and
  the next, in either memory. An object's count stops at 2^32 - 1 for each period.
- Setting a link counts as a write. Writing no bytes doesn't.

### Placement
- Placement by age alone is the same collector, with the same memory and the same probation, that
  ignores writes and readiness. Every survivor moves out when its probation ends, the oldest go first
  when memory is short, and none comes back.
- Probation runs, and writes count, while an object is ready. So once it's no longer ready, a quiet one
  whose probation is over leaves at the next collection.
- Only an object's Roots at the time of a collection make it ready, so one that's held ready and released
  between two doesn't come back.
- Wherever objects tie on writes per byte, a ready one is the last to leave and the first to come back.
  Of those that still tie, one in the store stays there, and then those that were brought back leave,
  in no set order, and then the oldest.
- Those that leave take the store's gaps by fewest writes per byte, then with the ready last, and then
  by age, whether they're quiet, too large or pushed out. One that finds no gap doesn't hold back the
  rest.
- A busy or ready object comes back only if it fits, once those that rank below it have made way.
  It then starts a new probation. If objects are turned away, the room that's left is shared out
  again, by the same rules, among those that would come back and those that would go back to the store.
- Survivors leave early to make room for a new object that's larger than the nursery.
- An object that's larger than all of ordinary memory starts in the fragile store, and stays there.
- If the store couldn't hold everything, an allocation may be refused even after compacting it, since
  a quieter object can take the gap that was made.
- A dropped object can take room in ordinary memory, and even be brought back, for up to `3 * probation`
  collections. If the store has no gap for it, or is worn out, it stays until the next sweep.

### Wear
- New arrivals go round the whole store, to spread the wear.
- A link from the store into ordinary memory is repaired once, when its target moves out, even if its
  owner is garbage that hasn't been swept.
- Changing a fragile link from one object that has never left ordinary memory to another wears nothing.
  It needs no spare, so it's only refused once the store is worn out.
- An object that's brought back keeps its place in the store, and only its 8-byte header is written
  there. That's reported as a link repair, and compaction as copying and link repair.
- The bytes that are reported as moved are whole objects. The wear has the bytes really written.

### Sweeping and compacting
- What's been added to the store is measured by the room that it takes there. Reaching the allowance
  exactly doesn't cause a sweep. Before the first sweep nothing counts as having been alive, and every
  sweep starts both counts again, whatever caused it.
- The links that count toward a sweep are those from the store to an object that has never left ordinary
  memory. They count under either policy, and in a worn-out store too.
- An object that has been brought back counts toward the allowance, since it keeps its place in the
  store. Going back there adds nothing.
- Between two sweeps, the garbage that's copied to the store takes up no more than the allowance plus
  the size of ordinary memory. Apart from that, an object that's dropped after it was brought back may
  still have its changed lines written to its old place.
- A collection sweeps first if it would move a ready object out. So does the first after a `hold_ready`,
  if it would leave that object in the store though it's no larger than the survivors' share. No other
  collection sweeps for readiness, even while a ready object stays out.
- The store is also swept when it has no gap for an object. That's done at once if an allocation would
  be refused, if ordinary memory has become crowded since the last sweep, or before compacting.
  Otherwise it waits one collection for each ordinary memory's worth of what was alive at the last
  sweep, data included, plus 1/128 of the store.
- A worn-out store is swept after that same wait, whether or not anything would have left for it, and
  at once if an allocation that's no larger than ordinary memory would be refused.
- The store is compacted if that may save an allocation from being refused.
- Objects that fit no gap crowd ordinary memory if they keep a busy or ready object from coming back,
  or leave less than half of the nursery free. The store is then compacted, if that would make a gap for
  one of them and it has taken as many line writes since it was last compacted as it has lines in use,
  not counting replacing. They leave at the collection after that.

### Endurance
- With an endurance, `line_wear()` lists every spare after the store's own lines, in order of use, and
  retired lines keep their counts. A comparison then also shows the replacing, the lines retired, the
  spares left, the nearly worn lines, the overruns and whether the store is worn out.
- With no endurance, any spares are reported as left, but aren't in the list of each line's wear.
- A write's lines are replaced in address order. Each copy is reported under `wear.replacing`, as one
  write of 64 bytes, even for a short last line.
- Replacing counts neither toward placement nor toward the wear that pays for compacting.
- A collection or an allocation that runs out of spares first uses those that are left. An overrun is
  also counted under its write's own cause, and its line stays in service, so it's nearly worn.
- Rule 11 starts once the call that overruns has finished all its collections and any compaction. So an
  allocation can be refused as full and leave the store worn out.
- An object that neither memory could ever hold is refused as `:too_large`, even once the store is worn
  out.
