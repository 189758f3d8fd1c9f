# Notes

## Open questions
- **What is "placement by age alone"?** Here it's the same collector, with the same memory and the
  same probation, that ignores writes. Every survivor moves out when its probation ends, the oldest
  go first when memory is short, and none comes back.
- **Should a worn line stop working?** SPEC.md gives no endurance, so the store counts each line's
  writes and never fails.
- **Does a long write make an object busier than a short one?** SPEC.md counts writes, so each call
  counts once toward placement. The wear report counts its bytes and lines too.

## Rules that must always hold
1. An object that I can still reach keeps its bytes and its links, wherever it's moved.
2. Marking never writes to the fragile store.
3. The wear report counts every write to the fragile store exactly, including the collector's own
   copying and link repairs.
4. When ordinary memory is short, the objects with the fewest writes per byte leave first.
5. While there's room, a survivor stays in ordinary memory through its probation. After that a quiet
   one moves out, a busy one stays, and one that turns busy comes back.
6. I'm never refused an object that the fragile store could hold along with all that I can reach,
   and a refusal loses nothing.
7. A reference that's out of date is refused, and never leads to some other object.
