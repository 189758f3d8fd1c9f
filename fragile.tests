// What only the heap's own tables show.

test "the numbers that are set aside for a guest's bridges are used again, however its visit ends" {
  var heap = Heap.new(Settings { ordinary_bytes: 1024, fragile_bytes: 1 << 16, probation: 1 })
  board = heap.hold_ready(heap.allocate())
  (is_dropped, is_unlinked) = each((true, false), (false, true), (false, false))
  for _ in 0..10 {
    index = heap.hold(heap.allocate(links: 20))
    for link in 0..20 { heap.set_link(heap.get(index), link, heap.get(board)) }
    for _ in 0..2 { heap.collect() }
    expect heap.bridges.numbers.sorted() == List.filled_by(20, number => u32(number))

    ready = heap.hold_ready(heap.get(index))
    heap.collect()
    heap.release(ready)
    if is_unlinked {
      for link in 0..20 { heap.set_link(heap.get(index), link, none) }
    }

    if not is_dropped {
      for _ in 0..3 { heap.collect() }
      expect heap.guests.size() == 0
    }

    heap.release(index)
    heap.collect_all()
    expect heap.bridges_set_aside.is_empty()
  }
}
