// Finds the objects that are alive.

part of fragile

// Returns the cells of ordinary memory that hold live objects.
fn Heap.mark(self) -> Bitmap {
  var marker = Marker { ordinary: Bitmap.new(@top) }
  @roots.each(held => marker.reach(Link.unpack(held.link)))

  while marker.pending.pop() is some(next) {
    :ordinary(at) = Link.unpack(next) else panic("only links to objects are queued")
    body = ordinary_body(at)
    shape = Shape.load(@ordinary, body)
    marker.ordinary.add_range(at, at + shape.ordinary_cells())
    for index in 0..shape.links { marker.reach(load_link(@ordinary, link_slot(body, index))) }
  }

  marker.ordinary
}

// An object's first cell is marked as it's queued, and the rest when its header is read. The queue
// is a list and not the call stack, since a chain of links can be any length.
type Marker { ordinary: Bitmap, pending: List<u32> = [] }

inline fn Marker.reach(edit self, link: Link) {
  :ordinary(at) = link else return
  if @ordinary.has(at) { return }
  @ordinary.add(at)
  @pending.push(link.pack())
}
