// Finds the objects that are alive, and forgets the rest.

part of fragile

// The cells of each memory that hold live objects. A guest is marked at its home alone.
type Marks { ordinary: Bitmap, fragile: Bitmap }

// This can only read the heap, so it can't write to the fragile store.
fn Heap.mark(self) -> Marks {
  var marker = Marker { ordinary: Bitmap.new(@top), fragile: Bitmap.new(@space.used.size) }
  @roots.each((_, held) => marker.reach(Link.unpack(held.link)))

  while marker.pending.pop() is some(next) {
    match Link.unpack(next) {
      :ordinary(at) => {
        shape = @scan(edit marker, Spot { place: :ordinary, body: ordinary_body(at) })
        marker.ordinary.add_range(at, at + shape.ordinary_cells())
      }
      :fragile(at) => {
        shape = @scan(edit marker, @locate_from_home(at))
        marker.fragile.add_range(at, at + shape.fragile_cells())
      }
      :null | :bridge(_) => panic("only objects are queued")
    }
  }

  Marks { ordinary: marker.ordinary, fragile: marker.fragile }
}

// Reaches all that an object links to, and returns its shape.
inline fn Heap.scan(self, edit marker: Marker, spot: Spot) -> Shape {
  memory = @memory(spot)
  shape = Shape.load(memory, spot.body)
  for index in 0..shape.links {
    marker.reach(@across_bridge(load_link(memory, link_slot(spot.body, index))))
  }

  shape
}

// An object's first cell is marked as it's queued, and the rest when its header is read. The queue
// is a list and not the call stack, since a chain of links can be any length.
type Marker { ordinary: Bitmap, fragile: Bitmap, pending: List<u32> = [] }

inline fn Marker.reach(edit self, link: Link) {
  match link {
    :ordinary(at) if not @ordinary.has(at) => @ordinary.add(at)
    :fragile(at) if not @fragile.has(at) => @fragile.add(at)
    else => return
  }

  @pending.push(link.pack())
}

// Frees the fragile objects that weren't marked, along with what's kept on their behalf.
fn Heap.sweep(edit self, take live: Bitmap) {
  @bridges.retain((edit bridge) => live.has(bridge.owner))
  @guests.retain((edit guest) => live.has(guest.home))
  @fragile_writes.retain((at, _) => live.has(at))
  @space.keep_only(live)
}
