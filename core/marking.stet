// Finds the objects that are alive, and forgets the rest.

part of fragile

// Returns the cells of ordinary memory that hold live residents.
fn Heap.find_live(edit self, scope: Scope) -> Bitmap {
  // Neither marking nor sweeping writes to the fragile store.
  claim identical(@store, old @store)

  Marks { ordinary, fragile } = @mark(scope)
  if scope is :full { @sweep(fragile) }
  ordinary
}

// The cells of each memory that hold live objects. A guest is marked at its home alone.
type Marks { ordinary: Bitmap, fragile: Bitmap }

// This can only read the heap, so it can't write to the fragile store.
fn Heap.mark(self, scope: Scope) -> Marks {
  var marker = Marker {
    scope,
    ordinary: Bitmap.new(@top),
    fragile: Bitmap.new(if scope is :full { @space.used.size } else { 0 }),
  }

  @roots.each((_, held) => marker.reach(Link.unpack(held.link)))
  if scope is :partial {
    // These are all the ways from the fragile objects into ordinary memory.
    @bridges.each((_, bridge) => marker.reach(Link.unpack(bridge.target)))
    @guests.each((_, guest) => {
      _ = @scan(edit marker, Spot { place: :ordinary, body: ordinary_body(guest.at) })
    })
  }

  while marker.pending.pop() is some(next) {
    match Link.unpack(next) {
      :ordinary(at) => {
        shape = @scan(edit marker, Spot { place: :ordinary, body: ordinary_body(at) })
        marker.ordinary.add_range(at, at + shape.ordinary_cells())
      }
      :fragile(at) => {
        shape = @scan(edit marker, @locate_from_home(at))
        marker.fragile.add_range(at, at + shape.fragile_cells())
      }
      :null | :bridge(_) => panic("only objects are queued")
    }
  }

  Marks { ordinary: marker.ordinary, fragile: marker.fragile }
}

// Reaches all that an object links to, and returns its shape.
inline fn Heap.scan(self, edit marker: Marker, spot: Spot) -> Shape {
  shape = @shape(spot)
  for index in 0..shape.links { marker.reach(@target(spot, index)) }
  shape
}

// An object's first cell is marked as it's queued, and the rest when its header is read. The queue
// is a list and not the call stack, since a chain of links can be any length.
type Marker { scope: Scope, ordinary: Bitmap, fragile: Bitmap, pending: List<u32> = [] }

inline fn Marker.reach(edit self, link: Link) {
  match link {
    :ordinary(at) if not @ordinary.has(at) => @ordinary.add(at)
    :fragile(at) if @scope is :full and not @fragile.has(at) => @fragile.add(at)
    else => return
  }

  @pending.push(link.pack())
}

// Frees the fragile objects that weren't marked, along with what's kept on their behalf.
fn Heap.sweep(edit self, take live: Bitmap) {
  @bridges.retain(bridge => live.has(bridge.owner))
  @guests.retain(guest => live.has(guest.home))
  @fragile_writes.retain((at, _) => live.has(at))
  @space.keep_only(live)
  @cells_after_sweep = @space.used_cells
  @activity.full_collections += 1
}
