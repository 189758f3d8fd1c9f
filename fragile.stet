// A garbage-collected heap over a little ordinary memory and a great deal of fragile memory, which
// wears out with writing. README.md shows how to use it.

pub module

part core/marking, core/moving

import ./core/bitmap { Bitmap, Ranks }
import ./core/layout {
  Address, Link, Shape, cell_size, link_slot, load_link, max_cells, ordinary_body,
}
import ./core/pool { Pool }

// The size of a memory in bytes, up to the 16 GiB that a link can address.
pub type MemorySize = Int where 0 <= it <= max_cells * cell_size

pub data Settings { ordinary_bytes: MemorySize }

pub type Refusal = full | too_large

Refusal is Shown {
  fn text(self) -> Text {
    match self {
      :full => "the heap is full: release a root, or raise fragile_bytes"
      :too_large => "the object is larger than both memories, or than a header can describe"
    }
  }
}

// Refers to an object until the heap's next allocation or collection, either of which may move it.
// Using it after that panics every time, and not just when the object has really moved, so that the
// mistake shows in the first test. Until then, two Refs are equal if they refer to the same object.
pub type Ref { link: u32, era: Int }

Ref is Equal

// Keeps an object alive, with all that it links to, and finds it wherever it has moved.
pub type Root { index: Size, serial: Int }

// No two roots get the same serial, so one that's been released can't be taken for its successor.
type Held { link: u32, serial: Int }

// Use a Ref or a Root only with the heap that it came from.
pub type Heap {
  pub readonly settings: Settings,

  ordinary: List<u8>,
  top: Size = 0,  // Ordinary memory is free, and zero, from this cell up.

  roots: Pool<Held> = Pool.new(),
  roots_made: Int = 0,
  era: Int = 0,  // A Ref is current if it has this number.
}

pub fn Heap.new(settings: Settings) -> Heap {
  Heap { settings, ordinary: List.filled(settings.ordinary_bytes.round_down(cell_size), u8(0)) }
}

// Makes an object whose links are none and whose bytes are zero. Every earlier Ref goes out of
// date, even if this fails, so `hold` what you still need.
pub fn Heap.allocate(edit self, links: Size = 0, bytes: Size = 0) -> Ref fails Refusal {
  @era += 1
  shape = Shape {
    links: u32.of(links) else fail :too_large,
    bytes: u32.of(bytes) else fail :too_large,
  }

  cells = shape.ordinary_cells()
  if cells > @ordinary_cells() { fail :too_large }
  if cells > @ordinary_cells() - @top { @collect() }
  if cells > @ordinary_cells() - @top { fail :full }

  at = @top
  @top += cells
  @ordinary.store_le64(ordinary_body(at), shape.header())
  @ref_to(:ordinary(at))
}

// Frees what can't be reached from a root. Every Ref goes out of date.
pub fn Heap.collect(edit self) {
  @era += 1
  @move_objects(@mark())
}

pub fn Heap.hold(edit self, object: Ref) -> Root {
  require @is_current(object)

  @roots_made += 1
  Root { index: @roots.add(Held { link: object.link, serial: @roots_made }), serial: @roots_made }
}

pub fn Heap.get(self, root: Root) -> Ref {
  require @is_held(root)

  Ref { link: @roots.at(root.index).link, era: @era }
}

pub fn Heap.release(edit self, root: Root) {
  require @is_held(root)

  @roots.remove(root.index)
}

pub fn Heap.is_held(self, root: Root) -> Bool {
  @roots.get(root.index) is some(held) and held.serial == root.serial
}

pub fn Heap.is_current(self, object: Ref) -> Bool { object.era == @era }

pub fn Heap.bytes(self, object: Ref) -> [u8] {
  body = @locate(object)
  shape = Shape.load(@ordinary, body)
  @ordinary[body + shape.data_offset()..body + shape.body_size()]
}

// Replaces the object's bytes from `offset` on. It panics if they'd run past the object's end.
pub fn Heap.write(edit self, object: Ref, offset: Size, bytes: [u8]) {
  body = @locate(object)
  shape = Shape.load(@ordinary, body)
  if offset + bytes.size > shape.bytes { panic("the write runs past the end of the object") }

  start = body + shape.data_offset() + offset
  @ordinary[start..start + bytes.size].copy_from(bytes)
}

pub fn Heap.link_count(self, object: Ref) -> Size { Shape.load(@ordinary, @locate(object)).links }

// Returns the object that a link leads to. It panics if there's no link with that index.
pub fn Heap.link(self, object: Ref, index: Size) -> Ref? {
  match load_link(@ordinary, @slot(@locate(object), index)) {
    :null => none
    link => @ref_to(link)
  }
}

pub fn Heap.set_link(edit self, object: Ref, index: Size, target: Ref?) {
  require target is not some(ref) or @is_current(ref)

  slot = @slot(@locate(object), index)
  @ordinary.store_le32(slot, target?.link else Link.null.pack())
}

fn Heap.ordinary_cells(self) -> Size { @ordinary.size / cell_size }

inline fn Heap.ref_to(self, link: Link) -> Ref { Ref { link: link.pack(), era: @era } }

inline fn Heap.locate(self, object: Ref) -> Size {
  if not @is_current(object) {
    panic("the Ref is from before an allocation or a collection")
  }

  match Link.unpack(object.link) {
    :ordinary(at) => ordinary_body(at)
    :null => panic("a Ref is always to an object")
  }
}

inline fn Heap.slot(self, body: Size, index: Size) -> Size {
  if index >= Shape.load(@ordinary, body).links { panic("the object has no link with that index") }
  link_slot(body, index)
}
