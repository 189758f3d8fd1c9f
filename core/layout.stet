// How objects and links are laid out in memory.
//
// An object's *body* is the same in both memories, and starts on a cell boundary in the fragile
// store. In ordinary memory a prefix comes first, for the collector's own use.
//
//     | prefix: 8 | link count: 4 | byte count: 4 | links: 4 each | bytes |
import ./model { is_null_link }

// Both memories are handed out and addressed in cells.
pub const cell_size = 16

pub const prefix_size = 8
pub const header_size = 8
pub const link_size = 4

// A link has 30 bits for an address.
pub const max_cells = 1 << 30

pub type Address = Int where 0 <= it < max_cells

// A link in the fragile store never holds an ordinary address, since it would have to be repaired
// each time that its target slid. It holds the number of a bridge, which the heap keeps elsewhere.
pub type Link = null | ordinary(Address) | fragile(Address) | bridge(Address)

pub inline fn Link.pack(self) -> u32 {
  match self {
    :null => 0
    :ordinary(at) => u32(at * 4 + 1)
    :fragile(at) => u32(at * 4 + 2)
    :bridge(number) => u32(number * 4 + 3)
  }
}

pub inline fn Link.unpack(bits: u32) -> Link {
  claim result.pack() == if is_null_link(bits) { 0 } else { bits }

  at = Int(bits >> 2)
  match bits & 3 {
    0 => :null
    1 => :ordinary(at)
    2 => :fragile(at)
    else => :bridge(at)
  }
}

pub proof fn a_link_reads_back(link: Link) { claim Link.unpack(link.pack()) == link }

pub inline fn load_link(memory: [u8], slot: Size) -> Link { Link.unpack(memory.load_le32(slot)) }

// These return the byte at which an object's body starts.
pub fn ordinary_body(at: Address) -> Size { at * cell_size + prefix_size }
pub fn fragile_body(at: Address) -> Size { at * cell_size }

// Returns the byte at which one of a body's links starts.
pub fn link_slot(body: Size, index: Size) -> Size { body + header_size + index * link_size }

pub data Shape { links: u32, bytes: u32 }

pub inline fn Shape.load(memory: [u8], body: Size) -> Shape {
  claim body + 8 <= memory.size
  claim result.links == memory.load_le32(body) and result.bytes == memory.load_le32(body + 4)

  header = memory.load_le64(body)
  Shape { links: u32.wrap(header), bytes: u32(header >> 32) }
}

pub fn Shape.header(self) -> u64 {
  claim result == @links + @bytes * (1 << 32)

  u64(@links) | (u64(@bytes) << 32)
}

pub fn Shape.data_offset(self) -> Size { header_size + Int(@links) * link_size }
pub fn Shape.body_size(self) -> Size { @data_offset() + @bytes }
pub fn Shape.ordinary_cells(self) -> Size { (prefix_size + @body_size()).ceil_div(cell_size) }
pub fn Shape.fragile_cells(self) -> Size { @body_size().ceil_div(cell_size) }

// No object has this many links, since they wouldn't fit in a memory. In a fragile header it means
// that the object is a guest in ordinary memory, and the other half says which guest.
const guest_sign = u32.max_value()

pub fn guest_header(number: Size) -> u64 {
  Shape { links: guest_sign, bytes: u32(number) }.header()
}

pub inline fn guest_number(memory: [u8], body: Size) -> Size? {
  header = Shape.load(memory, body)
  if header.links == guest_sign { header.bytes } else { none }
}
