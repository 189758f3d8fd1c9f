// Why compacting the store keeps each object's bytes and links.

part of fragile

spec fn packed_link(link: Int, used: Bitmap) -> Int {
  if link % 4 == 2 { used.rank(link / 4) * 4 + 2 } else { link }
}

// Whether the first `size` bytes of a body have been copied, with their links packed, and no other
// byte has changed.
spec fn is_packed_copy(
  after: [u8],
  to: Int,
  before: [u8],
  from: Int,
  links: Int,
  size: Int,
  used: Bitmap,
) -> Bool {
  differs_only_in(after, before, to, to + size)
    and (every offset in 0..size {
      8 <= offset < 8 + 4 * links or after.get(to + offset) == before.get(from + offset)
    })
    and every index in 0..links {
      8 + 4 * index >= size
        or link_at(after, to, index) == packed_link(link_at(before, from, index), used)
    }
}

spec fn links_to_repair(memory: [u8], body: Int, links: Int, used: Bitmap) -> Int {
  if links <= 0 { return 0 }
  last = link_at(memory, body, links - 1)
  links_to_repair(memory, body, links - 1, used) + Int(packed_link(last, used) != last)
}

// What a home holds: a guest's header, or any other object's whole body.
spec data StoredPart { links: Int, size: Int }

spec fn stored_part(bytes: [u8], body: Int) -> StoredPart {
  links = word_at(bytes, body)
  if links == (1 << 32) - 1 { return StoredPart { links: 0, size: 8 } }
  StoredPart { links, size: 8 + 4 * links + word_at(bytes, body + 4) }
}

spec fn Heap.cells_at_home(self, home: Int) -> Int {
  if word_at(@store.bytes, home * 16) != (1 << 32) - 1 {
    return (stored_part(@store.bytes, home * 16).size + 15) / 16
  }

  guest = @guests.entry(word_at(@store.bytes, home * 16 + 4)) else return 0
  (8 + 4 * word_at(@ordinary, guest.at * 16 + 8) + word_at(@ordinary, guest.at * 16 + 12) + 15) / 16
}
