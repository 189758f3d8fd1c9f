// What a heap should hold, for the claims to compare it with. None of this is built. It states the
// layout in its own numbers, so that a slip in layout.stet can't change both sides of a claim.

// A link's lowest two bits give its kind. The rest are a cell of that memory, or a bridge's number.
pub spec fn ordinary_link(at: Int) -> Int { at * 4 + 1 }
pub spec fn fragile_link(home: Int) -> Int { home * 4 + 2 }
pub spec fn bridge_link(number: Int) -> Int { number * 4 + 3 }

pub spec fn is_null_link(link: Int) -> Bool { link % 4 == 0 }
pub spec fn is_ordinary_link(link: Int) -> Bool { link % 4 == 1 }
pub spec fn is_fragile_link(link: Int) -> Bool { link % 4 == 2 }
pub spec fn is_bridge_link(link: Int) -> Bool { link % 4 == 3 }

pub spec fn cell_in(link: Int) -> Int { link / 4 }
pub spec fn bridge_in(link: Int) -> Int { link / 4 }

// An object as its user has left it. A link is the id of its target.
pub spec data Object { links: List<Int?> = [], bytes: List<u8> = [] }

// The cells at which an object starts, in ordinary memory and in the store. A guest has both, and
// an object that has been freed has neither.
pub spec data Site { at: Int? = none, home: Int? = none }

// An object's id is its place in both lists. A collection changes only the sites.
pub spec data Model { objects: List<Object> = [], sites: List<Site> = [] }

pub spec fn blank(links: Int, bytes: Int) -> Object {
  claim result.links.size == max(links, 0) and every link in result.links { link is none }
  claim result.bytes.size == max(bytes, 0) and every byte in result.bytes { byte == 0 }

  Object {
    links: range_list(0, links).map(_ => no_link()),
    bytes: range_list(0, bytes).map(_ => u8(0)),
  }
}

spec fn no_link() -> Int? { none }

pub spec fn Object.size(self) -> Int { 8 + 4 * @links.size + @bytes.size }
pub spec fn Object.ordinary_cells(self) -> Int { (8 + @size() + 15) / 16 }
pub spec fn Object.fragile_cells(self) -> Int { (@size() + 15) / 16 }

pub spec fn Object.target(self, index: Int) -> Int? {
  if 0 <= index < @links.size { @links[index] } else { none }
}

pub spec fn Model.object(self, id: Int) -> Object {
  if 0 <= id < @objects.size { @objects[id] } else { Object {} }
}

pub spec fn Model.site(self, id: Int) -> Site {
  if 0 <= id < @sites.size { @sites[id] } else { Site {} }
}

pub spec fn Model.is_live(self, id: Int) -> Bool {
  @site(id).at is not none or @site(id).home is not none
}

// Whether a link leads to an object that has never left ordinary memory.
pub spec fn Model.is_resident(self, target: Int?) -> Bool {
  target is some(id) and @is_live(id) and @site(id).home is none
}

// Whether each object that's still alive is in the memory that it was in, with any place that it
// had in the store, and each new one is in ordinary memory.
pub spec fn Model.has_stayed_put(self, before: Model) -> Bool {
  every id in 0..@sites.size {
    if @is_live(id) {
      @site(id).home == before.site(id).home
        and (@site(id).at is none) == (before.is_live(id) and before.site(id).at is none)
    }
  }
}

// The bits of a link that leads to the object, or of one that leads nowhere.
pub spec fn Model.link(self, target: Int?) -> Int {
  id = target else return 0
  if @site(id).home is some(home) { return fragile_link(home) }
  if @site(id).at is some(at) { ordinary_link(at) } else { 0 }
}

// The object that a link leads to.
pub spec fn Model.find(self, link: Int) -> Int? {
  claim if result is some(id) {
    @is_live(id) and @link(id) == link
  } else {
    every id in 0..@sites.size { not (@is_live(id) and @link(id) == link) }
  }

  range_list(0, @sites.size).find_where(id => @is_live(id) and @link(id) == link)
}

// The id of the object that starts at this cell of ordinary memory, or -1.
pub spec fn Model.occupant(self, at: Int) -> Int {
  claim if result == -1 {
    every id in 0..@sites.size { @site(id).at != at }
  } else {
    0 <= result < @sites.size and @site(result).at == at
  }

  range_list(0, @sites.size).find_where(id => @site(id).at == at) else -1
}

pub spec fn Model.with_bytes(self, id: Int, offset: Int, bytes: [u8]) -> Model {
  before = @object(id).bytes
  if not (0 <= id < @objects.size and 0 <= offset and offset + bytes.size <= before.size) {
    return self
  }

  after = before[..offset] + bytes + before[offset + bytes.size..]
  Model { ..self, objects: @objects.with_item_at(id, Object { ..@object(id), bytes: after }) }
}

pub spec fn Model.with_link(self, id: Int, index: Int, target: Int?) -> Model {
  if not (0 <= id < @objects.size and 0 <= index < @object(id).links.size) { return self }
  links = @object(id).links.with_item_at(index, target)
  Model { ..self, objects: @objects.with_item_at(id, Object { ..@object(id), links }) }
}

pub spec fn Model.with_new(self, object: Object, site: Site) -> Model {
  Model { objects: @objects + [object], sites: @sites + [site] }
}

pub spec fn Model.with_site(self, id: Int, site: Site) -> Model {
  if 0 <= id < @sites.size { Model { ..self, sites: @sites.with_item_at(id, site) } } else { self }
}

// What the objects that have a place in the store add to its allowance.
pub spec fn Model.allowance_for_objects(self) -> Int {
  range_list(0, @sites.size).sum(id => @allowance_for(id))
}

pub spec fn Model.allowance_for(self, id: Int) -> Int {
  if @site(id).home is none { 0 } else { 8 + 4 * @object(id).links.size }
}

// No live object links to one that has been freed.
pub spec fn Model.is_closed(self) -> Bool {
  every id in 0..@sites.size {
    every link in @object(id).links {
      if @is_live(id) and link is some(target) { @is_live(target) }
    }
  }
}

pub spec fn Model.has_no_overlaps(self) -> Bool {
  every a in 0..@sites.size {
    every b in 0..@sites.size {
      a == b
        or (are_apart(
          @site(a).at,
          @object(a).ordinary_cells(),
          @site(b).at,
          @object(b).ordinary_cells(),
        )
          and are_apart(
            @site(a).home,
            @object(a).fragile_cells(),
            @site(b).home,
            @object(b).fragile_cells(),
          ))
    }
  }
}

spec fn are_apart(a: Int?, a_cells: Int, b: Int?, b_cells: Int) -> Bool {
  if a is some(first) and b is some(second) {
    first + a_cells <= second or second + b_cells <= first
  }
}

// Whether the object takes up this cell of ordinary memory, or of the store.
pub spec fn Model.has_ordinary_cell(self, id: Int, cell: Int) -> Bool {
  @site(id).at is some(at) and at <= cell < at + @object(id).ordinary_cells()
}

pub spec fn Model.has_fragile_cell(self, id: Int, cell: Int) -> Bool {
  @site(id).home is some(home) and home <= cell < home + @object(id).fragile_cells()
}

pub spec fn word_at(memory: [u8], at: Int) -> Int {
  if 0 <= at and at + 4 <= memory.size { memory.load_le32(at) } else { 0 }
}

pub spec fn link_at(memory: [u8], body: Int, index: Int) -> Int {
  word_at(memory, body + 8 + 4 * index)
}

// Whether a body has the object's header and bytes. That leaves its links.
pub spec fn has_data(memory: [u8], body: Int, object: Object) -> Bool {
  0 <= body
    and body + object.size() <= memory.size
    and word_at(memory, body) == object.links.size
    and word_at(memory, body + 4) == object.bytes.size
    and every offset, byte in object.bytes {
      memory[body + 8 + 4 * object.links.size + offset] == byte
    }
}

// Whether two memories are the same, apart from the bytes in start..end.
pub spec fn differs_only_in(after: [u8], before: [u8], start: Int, end: Int) -> Bool {
  after.size == before.size
    and every at in 0..after.size { start <= at < end or after[at] == before[at] }
}

// No two objects have the same link, so a link finds the object that it was made for.
pub proof fn a_link_finds_its_object(model: Model, id: Int) {
  claim if model.has_no_overlaps() and model.is_live(id) { model.find(model.link(id)) == id }
}

pub proof fn a_copy_is_the_same(memory: [u8], body: Int, source: [u8], from: Int, object: Object) {
  require has_data(source, from, object), 0 <= body, body + object.size() <= memory.size
  require every at in body..body + object.size() { memory[at] == source[at - body + from] }
  claim has_data(memory, body, object)
  claim every index in 0..object.links.size {
    link_at(memory, body, index) == link_at(source, from, index)
  }
}

// Whether a body reads the same in two versions of a memory.
pub spec fn reads_the_same(after: [u8], before: [u8], body: Int, object: Object) -> Bool {
  word_at(after, body) == word_at(before, body)
    and word_at(after, body + 4) == word_at(before, body + 4)
    and (if has_data(before, body, object) { has_data(after, body, object) })
    and every index in 0..object.links.size {
      link_at(after, body, index) == link_at(before, body, index)
    }
}

pub proof fn a_write_spares_a_body(
  after: [u8],
  before: [u8],
  start: Int,
  end: Int,
  body: Int,
  object: Object,
) {
  require differs_only_in(after, before, start, end)
  claim if end <= body or body + object.size() <= start {
    reads_the_same(after, before, body, object)
  }
}

pub proof fn a_write_spares_ordinary_objects(
  model: Model,
  after: [u8],
  before: [u8],
  start: Int,
  end: Int,
) {
  require differs_only_in(after, before, start, end)
  claim every id in 0..model.sites.size {
    if model.site(id).at is some(at)
        and (end <= at * 16 + 8 or (at + model.object(id).ordinary_cells()) * 16 <= start) {
      reads_the_same(after, before, at * 16 + 8, model.object(id))
    }
  }
}

pub proof fn a_write_spares_homes(model: Model, after: [u8], before: [u8], start: Int, end: Int) {
  require differs_only_in(after, before, start, end)
  claim every id in 0..model.sites.size {
    if model.site(id).home is some(home)
        and (end <= home * 16 or (home + model.object(id).fragile_cells()) * 16 <= start) {
      reads_the_same(after, before, home * 16, model.object(id))
    }
  }
}
