// A garbage-collected heap over a little ordinary memory and a great deal of fragile memory, which
// wears out with writing. This file is the package's interface, and README.md shows how to use it.
// The collector is in core/, where collecting.stet is the place to start.

pub module

part core/access, core/allocating, core/collecting, core/sweeping, core/marking, core/planning
part core/moving, core/bridges, core/compacting, core/worn_out, core/soundness
part proofs/allocating, proofs/writing, proofs/marking, proofs/counting, proofs/planning
part proofs/leaving, proofs/sliding, proofs/returning, proofs/packing

import ./core/bitmap { Bitmap, Ranks }
import ./core/layout {
  Address, Link, Shape, cell_size, fragile_body, guest_header, guest_number, header_size, link_size,
  link_slot, load_link, max_cells, ordinary_body, prefix_size,
}
import ./core/model {
  Model, Object, Site, blank, bridge_in, bridge_link, cell_in, differs_only_in, fragile_link,
  has_data, is_bridge_link, is_fragile_link, is_ordinary_link, link_at, ordinary_link,
  reads_the_same, word_at,
}
import ./core/pending { Pending }
import ./core/placement { Candidate, Choice }
import ./core/pool { Pool }
import ./core/report
import ./core/space { Space }
import ./core/store { Store }
import ./core/writes { Writes }

pub type Report = report.Report
pub type Comparison = report.Comparison
pub type Activity = report.Activity
pub type Movement = report.Movement
pub type Wear = store.Wear
pub type Tally = store.Tally
pub type Endurance = store.Endurance

// The size of a memory in bytes, up to the 16 GiB that a link can address.
pub type MemorySize = Int where 0 <= it <= max_cells * cell_size

// A number of 64-byte lines, up to 16 GiB of them.
pub type LineCount = Int where 0 <= it <= (16 << 30) / store.line_size

pub type Percent = Int where 1 <= it <= 100
pub type Positive = Int where it >= 1

// Placement by age is the yardstick. It counts no writes, and takes nothing to be ready.
pub type Policy = by_writes | by_age

pub data Settings {
  ordinary_bytes: MemorySize,
  fragile_bytes: MemorySize,

  // How much of ordinary memory a collection leaves free for new objects. Survivors have the rest.
  nursery_percent: Percent = 50,

  // For how many more collections a survivor is watched before it can be called quiet.
  probation: Positive = 4,

  // How many recent writes make an object busy. A write stays recent for one to two probations.
  busy_writes: Positive = 4,

  policy: Policy = :by_writes,

  // How many writes a line of the store can take. With none, it never wears out.
  endurance: Endurance? = none,

  // Extra lines that take the places of worn ones. They add no room for objects.
  spare_lines: LineCount = 0,
}

// Runs the work twice, each time on a new heap: first placing by writes, and then by age alone. The
// work has to do the same both times, so it should seed its own random numbers.
pub fn compare<E>(settings: Settings, work: fn(edit Heap) fails E) -> Comparison fails E {
  Comparison {
    by_writes: measure(Settings { ..settings, policy: :by_writes }, work),
    by_age: measure(Settings { ..settings, policy: :by_age }, work),
  }
}

fn measure<E>(settings: Settings, work: fn(edit Heap) fails E) -> Report fails E {
  var heap = Heap.new(settings)
  work(edit heap)
  heap.report()
}

pub type Place = ordinary | fragile

pub type Refusal = full | too_large | worn_out

Refusal is Shown {
  fn text(self) -> Text {
    match self {
      :full => "the heap is full: release a root, or raise fragile_bytes"
      :too_large => "the object is larger than both memories, or than a header can describe"
      :worn_out => "the fragile store is worn out: only ordinary memory can be written"
    }
  }
}

// Refers to an object until the heap's next allocation or collection, either of which may move it.
// Using it after that panics every time, and not just when the object has really moved, so that the
// mistake shows in the first test. Until then, two Refs are equal if they refer to the same object.
pub type Ref { link: u32, era: Int }

Ref is Equal

// Keeps an object alive, with all that it links to, and finds it wherever it has moved.
pub type Root { index: Size, serial: Int }

// Use a Ref or a Root only with the heap that it came from.
pub type Heap {
  pub readonly settings: Settings,

  ordinary: List<u8>,
  top: Size = 0,  // Ordinary memory is free, and zero, from this cell up.

  // Sliding keeps objects in order of age, so they needn't store one. Those from this cell up are
  // on probation, and their generations are listed from the oldest.
  probation_start: Size = 0,
  generations: List<Generation> = [],

  // Writes are counted below this cell. That leaves out new objects, since filling one in says
  // nothing about how it'll be used.
  survivors_end: Size = 0,

  store: Store,
  space: Space,
  last_sweep: LastSweep = LastSweep {},
  wear_after_compaction: Int = 0,  // In line writes, apart from replacing
  bridges: Pool<Bridge> = Pool.new(),
  guests: Pool<Guest> = Pool.new(),
  bridges_set_aside: Map<u32, List<SetAside>> = Map(),  // For each guest with any, in link order

  // The objects in the store that have recent writes. Counting in their headers would wear it.
  fragile_writes: Map<u32, Writes> = Map(),

  roots: Pool<Held> = Pool.new(),
  ready_roots: Set<Root> = Set(),  // Listed apart, so that finding them doesn't take all the roots
  roots_made: Int = 0,
  roots_before_collection: Int = 0,  // How many had been made by the last collection
  era: Int = 0,                      // A Ref is current if it has this number.

  activity: Activity = Activity {},

  // Every object that was ever made, and where it is. Only the claims have this.
  model: ProofOnly<Model> = proof_only(Model {}),
}
  // A Ref that has gone out of date never becomes current again, and no serial is used twice.
  claim every pub method { @era >= old @era and @roots_made >= old @roots_made }

  // Only a sweep starts the count toward the next one again.
  claim every pub method {
    @activity.full_collections > old @activity.full_collections
      or (@last_sweep.cells_kept == old @last_sweep.cells_kept
        and @last_sweep.scanned_bytes == old @last_sweep.scanned_bytes
        and @last_sweep.crossings_since >= old @last_sweep.crossings_since)
  }

  // A worn-out store is never written again, and stays worn out. Since an overrun wears it out,
  // only one call can have any.
  claim every pub method {
    if (old self).is_sound() and old @store.is_worn_out { identical(@store, old @store) }
  }

  // Nor does anything move between the memories after that.
  claim every pub method {
    if (old self).is_sound() and old @store.is_worn_out { @model.has_stayed_put(old @model) }
  }

  claim every pub method { @store.endurance == old @store.endurance }

  // Nothing else makes a Root ready, or stops it being so.
  claim every pub method except [hold_ready, release] { identical(@ready_roots, old @ready_roots) }
  claim every pub method {
    if (old self).has_made_its_ready_roots() { @has_made_its_ready_roots() }
  }

  // Those that take a Ref claim this too, given that it's one of this heap's.
  claim every pub method except [hold, hold_ready, write, set_link] {
    if (old self).is_sound() { @is_sound() }
  }

pub fn Heap.new(settings: Settings) -> Heap {
  claim result.is_sound() and result.ready_roots.is_empty()
  claim result.store.endurance == settings.endurance and not result.store.is_worn_out
  claim result.store.spares_left == settings.spare_lines

  Heap {
    settings,
    ordinary: List.filled(settings.ordinary_bytes.round_down(cell_size), u8(0)),
    store: Store.new(
      settings.fragile_bytes.round_down(cell_size),
      settings.endurance,
      settings.spare_lines,
    ),
    space: Space.new(settings.fragile_bytes / cell_size),
  }
}

// Makes an object whose links are none and whose bytes are zero. Every earlier Ref goes out of
// date, even if this fails, so `hold` what you still need.
pub fn Heap.allocate(edit self, links: Size = 0, bytes: Size = 0) -> Ref fails Refusal {
  claim @era > old @era
  claim if succeeds { @is_current(result) }

  // The call that wears the store out isn't refused for that, and no later one is refused as full.
  claim if old @store.is_worn_out { never fails :full } else { never fails :worn_out }
  claim if (old self).is_sound() {
    @is_sound()
      and if succeeds {
        @has_added(old self, result, blank(links, bytes))
      } else {
        @keeps_all_of(old self)
      }
  }

  @era += 1
  shape = Shape {
    links: u32.of(links) else fail :too_large,
    bytes: u32.of(bytes) else fail :too_large,
  }

  cells = shape.ordinary_cells()
  if cells > @free_cells() {
    if cells > @ordinary_cells() { return @allocate_in_store(shape) }
    if @store.is_worn_out { @make_room_in_place(cells) } else { @make_room(cells) }
  }

  spec before = self
  at = @top
  @top += cells
  @ordinary.store_le64(ordinary_body(at), shape.header())
  @model = proof_only(@model.with_new(blank(links, bytes), Site { at }))
  proof if (old self).is_sound() { making_an_ordinary_object(before, self, shape) }
  @ref_to(:ordinary(at))
}

// Keeps the object alive, with all that it links to, until the Root is released.
pub fn Heap.hold(edit self, object: Ref) -> Root {
  require @is_current(object)
  claim if (old self).id_of(object) is some(id) { @is_sound() and @id_held_by(result) == id }
  claim identical(@model, old @model)
  claim every other: Root {
    other == result or @id_held_by(other) == (old self).id_held_by(other)
  }

  // It can't be a Root that was released, since those have lower serials.
  claim result.serial == @roots_made > old @roots_made
  claim @has_only_changed_roots(old self)
  claim if (old self).has_made_its_ready_roots() { not @ready_roots.has(result) }

  @roots_made += 1
  Root { index: @roots.add(Held { link: object.link, serial: @roots_made }), serial: @roots_made }
}

// Like `hold`, but while this Root is held, being quiet doesn't send the object to the store, and
// if it's there, the next collection brings it back. When ordinary memory is short, it still gets
// room by its writes per byte, but it wins a tie with one that isn't ready.
pub fn Heap.hold_ready(edit self, object: Ref) -> Root {
  require @is_current(object)
  claim if (old self).id_of(object) is some(id) { @is_sound() and @id_held_by(result) == id }
  claim every other: Root {
    other == result or @id_held_by(other) == (old self).id_held_by(other)
  }

  claim result.serial == @roots_made > old @roots_made
  claim @has_only_changed_roots(old self)
  claim every other: Root {
    @ready_roots.has(other) == (other == result or (old @ready_roots).has(other))
  }

  root = @hold(object)
  @ready_roots.add(root)
  root
}

// Returns a current Ref to the object that the Root holds.
pub fn Heap.get(self, root: Root) -> Ref {
  require @is_held(root)
  claim @is_current(result)
  claim if @is_sound() { @id_of(result) is some(id) and @id_held_by(root) == id }

  Ref { link: @roots.at(root.index).link, era: @era }
}

// Lets the object go, unless something else keeps it alive. Using the Root after this panics.
pub fn Heap.release(edit self, root: Root) {
  require @is_held(root)
  claim if (old self).is_sound() { @is_sound() }
  claim identical(@model, old @model) and not @is_held(root)
  claim every other: Root {
    other == root or @id_held_by(other) == (old self).id_held_by(other)
  }

  claim @has_only_changed_roots(old self)
  claim every other: Root {
    @ready_roots.has(other) == (other != root and (old @ready_roots).has(other))
  }

  @roots.remove(root.index)

  // Most work holds nothing ready, and needn't hash the Root.
  if not @ready_roots.is_empty() { @ready_roots.swap_remove(root) }
}

pub fn Heap.is_held(self, root: Root) -> Bool {
  @roots.get(root.index) is some(held) and held.serial == root.serial
}

pub fn Heap.is_current(self, object: Ref) -> Bool { object.era == @era }

// Returns which memory the object is in now.
pub fn Heap.place(self, object: Ref) -> Place {
  claim if @id_of(object) is some(id) { (result is :fragile) == (@model.site(id).at is none) }

  @locate(object).place
}

pub fn Heap.bytes(self, object: Ref) -> [u8] {
  claim if @id_of(object) is some(id) { result == @model.object(id).bytes }

  spot = @locate(object)
  shape = @shape(spot)
  @memory(spot)[spot.body + shape.data_offset()..spot.body + shape.body_size()]
}

// Replaces the object's bytes from `offset` on. If the object is in a store that's worn out, or
// that has too few spares for this, it fails with :worn_out and changes none of them.
pub fn Heap.write(edit self, object: Ref, offset: Size, bytes: [u8]) fails Refusal {
  require @is_current(object), offset + bytes.size <= @shape(@locate(object)).bytes
  claim if (old self).id_of(object) is some(id) {
    @is_sound() and if succeeds { @model == (old @model).with_bytes(id, offset, bytes) }
  }

  claim if fails { @has_only_worn_out(old self) } else { @has_not_worn_out(old self) }

  // It's refused only for a store that's worn out, or has too few spares for the lines it touches.
  claim if (old self).id_of(object) is some(id) {
    fails
      == (not bytes.is_empty()
        and (old self).would_refuse(
          id,
          4 * (old @model).object(id).links.size + offset,
          bytes.size,
        ))
  }

  claim identical(@roots, old @roots)

  if bytes.is_empty() { return }
  spot = @locate(object)
  start = spot.body + @shape(spot).data_offset() + offset
  if spot.place is :fragile and not @store.admit(start, bytes.size) { fail :worn_out }

  @count_write(spot)
  spec before = self
  prove if (old self).id_of(object) is some(id) {
    before.is_sound() and is_spot_of(spot, @model.site(id))
  }

  prove if (old self).id_of(object) is some(id) {
    @shape(spot).links == @model.object(id).links.size
  }

  prove if (old self).id_of(object) is some(id) {
    offset + bytes.size <= @model.object(id).bytes.size
  }

  match spot.place {
    :ordinary => @ordinary[start..start + bytes.size].copy_from(bytes)
    :fragile => @store.write(start, bytes, :program)
  }

  @model = proof_only(@model.with_bytes(@model.find(object.link) else -1, offset, bytes))
  proof if (old self).id_of(object) is some(id) {
    writing_bytes_is_sound(before, self, id, spot, offset, bytes)
  }
}

pub fn Heap.link_count(self, object: Ref) -> Size {
  claim if @id_of(object) is some(id) { result == @model.object(id).links.size }

  @shape(@locate(object)).links
}

// Returns the object that a link leads to.
pub fn Heap.link(self, object: Ref, index: Size) -> Ref? {
  require @is_current(object), index < @link_count(object)
  claim if @id_of(object) is some(id) { @id_of(result) == @model.object(id).target(index) }
  claim if result is some(target) { @is_current(target) }
  claim if @id_of(object) is not none { (result is none) == (@id_of(result) is none) }

  spot = @locate(object)
  link = @target(spot, index)
  proof if @id_of(object) is some(id) and @model.object(id).target(index) is some(target) {
    model.a_link_finds_its_object(@model, target)
  }

  if link is :null { none } else { @ref_to(link) }
}

// This is refused as `write` is.
pub fn Heap.set_link(edit self, object: Ref, index: Size, target: Ref?) fails Refusal {
  require @is_current(object), index < @link_count(object)
  require target is not some(ref) or @is_current(ref)
  spec target_id = (old self).id_of(target)
  claim if (old self).id_of(object) is some(id) and (target is none or target_id is not none) {
    @is_sound() and if succeeds { @model == (old @model).with_link(id, index, target_id) }
  }

  claim if fails { @has_only_worn_out(old self) } else { @has_not_worn_out(old self) }

  // Changing it from one object that has never left ordinary memory to another needs no spare.
  claim if (old self).id_of(object) is some(id) and (target is none or target_id is not none) {
    is_free = (old @model).is_resident((old @model).object(id).target(index))
      and (old @model).is_resident(target_id)
    fails == (old self).would_refuse(id, 4 * index, if is_free { 0 } else { 4 })
  }

  claim identical(@roots, old @roots)

  spot = @locate(object)
  link = target?.link else Link.null.pack()
  proof if @id_of(object) is some(id) and spot.place is :fragile {
    a_bridge_is_for_a_resident(self, id, spot.body / cell_size, index)
  }

  prove if @is_sound() and (target is none or target_id is not none) {
    is_ordinary_link(link) == @model.is_resident(target_id)
  }

  if spot.place is :fragile and not @admit_link(spot.body, index, link) { fail :worn_out }

  @count_write(spot)
  spec before = self
  match spot.place {
    :ordinary => @ordinary.store_le32(link_slot(spot.body, index), link)
    :fragile => @set_fragile_link(spot.body / cell_size, index, Link.unpack(link))
  }

  @model = proof_only(@model.with_link(@model.find(object.link) else -1, index, target_id))
  proof if (old self).id_of(object) is some(id) and (target is none or target_id is not none) {
    setting_a_link_is_sound(before, self, id, index, target_id)
  }
}

// Runs a collection, as `allocate` does when ordinary memory is full. It frees ordinary garbage and
// moves objects to where they belong. It only sweeps the fragile store if it has a reason, though a
// ready object that has to make way gives it one every time. Every Ref goes out of date.
pub fn Heap.collect(edit self) {
  claim @era > old @era
  claim if (old self).is_sound() { @is_sound() and @keeps_all_of(old self) }

  @collect_when_asked(must_sweep: false)
}

// Like `collect`, but frees everything that can't be reached from a root, in both memories.
pub fn Heap.collect_all(edit self) {
  claim @era > old @era
  claim if (old self).is_sound() { @is_sound() and @keeps_all_of(old self) }

  @collect_when_asked(must_sweep: true)
}

// Returns the store's wear, and what the collector has done since the heap was made.
pub fn Heap.report(self) -> Report {
  claim result.wear == @store.wear

  // The report agrees with what each line has really taken.
  claim result.wear.total().line_writes == @line_wear().sum()
  claim every count in @line_wear() { count <= result.worst_line }
  claim result.worst_line == 0 or @line_wear().has(result.worst_line)
  claim result.endurance == @store.endurance and result.is_worn_out == @store.is_worn_out
  claim result.lines_retired == @store.lines_retired and result.spares_left == @store.spares_left

  // No line takes more than its endurance, except by reported overruns that wore the store out.
  claim if result.endurance is some(limit) {
    result.overruns == @line_wear().sum(count => max(count - limit, 0))
      and every count in @line_wear() {
        count <= limit or (result.is_worn_out and result.spares_left == 0)
      }
  }

  claim if result.endurance is some(limit) {
    result.nearly_worn_lines + result.lines_retired
      == @line_wear().count(count => 10 * count >= 9 * limit)
  }

  Report {
    wear: @store.wear,
    worst_line: @store.worst_line,
    activity: @activity,
    ordinary_bytes_used: @top * cell_size,
    fragile_bytes_used: @space.used_cells * cell_size,
    endurance: @store.endurance,
    lines_retired: @store.lines_retired,
    spares_left: @store.spares_left,
    nearly_worn_lines: @store.nearly_worn_lines,
    overruns: @store.overruns,
    is_worn_out: @store.is_worn_out,
  }
}

// Returns how many writes each 64-byte line of the fragile store has taken. With an endurance,
// every spare follows, in order of use.
pub fn Heap.line_wear(self) -> [Int] { @store.line_wear }
