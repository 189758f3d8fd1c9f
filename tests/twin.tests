// Runs a heap beside a plain model, which is a list of objects that never move and are never freed.
// The model is written from SPEC.md and README.md, and uses nothing of the collector's.
import fragile { Heap, Ref, Refusal, Root, Settings }
import random

pub data Object { bytes: List<u8>, links: List<Int?> }

pub fn Object.body_size(self) -> Int { 8 + 4 * @links.size + @bytes.size }
pub fn Object.fragile_size(self) -> Int { @body_size().round_up(16) }
pub fn Object.ordinary_size(self) -> Int { (8 + @body_size()).round_up(16) }

pub data Twin {
  heap: Heap,
  objects: List<Object> = [],
  roots: List<Hold> = [],
  pinned: List<Hold> = [],  // Roots that no step releases

  // One Root in so many is a ready one. That draws no random number, so it changes no step.
  ready_one_in: Int? = none,
  holds_made: Int = 0,
}

pub data Hold { id: Int, root: Root, is_ready: Bool = false }

// What a step did. A new object's first contents count as part of making it.
pub type Event =
  | made(Int)
  | wrote(Int, Size)
  | relinked(Int, Int?, Int?)
  | collected_all
  | nothing_written

pub fn Twin.new(settings: Settings, ready_one_in: Int? = none) -> Twin {
  Twin { heap: Heap.new(settings), ready_one_in }
}

pub fn Twin.is_ready(self, id: Int) -> Bool { @roots.any(hold => hold.id == id and hold.is_ready) }

fn Twin.hold(edit self, id: Int, ref: Ref) {
  @holds_made += 1
  is_ready = @ready_one_in is some(count) and @holds_made % count == 0
  root = if is_ready { @heap.hold_ready(ref) } else { @heap.hold(ref) }
  @roots.push(Hold { id, root, is_ready })
}

// Walks the heap and the model together, and expects the same objects with the same links. Returns
// each reachable object's Ref, by its place in the model.
pub fn Twin.reachable(self) -> Map<Int, Ref> {
  var found = Map<Int, Ref>()
  var pending = (@roots + @pinned).map(hold => (hold.id, @heap.get(hold.root)))
  while pending.pop() is some((id, ref)) {
    if found.get(id) is some(known) {
      expect known == ref
      continue
    }

    found[id] = ref
    object = @objects[id]
    expect @heap.bytes(ref) == object.bytes
    expect @heap.link_count(ref) == object.links.size
    for index, link in object.links {
      actual = @heap.link(ref, index)
      expect (actual is none) == (link is none)
      if link is some(target) and actual is some(target_ref) { pending.push((target, target_ref)) }
    }
  }

  expect Set.of(found.values()).size == found.size
  found
}

// Does one random thing to both the heap and the model.
pub fn Twin.step(edit self, edit rng: random.Rng) -> Event {
  live = @reachable()
  roll = rng.below(100)
  if @roots.is_empty() or roll < 25 { return @allocate(edit rng) }

  // The first objects are picked most often, so that some are busy and some are quiet.
  pick = rng.below(rng.below(live.size) + 1)
  (id, ref) = (live.key_at(pick), live.value_at(pick))
  other = rng.below(live.size)
  match roll {
    25..=49 => return @write(id, ref, edit rng)
    50..=74 => return @set_link(id, ref, (live.key_at(other), live.value_at(other)), edit rng)
    75..=78 => return @set_link(id, ref, none, edit rng)
    79..=81 => @hold(live.key_at(other), live.value_at(other))
    82..=95 => @heap.release(@roots.swap_remove(rng.below(@roots.size)).root)
    96 => {
      @heap.collect_all()
      return :collected_all
    }
    else => @heap.collect()
  }

  :nothing_written
}

fn Twin.allocate(edit self, edit rng: random.Rng) -> Event {
  links = rng.below(5)
  bytes = rng.below(if rng.below(12) == 0 { 700 } else { 40 })
  object = Object { bytes: List.filled(bytes, u8(0)), links: List.filled(links, none) }
  was_worn_out = @is_worn_out()
  due = if was_worn_out { @refusal_once_worn_out(object) } else { none }
  ref = @heap.allocate(links, bytes) catch refusal {
    if was_worn_out {
      expect due == refusal
    } else {
      // A refusal is only fair if the fragile store couldn't hold everything.
      needed = @reachable().keys().sum(id => @objects[id].fragile_size())
      expect needed + object.fragile_size() > @heap.settings.fragile_bytes and refusal != :worn_out
    }

    return :nothing_written
  }

  expect due is none
  @hold(@objects.size, ref)
  @objects.push(object)
  _ = @write(@objects.size - 1, ref, edit rng)
  :made(@objects.size - 1)
}

pub fn Twin.is_worn_out(self) -> Bool { @heap.report().is_worn_out }

// What the objects that can be reached take up in ordinary memory.
pub fn Twin.ordinary_size(self) -> Int {
  kept = @reachable().filter((_, ref) => @heap.place(ref) is :ordinary)
  kept.keys().sum(id => @objects[id].ordinary_size())
}

fn Twin.refusal_once_worn_out(self, object: Object) -> Refusal? {
  Settings { ordinary_bytes, fragile_bytes, .. } = @heap.settings
  if @ordinary_size() + object.ordinary_size() <= ordinary_bytes { return none }
  fits_nowhere = object.ordinary_size() > ordinary_bytes and object.fragile_size() > fragile_bytes
  if fits_nowhere { :too_large } else { :worn_out }
}

// A change is refused just when the object is in the store, and that's then worn out.
fn Twin.is_frozen(self, ref: Ref) -> Bool { @is_worn_out() and @heap.place(ref) is :fragile }

fn Twin.write(edit self, id: Int, ref: Ref, edit rng: random.Rng) -> Event {
  size = @objects[id].bytes.size
  offset = rng.below(size + 1)
  bytes = List.filled_by(rng.below(size - offset + 1), _ => u8(rng.below(256)))
  @heap.write(ref, offset, bytes) catch refusal {
    expect refusal == :worn_out and @is_frozen(ref) and not bytes.is_empty()
    return :nothing_written
  }

  expect bytes.is_empty() or not @is_frozen(ref)
  @objects[id].bytes[offset..offset + bytes.size].copy_from(bytes)
  if bytes.is_empty() { :nothing_written } else { :wrote(id, bytes.size) }
}

fn Twin.set_link(edit self, id: Int, ref: Ref, target: (Int, Ref)?, edit rng: random.Rng) -> Event {
  if @objects[id].links.is_empty() { return :nothing_written }
  index = rng.below(@objects[id].links.size)
  @heap.set_link(ref, index, target.map(pair => pair.1)) catch refusal {
    expect refusal == :worn_out and @is_frozen(ref)
    return :nothing_written
  }

  expect not @is_frozen(ref)
  before = replace(edit @objects[id].links[index], target.map(pair => pair.0))
  :relinked(id, before, @objects[id].links[index])
}
