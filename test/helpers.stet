// What the scripts in this folder share. It has no main, so it isn't run itself.
import fragile { Heap, Ref }

// Each script's heap has room for all that it makes, so a refusal is a bug.
pub fn make(edit heap: Heap, links: Size = 0, bytes: Size = 0) -> Ref {
  heap.allocate(links, bytes) catch e { panic("{e}") }
}

pub fn check(is_right: Bool) {
  if not is_right { panic("the heap gave a wrong answer") }
}
