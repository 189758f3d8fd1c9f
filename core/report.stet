// What a heap has done since it was made.
import ./store { Wear }

// The bytes are those of the objects' bodies: a header, the links and the data.
pub data Movement { objects: Int = 0, bytes: Int = 0 }

pub fn Movement.add(edit self, bytes: Size) {
  @objects += 1
  @bytes += bytes
}

pub data Activity {
  collections: Int = 0,
  full_collections: Int = 0,  // Those that also marked the fragile store
  compactions: Int = 0,       // Of the fragile store
  moved_out: Movement = Movement {},
  brought_back: Movement = Movement {},
}

pub data Report {
  wear: Wear,
  worst_line: Int,  // How many writes the most worn line has taken
  activity: Activity,

  // These include garbage that hasn't been collected yet.
  ordinary_bytes_used: Int,
  fragile_bytes_used: Int,
}
