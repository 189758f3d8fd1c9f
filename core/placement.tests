fn young(at: Address, cells: u32, writes: u32 = 0) -> Candidate {
  Candidate { at, cells, writes: Writes { this_period: writes }, is_on_probation: true }
}

fn settled(at: Address, cells: u32, writes: u32) -> Candidate {
  Candidate { ..young(at, cells, writes), is_on_probation: false }
}

fn leaving(candidates: [Candidate], room: Size) -> List<Int> {
  choose(candidates, room, busy_writes: 3).leaving.map(candidate => candidate.at)
}

test "a quiet object leaves when its probation ends, even if there's room" {
  expect leaving([settled(1, 1, 2), young(2, 1), settled(3, 1, 3)], 9) == [1]
}

test "of equals the oldest leave first, and only as many as have to" {
  candidates = [young(1, 2), young(2, 2), young(3, 2)]
  expect leaving(candidates, 6) == []
  expect leaving(candidates, 5) == [1]
  expect leaving(candidates, 0) == [1, 2, 3]
}

test "an object that could never fit pushes out no others" {
  expect leaving([young(1, 2), young(2, 9, 1000)], 5) == [2]
}

test "it's writes per byte that count, and not writes or size alone" {
  candidates = [settled(1, 1, 5), settled(2, 10, 40), settled(3, 4, 24), young(4, 1, 1)]
  expect leaving(candidates, 15) == [4]
  expect leaving(candidates, 14) == [4, 2]
  expect leaving(candidates, 10) == [4, 2]
  expect leaving(candidates, 4) == [4, 2, 1]
}

test "the largest counts and sizes are compared exactly" {
  most = Writes { this_period: u32.max_value(), last_period: u32.max_value() }
  smaller = Candidate { ..young(1, (1 << 30) - 1), writes: most }
  larger = Candidate { ..young(2, 1 << 30), writes: most }
  expect leaving([smaller, larger], 1 << 30) == [2]
}

test "a busy object comes back in place of quieter ones, but not if that wouldn't be enough" {
  away = Candidate { ..settled(1, 4, 40), standing: :away }
  candidates = [away, young(2, 2), settled(3, 2, 90)]
  expect choose(candidates, 6, 3).keeping.has(away) and leaving(candidates, 6) == [2]
  expect not choose(candidates, 5, 3).keeping.has(away) and leaving(candidates, 5) == []
}
