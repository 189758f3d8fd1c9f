fn young(at: Address, cells: u32) -> Candidate { Candidate { at, cells, is_on_probation: true } }

fn leaving(candidates: [Candidate], room: Size) -> List<Int> {
  choose(candidates, room).leaving.map(candidate => candidate.at)
}

test "an object leaves when its probation ends, even if there's room" {
  expect leaving([Candidate { ..young(1, 1), is_on_probation: false }, young(2, 1)], 9) == [1]
}

test "the oldest leave first, and only as many as have to" {
  candidates = [young(1, 2), young(2, 2), young(3, 2)]
  expect leaving(candidates, 6) == []
  expect leaving(candidates, 5) == [1]
  expect leaving(candidates, 0) == [1, 2, 3]
}

test "an object that could never fit pushes out no others" {
  expect leaving([young(1, 2), young(2, 9)], 5) == [2]
}
