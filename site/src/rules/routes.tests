// Places 0 to 4 make a ring, and 5 is a dead end off 2.
const ring = Network { links: [[1, 4], [0, 2], [1, 3, 5], [2, 4], [3, 0], [2]], starts: [0] }

fn search_without(closed: [Int]) -> Search {
  search(ring, List.filled_by(6, place => not closed.has(place)))
}

test "the way back is the shortest one that's open" {
  expect search_without([]).way_back(5) == [5, 2, 1, 0]
  expect search_without([1]).way_back(5) == [5, 2, 3, 4, 0]
}

test "an open place behind closed ones isn't reached" {
  expect search_without([1, 3]).is_reached == [true, false, false, false, true, false]
  expect search_without([1, 3]).way_back(5).is_empty()
}

test "nothing is reached from a closed start" {
  expect not search_without([0]).is_reached.has(true)
}
