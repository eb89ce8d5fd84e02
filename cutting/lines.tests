import ../inputs/samples { panel, side_seam }

const sewn = side_seam(0, 1)
const pair = Pattern { pieces: List.filled(2, panel(0.2, 0.2, 0.3)), seams: [sewn] }

test "the edges of a seam take one course, and every other edge has a line of its own" {
  courses = courses_of(pair)
  expect courses[sewn.a] == Course { line: 2, is_backward: true }
  expect courses[sewn.b] == courses[sewn.a]
  expect courses[sewn.b.reversed()] == Course { line: 2, is_backward: false }
  expect all_edges(pair).map(edge => courses[edge].line) == [0, 1, 2, 3, 2, 5, 6, 7]
}

test "a tie may join a line to itself back to front" {
  courses = courses_of(pair, ties: [(sewn.a, sewn.b.reversed())])
  expect courses[sewn.a] == courses[sewn.a.reversed()]
}
