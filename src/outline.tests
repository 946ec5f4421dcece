import ./samples { hexagon, patch, polygon }

test "an outline encloses the triangles that it was drawn around" (seed: Int, size: u8) {
  (edge, triangles) = patch(seed, size % 60, by_pairs: false)
  expect edge.triangles().size == triangles.size
  expect Set.of(edge.triangles()) == triangles
}

test "an outline may go either way around" {
  only = [Triangle { base: Point.at(0, 0), pointing: :right }]
  expect polygon([(1, :n), (1, :se), (1, :sw)]).triangles() == only
  expect polygon([(1, :ne), (1, :nw), (1, :s)]).triangles() == only
}

expect hexagon(7).triangles().size == 6 * 7 * 7

test "a room has six triangles for each cube" {
  across = each(1..5)
  rows = each(1..6)
  expect Outline.room(across, rows).triangles().size == 6 * across * rows
}

test "a walk that isn't a simple loop is refused" {
  expect polygon([]) fails Flaw.too_short
  expect polygon([(1, :n), (1, :s)]) fails Flaw.too_short
  expect polygon([(2, :n), (2, :s)]) fails :touches_itself(_)
  expect polygon([(2_000_000_000, :n), (1, :se)]) fails :not_closed(_, _)

  bow_tie: List<(Size, Direction)> = [(1, :ne), (1, :s), (2, :nw), (1, :s), (1, :ne)]
  expect polygon(bow_tie) fails :touches_itself(Point { x: 0, y: 0 })
}
