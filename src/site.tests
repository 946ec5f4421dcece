import ./grid { Direction, Point }
import ./samples { measured, patch, walled }

test "a piece is only fixed on open triangles inside the outline" {
  var site = Site.new(Outline.room(1, 1))
  top = Piece { wood: :maple, foot: Point.at(1, 1) }
  site.fix(top)
  expect site.fix(top) fails Misfit.overlap
  expect site.fix(Piece { wood: :walnut, foot: Point.at(0, 1) }) fails Misfit.overlap
  expect site.fix(Piece { wood: :maple, foot: Point.at(0, 1) }) fails Misfit.outside
  expect site.fix(Piece { wood: :maple, foot: Point.at(9, 9) }) fails Misfit.outside
  expect site.fixed == [top] and site.open.size == 4
}

test "a site has its triangles' corners, and no points beyond them" (seed: Int, size: u8) {
  (edge, triangles) = patch(seed, size % 60, by_pairs: false)
  site = Site.new(edge)
  corners = Set.of(triangles.keys().flat_map(triangle => triangle.corners()))
  for corner in corners {
    for point in Direction.all.map(direction => corner.step(direction)) {
      expect site.has_point(point) == corners.has(point)
    }
  }
}

test "within walls, a piece is only fixed where there are whole ones" {
  var site = walled(measured(100, [(0, 0), (400, 0), (400, 300), (0, 300)]))
  expect site.fix(Piece { wood: :maple, foot: Point.at(0, 0) }) fails Misfit.on_cut_piece
  expect site.fix(Piece { wood: :walnut, foot: Point.at(0, 0) }) fails Misfit.on_cut_piece
  expect site.fix(Piece { wood: :maple, foot: Point.at(0, 1) }) fails Misfit.outside
  expect site.fix(Piece { wood: :cherry, foot: Point.at(0, 1) }) fails Misfit.outside
  expect site.fix(Piece { wood: :walnut, foot: Point.at(0, 1) }) succeeds
  expect site.fix(Piece { wood: :walnut, foot: Point.at(0, 1) }) fails Misfit.overlap
}
