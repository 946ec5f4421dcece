import ./grid { Point }

test "a piece is only fixed on open triangles inside the outline" {
  var site = Site.new(Outline.room(1, 1))
  top = Piece { wood: :maple, foot: Point.at(1, 1) }
  site.fix(top)
  expect site.fix(top) fails Misfit.overlap
  expect site.fix(Piece { wood: :walnut, foot: Point.at(0, 1) }) fails Misfit.overlap
  expect site.fix(Piece { wood: :maple, foot: Point.at(0, 1) }) fails Misfit.outside
  expect site.fix(Piece { wood: :maple, foot: Point.at(9, 9) }) fails Misfit.outside
  expect site.fixed == [top] and site.open.size == 4
}
