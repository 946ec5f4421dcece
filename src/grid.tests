test "a point is written as the column and row that it was made from" (column: i16, row: i16) {
  expect "{Point.at(column, row)}" == "{column},{row}"
}

test "odd columns sit half a step higher" {
  expect Point.at(0, 0).step(:ne) == Point.at(1, 0)
  expect Point.at(1, 0).step(:ne) == Point.at(2, 1)
  expect Point.at(0, 0).step(:nw) == Point.at(-1, 0)
}

test "a piece is two triangles that share its short diagonal" (wood: Wood, x: i16, y: i16) {
  piece = Piece { wood, foot: Point { x, y } }
  corners = piece.corners()
  left = Set.of(piece.half(:left).corners())
  right = Set.of(piece.half(:right).corners())
  expect left.intersection(right) == Set.of([corners.near, corners.far])
  expect left.union(right) == Set.of(corners.ring())
}

test "a piece's foot is its lowest corner" (wood: Wood) {
  foot = Point.at(0, 0)
  ring = Piece { wood, foot }.corners().ring()
  expect ring.has(foot) and ring.all(corner => corner == foot or 2 * corner.y + corner.x > 0)
}

test "partners choose each other" (wood: Wood, pointing: Pointing, x: i16, y: i16) {
  triangle = Triangle { base: Point { x, y }, pointing }
  expect triangle.partner(wood).partner(wood) == triangle
  expect triangle.partner(wood).piece(wood) == triangle.piece(wood)
}
