import ./samples { hexagon }

fn numbers(html: Html) -> List<Int> {
  html.text().lines().filter_map(line => (try line.strip_suffix("</text>")).cut('>').1?.to_int())
}

test "rulers number the even columns and then the rows" {
  edge = hexagon(3)
  expect numbers(rulers(Page.around(edge), edge)) == [0, 2, 4, 6, -2, 0, 2, 4]
}

test "a big floor has fewer rulers" {
  edge = Outline.room(25, 8)
  expect numbers(rulers(Page.around(edge), edge)) == [0, 10, 20, 30, 40, 50, 0, 10]
}

test "a hint and a fixed piece are marked where they are" {
  page = Page.around(hexagon(3))
  point = Point.at(3, 1)
  piece = Piece { wood: :cherry, foot: point }
  html = marks(page, [piece], [Hint { point, cubes: -2 }])
  expect numbers(html) == [-2]
  expect html.text().contains("cx=\"{page.spot(point).x}\" cy=\"{page.spot(point).y}\"")
  expect html.text().contains(page.path_around(piece.corners().ring()))
}
