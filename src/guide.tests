import ./outline { Outline }
import ./parquet
import ./samples { any_floor, hexagon, moved, walled }
import ./surveyor { measured }
import ./viewer { view }

fn numbers(html: Html, anchor: Str = "") -> List<Int> {
  html.text()
    .lines()
    .filter(line => line.contains(anchor))
    .filter_map(line => { (try line.strip_suffix("</text>")).cut('>').1?.to_int() })
}

test "rulers number the even columns and then the rows" {
  edge = hexagon(3)
  expect numbers(rulers(Page.around(edge.points), edge.points)) == [0, 2, 4, 6, -2, 0, 2, 4]
}

test "a big floor has fewer rulers" {
  edge = Outline.room(25, 8)
  expect numbers(rulers(Page.around(edge.points), edge.points)) == [0, 10, 20, 30, 40, 50, 0, 10]
}

test "a hallway that lies between two round numbers still has a row numbered" {
  edge = moved(Outline.room(25, 2), 0, 4)
  expect numbers(rulers(Page.around(edge.points), edge.points)) == [0, 10, 20, 30, 40, 50, 4]
}

fn rulers_within(side: Int, left: Int, bottom: Int, right: Int, top: Int) -> Html {
  site = walled(measured(side, [(left, bottom), (right, bottom), (right, top), (left, top)]))
  overlays(site, [])[0]
}

test "a long hallway has rows numbered across it" {
  expect numbers(rulers_within(60, 0, 0, 25000, 1100), anchor: "end") == [0, 10]
}

test "long column numbers are spread out" {
  drawn = rulers_within(50, -512000, -600000, -510500, -598500)
  expect numbers(drawn, anchor: "middle") == [-11820, -11810, -11800, -11790]
}

test "each ruler runs along the column or row that it's numbered with" {
  edge = moved(each(hexagon(3), Outline.room(25, 8), Outline.room(1, 140)), each(0, -7), 13)
  site = Site.new(edge)
  picture = view(parquet.draw(any_floor(site), overlays(site, [])), edge)
  rulers = picture.inside("rulers")
  lines = rulers[0].attributes["d"].split('M').list()[1..]
  expect lines.size == rulers.size - 1 and lines.size <= 2 * 21
  for index, line in lines {
    label = rulers[index + 1]
    [x, y, _] = line.split_in(ascii_set(" HV")).filter_map(part => part.to_int()) else {
      panic("a ruler is a straight line")
    }

    start = picture.points_at([(x, y)])[0]
    if line.contains("V") {
      expect label.text == "{start.x}" and label.number("x") == x
    } else {
      expect label.text == "{start.row()}" and start.x % 2 == 0
      expect (label.number("y") - y).abs() < 30
    }
  }
}

test "a floor of any proportions has a numbered column and row that cross it" (
  across: u8,
  rows: u8,
  column: i16,
  row: i16,
) {
  edge = moved(Outline.room(1 + Int(across) % 60, 1 + Int(rows) % 60), column, row)
  drawn = rulers(Page.around(edge.points), edge.points)
  (below, beside) = (numbers(drawn, anchor: "middle"), numbers(drawn, anchor: "end"))
  expect edge.points.any(point => below.has(point.x))
  expect edge.points.any(point => beside.has(point.row()))
}

test "a hint and a fixed piece are marked where they are" {
  page = Page.around(hexagon(3).points)
  point = Point.at(3, 1)
  piece = Piece { wood: :cherry, foot: point }
  html = marks(page, [piece], [Hint { point, cubes: -2 }])
  expect numbers(html) == [-2]
  expect html.text().contains("cx=\"{page.spot(point).x}\" cy=\"{page.spot(point).y}\"")
  expect html.text().contains(page.path_around(piece.corners().ring()))
}
