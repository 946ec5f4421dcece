import random
import server/scenarios { run_command }
import ./command { pantry, with_tool }
import ./outline { Outline }
import ./parquet
import ./samples { any_floor, hexagon, measured, moved, walled }
import ./viewer { elements_of, view }

// A number in the guide, and the box that its ink may fill, in Georgia or a wider stand-in. The box
// is in font sizes. A column's number has the anchor "middle", and a row's has "end".
type Label { number: Int, anchor: Text, left: F64, right: F64, top: F64, bottom: F64 }

fn Label.is_well_before(self, other: Label) -> Bool {
  other.left - @right >= 0.5 or other.top - @bottom >= 0.2
}

fn ink_width(number: Str) -> F64 {
  number.bytes.map(byte => if byte == '-' { 0.38 } else { 0.64 }).sum()
}

fn font_size(drawn: Html) -> F64 { F64(elements_of(drawn.text())[0].number("font-size")) }

fn labels(drawn: Html) -> List<Label> {
  (elements, size) = (elements_of(drawn.text()), font_size(drawn))
  elements.filter(element => element.name == "text").map(text => {
    number = text.text.to_int() else panic("a label is a number")
    anchor = text.attributes.get("text-anchor") else elements[0].attributes["text-anchor"]
    (x, y) = (F64(text.number("x")) / size, F64(text.number("y")) / size)
    width = ink_width(text.text)
    right = if anchor == "end" { x } else { x + width / 2.0 }
    Label { number, anchor, left: right - width, right, top: y - 0.73, bottom: y + 0.18 }
  })
}

fn numbers(drawn: Html, anchor: Str? = none) -> List<Int> {
  labels(drawn).filter(label => anchor is none or label.anchor == anchor).map(label => label.number)
}

test "rulers number the even columns and then the rows" {
  edge = hexagon(3)
  expect numbers(rulers(Page.around(edge.points), edge.points)) == [0, 2, 4, 6, -2, 0, 2, 4]
}

test "a big floor has fewer rulers" {
  edge = Outline.room(25, 8)
  expect numbers(rulers(Page.around(edge.points), edge.points)) == [0, 10, 20, 30, 40, 50, 0, 10]
}

test "a hallway that lies between two round numbers still has two rows numbered" {
  edge = moved(Outline.room(25, 2), 0, 4)
  expect numbers(rulers(Page.around(edge.points), edge.points)) == [0, 10, 20, 30, 40, 50, 4, 6]
}

fn rulers_within(side: Int, left: Int, bottom: Int, right: Int, top: Int) -> Html {
  site = walled(measured(side, [(left, bottom), (right, bottom), (right, top), (left, top)]))
  overlays(site, [])[0]
}

test "a long hallway has rows numbered across it" {
  expect numbers(rulers_within(60, 0, 0, 25000, 1100), anchor: "end") == [0, 10]
}

test "long column numbers are spread out" {
  drawn = rulers_within(50, -512000, -600000, -510500, -598500)
  expect numbers(drawn, anchor: "middle") == [-11820, -11810, -11800, -11790]
}

test "each ruler runs along the column or row that it's numbered with" {
  edge = moved(each(hexagon(3), Outline.room(25, 8), Outline.room(1, 140)), each(0, -7), 13)
  site = Site.new(edge)
  picture = view(parquet.draw(any_floor(site), overlays(site, [])), edge)
  rulers = picture.inside("rulers")
  lines = rulers[0].attributes["d"].split('M').list()[1..]
  expect lines.size == rulers.size - 1 and lines.size <= 2 * 21
  for index, line in lines {
    label = rulers[index + 1]
    [x, y, _] = line.split_in(ascii_set(" HV")).filter_map(part => part.to_int()) else {
      panic("a ruler is a straight line")
    }

    start = picture.points_at([(x, y)])[0]
    if line.contains("V") {
      expect label.text == "{start.x}" and label.number("x") == x
    } else {
      expect label.text == "{start.row()}" and start.x % 2 == 0
      expect (label.number("y") - y).abs() < 30
    }
  }
}

test "a floor of any proportions has a numbered column and row that cross it" (
  across: u8,
  rows: u8,
  column: i16,
  row: i16,
) {
  edge = moved(Outline.room(1 + Int(across) % 60, 1 + Int(rows) % 60), column, row)
  drawn = rulers(Page.around(edge.points), edge.points)
  (below, beside) = (numbers(drawn, anchor: "middle"), numbers(drawn, anchor: "end"))
  expect edge.points.any(point => below.has(point.x))
  expect edge.points.any(point => beside.has(point.row()))
}

test "long row numbers start on the page" {
  edge = moved(Outline.room(30, 4), 0, -120_000_000)
  expect labels(rulers(Page.around(edge.points), edge.points)).all(label => label.left >= 0.0)
}

// The lower left and upper right corners of a floor of any proportions, at any distance from zero.
fn random_corners(edit rng: random.Rng) -> [Point; 2] {
  column = rng.between(-100, 100) * 10.pow(rng.below(8)) + rng.below(40)
  row = rng.between(-100, 100) * 10.pow(rng.below(8)) + rng.below(40)
  across = rng.between(1, 2.pow(rng.between(1, 11)))
  up = rng.between(1, 2.pow(rng.between(1, 11)))
  [Point.at(column, row), Point.at(column + across, row + up)]
}

test "any floor's numbers are clear of each other, and there are two each way if two would fit" (
  seed: Int,
) {
  var rng = random.new(seed)
  for _ in 0..10 {
    [low, high] = random_corners(edit rng)
    drawn = rulers(Page.around([low, high]), [low, high])
    all = labels(drawn)
    for index, one in all {
      expect all[..index].all(other => one.is_well_before(other) or other.is_well_before(one))
    }

    (columns, rows) = (numbers(drawn, anchor: "middle"), numbers(drawn, anchor: "end"))
    expect columns.all(column => column % 2 == 0 and low.x <= column <= high.x)
    expect rows.all(row => row % 2 == 0 and low.row() <= row <= high.row())

    // Columns are 26 units apart, and rows 30.
    (left, right) = (2 * low.x.ceil_div(2), 2 * high.x.floor_div(2))
    across = F64(26 * (right - left)) / font_size(drawn)
    up = F64(60 * (high.row().floor_div(2) - low.row().ceil_div(2))) / font_size(drawn)
    gap = across - (ink_width("{left}") + ink_width("{right}")) / 2.0
    expect columns.size >= if gap >= 0.65 { 2 } else { 1 }
    expect rows.size >= if up >= 1.2 { 2 } else { 1 }
  }
}

test "any floor's numbers are wholly on the page" (seed: Int) {
  var rng = random.new(seed)
  for _ in 0..10 {
    corners = random_corners(edit rng)
    page = Page.around(corners)
    drawn = rulers(page, corners)
    paper = elements_of(page.svg("", [], [])).filter(element => element.name == "rect")[0]
    width = F64(paper.number("width")) / font_size(drawn)
    height = F64(paper.number("height")) / font_size(drawn)
    expect labels(drawn).all(label => {
      label.left >= 0.0 and label.right <= width and label.top >= 0.0 and label.bottom <= height
    })
  }
}

test "a hint and a fixed piece are marked where they are" {
  page = Page.around(hexagon(3).points)
  point = Point.at(3, 1)
  piece = Piece { wood: :cherry, foot: point }
  html = marks(page, [piece], [Hint { point, cubes: -2 }])
  expect numbers(html) == [-2]
  expect html.text().contains("cx=\"{page.spot(point).x}\" cy=\"{page.spot(point).y}\"")
  expect html.text().contains(page.path_around(piece.corners().ring()))
}

test "the guide is only drawn on request" with scenarios {
  with_tool(() => {
    expect run_command("pantry --guide").stdout.contains("id=\"rulers\"")
    expect not run_command("pantry").stdout.contains("id=\"rulers\"")
  })
}

test "the guide marks each of the plan's hints and fixed pieces" with scenarios {
  with_tool(() => {
    plan = "room 3 2\nhint 1,1 -1\nhint 4,3 7\nfix maple 3,1\nfix cherry 5,0"
    picture = view(run_command("- --guide", input: plan).stdout, Outline.room(3, 2))
    marks = picture.inside("marks")
    expect picture.shapes_in(marks[0]).size == 2
    expect marks.filter(mark => mark.name == "text").map(mark => mark.text) == ["-1", "7"]

    disks = marks.filter(mark => mark.name == "circle")
    expect picture.points_at(disks.map(disk => (disk.number("cx"), disk.number("cy"))))
      == [Point.at(1, 1), Point.at(4, 3)]
  })
}

test "the guide draws nothing for a margin" with scenarios {
  with_tool(() => {
    expect run_command("- --guide", input: pantry + "margin 1") == run_command("pantry --guide")
  })
}
