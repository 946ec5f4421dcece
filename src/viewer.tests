// Reads a picture back as a person would see it, with no help from the code that drew it.
import ./grid { Piece, Point, Wood }
import ./outline { Outline }
import ./survey { Survey }

// `text` is what follows the opening tag, and `parent` is a place in the list of elements.
pub data Element { name: Text, attributes: Map<Text, Text>, text: Text, parent: Int? }

// Panics unless the tags are properly nested.
pub fn elements_of(svg: Str) -> List<Element> {
  var elements = List<Element>(), open = List<Int>()
  for markup in svg.split('<').list()[1..] {
    (tag, some(text)) = markup.cut('>') else panic("a tag has no end")
    if tag.strip_prefix("/") is some(closed) {
      if open.pop().map(index => elements[index].name == closed) != true { panic("a stray tag") }
      continue
    }

    (name, rest) = tag.cut(' ')
    parts = (rest else "").split('"').list()
    var attributes = Map<Text, Text>()
    for index in 1..parts.size by 2 {
      attributes[parts[index - 1].trim().trim_suffix("=")] = parts[index]
    }

    elements.push(Element { name, attributes, text, parent: open.last() })
    if not tag.ends_with("/") { open.push(elements.size - 1) }
  }

  if not open.is_empty() { panic("a tag is never closed") }
  elements
}

fn number(text: Str) -> Int { text.to_int() else panic("not a whole number") }

pub fn Element.number(self, attribute: Str) -> Int { number(@attributes[attribute]) }

// The corners of each closed shape in a path.
fn Element.shapes(self) -> List<List<(Int, Int)>> {
  @attributes["d"].split('M').list()[1..].map(shape => {
    (shape.strip_suffix("Z") else panic("a shape isn't closed")).split('L').map(corner => {
      (x, some(y)) = corner.cut(' ') else panic("a corner has one number")
      (number(x), number(y))
    })
  })
}

// The picture is placed on the grid by its edge, which shows that `start` is drawn at
// `start_place`.
pub type Picture { elements: List<Element>, start: Point, start_place: (Int, Int) = (0, 0) }

// Fails the test unless the picture has this outline, and room for its legend below.
pub fn view(svg: Str, outline: Outline) -> Picture {
  var picture = Picture { elements: elements_of(svg), start: outline.points[0] }
  picture.start_place = picture.edge().shapes()[0][0]
  expect picture.shapes_in(picture.edge()) == [outline.points]
  expect_page(picture)
  picture
}

// Fails the test unless the picture has these walls, and trims the layer `trimmed` to them.
pub fn view_room(svg: Str, survey: Survey, trimmed: Str = "floor") -> Picture {
  var picture = Picture { elements: elements_of(svg), start: Point.at(0, 0) }
  edge = picture.edge().attributes["d"]
  drawn = edge.split_in(ascii_set("ML Z")).filter_map(part => part.to_float())
  expect edge.ends_with("Z") and drawn.size == 2 * survey.walls.all.size
  for index, wall in survey.walls.all {
    (x, y) = (drawn[2 * index], drawn[2 * index + 1])
    expect 0.0 < x < F64(picture.size().0) and 0.0 < y < F64(picture.legend_place().0)

    // Every corner has to put 0,0 in the same place.
    origin_x = x - 26.0 * F64(wall.from.x) / (F64(survey.side) * F64(3).sqrt() / 2.0)
    origin_y = y + 30.0 * F64(wall.from.y) / F64(survey.side)
    if index == 0 { picture.start_place = (nearest(origin_x), nearest(origin_y)) }
    expect (origin_x - F64(picture.start_place.0)).hypot(origin_y - F64(picture.start_place.1))
      < 0.001
  }

  group = picture.elements[picture.layer(trimmed).parent else panic("a layer is on the page")]
  expect group.attributes["clip-path"] == "url(#walls)"
    and picture.layer("walls").name == "clipPath"
  expect picture.inside("walls").map(path => path.attributes["d"]) == [edge]
  expect_page(picture)
  picture
}

fn nearest(value: F64) -> Int { value.round().to_int() else panic("not a number") }

fn expect_page(picture: Picture) {
  // The background is painted first, or it would hide the rest.
  expect picture.children(0).find_last_where(child => child.name == "rect") == 1

  (width, height) = picture.size()
  (top, scale) = picture.legend_place()
  for label in picture.children(picture.legend()).filter(child => child.name == "text") {
    expect 0.0 < scale * F64(label.number("x")) < F64(width)
    expect 0.0 < scale * F64(label.number("y")) < F64(height - top)
  }
}

fn Picture.children(self, parent: Int) -> List<Element> {
  @elements.filter(element => element.parent == parent)
}

fn Picture.place_of(self, id: Str) -> Int {
  @elements.find_where(element => element.attributes.get("id") == id) else panic("no such id")
}

pub fn Picture.layer(self, id: Str) -> Element { @elements[@place_of(id)] }

pub fn Picture.inside(self, id: Str) -> List<Element> { @children(@place_of(id)) }

fn Picture.edge(self) -> Element {
  edge = @children(0).first_where(child => child.name == "path" and not child.attributes.has("id"))
  edge else panic("there's no outline")
}

fn Picture.size(self) -> (Int, Int) {
  ["0", "0", width, height] = @elements[0].attributes["viewBox"].words().list() else {
    panic("the page doesn't start at 0 0")
  }

  (number(width), number(height))
}

fn Picture.legend(self) -> Int {
  @elements.find_last_where(element => element.parent == 0) else panic("the page is blank")
}

// The legend's top, and its scale.
fn Picture.legend_place(self) -> (Int, F64) {
  transform = @elements[@legend()].attributes["transform"].replace("(", " ").replace(")", " ")
  ["translate", "0", top, "scale", scale] = transform.words().list() else panic("a strange legend")
  (number(top), scale.to_float() else panic("not a number"))
}

// Each label in the legend, with the color of the swatch that's beside it.
pub fn Picture.entries(self) -> List<(Text, Text)> {
  var entries = List<(Text, Text)>()
  legend = @legend()
  for index, element in @elements {
    if element.name == "text" and element.parent == legend {
      entries.push((@resolve(@elements[index - 1]).attributes["fill"], element.text))
    }
  }

  entries
}

// How wide each label may be, in the legend's units, before the next swatch or the page's edge.
pub fn Picture.label_widths(self) -> List<Int> {
  starts =
    @children(@legend()).filter(child => child.name == "text").map(label => label.number("x"))
  ends = starts[1..].map(start => start - 50) + [nearest(F64(@size().0) / @legend_place().1)]
  List.filled_by(starts.size, index => ends[index] - starts[index])
}

// The corners of each swatch in the legend.
pub fn Picture.swatches(self) -> List<List<(Int, Int)>> {
  @elements[@legend()..]
    .filter(element => element.name is "path" | "use")
    .map(swatch => { @resolve(swatch).shapes()[0] })
}

// The path that an element draws.
fn Picture.resolve(self, element: Element) -> Element {
  href = element.attributes.get("href") else return element
  @elements[@place_of(href.trim_prefix("#")) + 1]
}

// The grid points at some places, which have to be on the page and above the legend.
pub fn Picture.points_at(self, places: [(Int, Int)]) -> List<Point> {
  (start_x, start_y) = @start_place
  (width, bottom) = (@size().0, @legend_place().0)
  var points = List<Point>()
  for (x, y) in places {
    expect 0 < x < width and 0 < y < bottom

    // A step north is 30 up, and a step northeast is 26 right and 15 up.
    northeast = (x - start_x) / 26
    north = (start_y - y - 15 * northeast) / 30
    expect x == start_x + 26 * northeast and y == start_y - 15 * northeast - 30 * north
    points.push(Point { x: @start.x + northeast, y: @start.y + north })
  }

  points
}

pub fn Picture.shapes_in(self, path: Element) -> List<List<Point>> {
  path.shapes().map(shape => @points_at(shape))
}

// Maple is pale, cherry is in between, and walnut is dark.
pub fn wood_colored(fill: Str) -> Wood {
  red = fill[1..3].parse_digits(16) else panic("not a color")
  if red > 210 { :maple } else if red > 130 { :cherry } else { :walnut }
}

// The pieces of the floor. Each one's wood is told by its color, and has to match its shape.
pub fn Picture.pieces(self) -> List<Piece> {
  // The outline is filled in, so it has to be painted before them.
  expect @elements[..@place_of("floor")].has(@edge())

  var pieces = List<Piece>()
  for laid in @inside("floor") {
    board = @resolve(laid)
    ring =
      @points_at(board.shapes()[0].map(((x, y)) => (x + laid.number("x"), y + laid.number("y"))))
    foot = ring.min_by(corner => 2 * corner.y + corner.x) else panic("a piece has no corners")
    piece = Piece { wood: wood_colored(board.attributes["fill"]), foot }
    expect ring == piece.corners().ring()
    pieces.push(piece)
  }

  pieces
}
