// Marks that help with writing a plan, to be drawn over a picture.
import markup
import ./grid { Piece, Point }
import ./landscape { Hint }
import ./page { Page, column_width, extent, row_height }
import ./site { Site }

const ink = "#0b4fd0"

// A length that's measured against the font size, whatever that turns out to be.
type Percent = Int

// These allow for a viewer that puts a wider font in place of Georgia.
const digit_width: Percent = 65
const minus_width: Percent = 40
const number_gap: Percent = 50
const line_height: Percent = 120

pub fn overlays(site: Site, hints: [Hint]) -> List<Html> {
  page = Page.around(site.border.rim())
  [rulers(page, site.border.rim()), marks(page, site.fixed, hints)]
}

// Numbered lines along some of the even columns, and across some of the even rows. They cross at
// grid points.
pub fn rulers(page: Page, rim: [Point]) -> Html {
  bounds = Bounds {
    columns: Span.of(rim.map(point => point.x)),
    rows: Span.of(rim.map(point => point.row())),
  }

  size = number_size(page, bounds)
  draw_rulers(page, bounds, choose_lines(bounds, size), size)
}

// The columns and rows that a floor takes up.
type Bounds { columns: Span, rows: Span }

// The columns or the rows from `low` to `high`, including both.
type Span { low: Int, high: Int }

fn Span.of(values: [Int]) -> Span {
  (low, high) = extent(values)
  Span { low, high }
}

fn Span.length(self) -> Int { @high - @low }

fn Span.multiples(self, spacing: Int) -> List<Int> {
  var lines = List<Int>()
  for index in @low.ceil_div(spacing)..=@high.floor_div(spacing) { lines.push(index * spacing) }
  lines
}

// The first and last even lines that cross the floor, which are the outermost that can be numbered.
fn Span.even_within(self) -> Span {
  Span { low: @low + @low.floor_mod(2), high: @high - @high.floor_mod(2) }
}

// The columns where a row's line starts and ends. They have to be even for it to be level with its
// row, and they're rounded outward so that it crosses the whole floor.
fn Bounds.row_ends(self) -> Span {
  Span { low, high } = @columns
  Span { low: low - low.floor_mod(2), high: high + high.floor_mod(2) }
}

// The page's usual font size, unless long numbers would run off the page. A row's number is wholly
// to the left of its line, and a column's sticks out by half.
fn number_size(page: Page, bounds: Bounds) -> Int {
  overhang = max(widest_number(bounds.rows) + number_gap, widest_number(bounds.columns) / 2)
  room = page.spot(Point.at(bounds.row_ends().low, bounds.rows.low)).x
  min(page.text_size(), largest_size(overhang, room))
}

// The largest font size at which `length` fits in this many of the page's units.
fn largest_size(length: Percent, room: Int) -> Int { 100 * room / length }

fn widest_number(span: Span) -> Percent { max(width_of(span.low), width_of(span.high)) }

fn width_of(number: Int) -> Percent {
  digit_width * "{number.abs()}".size + if number < 0 { minus_width } else { 0 }
}

// The columns and rows that get a line and a number.
type Lines { columns: List<Int>, rows: List<Int> }

fn choose_lines(bounds: Bounds, size: Int) -> Lines {
  spacing = usual_spacing(max(bounds.columns.length(), bounds.rows.length()))
  Lines {
    columns: numbered(bounds.columns, spacing, (a, b) => are_columns_clear(a, b, size)),
    rows: numbered(bounds.rows, spacing, (a, b) => are_rows_clear(a, b, size)),
  }
}

// It takes two lines with clear numbers to give a scale. If the `usual` spacing doesn't, the finest
// round one that does is used, or else the outermost even lines.
fn numbered(span: Span, usual: Int, are_clear: fn(Int, Int) -> Bool) -> List<Int> {
  usual_lines = span.multiples(usual)
  if is_scale(usual_lines, are_clear) { return usual_lines }

  var spacing = 2
  while spacing <= span.length() {
    lines = span.multiples(spacing)
    if is_scale(lines, are_clear) { return lines }
    spacing = wider(spacing)
  }

  Span { low, high } = span.even_within()
  if are_clear(low, high) { [low, high] } else { [usual_lines.first() else low] }
}

fn is_scale(lines: [Int], are_clear: fn(Int, Int) -> Bool) -> Bool {
  for index in 1..lines.size {
    if not are_clear(lines[index - 1], lines[index]) { return false }
  }

  lines.size >= 2
}

// Each number is centered under its column.
fn are_columns_clear(left: Int, right: Int, size: Int) -> Bool {
  needed = (width_of(left) + width_of(right)) / 2 + number_gap
  size <= largest_size(needed, (right - left) * column_width)
}

fn are_rows_clear(lower: Int, upper: Int, size: Int) -> Bool {
  size <= largest_size(line_height, (upper - lower) * row_height)
}

// An even, round number of steps, which gives no more than about 20 lines.
fn usual_spacing(length: Int) -> Int {
  var spacing = 2
  while length > 20 * spacing { spacing = wider(spacing) }
  spacing
}

fn wider(spacing: Int) -> Int {
  if spacing == 2 { 10 } else { 2 * spacing }
}

fn draw_rulers(page: Page, bounds: Bounds, lines: Lines, size: Int) -> Html {
  var labels = List<Html>(), path = ""
  for column in lines.columns {
    from = page.spot(Point.at(column, bounds.rows.low))
    path.add("M{from.x} {from.y}V{page.spot(Point.at(column, bounds.rows.high)).y}")
    labels.push(
      "<text x=\"{from.x}\" y=\"{from.y + 3 * size / 2}\" text-anchor=\"middle\">{column}</text>\n"
    )
  }

  ends = bounds.row_ends()
  for row in lines.rows {
    from = page.spot(Point.at(ends.low, row))
    path.add("M{from.x} {from.y}H{page.spot(Point.at(ends.high, row)).x}")
    labels.push(
      "<text x=\"{from.x - size / 2}\" y=\"{from.y + size / 3}\" text-anchor=\"end\">{row}</text>\n"
    )
  }

  """
    <g id="rulers" font-size="{size}" fill="{ink}">
    <path d="{path}" stroke="{ink}" stroke-width="{size / 8}" opacity="0.6"/>
    {labels}</g>

    """
}

// Outlines each fixed piece, and puts each hint's height in a disk at its point.
fn marks(page: Page, fixed: [Piece], hints: [Hint]) -> Html {
  size = page.text_size()
  edges = fixed.map(piece => page.path_around(piece.corners().ring())).join("")
  var disks = List<Html>()
  for hint in hints {
    spot = page.spot(hint.point)
    disks.push("""
      <circle cx="{spot.x}" cy="{spot.y}" r="{3 * size / 4}" fill="white" opacity="0.9"/>
      <text x="{spot.x}" y="{spot.y + size / 3}">{hint.cubes}</text>

      """)
  }

  """
    <g id="marks" font-size="{size}" text-anchor="middle" fill="{ink}">
    <path d="{edges}" fill="none" stroke="{ink}" stroke-width="4"/>
    {disks}</g>

    """
}
