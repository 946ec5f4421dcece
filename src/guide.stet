// Marks that help with writing a plan, to be drawn over a picture.
import markup
import ./grid { Piece, Point }
import ./landscape { Hint }
import ./page { Page, extent, spot_of }
import ./site { Site }

const ink = "#0b4fd0"

// These are percentages of the font size. They allow for a viewer that puts a wider font in place
// of Georgia.
const digit_width = 65
const minus_width = 40
const number_gap = 50
const line_height = 120

pub fn overlays(site: Site, hints: [Hint]) -> List<Html> {
  page = Page.around(site.border.rim())
  [rulers(page, site.border.rim()), marks(page, site.fixed, hints)]
}

// Numbered lines along some of the even columns, and across some of the rows. They cross at grid
// points.
pub fn rulers(page: Page, rim: [Point]) -> Html {
  (left, right) = extent(rim.map(point => point.x))
  (bottom, top) = extent(rim.map(point => point.row()))
  spacing = ruler_spacing(max(right - left, top - bottom))
  (first_column, last_column) = (left - left.floor_mod(2), right + right.floor_mod(2))

  // Long numbers are set smaller, so that they stay on the page.
  beside = max(width_of(bottom), width_of(top)) + number_gap
  overhang = max(beside, max(width_of(left), width_of(right)) / 2)
  size = min(page.text_size(), 100 * page.spot(Point.at(first_column, bottom)).x / overhang)

  var labels = List<Html>(), path = ""
  for column in numbered(left, right, spacing, (a, b) => are_columns_clear(a, b, size)) {
    from = page.spot(Point.at(column, bottom))
    path.add("M{from.x} {from.y}V{page.spot(Point.at(column, top)).y}")
    labels.push(
      "<text x=\"{from.x}\" y=\"{from.y + 3 * size / 2}\" text-anchor=\"middle\">{column}</text>\n"
    )
  }

  for row in numbered(bottom, top, spacing, (a, b) => are_rows_clear(a, b, size)) {
    from = page.spot(Point.at(first_column, row))
    path.add("M{from.x} {from.y}H{page.spot(Point.at(last_column, row)).x}")
    labels.push(
      "<text x=\"{from.x - size / 2}\" y=\"{from.y + size / 3}\" text-anchor=\"end\">{row}</text>\n"
    )
  }

  """
    <g id="rulers" font-size="{size}" fill="{ink}">
    <path d="{path}" stroke="{ink}" stroke-width="{size / 8}" opacity="0.6"/>
    {labels}</g>

    """
}

// The columns or rows that get a line. It takes two with clear numbers to give a scale. If the
// `usual` spacing doesn't, the finest round one that does is used, or else the outermost even
// lines.
fn numbered(low: Int, high: Int, usual: Int, are_clear: fn(Int, Int) -> Bool) -> List<Int> {
  usual_lines = multiples(low, high, usual)
  if is_scale(usual_lines, are_clear) { return usual_lines }

  var spacing = 2
  while spacing <= high - low {
    lines = multiples(low, high, spacing)
    if is_scale(lines, are_clear) { return lines }
    spacing = wider(spacing)
  }

  (first, last) = (low + low.floor_mod(2), high - high.floor_mod(2))
  if are_clear(first, last) { [first, last] } else { [usual_lines.first() else first] }
}

fn multiples(low: Int, high: Int, spacing: Int) -> List<Int> {
  var lines = List<Int>()
  for index in low.ceil_div(spacing)..=high.floor_div(spacing) { lines.push(index * spacing) }
  lines
}

fn is_scale(lines: [Int], are_clear: fn(Int, Int) -> Bool) -> Bool {
  for index in 1..lines.size {
    if not are_clear(lines[index - 1], lines[index]) { return false }
  }

  lines.size >= 2
}

// Each number is centered under its column.
fn are_columns_clear(left: Int, right: Int, text_size: Int) -> Bool {
  needed = (width_of(left) + width_of(right)) / 2 + number_gap
  100 * spot_of(Point.at(right - left, 0)).x >= needed * text_size
}

fn are_rows_clear(lower: Int, upper: Int, text_size: Int) -> Bool {
  100 * spot_of(Point.at(0, lower - upper)).y >= line_height * text_size
}

// This is a percentage of the font size.
fn width_of(number: Int) -> Int {
  digit_width * "{number.abs()}".size + if number < 0 { minus_width } else { 0 }
}

// An even, round number of steps, which gives no more than about 20 lines.
fn ruler_spacing(span: Int) -> Int {
  var spacing = 2
  while span > 20 * spacing { spacing = wider(spacing) }
  spacing
}

fn wider(spacing: Int) -> Int {
  if spacing == 2 { 10 } else { 2 * spacing }
}

// Outlines each fixed piece, and puts each hint's height in a disk at its point.
fn marks(page: Page, fixed: [Piece], hints: [Hint]) -> Html {
  size = page.text_size()
  edges = fixed.map(piece => page.path_around(piece.corners().ring())).join("")
  var disks = List<Html>()
  for hint in hints {
    spot = page.spot(hint.point)
    disks.push("""
      <circle cx="{spot.x}" cy="{spot.y}" r="{3 * size / 4}" fill="white" opacity="0.9"/>
      <text x="{spot.x}" y="{spot.y + size / 3}">{hint.cubes}</text>

      """)
  }

  """
    <g id="marks" font-size="{size}" text-anchor="middle" fill="{ink}">
    <path d="{edges}" fill="none" stroke="{ink}" stroke-width="4"/>
    {disks}</g>

    """
}
