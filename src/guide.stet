// Marks that help with writing a plan, to be drawn over a picture.
import markup
import ./grid { Piece, Point }
import ./landscape { Hint }
import ./page { Page, extent }
import ./site { Site }

const ink = "#0b4fd0"

pub fn overlays(site: Site, hints: [Hint]) -> List<Html> {
  page = Page.around(site.border.rim())
  [rulers(page, site.border.rim()), marks(page, site.fixed, hints)]
}

// Numbered lines along some of the even columns, and across some of the rows. They cross at grid
// points.
pub fn rulers(page: Page, rim: [Point]) -> Html {
  (left, right) = extent(rim.map(point => point.x))
  (bottom, top) = extent(rim.map(point => point.row()))
  spacing = ruler_spacing(max(right - left, top - bottom))
  (first_column, last_column) = (left - left.floor_mod(2), right + right.floor_mod(2))
  size = page.text_size()

  var labels = List<Html>(), path = ""
  for column in numbered(left, right, spacing) {
    from = page.spot(Point.at(column, bottom))
    path.add("M{from.x} {from.y}V{page.spot(Point.at(column, top)).y}")
    labels.push(
      "<text x=\"{from.x}\" y=\"{from.y + 3 * size / 2}\" text-anchor=\"middle\">{column}</text>\n"
    )
  }

  for row in numbered(bottom, top, spacing) {
    from = page.spot(Point.at(first_column, row))
    path.add("M{from.x} {from.y}H{page.spot(Point.at(last_column, row)).x}")
    labels.push(
      "<text x=\"{from.x - size / 2}\" y=\"{from.y + size / 3}\" text-anchor=\"end\">{row}</text>\n"
    )
  }

  """
    <g id="rulers" font-size="{size}" fill="{ink}">
    <path d="{path}" stroke="{ink}" stroke-width="{size / 8}" opacity="0.6"/>
    {labels}</g>

    """
}

// The columns or rows that get a line. If a narrow floor lies between two round numbers, its first
// even one does.
fn numbered(low: Int, high: Int, spacing: Int) -> List<Int> {
  var lines = List<Int>()
  for index in low.ceil_div(spacing)..=high.floor_div(spacing) { lines.push(index * spacing) }
  if lines.is_empty() { [low + low.floor_mod(2)] } else { lines }
}

// An even, round number of steps, which gives no more than about 20 lines.
fn ruler_spacing(span: Int) -> Int {
  var spacing = 2
  while span > 20 * spacing {
    spacing = if spacing == 2 { 10 } else { 2 * spacing }
  }

  spacing
}

// Outlines each fixed piece, and puts each hint's height in a disk at its point.
fn marks(page: Page, fixed: [Piece], hints: [Hint]) -> Html {
  size = page.text_size()
  edges = fixed.map(piece => page.path_around(piece.corners().ring())).join("")
  var disks = List<Html>()
  for hint in hints {
    spot = page.spot(hint.point)
    disks.push("""
      <circle cx="{spot.x}" cy="{spot.y}" r="{3 * size / 4}" fill="white" opacity="0.9"/>
      <text x="{spot.x}" y="{spot.y + size / 3}">{hint.cubes}</text>

      """)
  }

  """
    <g id="marks" font-size="{size}" text-anchor="middle" fill="{ink}">
    <path d="{edges}" fill="none" stroke="{ink}" stroke-width="4"/>
    {disks}</g>

    """
}
