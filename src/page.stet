// Where things go on an SVG page, which has the floor above and a legend below.
import markup
import ./grid { Point }
import ./scale { Place }
import ./site { Border }

// With sides of 30 units, the columns are 25.98 apart, so whole numbers are accurate enough.
pub const column_width = 26
pub const row_height = 30
const half_step = row_height / 2

// A position or an offset on the page, where `y` grows downward.
pub data Spot { x: Int, y: Int }

pub fn spot_of(point: Point) -> Spot {
  Spot { x: column_width * point.x, y: -half_step * (2 * point.y + point.x) }
}

// The legend is laid out in a box of this size, which is then scaled to the page's width.
const legend_width = 720
const legend_height = 48
const legend_letter_width = 8

// `origin` is where the point 0,0 is drawn, which may be off the page.
pub type Page { origin: Spot, width: Int, legend_top: Int }

// Whether a spot is on the page, and above the legend.
spec fn Page.shows(self, spot: Spot) -> Bool { 0 < spot.x < @width and 0 < spot.y < @legend_top }

pub fn Page.around(rim: [Point]) -> Page {
  claim every point in rim { result.shows(result.spot(point)) }

  spots = rim.map(spot_of)
  (left, right) = extent(spots.map(spot => spot.x))
  (top, bottom) = extent(spots.map(spot => spot.y))
  padding = 65 + max(right - left, bottom - top) / 25
  width = max(right - left + 2 * padding, legend_width)
  Page {
    origin: Spot { x: (width - left - right) / 2, y: padding - top },
    width,
    legend_top: bottom - top + 2 * padding,
  }
}

// A font size that can be read when the whole page is in view. A long number may be too wide for
// the padding at this size.
pub fn Page.text_size(self) -> Int { 6 + max(@width, @legend_top) / 90 }

// The least and the greatest.
pub fn extent(values: [Int]) -> (Int, Int) {
  (values.min() else panic("no values"), values.max() else panic("no values"))
}

pub fn Page.spot(self, point: Point) -> Spot {
  spot = spot_of(point)
  Spot { x: @origin.x + spot.x, y: @origin.y + spot.y }
}

// Path data for a closed shape.
pub fn Page.path_around(self, corners: [Point]) -> Text {
  polygon(corners.map(corner => @spot(corner)))
}

// Path data for a floor's edge. Walls fall between whole units, which can be 33 mm apart.
pub fn Page.path_along(self, border: Border) -> Text {
  match border {
    :outline(outline) => @path_around(outline.points)
    :walls(survey, _) => {
      corners = survey.walls.all.map(wall => {
        place = Place.of(wall.from, survey.side)
        x = F64(@origin.x) + F64(column_width) * place.column
        y = F64(@origin.y) - F64(row_height) * place.level
        "{x.to_fixed(3)} {y.to_fixed(3)}"
      })

      "M{corners.join("L")}Z"
    }
  }
}

// Hides whatever the layer has beyond the walls. Nothing sticks out of an outline.
pub fn Page.trim(self, take layer: Html, border: Border) -> Html {
  if border is :outline(_) { return layer }

  """
    <clipPath id="walls"><path d="{@path_along(border)}"/></clipPath>
    <g clip-path="url(#walls)">
    {layer}</g>

    """
}

pub fn polygon(corners: [Spot]) -> Text {
  "M{corners.map(corner => "{corner.x} {corner.y}").join("L")}Z"
}

// An entry in the legend. Its swatch is a shape with these corners. The legend's box has room for a
// short label, and is widened for the `extra_letters` of a long one.
pub data Entry { swatch: Html, corners: List<Spot>, label: Text, extra_letters: Size = 0 }

pub fn Page.svg(self, title: Str, layers: [Html], legend: [Entry]) -> Text {
  var entries = List<Html>(), widening = 0
  for index, entry in legend {
    x = (2 * index + 1) * legend_width / (2 * legend.size) - 40 + widening
    widening += legend_letter_width * entry.extra_letters
    (_, right) = extent(entry.corners.map(corner => corner.x))
    (top, bottom) = extent(entry.corners.map(corner => corner.y))
    entries.push("""
      <g transform="translate({x} 18) scale(0.7) translate({-right} {-(top + bottom) / 2})">{entry.swatch}</g>
      <text x="{x + 10}" y="23">{entry.label}</text>

      """)
  }

  scale = F64(@width) / F64(legend_width + widening)
  height = @legend_top + (legend_height * @width).ceil_div(legend_width)
  document: Html = """
    <svg xmlns="http://www.w3.org/2000/svg" viewBox="0 0 {@width} {height}" font-family="Georgia, serif" stroke-linejoin="round">
    <title>{title}</title>
    <rect width="{@width}" height="{height}" fill="#f7f2e8"/>
    {layers}<g transform="translate(0 {@legend_top}) scale({scale.to_fixed(4)})" font-size="15" fill="#33241a">
    {entries}</g>
    </svg>

    """
  document.xml()
}
