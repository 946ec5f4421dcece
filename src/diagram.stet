// Explains why a site can't be filled, in words and in a picture.
import markup
import ./grid { Point, Pointing, Triangle }
import ./guide
import ./page { Entry, Page, polygon, spot_of }
import ./shortage { Shortage }
import ./site { Site }

const stranded_color = "#d9432f"
const partner_color = "#79b4e0"
const fixed_color = "#8d857a"

pub fn describe(shortage: Shortage) -> Text {
  first = shortage.stranded.key_at(0)
  corners = first.corners().map(corner => "{corner}").join(" ")
  if shortage.partners.is_empty() {
    "the triangle with corners {corners} has no free neighbor to pair with"
  } else {
    count = shortage.partners.size
    partners = if count == 1 { "1 free neighbor" } else { "{count} free neighbors" }
    "{shortage.stranded.size} triangles that point {first.pointing} have only {partners} to pair with. One has corners {corners}"
  }
}

pub fn draw(site: Site, shortage: Shortage) -> Text {
  page = Page.around(site.border.rim())
  settled = (site.cut + site.fixed).map(piece => page.path_around(piece.corners().ring())).join("")
  fixed: Html = "<path id=\"fixed\" d=\"{settled}\" fill=\"{fixed_color}\" stroke=\"#33241a\"/>\n"
  unmarked = site.open.difference(shortage.stranded).difference(shortage.partners)
  layers: List<Html> = [
    triangles(page, "unmarked", unmarked, "#fffdf8"),
    triangles(page, "partners", shortage.partners, partner_color),
    triangles(page, "stranded", shortage.stranded, stranded_color),
    page.trim(fixed, site.border),
    "<path d=\"{page.path_along(site.border)}\" fill=\"none\" stroke=\"#33241a\" stroke-width=\"3\"/>\n",
    guide.rulers(page, site.border.rim()),
  ]

  pointing = shortage.stranded.key_at(0).pointing
  legend = [
    entry(pointing, stranded_color, "need a partner: {shortage.stranded.size}"),
    entry(pointing.opposite(), partner_color, "partners available: {shortage.partners.size}"),
  ]

  page.svg("This outline can't be filled", layers, legend)
}

fn triangles(page: Page, id: Str, all: Set<Triangle>, color: Str) -> Html {
  path = all.map(triangle => page.path_around(triangle.corners())).join("")
  "<path id=\"{id}\" d=\"{path}\" fill=\"{color}\" stroke=\"#b9ae9c\" stroke-width=\"0.7\"/>\n"
}

fn entry(pointing: Pointing, color: Str, take label: Text) -> Entry {
  corners = Triangle { base: Point.at(0, 0), pointing }.corners().map(spot_of)
  Entry { swatch: "<path d=\"{polygon(corners)}\" fill=\"{color}\"/>", corners, label }
}
