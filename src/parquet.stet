// Draws a floor in its three woods.
import markup
import random
import ./floor { Floor }
import ./grid { Piece, Point, Wood }
import ./page { Entry, Page, Spot, polygon, spot_of }
import ./tally { Tally }

// Each wood is drawn this many ways, as if cut from different boards.
const board_count = 12

table color(wood: Wood) -> [Int; 3] {
  :maple  => [233, 203, 150]
  :cherry => [178, 106, 58]
  :walnut => [88, 56, 38]
}

pub fn draw(floor: Floor, overlays: [Html] = []) -> Text {
  page = Page.around(floor.site.border.rim())
  legend = Wood.all.map(wood => entry(floor, wood))
  edge: Html = """
    <path d="{page.path_along(floor.site.border)}" fill="#33241a" stroke="#33241a" stroke-width="7"/>

    """
  layers: List<Html> = [boards(), edge, page.trim(laid(page, floor.pieces()), floor.site.border)]
  page.svg("Tumbling block floor", layers + overlays, legend)
}

fn entry(floor: Floor, wood: Wood) -> Entry {
  tally = Tally.of(floor, wood)
  Entry {
    swatch: use_board(wood, 0, Spot { x: 0, y: 0 }),
    corners: ring_of(wood),
    label: tally.line(),
    extra_letters: tally.breakdown().size,
  }
}

fn laid(page: Page, pieces: [Piece]) -> Html {
  var uses = List<Html>()
  for piece in pieces {
    uses.push("{use_board(piece.wood, board_of(piece), page.spot(piece.foot))}\n")
  }

  "<g id=\"floor\">\n{uses}</g>\n"
}

// This depends on nothing but the piece, so a piece that stays put looks the same in every drawing.
fn board_of(piece: Piece) -> Int {
  var rng = random.stream(piece.foot.x, 3 * piece.foot.y + Int(piece.wood))
  rng.below(board_count)
}

fn use_board(wood: Wood, board: Int, foot: Spot) -> Html {
  "<use href=\"#{wood}-{board}\" x=\"{foot.x}\" y=\"{foot.y}\"/>"
}

// The corners of a piece whose foot is at 0,0.
fn ring_of(wood: Wood) -> List<Spot> {
  Piece { wood, foot: Point.at(0, 0) }.corners().ring().map(spot_of)
}

fn boards() -> Html {
  var rng = random.new(1), all = List<Html>()
  for wood in Wood.all {
    ring = ring_of(wood)
    for board in 0..board_count {
      all.push("""
        <g id="{wood}-{board}"><path d="{polygon(ring)}" fill="{shade(wood, rng.between(96, 104))}" stroke="#33241a" stroke-width="0.5"/>
        <path d="{grain(wood, ring, edit rng)}" fill="none" stroke="{shade(wood, 72)}" stroke-width="0.6" opacity="0.45"/></g>

        """)
    }
  }

  "<defs>\n{all}</defs>\n"
}

fn shade(wood: Wood, percent: Int) -> Text {
  "#{color(wood).map(channel => (channel * percent / 100).hex(2)).join("")}"
}

// Wavy lines that run along one pair of a piece's sides, as when it's sawn from a strip. Each
// wood's lines go a different way.
fn grain(wood: Wood, ring: [Spot], edit rng: random.Rng) -> Text {
  corner = ring[2]
  (along, across) = if wood == :walnut { (ring[3], ring[1]) } else { (ring[1], ring[3]) }
  waves = List.filled_by(4, _ => 0.16 * (rng.float() - 0.5))
  var path = "", offset = 0.09 + 0.08 * rng.float()
  while offset < 0.91 {
    for third, command in ["M", "C", " ", " "] {
      (a, b) = (F64(third) / 3.0, offset + waves[third])
      x = F64(corner.x) + a * F64(along.x - corner.x) + b * F64(across.x - corner.x)
      y = F64(corner.y) + a * F64(along.y - corner.y) + b * F64(across.y - corner.y)
      path.add("{command}{x.to_fixed(1)} {y.to_fixed(1)}")
    }

    offset += 0.06 + 0.16 * rng.float()
  }

  path
}
