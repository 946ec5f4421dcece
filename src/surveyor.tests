// A slow and obvious account of measured rooms, in millimetres. It uses floats, so it only suits
// small rooms, where anything within `hair` of a tie is one.
import ./grid { Piece, Point }
import ./survey { Survey }
import ./walls { Corner, Wall, Walls }

const hair = 1e-9

pub data Mark { x: F64, y: F64 }

pub fn mark_of(point: Point, side: Int) -> Mark {
  rows = F64(point.row()) + F64(point.x.floor_mod(2)) / 2.0
  Mark { x: F64(point.x * side) * F64(3).sqrt() / 2.0, y: rows * F64(side) }
}

pub fn mark_at(corner: Corner) -> Mark { Mark { x: F64(corner.x), y: F64(corner.y) } }

// How far the mark is to the left of the line from `a` to `b`.
fn Mark.left_of(self, a: Mark, b: Mark) -> F64 {
  ((b.x - a.x) * (@y - a.y) - (b.y - a.y) * (@x - a.x)) / (b.x - a.x).hypot(b.y - a.y)
}

fn Mark.toward(self, other: Mark, share: F64) -> Mark {
  Mark { x: @x + share * (other.x - @x), y: @y + share * (other.y - @y) }
}

// Each has the piece on its left.
fn sides_of(piece: Piece, side: Int) -> List<(Mark, Mark)> {
  var ring = piece.corners().ring().map(corner => mark_of(corner, side))
  if ring[2].left_of(ring[0], ring[1]) < 0.0 { ring.reverse() }
  List.filled_by(4, index => (ring[index], ring[(index + 1) % 4]))
}

// The ends of the wall's stretch within the piece, if it passes through.
pub fn saw_line(wall: Wall, piece: Piece, side: Int) -> (Mark, Mark)? {
  var from = mark_at(wall.from), to = mark_at(wall.to)
  sides = sides_of(piece, side)
  for (a, b) in sides {
    (first, second) = (from.left_of(a, b), to.left_of(a, b))
    if first < hair and second < hair { return none }
    if first < 0.0 { from = from.toward(to, first / (first - second)) }
    if second < 0.0 { to = from.toward(to, first / (first - second)) }
  }

  middle = from.toward(to, 0.5)
  if sides.all(((a, b)) => middle.left_of(a, b) > hair) { (from, to) } else { none }
}

// A piece's cuts, as the cutting list should give them.
pub fn listed_cuts(survey: Survey, piece: Piece) -> Text {
  foot = mark_of(piece.foot, survey.side)
  cuts = survey.walls.all.filter_map(wall => {
    (from, to) = try saw_line(wall, piece, survey.side)
    ends = [from.x - foot.x, from.y - foot.y, to.x - foot.x, to.y - foot.y].map(length => {
      (length + 0.5 + hair).floor().to_int() else panic("it's small")
    })

    is_short = -1 <= ends[0] - ends[2] <= 1 and -1 <= ends[1] - ends[3] <= 1
    (ends, if is_short { " keep {way_in(wall)}" } else { "" })
  })

  cuts.sorted()
    .map(((ends, keep)) => "{ends[0]},{ends[1]} to {ends[2]},{ends[3]}{keep}")
    .join(" and ")
}

// Joins the names of the steps that lead from a wall to the room's side of it.
fn way_in(wall: Wall) -> Text {
  (a, b) = (mark_at(wall.from), mark_at(wall.to))
  var way = ""
  for (name, x, y) in [
    ("north", 0.0, 1.0),
    ("south", 0.0, -1.0),
    ("east", 1.0, 0.0),
    ("west", -1.0, 0.0),
  ] {
    stepped = Mark { x: a.x + x, y: a.y + y }
    if stepped.left_of(a, b) > hair { way.add(name) }
  }

  way
}

// Rows of whole cubes, every second one set half a cube over. They cover any `random_room`.
pub fn plain_pattern() -> List<Piece> {
  var pieces = List<Piece>()
  for row in -5..=5 {
    for place in -4..=4 {
      center = Point.at(2 * place + row.floor_mod(2), (3 * row).floor_div(2))
      pieces.push(Piece { wood: :maple, foot: center })
      pieces.push(Piece { wood: :cherry, foot: center.step(:s) })
      pieces.push(Piece { wood: :walnut, foot: center.step(:s) })
    }
  }

  pieces
}

// Whether the mark is on a wall, or the walls wind around it.
pub fn has_mark(walls: Walls, mark: Mark) -> Bool {
  var angle = 0.0
  for wall in walls.all {
    (ax, ay) = (F64(wall.from.x) - mark.x, F64(wall.from.y) - mark.y)
    (bx, by) = (F64(wall.to.x) - mark.x, F64(wall.to.y) - mark.y)
    (cross, dot) = (ax * by - ay * bx, ax * bx + ay * by)
    if cross.abs() < hair and dot < hair { return true }
    angle += cross.atan2(dot)
  }

  angle.abs() > 1.0
}

// The cut pieces, and the whole ones.
pub fn pieces_of(survey: Survey) -> (List<Piece>, List<Piece>) {
  Survey { side, walls } = survey
  var cut = List<Piece>(), whole = List<Piece>()
  for piece in plain_pattern() {
    middle = mark_of(piece.corners().near, side).toward(mark_of(piece.corners().far, side), 0.5)
    if walls.all.any(wall => saw_line(wall, piece, side) is not none) {
      cut.push(piece)
    } else if has_mark(walls, middle) {
      whole.push(piece)
    }
  }

  (cut, whole)
}

// The corners of the cut pieces, and any grid point on a wall.
pub fn edge_of(survey: Survey) -> List<Point> {
  on_walls = plain_pattern().flat_map(piece => piece.corners().ring()).filter(point => {
    mark = mark_of(point, survey.side)
    survey.walls.all.any(wall => {
      (a, b) = (mark_at(wall.from), mark_at(wall.to))
      dot = (a.x - mark.x) * (b.x - mark.x) + (a.y - mark.y) * (b.y - mark.y)
      mark.left_of(a, b).abs() < hair and dot < hair
    })
  })

  pieces_of(survey).0.flat_map(piece => piece.corners().ring()) + on_walls
}

// The square millimetres that are left of the room when it's trimmed to each side of the piece.
pub fn kept_area(survey: Survey, piece: Piece) -> F64 {
  var shape = survey.walls.all.map(wall => mark_at(wall.from))
  for (a, b) in sides_of(piece, survey.side) {
    var trimmed = List<Mark>()
    for index, from in shape {
      to = shape[(index + 1) % shape.size]
      (first, second) = (from.left_of(a, b), to.left_of(a, b))
      if first > 0.0 { trimmed.push(from) }
      if (first > 0.0) != (second > 0.0) { trimmed.push(from.toward(to, first / (first - second))) }
    }

    shape = trimmed
  }

  var area = 0.0
  for index, from in shape {
    to = shape[(index + 1) % shape.size]
    area += (from.x * to.y - from.y * to.x) / 2.0
  }

  area
}

// How many cubes stand on the plain pattern at each corner of a floor's pieces. The pattern is
// carried on around the floor, and both are measured from a point far outside.
pub fn cubes_above_plain(pieces: [Piece]) -> Map<Point, Int> {
  covered = Set.of(pieces.map(piece => piece.half(:left)))
  plain = thirds_on(plain_pattern())
  shaped = thirds_on(plain_pattern().filter(piece => not covered.has(piece.half(:left))) + pieces)
  corners = Set.of(pieces.flat_map(piece => piece.corners().ring()))
  Map.of(corners.keys(), point => (point, (shaped[point] - plain[point]) / 3))
}

// Each piece is a cube's face, whose corners are 2, 1, 0 and 1 thirds of a cube from its back.
fn thirds_on(take pieces: List<Piece>) -> Map<Point, Int> {
  rises = [2, 1, 0, 1]
  var thirds = Map.of_pairs([(pieces[0].foot, 0)])
  while not pieces.is_empty() {
    pieces.retain(piece => {
      ring = piece.corners().ring()
      known = ring.find_where(corner => thirds.has(corner)) else return true
      back = thirds[ring[known]] - rises[known]
      for index, corner in ring { thirds[corner] = back + rises[index] }
      false
    })
  }

  thirds
}
