// A slow and obvious account of floors, which the other modules' tests compare with.
import ./floor { Floor }
import ./grid { Direction, Point, Pointing, Triangle, Wood }
import ./site { Border, Site }
import ./surveyor { edge_of }

pub fn are_neighbors(a: Triangle, b: Triangle) -> Bool {
  a.corners().count(corner => b.corners().has(corner)) == 2
}

// Every way to pair all the triangles with neighbors.
pub fn all_pairings(triangles: [Triangle]) -> List<List<(Triangle, Triangle)>> {
  first = triangles.first() else return [[]]
  var pairings = List<List<(Triangle, Triangle)>>()
  for second in triangles.filter(other => are_neighbors(first, other)) {
    rest = triangles.filter(other => other != first and other != second)
    for pairing in all_pairings(rest) { pairings.push(pairing + [(first, second)]) }
  }

  pairings
}

// Whether some `size` of the open triangles, which point one way, have fewer partners than that.
// Triangles that point opposite ways share no partner, so a smallest shortage never mixes them.
pub fn has_shortage_of(open: [Triangle], size: Int) -> Bool {
  Pointing.all.any(pointing => {
    partner_sets = open
      .filter(triangle => triangle.pointing == pointing)
      .map(triangle => { Set.of(open.filter(other => are_neighbors(triangle, other))) })

    can_choose(size, partner_sets, Set(), size - 1)
  })
}

// Whether `count` of the sets can be added to `chosen`, and leave it with no more than `at_most`.
fn can_choose(count: Int, sets: [Set<Triangle>], chosen: Set<Triangle>, at_most: Int) -> Bool {
  if chosen.size > at_most { return false }
  if count == 0 { return true }
  for index, set in sets {
    if can_choose(count - 1, sets[index + 1..], chosen.union(set), at_most) { return true }
  }

  false
}

// Every floor of a small site.
pub fn all_floors(site: Site) -> List<Floor> {
  all_pairings(site.open.keys()).map(pairing => {
    pieces = pairing.map(((a, b)) => {
      a.piece(Wood.all.first_where(wood => a.partner(wood) == b) else panic("they're neighbors"))
    })

    Floor.lay(site, pieces) else panic("a pairing is a floor")
  })
}

// Every side of every piece, in both directions.
fn sides_of(floor: Floor) -> Set<(Point, Point)> {
  var sides = Set<(Point, Point)>()
  for piece in floor.pieces() {
    ring = piece.corners().ring()
    for index, corner in ring {
      sides.extend([(corner, ring[(index + 1) % 4]), (ring[(index + 1) % 4], corner)])
    }
  }

  sides
}

// The points that have to rise or sink if this one does: a cube needs others under it, and a fixed
// piece moves as a whole.
pub fn moves_with(floor: Floor, point: Point, is_rising: Bool) -> Set<Point> {
  sides = sides_of(floor)
  var moving = Set<Point>(), waiting: List<Point> = [point]
  while waiting.pop() is some(here) {
    if not moving.add(here) { continue }
    for direction in Direction.all {
      is_downhill = direction is :s | :nw | :ne
      next = here.step(direction)
      if is_downhill == is_rising and sides.has((here, next)) { waiting.push(next) }
    }

    for piece in floor.site.fixed {
      if piece.corners().ring().has(here) { waiting.extend(piece.corners().ring()) }
    }
  }

  moving
}

// How many cubes stand above the ground at each point, found by walking along the pieces' sides.
pub fn cubes_on(floor: Floor) -> Map<Point, Int> {
  sides = sides_of(floor)

  // A cube's three axes are drawn north, southeast and southwest, and a step along any of them
  // comes a third of a cube nearer.
  edge = floor.site.border.rim()
  var thirds = Map.of_pairs([(edge[0], 0)]), reached: List<Point> = [edge[0]]
  while reached.pop() is some(here) {
    for direction in Direction.all {
      next = here.step(direction)
      if thirds.has(next) or not sides.has((here, next)) { continue }
      thirds[next] = thirds[here] + if direction is :n | :se | :sw { 1 } else { -1 }
      reached.push(next)
    }
  }

  ground = (F64(edge.sum(point => thirds[point])) / F64(edge.size) + 0.5).floor()
  Map.of(thirds.keys(), point => {
    (point, ((F64(thirds[point]) - ground) / 3.0).round().to_int() else panic("it's small"))
  })
}

// Whether a point is this many steps or fewer from some point of the edge, along grid lines.
pub fn is_within(steps: Int, point: Point, edge: [Point]) -> Bool {
  edge.any(other => {
    (dx, dy) = (point.x - other.x, point.y - other.y)
    dx.abs() + dy.abs() + (dx + dy).abs() <= 2 * steps
  })
}

// The `points` of a floor that are in a margin of this many steps.
pub fn in_margin(points: [Point], border: Border, steps: Int) -> List<Point> {
  edge = match border {
    :outline(outline) => outline.points
    :walls(survey, _) => edge_of(survey)
  }

  points.filter(point => is_within(steps, point, edge))
}
