// A measured room, and the pieces of the plain pattern that it takes.
import random
import ./grid { Piece, Point }
import ./outline { Flaw, max_pieces, triangle_above }
import ./stretch { Side, each_crossing, each_stretch, half_millimetres }
import ./surd { Surd }
import ./walls { Walls }

pub data Survey { side: Side, walls: Walls }

// `whole` goes from left to right and bottom to top, by the halves that point right.
pub data Layout { cut: Set<Piece>, whole: List<Piece> }

// Only tests pass their own `limit`.
pub fn Survey.layout(self, limit: Size = max_pieces) -> Layout {
  claim if succeeds { result.cut.size + result.whole.size <= limit }

  // The pieces cover the room, so its area can rule it out before any are found.
  spare_area = Surd { whole: -@walls.doubled_area(), roots: limit * @side * @side }
  if spare_area.sign() < 0 { fail Flaw.too_large }

  // Walls that run close together cut the same pieces, so the limit is reached sooner out of order.
  var cut = Set<Piece>(), rng = random.new(1)
  for wall in rng.sample(@walls.all, @walls.all.size) {
    each_stretch(wall, @side, (piece, _) => { cut.add(piece) })
    if cut.size > limit { fail Flaw.too_large }
  }

  // A piece that isn't cut is inside if the middle of either half is.
  var whole = List<Piece>()
  crossings = @crossings()
  for index in 0..crossings.size by 2 {
    (strip, way_in) = crossings[index]
    (_, way_out) = crossings[index + 1]
    for rung in way_in..way_out {
      triangle = triangle_above(strip, rung)
      if triangle.pointing == :left or cut.has(triangle.plain_piece()) { continue }
      whole.push(triangle.plain_piece())
      if cut.size + whole.size > limit { fail Flaw.too_large }
    }
  }

  Layout { cut, whole }
}

// Going up each strip, these rungs lead in and out by turns. Two at one rung cancel.
fn Survey.crossings(self) -> List<(Int, Int)> {
  var crossings = Set<(Int, Int)>()
  for wall in @walls.all {
    each_crossing(wall, @side, (strip, rung) => {
      if not crossings.swap_remove((strip, rung)) { crossings.add((strip, rung)) }
    })
  }

  crossings.into_list().sorted()
}

// The points where a wall runs along a grid line, so that a whole piece can lie against it. Only
// column 0 can have them, since no other grid line passes through two whole millimetre points.
pub fn Survey.points_along_walls(self) -> List<Point> {
  var points = List<Point>()
  for wall in @walls.all {
    if wall.from.x != 0 or wall.to.x != 0 { continue }
    (low, high) = (min(wall.from.y, wall.to.y), max(wall.from.y, wall.to.y))
    for row in low.ceil_div(@side)..=high.floor_div(@side) { points.push(Point.at(0, row)) }
  }

  points
}

// Whether a point is inside the walls or on one.
pub fn Survey.has_point(self, point: Point) -> Bool {
  (x, y) = half_millimetres(point, @side)
  var is_inside = false
  for wall in @walls.all {
    (from_y, to_y) = (2 * wall.from.y - y, 2 * wall.to.y - y)
    if from_y.sign() * to_y.sign() > 0 { continue }

    from_x = Surd { whole: 2 * wall.from.x }.minus(x)
    to_x = Surd { whole: 2 * wall.to.x }.minus(x)
    turn = from_x.scaled(to_y).minus(to_x.scaled(from_y)).sign()
    if turn == 0 and from_x.sign() * to_x.sign() <= 0 { return true }

    // The walls that pass to its right lead out and in by turns.
    if (from_y > 0) != (to_y > 0) and turn == (to_y - from_y).sign() { is_inside = not is_inside }
  }

  is_inside
}
