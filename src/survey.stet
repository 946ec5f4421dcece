// A measured room, and the pieces of the plain pattern that it takes.
import random
import ./enclosure { Crossing, TooLarge, each_triangle_inside, max_pieces }
import ./grid { Piece, Point }
import ./scale { Side, half_millimetres }
import ./stretch { each_crossing, each_stretch }
import ./surd { Surd }
import ./walls { Wall, Walls }

pub data Survey { side: Side, walls: Walls }

// `whole` goes from left to right and bottom to top, by the halves that point right.
pub data Layout { cut: List<Piece>, whole: List<Piece> }

// Only tests pass their own `limit`.
pub fn Survey.layout(self, limit: Size = max_pieces) -> Layout {
  claim if succeeds { result.cut.size + result.whole.size <= limit }

  // The pieces cover the room, so its area can rule it out before any are found.
  spare_area = Surd { whole: -@walls.doubled_area(), roots: limit * @side * @side }
  if spare_area.sign() < 0 { fail TooLarge {} }

  // Walls that run close together cut the same pieces, and could take minutes to follow. To reach
  // the limit sooner, they're taken out of order, and most of them wait until the inside is
  // counted.
  //
  // A piece usually has one cut, or two at a corner. So if twice the limit in cuts hasn't ruled the
  // room out, its walls are mostly cutting the same pieces again, and it's time to try the inside.
  // Another factor would find the same pieces, though not in the same order.
  var is_cut = Map<Piece, Bool>(), rng = random.new(1), cuts = 0
  var waiting = rng.sample(@walls.all, @walls.all.size)
  while cuts < 2 * limit and waiting.pop() is some(wall) {
    cuts += @mark_cuts(wall, edit is_cut, limit)
  }

  @add_inside(edit is_cut, limit)
  for wall in waiting { _ = @mark_cuts(wall, edit is_cut, limit) }

  var layout = Layout { cut: [], whole: [] }
  for piece, was_cut in is_cut {
    if was_cut { layout.cut.push(piece) } else { layout.whole.push(piece) }
  }

  layout
}

// Returns how many pieces the wall cuts.
fn Survey.mark_cuts(self, wall: Wall, edit is_cut: Map<Piece, Bool>, limit: Size) -> Int {
  var cuts = 0
  each_stretch(wall, @side, (piece, _) => {
    is_cut[piece] = true
    cuts += 1
  })

  if is_cut.size > limit { fail TooLarge {} }
  cuts
}

// Adds each piece that has the middle of its right-pointing half in the room, as whole ones all do.
fn Survey.add_inside(self, edit is_cut: Map<Piece, Bool>, limit: Size) {
  claim if succeeds and (old is_cut).size <= limit { is_cut.size <= limit }

  each_triangle_inside(@crossings(limit), triangle => {
    if triangle.pointing == :left { return }
    _ = is_cut.get_or_insert(triangle.plain_piece(), false)
    if is_cut.size > limit { fail TooLarge {} }
  })
}

// The crossings of all the walls, in order. Two at one rung cancel.
fn Survey.crossings(self, limit: Size) -> List<Crossing> {
  var crossings = Set<Crossing>()
  for wall in @walls.all {
    each_crossing(wall, @side, (strip, rung) => {
      if not crossings.swap_remove((strip, rung)) { crossings.add((strip, rung)) }
    })

    // Each of these rungs belongs to a cut piece, and no piece has more than four.
    if crossings.size > 4 * limit { fail TooLarge {} }
  }

  crossings.into_list().sorted()
}

// The points where a wall runs along a grid line, so that a whole piece can lie against it. Only
// column 0 can have them, since no other grid line passes through two whole millimetre points.
pub fn Survey.points_along_walls(self) -> List<Point> {
  var points = List<Point>()
  for wall in @walls.all {
    if wall.from.x != 0 or wall.to.x != 0 { continue }
    (low, high) = (min(wall.from.y, wall.to.y), max(wall.from.y, wall.to.y))
    for row in low.ceil_div(@side)..=high.floor_div(@side) { points.push(Point.at(0, row)) }
  }

  points
}

// Whether a point is inside the walls or on one.
pub fn Survey.has_point(self, point: Point) -> Bool {
  (x, y) = half_millimetres(point, @side)
  var is_inside = false
  for wall in @walls.all {
    (from_y, to_y) = (2 * wall.from.y - y, 2 * wall.to.y - y)
    if from_y.sign() * to_y.sign() > 0 { continue }

    from_x = Surd { whole: 2 * wall.from.x }.minus(x)
    to_x = Surd { whole: 2 * wall.to.x }.minus(x)
    turn = from_x.scaled(to_y).minus(to_x.scaled(from_y)).sign()
    if turn == 0 and from_x.sign() * to_x.sign() <= 0 { return true }

    // The walls that pass to its right lead out and in by turns.
    if (from_y > 0) != (to_y > 0) and turn == (to_y - from_y).sign() { is_inside = not is_inside }
  }

  is_inside
}
