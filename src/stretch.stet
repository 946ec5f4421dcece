// Where one wall meets the grid.
import ./grid { Piece, Point, cube_around }
import ./scale { Place, Side }
import ./surd { Fraction, Surd }
import ./walls { Corner, Wall }

// A part of a wall. Its ends go from 0 at the wall's first corner to 1 at its second.
pub data Stretch { start: Fraction, end: Fraction }

// The part of the wall that's within the piece. It's none if the wall misses the piece, runs along
// its side or only touches it.
pub fn Stretch.of(wall: Wall, piece: Piece, side: Side) -> Stretch? {
  var stretch = Stretch { start: Fraction.of(0, 1), end: Fraction.of(1, 1) }
  for (lines, first) in bands_of(piece) {
    width = Surd { roots: side }
    from = lines.measure(wall.from).minus(width.scaled(first))
    gain = lines.measure(wall.to).minus(lines.measure(wall.from))
    if gain.sign() > 0 {
      stretch.trim(from, gain, width)
    } else if gain.sign() < 0 {
      stretch.trim(width.minus(from), gain.scaled(-1), width)
    } else if from.sign() <= 0 or from.minus(width).sign() >= 0 {
      return none
    }
  }

  if stretch.start.is_below(stretch.end) { stretch } else { none }
}

// Keeps the part where a measure is from 0 to `width`, if it rises by `gain` along the whole wall.
fn Stretch.trim(edit self, from: Surd, gain: Surd, width: Surd) {
  way_in = Fraction { over: from.scaled(-1), under: gain }
  way_out = Fraction { over: width.minus(from), under: gain }
  if @start.is_below(way_in) { @start = way_in }
  if way_out.is_below(@end) { @end = way_out }
}

// The three families of grid lines. They're numbered by their points' `x`, `y` and `x + y`.
type Lines = upright | rising | falling

// How far a corner is across the lines. Line number n is at n × side × √3.
fn Lines.measure(self, corner: Corner) -> Surd {
  match self {
    :upright => Surd { whole: 2 * corner.x }
    :rising => Surd { whole: -corner.x, roots: corner.y }
    :falling => Surd { whole: corner.x, roots: corner.y }
  }
}

// A piece is where two bands cross. Each lies between the given line and the next.
fn bands_of(piece: Piece) -> [(Lines, Int); 2] {
  Point { x, y } = piece.foot
  match piece.wood {
    :maple => [(:rising, y), (:falling, x + y)]
    :cherry => [(:upright, x - 1), (:falling, x + y)]
    :walnut => [(:upright, x), (:rising, y)]
  }
}

// Passes on each piece of the plain pattern that the wall cuts, once.
//
// Floats only choose which cubes to try. Each reaches one step from its center, and the ranges are
// wide enough that an error of less than half a step can't lose one.
pub fn each_stretch(wall: Wall, side: Side, visit: fn(Piece, Stretch)) {
  (from, to) = (Place.of(wall.from, side), Place.of(wall.to, side))
  (left, right) = (min(from.column, to.column), max(from.column, to.column))
  for column in round_down(left) - 1..=round_down(right) + 2 {
    (a, b) = if wall.from.x == wall.to.x {
      (from.level, to.level)
    } else {
      (from.level_toward(to, F64(column - 1)), from.level_toward(to, F64(column + 1)))
    }

    for row in round_down(min(a, b)) - 1..=round_down(max(a, b)) + 2 {
      center = Point.at(column, row)
      if center.plain_height() != 1 { continue }
      for piece in cube_around(center) {
        if Stretch.of(wall, piece, side) is some(stretch) { visit(piece, stretch) }
      }
    }
  }
}

// Passes on each strip whose middle the wall crosses, with the rung that's nearest to the crossing.
// They're numbered as in enclosure.stet.
//
// Floats are enough, since it's only a close choice if the wall cuts the triangle between two
// rungs.
pub fn each_crossing(wall: Wall, side: Side, visit: fn(Int, Int)) {
  (from, to) = (Place.of(wall.from, side), Place.of(wall.to, side))
  (first, last) = (round_down(from.column + 0.5), round_down(to.column + 0.5))
  for strip in min(first, last)..max(first, last) {
    visit(strip, round_down(2.0 * from.level_toward(to, F64(strip) + 0.5)) - strip)
  }
}

fn round_down(steps: F64) -> Int { steps.floor().to_int() else panic("corners are in range") }
