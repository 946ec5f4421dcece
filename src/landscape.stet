// Joins a few hints into a smooth landscape of hills and hollows.
import math { pi }
import ./grid { Point }

// Asks for the floor at `point` to stand this many cubes above the plain pattern. `reach` is the
// radius of the hill or hollow around it, in steps.
pub data Hint { point: Point, cubes: Int, reach: Size? = none } where (reach else 1) >= 1

// A floor can't climb faster than a cube in three steps, and a rounded hill is about half as steep
// again in the middle of its side as it is on average. This leaves a little to spare.
const steps_per_cube = 6

// The hint that shapes the slopes, once its point has settled at `reached` cubes. Walls or other
// hints can force the point past the hint, or to the wrong side of the ground, but nobody asked for
// a hill or a hollow around that. It's none for a hill or a hollow that's left with no height,
// since a hint of 0 would hold the others down.
pub fn Hint.cut_back_or_drop(self, reached: Int) -> Hint? {
  cubes = reached.clamp(min(@cubes, 0), max(@cubes, 0))
  if cubes == 0 and @cubes != 0 { none } else { Hint { ..self, cubes } }
}

fn Hint.radius(self) -> Int { @reach else steps_per_cube * max(@cubes.abs(), 1) }

// How much say the hint has at a point: all of it at the center, and none from its radius outward.
fn Hint.share(self, point: Point) -> F64 {
  (dx, dy) = (F64(point.x - @point.x), F64(point.y - @point.y))
  fraction = (dx * dx + dx * dy + dy * dy).sqrt() / F64(@radius())
  if fraction < 1.0 { (1.0 + (pi * fraction).cos()) / 2.0 } else { 0.0 }
}

// The height in cubes. It's an average of the hints and the ground, so hills that overlap merge
// into a ridge and don't pile up. Each hint is weighted by its odds against the ground.
pub fn height_at(hints: [Hint], point: Point) -> F64 {
  var total = 0.0, weights = 1.0
  for hint in hints {
    share = hint.share(point)
    weight = share / max(1.0 - share, F64.epsilon())
    total += weight * F64(hint.cubes)
    weights += weight
  }

  total / weights
}
