// How millimetres and the grid line up. Grid point 0,0 lies at 0,0 mm, and a piece's side is `side`
// mm.
import ./grid { Point }
import ./surd { Surd }
import ./walls { Corner }

pub const min_side = 10
pub const max_side = 1000

pub type Side = Int where min_side <= it <= max_side

// A grid point's exact X and Y.
pub fn half_millimetres(point: Point, side: Side) -> (Surd, Int) {
  (Surd { roots: point.x * side }, (2 * point.y + point.x) * side)
}

// Roughly where a corner is on the grid. `level` is how many sides it's above the origin.
pub data Place { column: F64, level: F64 }

pub fn Place.of(corner: Corner, side: Side) -> Place {
  Place {
    column: F64(2 * corner.x) / (F64(side) * F64(3).sqrt()),
    level: F64(corner.y) / F64(side),
  }
}

// The level where the wall from here to `to` comes nearest to a column. It can't be upright.
pub fn Place.level_toward(self, to: Place, column: F64) -> F64 {
  @level + (to.level - @level) * ((column - @column) / (to.column - @column)).clamp(0.0, 1.0)
}
