// What outlines and walls share: finding the triangles that they enclose, and the limit on those.
import ./grid { Point, Triangle }

pub const max_pieces = 3_000_000

pub data TooLarge {}

pub TooLarge is Shown {
  fn text(self) -> Text {
    "the outline is too large: a floor can have at most {max_pieces} pieces"
  }
}

// Between two columns, the triangles make a strip, with slanted edges for rungs. A crossing is the
// strip and the rung where a floor's edge goes across it. A strip is numbered by its left column,
// and a rung by the sum of the `y` at its two ends.
pub type Crossing = (Int, Int)

// Passes on the triangles inside, from left to right and bottom to top. The crossings have to be
// sorted, so that going up each strip they lead in and out by turns.
pub fn each_triangle_inside<E>(crossings: [Crossing], visit: fn(Triangle) fails E) {
  for index in 0..crossings.size by 2 {
    (strip, way_in) = crossings[index]
    (_, way_out) = crossings[index + 1]
    for rung in way_in..way_out { visit(triangle_above(strip, rung)) }
  }
}

fn triangle_above(strip: Int, rung: Int) -> Triangle {
  y = rung.floor_div(2)
  if rung.floor_mod(2) == 0 {
    Triangle { base: Point { x: strip, y }, pointing: :right }
  } else {
    Triangle { base: Point { x: strip + 1, y }, pointing: :left }
  }
}
