// A floor seen as a stack of cubes, with a height at every grid point.
//
// Heights are measured toward the viewer, in thirds of a cube. Along a piece's side, the height
// goes up by one for a step north, southeast or southwest, and down by one for a step back. A flip
// changes it by three at its center, and nowhere else. The plain tumbling pattern has heights
// of -1, 0 and 1.
import ./floor { Floor }
import ./grid { Piece, Point, Wood }
import ./outline { Outline }
import ./site { Site }

pub const thirds_per_cube = 3

// Lists of heights are indexed by a point's place in `points`, which is the same for every floor of
// one site.
pub data Relief { points: Set<Point>, heights: List<Int> } where heights.size == points.size

pub fn Relief.of(floor: Floor) -> Relief {
  tops = Set.of(floor.pieces().filter(piece => piece.wood == :maple).map(piece => piece.foot))
  var heights = match floor.site.border {
    :outline(outline) => along(outline)
    :walls(_, rim) => Map.of(rim, point => (point, point.plain_height()))
  }

  // Each column is measured upward from the rim, which is the order that its triangles come in.
  for triangle in floor.site.triangles {
    if triangle.pointing == :left { continue }
    climb = if tops.has(triangle.base) { -2 } else { 1 }
    heights[triangle.base.step(:n)] = heights[triangle.base] + climb
  }

  Relief { points: Set.of(heights.keys()), heights: heights.values() }
}

// The heights along an outline are the same for all of its floors. They're set to average as near
// to zero as they can, and a tie goes low, which makes a room's plain pattern one of whole cubes.
fn along(outline: Outline) -> Map<Point, Int> {
  var heights: List<Int> = [0]
  for index in 1..outline.points.size {
    (from, to) = (outline.points[index - 1], outline.points[index])
    is_rising = to == from.step(:n) or to == from.step(:se) or to == from.step(:sw)
    heights.push(heights[index - 1] + if is_rising { 1 } else { -1 })
  }

  average = (2 * heights.sum() + heights.size).floor_div(2 * heights.size)
  var by_point = Map<Point, Int>()
  for index, point in outline.points { by_point[point] = heights[index] - average }
  by_point
}

pub fn Relief.index(self, point: Point) -> Int {
  @points.position(point) else panic("the point is on the floor")
}

pub fn Relief.height(self, point: Point) -> Int { @heights[@index(point)] }

// How many cubes have been added to the plain pattern at this point.
pub fn Relief.cubes(self, point: Point) -> Int { (@height(point) + 1).floor_div(thirds_per_cube) }

// The floor that has these heights, if there is one.
pub fn Relief.floor(self, site: Site) -> Floor? {
  claim if result is some(floor) { identical(floor.site, site) }

  var pieces = List<Piece>()
  for triangle in site.open {
    if triangle.pointing == :left { continue }
    for wood in Wood.all {
      piece = triangle.piece(wood)
      corners = piece.corners()
      if @height(corners.near) - @height(corners.far) == 2 { pieces.push(piece) }
    }
  }

  Floor.lay(site, pieces)
}
