import ./model { cubes_on }
import ./samples { Kind, any_floor, fillable, hexagon, random_floor }

test "every piece is a face of a cube" (kind: Kind, seed: Int) {
  floor = random_floor(fillable(kind, seed), seed)
  relief = Relief.of(floor)
  for piece in floor.pieces() {
    corners = piece.corners()
    far = relief.height(corners.far)
    expect corners.ring().map(corner => relief.height(corner) - far) == [2, 1, 0, 1]
  }
}

test "the heights are those that a walk along the pieces' sides finds" (kind: Kind, seed: Int) {
  floor = random_floor(fillable(kind, seed), seed)
  relief = Relief.of(floor)
  expect Map.of(relief.points.keys(), point => (point, relief.cubes(point))) == cubes_on(floor)
}

test "a floor can be laid again from its heights" (kind: Kind, seed: Int) {
  floor = random_floor(fillable(kind, seed), seed)
  expect Relief.of(floor).floor(floor.site)?.loose == floor.loose
}

test "a flip adds one cube at its center, and nothing elsewhere" (kind: Kind, seed: Int) {
  var floor = random_floor(fillable(kind, seed), seed)
  before = Relief.of(floor)
  center = before.points.keys().first_where(point => floor.flip(point, :add_cube)) else return
  after = Relief.of(floor)
  expect after.points.keys() == before.points.keys()
  for point in before.points {
    expect after.cubes(point) - before.cubes(point) == Int(point == center)
  }
}

test "a room's outline is at ground level, and so is a whole cube in it" {
  var floor = any_floor(Site.new(Outline.room(1, 1)))
  _ = floor.flip(Point.at(1, 1), :add_cube)
  relief = Relief.of(floor)
  expect relief.points.all(point => relief.cubes(point) == 0)
  expect relief.height(Point.at(1, 1)) == 1
}

test "straight walls put their corners above and below the outline's average" {
  edge = hexagon(18)
  relief = Relief.of(any_floor(Site.new(edge)))
  expect List.filled_by(6, wall => relief.cubes(edge.points[18 * wall])) == [-3, 3, -3, 3, -3, 3]
}
