import ./outline { Outline }

const center = Point.at(1, 1)

const cube = [
  Piece { wood: :maple, foot: center },
  Piece { wood: :cherry, foot: Point.at(1, 0) },
  Piece { wood: :walnut, foot: Point.at(1, 0) },
]

const nook = [
  Piece { wood: :maple, foot: Point.at(1, 0) },
  Piece { wood: :cherry, foot: Point.at(2, 1) },
  Piece { wood: :walnut, foot: Point.at(0, 1) },
]

fn one_hexagon() -> Site { Site.new(Outline.room(1, 1)) }

test "a floor with a gap, an overlap or a piece outside is refused" {
  outside = Piece { wood: :maple, foot: Point.at(5, 5) }
  expect Floor.lay(one_hexagon(), cube[..2]) is none
  expect Floor.lay(one_hexagon(), [cube[0], cube[1], nook[2]]) is none
  expect Floor.lay(one_hexagon(), [cube[0], cube[1], cube[2], cube[2]]) is none
  expect Floor.lay(one_hexagon(), [cube[0], cube[1], cube[2], outside]) is none
}

test "flips turn a cube into a nook and back" {
  var floor = Floor.lay(one_hexagon(), cube) else panic("a cube fills a hexagon")
  expect not floor.flip(center, :add_cube)
  expect not floor.flip(center.step(:n), :remove_cube)
  expect floor.flip(center, :remove_cube) and floor.loose == Set.of(nook)
  expect not floor.flip(center, :remove_cube)
  expect floor.flip(center, :add_cube) and floor.loose == Set.of(cube)
}

test "a fixed piece stops a flip" {
  var site = one_hexagon()
  site.fix(cube[0])
  var floor = Floor.lay(site, cube[1..]) else panic("a cube fills a hexagon")
  expect not floor.flip(center, :remove_cube)
  expect floor.pieces() == cube
}
