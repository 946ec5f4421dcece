// The triangular grid, and the rhombuses that can lie on it.
//
// One family of grid lines is vertical, so that cubes stand upright, and every triangle points
// either left or right.

// A crossing of grid lines, `x` steps northeast and `y` steps north of the origin. These slanted
// axes make every step the same sum wherever it starts. People use columns and rows instead.
pub data Point { x: Int, y: Int }

// Rows run level across the page, except that odd columns sit half a step higher.
pub fn Point.at(column: Int, row: Int) -> Point {
  claim result.x == column and result.row() == row

  Point { x: column, y: row - column.floor_div(2) }
}

pub fn Point.row(self) -> Int { @y + @x.floor_div(2) }

// The point as a plan writes it.
pub Point is Shown {
  fn text(self) -> Text { "{@x},{@row()}" }
}

pub table Direction | dx: Int | dy: Int {
  n                 | 0       | 1
  ne                | 1       | 0
  se                | 1       | -1
  s                 | 0       | -1
  sw                | -1      | 0
  nw                | -1      | 1
}

pub fn Point.step(self, direction: Direction) -> Point {
  Point { x: @x + direction.dx, y: @y + direction.dy }
}

pub type Pointing = left | right

pub fn Pointing.opposite(self) -> Pointing {
  if self == :left { :right } else { :left }
}

// `base` is the lower end of the triangle's vertical side.
pub data Triangle { base: Point, pointing: Pointing }

pub fn Triangle.corners(self) -> [Point; 3] {
  [@base, @base.step(:n), @base.step(if @pointing == :left { :nw } else { :ne })]
}

// A rhombus can lie three ways, and each way has its own wood: maple for the top of a cube, cherry
// for its left face, and walnut for its right face.
pub type Wood = maple | cherry | walnut

// A rhombus, whose lowest corner on the page is `foot`.
pub data Piece { wood: Wood, foot: Point }

// Whether a piece lies on a triangle. The rules about floors are stated with this.
pub spec fn covers(piece: Piece, triangle: Triangle) -> Bool {
  dx = triangle.base.x - piece.foot.x
  dy = triangle.base.y - piece.foot.y
  match (piece.wood, triangle.pointing) {
    (:cherry, :right) => dx == -1 and dy == 1
    (:walnut, :left) => dx == 1 and dy == 0
    else => dx == 0 and dy == 0
  }
}

// The piece's half that points the given way.
pub fn Piece.half(self, pointing: Pointing) -> Triangle {
  claim result.pointing == pointing and covers(self, result)

  base = match (@wood, pointing) {
    (:cherry, :right) => @foot.step(:nw)
    (:walnut, :left) => @foot.step(:ne)
    else => @foot
  }

  Triangle { base, pointing }
}

// The only piece of this wood that could cover the triangle.
pub fn Triangle.piece(self, wood: Wood) -> Piece {
  claim result.wood == wood and covers(result, self)

  foot = match (wood, @pointing) {
    (:cherry, :right) => @base.step(:se)
    (:walnut, :left) => @base.step(:sw)
    else => @base
  }

  Piece { wood, foot }
}

// The neighbor with which the triangle would make a piece of this wood.
pub fn Triangle.partner(self, wood: Wood) -> Triangle { @piece(wood).half(@pointing.opposite()) }

// The three faces of a whole cube.
pub fn cube_around(center: Point) -> [Piece; 3] {
  [
    Piece { wood: :maple, foot: center },
    Piece { wood: :cherry, foot: center.step(:s) },
    Piece { wood: :walnut, foot: center.step(:s) },
  ]
}

// The point's height in thirds of a cube, in the plain pattern that has a maple foot at 0,0. It's 1
// just at the centers of that pattern's cubes.
pub fn Point.plain_height(self) -> Int { 1 - (@x - @y).floor_mod(3) }

// The piece of that pattern that lies on the triangle.
pub fn Triangle.plain_piece(self) -> Piece {
  claim covers(result, self) and result.corners().near.plain_height() == 1

  @piece(match (@base.plain_height(), @pointing) {
    (1, _) => :maple
    (0, :left) | (-1, :right) => :cherry
    else => :walnut
  })
}

// The plain pattern's pieces don't overlap: both halves of each agree that it's theirs.
pub proof fn plain_pieces_fit(triangle: Triangle, other: Triangle) {
  claim if covers(triangle.plain_piece(), other) { other.plain_piece() == triangle.plain_piece() }
}

// A piece's corners, seen as a face of a cube. `near` is the closest to the viewer and `far` the
// furthest, and the short diagonal joins them.
pub data Corners { near: Point, far: Point, sides: [Point; 2] }

pub fn Piece.corners(self) -> Corners {
  above = @foot.step(:n)
  match @wood {
    :maple => Corners { near: @foot, far: above, sides: [@foot.step(:nw), @foot.step(:ne)] }
    :cherry => Corners { near: above, far: @foot.step(:nw), sides: [@foot, above.step(:nw)] }
    :walnut => Corners { near: above, far: @foot.step(:ne), sides: [@foot, above.step(:ne)] }
  }
}

// The corners in order around the piece.
pub fn Corners.ring(self) -> [Point; 4] { [@near, @sides[0], @far, @sides[1]] }

// `covers` means what it seems to: a piece lies on the triangles whose corners are all its own.
pub proof fn covers_what_is_drawn(piece: Piece, triangle: Triangle) {
  claim if piece.corners() returns corners and triangle.corners() returns three {
    covers(piece, triangle) == three.all(corner => corners.ring().has(corner))
  }
}
