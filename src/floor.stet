// A finished floor, and the flip, which is the only way to change one.
import ./grid { Piece, Point, Triangle, Wood, covers, cube_around }
import ./site { Site, layers }

// `loose` holds every piece that isn't cut or fixed.
pub type Floor { pub readonly site: Site, pub readonly loose: Set<Piece> }
  claim every triangle: Triangle {
    layers(@loose.keys(), triangle) == Int(@site.open.has(triangle))
  }

// Returns none unless the pieces exactly fill what the site leaves open.
pub fn Floor.lay(site: Site, pieces: [Piece]) -> Floor? {
  claim if result is some(floor) { identical(floor.site, site) }
  claim if result is some(floor) { floor.loose.keys() == pieces }

  var bare = copy site.open, loose = Set<Piece>()
  for piece in pieces {
    invariant every triangle: Triangle {
      layers(loose.keys(), triangle) + Int(bare.has(triangle)) == Int(site.open.has(triangle))
    }

    if not bare.swap_remove(piece.half(:left)) { return none }
    if not bare.swap_remove(piece.half(:right)) { return none }
    loose.add(piece)
  }

  if bare.is_empty() { Floor { site, loose } } else { none }
}

pub fn Floor.pieces(self) -> List<Piece> {
  // Every triangle is covered exactly once, and nothing sticks out.
  claim every triangle: Triangle {
    layers(result, triangle) == Int(@site.triangles.has(triangle))
  }

  // The cut and fixed pieces are where they were put.
  claim every piece in @site.cut { result.has(piece) }
  claim every piece in @site.fixed { result.has(piece) }

  @site.cut + @site.fixed + @loose.keys()
}

pub fn Floor.count(self, wood: Wood) -> Int {
  claim result == @pieces().count(piece => piece.wood == wood)

  @site.cut.count(piece => piece.wood == wood)
    + @site.fixed.count(piece => piece.wood == wood)
    + @loose.count(piece => piece.wood == wood)
}

// The six triangles around a point can be filled in two ways, which look like a cube and like the
// nook that a cube would sit in. Half a turn changes one into the other.
pub type Flip = add_cube | remove_cube

fn nook_around(center: Point) -> [Piece; 3] {
  [
    Piece { wood: :maple, foot: center.step(:s) },
    Piece { wood: :cherry, foot: center.step(:se) },
    Piece { wood: :walnut, foot: center.step(:sw) },
  ]
}

fn Flip.lifts(self, center: Point) -> [Piece; 3] {
  if self == :add_cube { nook_around(center) } else { cube_around(center) }
}

fn Flip.lays(self, center: Point) -> [Piece; 3] {
  if self == :add_cube { cube_around(center) } else { nook_around(center) }
}

// Turns the three pieces around `center`. Returns false unless they're loose, and lie the right way
// for this flip.
pub fn Floor.flip(edit self, center: Point, flip: Flip) -> Bool {
  claim identical(@site, old @site)
  claim every wood: Wood { @count(wood) == (old self).count(wood) }
  claim result or identical(self, old self)

  // A flip that can be made is made, and it moves no other piece.
  claim result == flip.lifts(center).all(piece => (old @loose).has(piece))
  claim if result {
    every piece: Piece {
      @loose.has(piece)
        == (flip.lays(center).has(piece)
          or ((old @loose).has(piece) and not flip.lifts(center).has(piece)))
    }
  }

  // The pieces really turn: a cube's top lies above the center, and a nook's floor below it.
  claim if result { flip.lifts(center).all(piece => not @loose.has(piece)) }
  claim if result {
    @loose.has(Piece {
      wood: :maple,
      foot: if flip == :add_cube { center } else { center.step(:s) },
    })
  }

  (lifted, laid) = (flip.lifts(center), flip.lays(center))
  if not lifted.all(piece => @loose.has(piece)) { return false }

  // A cube and its nook cover the same hexagon.
  prove every triangle: Triangle {
    layers_of_three(lifted, triangle) == layers_of_three(laid, triangle)
  }

  lift(edit @loose, lifted[0])
  lift(edit @loose, lifted[1])
  lift(edit @loose, lifted[2])
  put_down(edit @loose, laid[0])
  put_down(edit @loose, laid[1])
  put_down(edit @loose, laid[2])
  true
}

spec fn layers_of_three(pieces: [Piece; 3], triangle: Triangle) -> Int {
  Int(covers(pieces[0], triangle))
    + Int(covers(pieces[1], triangle))
    + Int(covers(pieces[2], triangle))
}

spec fn of_wood(pieces: Set<Piece>, wood: Wood) -> Int { pieces.count(piece => piece.wood == wood) }

spec fn half_at_foot(piece: Piece) -> Triangle {
  Triangle { base: piece.foot, pointing: if piece.wood == :cherry { :left } else { :right } }
}

// `lift` and `put_down` are the two halves of a flip. Their claims keep its books.
fn lift(edit pieces: Set<Piece>, piece: Piece) {
  proved require pieces.has(piece)
  claim every other: Piece {
    pieces.has(other) == (other != piece and (old pieces).has(other))
  }

  claim every wood: Wood {
    of_wood(pieces, wood) == of_wood(old pieces, wood) - Int(piece.wood == wood)
  }

  claim every triangle: Triangle {
    layers(pieces.keys(), triangle)
      == layers((old pieces).keys(), triangle) - Int(covers(piece, triangle))
  }

  pieces.swap_remove(piece)
}

fn put_down(edit pieces: Set<Piece>, piece: Piece) {
  proved require layers(pieces.keys(), half_at_foot(piece)) == 0
  claim every other: Piece {
    pieces.has(other) == (other == piece or (old pieces).has(other))
  }

  claim every wood: Wood {
    of_wood(pieces, wood) == of_wood(old pieces, wood) + Int(piece.wood == wood)
  }

  claim every triangle: Triangle {
    layers(pieces.keys(), triangle)
      == layers((old pieces).keys(), triangle) + Int(covers(piece, triangle))
  }

  pieces.add(piece)
}
