// The place where a floor is to go: an outline, and the pieces that are already fixed in it.
import ./grid { Piece, Point, Triangle, covers }
import ./outline { Outline }

// `open` holds the triangles that are still to be covered.
pub type Site {
  pub readonly outline: Outline,
  pub readonly triangles: Set<Triangle>,
  pub readonly fixed: List<Piece>,
  pub readonly open: Set<Triangle>,
}
  // A triangle inside is either open or under one fixed piece, and a triangle outside is neither.
  claim every triangle: Triangle {
    layers(@fixed, triangle) + Int(@open.has(triangle)) == Int(@triangles.has(triangle))
  }

// How many of the pieces lie on a triangle.
pub spec fn layers(pieces: [Piece], triangle: Triangle) -> Int {
  pieces.count(piece => covers(piece, triangle))
}

pub fn Site.new(take outline: Outline) -> Site {
  claim result.outline == outline and result.fixed.is_empty()
  claim every triangle: Triangle {
    result.triangles.has(triangle) == outline.triangles().has(triangle)
  }

  triangles = Set.of(outline.triangles())
  Site { outline, triangles, fixed: [], open: triangles }
}

// Whether a point is inside the outline or on it.
pub fn Site.has_point(self, point: Point) -> Bool {
  @triangles.has(Triangle { base: point, pointing: :right }) or @outline.points.has(point)
}

pub table Misfit | message: Str {
  outside        | "this piece isn't wholly inside the outline"
  overlap        | "this piece overlaps another fixed piece"
}

pub fn Site.fix(edit self, piece: Piece) {
  claim @fixed == if succeeds { old @fixed + [piece] } else { old @fixed }
  claim identical(@triangles, old @triangles) and @outline == old @outline

  // A piece is accepted just when all of it lies on open triangles.
  claim succeeds == every triangle: Triangle {
    if covers(piece, triangle) { (old @open).has(triangle) }
  }

  left = piece.half(:left)
  right = piece.half(:right)
  if not (@triangles.has(left) and @triangles.has(right)) { fail Misfit.outside }
  if not (@open.has(left) and @open.has(right)) { fail Misfit.overlap }

  @open.swap_remove(left)
  @open.swap_remove(right)
  @fixed.push(piece)
}
