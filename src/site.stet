// The place where a floor is to go: a border, and the pieces that are already settled in it.
import ./grid { Piece, Point, Triangle, covers }
import ./outline { Outline }
import ./survey { Layout, Survey }

pub type Border = outline(Outline) | walls(survey: Survey, rim: List<Point>)

// The points around the floor's edge, whose heights are the same in all of its floors.
pub fn Border.rim(self) -> [Point] {
  match self {
    :outline(outline) => outline.points
    :walls(_, rim) => rim
  }
}

// `triangles` includes both halves of each cut piece, even one that's beyond the walls. `open`
// holds those that are still to be covered.
pub type Site {
  pub readonly border: Border,
  pub readonly triangles: Set<Triangle>,
  pub readonly cut: List<Piece>,
  pub readonly fixed: List<Piece>,
  pub readonly open: Set<Triangle>,
}
  // A triangle inside is either open or under one cut or fixed piece, and one outside is neither.
  claim every triangle: Triangle {
    layers(@cut, triangle) + layers(@fixed, triangle) + Int(@open.has(triangle))
      == Int(@triangles.has(triangle))
  }

// How many of the pieces lie on a triangle.
pub spec fn layers(pieces: [Piece], triangle: Triangle) -> Int {
  pieces.count(piece => covers(piece, triangle))
}

pub fn Site.new(take outline: Outline) -> Site {
  claim result.border == :outline(outline) and result.cut.is_empty() and result.fixed.is_empty()
  claim every triangle: Triangle {
    result.triangles.has(triangle) == outline.triangles().has(triangle)
  }

  triangles = Set.of(outline.triangles())
  Site { border: :outline(outline), triangles, cut: [], fixed: [], open: triangles }
}

// `layout` has to be the survey's.
pub fn Site.within(take survey: Survey, layout: Layout) -> Site {
  claim result.border is :walls(measured, _) and measured == survey
  claim result.cut == layout.cut and result.fixed.is_empty()

  // Only the whole pieces can be rearranged.
  claim every triangle: Triangle {
    Int(result.open.has(triangle)) == layers(layout.whole, triangle)
  }

  Layout { cut, whole } = layout
  var rim = Set.of(survey.points_along_walls())
  for piece in cut { rim.extend(piece.corners().ring()) }

  Site {
    border: :walls(survey, rim.into_list()),
    triangles: triangles_under(cut + whole),
    cut,
    fixed: [],
    open: triangles_under(whole),
  }
}

fn triangles_under(pieces: [Piece]) -> Set<Triangle> {
  claim every triangle: Triangle { layers(pieces, triangle) == Int(result.has(triangle)) }

  var triangles = Set<Triangle>()
  for done, piece in pieces {
    invariant every triangle: Triangle {
      layers(pieces[..done], triangle) == Int(triangles.has(triangle))
    }

    is_apart = triangles.add(piece.half(:left)) and triangles.add(piece.half(:right))
    if not is_apart { panic("the plain pattern's pieces don't overlap") }
  }

  triangles
}

// Whether a point is inside the border or on it.
pub fn Site.has_point(self, point: Point) -> Bool {
  match @border {
    :outline(outline) =>
      @triangles.has(Triangle { base: point, pointing: :right }) or outline.points.has(point)
    :walls(survey, _) => survey.has_point(point)
  }
}

pub table Misfit | message: Str {
  outside        | "this piece isn't wholly inside the outline"
  on_cut_piece   | "this piece crosses a wall or overlaps a cut piece"
  overlap        | "this piece overlaps another fixed piece"
}

pub fn Site.fix(edit self, piece: Piece) {
  claim @fixed == if succeeds { old @fixed + [piece] } else { old @fixed }
  claim identical(@triangles, old @triangles) and @border == old @border and @cut == old @cut

  // A piece is accepted just when all of it lies on open triangles.
  claim succeeds == every triangle: Triangle {
    if covers(piece, triangle) { (old @open).has(triangle) }
  }

  left = piece.half(:left)
  right = piece.half(:right)
  if not (@triangles.has(left) and @triangles.has(right)) { fail Misfit.outside }
  if not (@open.has(left) and @open.has(right)) {
    is_on_cut_piece = @cut.has(left.plain_piece()) or @cut.has(right.plain_piece())
    fail if is_on_cut_piece { Misfit.on_cut_piece } else { Misfit.overlap }
  }

  @open.swap_remove(left)
  @open.swap_remove(right)
  @fixed.push(piece)
}
