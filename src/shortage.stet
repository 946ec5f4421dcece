// The reason that a site can't be filled: some triangles that have too few partners between them.
import ./floor { Floor }
import ./grid { Piece, Triangle, Wood, covers }
import ./site { Site, layers }

// `partners` holds every open triangle that's next to a stranded one.
pub type Shortage { pub readonly stranded: Set<Triangle>, pub readonly partners: Set<Triangle> }
  claim @partners.size < @stranded.size

// Returns none unless the triangles are open, all point one way, and outnumber their partners.
pub fn Shortage.of(site: Site, stranded: Set<Triangle>) -> Shortage? {
  claim if result is some(shortage) { shortage.explains(site) and is_impossible(site) }
  claim if result is some(shortage) {
    identical(shortage.stranded, stranded) and shortage.lists_only_partners(site)
  }

  pointing = (try stranded.keys().first()).pointing
  if not stranded.all(triangle => site.open.has(triangle) and triangle.pointing == pointing) {
    return none
  }

  var partners = Set<Triangle>()
  triangles = stranded.keys()
  for done, triangle in triangles {
    invariant every each in triangles[..done] { lists_partners(site, each, partners) }
    invariant every partner in partners.keys() { is_partner(site, partner, triangles) }

    neighbors = [triangle.partner(:maple), triangle.partner(:cherry), triangle.partner(:walnut)]
    if site.open.has(neighbors[0]) { partners.add(neighbors[0]) }
    if site.open.has(neighbors[1]) { partners.add(neighbors[1]) }
    if site.open.has(neighbors[2]) { partners.add(neighbors[2]) }
  }

  if partners.size >= stranded.size { return none }
  shortage = Shortage { stranded, partners }
  proof rules_out_every_floor(shortage, site)
  shortage
}

// No floor at all fills the site.
pub spec fn is_impossible(site: Site) -> Bool {
  every floor: Floor { not identical(floor.site, site) }
}

// The stranded triangles are open and can't pair with each other, and none of their partners is
// left off the list.
pub spec fn Shortage.explains(self, site: Site) -> Bool {
  every triangle in @stranded.keys() {
    site.open.has(triangle)
      and triangle.pointing == @stranded.keys()[0].pointing
      and lists_partners(site, triangle, @partners)
  }
}

// Nothing is on the list of partners that doesn't belong there.
pub spec fn Shortage.lists_only_partners(self, site: Site) -> Bool {
  every partner in @partners.keys() { is_partner(site, partner, @stranded.keys()) }
}

// The triangle is open, and would make a piece with one of the stranded ones.
spec fn is_partner(site: Site, triangle: Triangle, stranded: [Triangle]) -> Bool {
  site.open.has(triangle) and any other in stranded {
    other != triangle and any piece: Piece { covers(piece, other) and covers(piece, triangle) }
  }
}

// Whichever piece is laid on the triangle, its other half is either a listed partner or not open.
spec fn lists_partners(site: Site, triangle: Triangle, partners: Set<Triangle>) -> Bool {
  every piece: Piece {
    if covers(piece, triangle) {
      any other: Triangle {
        other != triangle
          and covers(piece, other)
          and (partners.has(other) or not site.open.has(other))
      }
    }
  }
}

proof fn rules_out_every_floor(shortage: Shortage, site: Site) {
  require shortage.explains(site)
  claim is_impossible(site) by {
    prove every floor: Floor { not identical(floor.site, site) } by {
      if identical(floor.site, site) { needs_enough_partners(floor, shortage) }
    }
  }
}

spec fn piece_on(floor: Floor, triangle: Triangle) -> Piece? {
  floor.loose.keys().first_where(piece => covers(piece, triangle))
}

// In a floor, each stranded triangle would be under a different piece, and each of those pieces
// would also be on a partner.
proof fn needs_enough_partners(floor: Floor, shortage: Shortage) {
  require shortage.explains(floor.site)
  claim shortage.stranded.size <= shortage.partners.size

  on_partners = shortage.partners.keys().map(partner => piece_on(floor, partner))
  prove every triangle in shortage.stranded.keys() {
    on_partners.has(piece_on(floor, triangle))
  } by {
    shares_with_a_partner(floor, shortage.partners, triangle)
  }

  pigeonhole(shortage.stranded.keys(), triangle => piece_on(floor, triangle), on_partners)
}

// The piece on a stranded triangle is the only one on its other half, which is a partner.
proof fn shares_with_a_partner(floor: Floor, partners: Set<Triangle>, triangle: Triangle) {
  require floor.site.open.has(triangle), lists_partners(floor.site, triangle, partners)
  claim piece_on(floor, triangle) is some(piece) and covers(piece, triangle)
  claim any partner in partners.keys() { piece_on(floor, partner) == piece_on(floor, triangle) }

  if piece_on(floor, triangle) is some(piece) {
    prove every other: Triangle {
      if covers(piece, other) {
        floor.site.open.has(other) and piece_on(floor, other) == piece
      }
    }
  }
}
