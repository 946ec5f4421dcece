// Pairs neighboring triangles into pieces, or finds the triangles that can't all be paired.
//
// The search only proposes an answer. `Floor.lay` or `Shortage.of` then checks it.
import graph
import ./floor { Floor }
import ./grid { Piece, Triangle, Wood }
import ./shortage { Shortage, is_impossible }
import ./site { Site }

pub type Pairing = filled(Floor) | impossible(Shortage)

pub fn pair(site: Site) -> Pairing {
  claim match result {
    :filled(floor) => identical(floor.site, site)
    :impossible(shortage) =>
      shortage.explains(site) and shortage.lists_only_partners(site) and is_impossible(site)
  }

  matching = Matching.largest(site.open)
  if matching.smallest_shortage() is some(stranded) {
    :impossible(Shortage.of(site, stranded) else panic("the matching wasn't the largest"))
  } else {
    :filled(Floor.lay(site, matching.pieces()) else panic("the matching wasn't perfect"))
  }
}

// Triangles are numbered by their place in `triangles`.
type Matching { triangles: List<Triangle>, neighbors: graph.Graph, mates: List<u32?> }

fn Matching.largest(open: Set<Triangle>) -> Matching {
  triangles = open.keys()
  var links = List<(Int, Int)>()
  for index, triangle in triangles {
    if triangle.pointing == :left { continue }
    for wood in Wood.all {
      if open.position(triangle.partner(wood)) is some(partner) { links.push((index, partner)) }
    }
  }

  network = graph.Network.undirected(triangles.size, links) else panic("over a billion triangles")
  Matching { triangles, neighbors: network.graph, mates: network.maximum_matching() }
}

fn Matching.pieces(self) -> List<Piece> {
  var pieces = List<Piece>()
  for index, triangle in @triangles {
    if triangle.pointing == :left { continue }
    mate = @triangles[@mates[index] else panic("every triangle has a mate")]
    for wood in Wood.all {
      if triangle.partner(wood) == mate { pieces.push(triangle.piece(wood)) }
    }
  }

  pieces
}

// The search for a small shortage may take as long as this many passes over the floor.
const search_passes = 10

// Each triangle that's left over gives a shortage, and a small one is the easiest to follow.
// Returns none if no triangle is left over.
fn Matching.smallest_shortage(self) -> Set<Triangle>? {
  last = try @mates.find_last_where(mate => mate is none)
  share = search_passes * @mates.size / @mates.count(mate => mate is none)
  var smallest: Set<Int>? = none
  for index, mate in @mates {
    if mate is none {
      smallest = @rivals_of(index, smallest?.size else share) else smallest
    }
  }

  // If they're all too large for their share of the search, any one will do.
  rivals = smallest else @rivals_of(last, @mates.size) else panic("more rivals than triangles")
  Set.of(rivals.map(index => @triangles[index]))
}

// A left-over triangle, those that took its partners, those that took their other partners, and so
// on. Between them, they're one partner short. Returns none once they're more than `at_most`.
fn Matching.rivals_of(self, left_over: Int, at_most: Int) -> Set<Int>? {
  var rivals = Set.of([left_over]), done = 0
  while done < rivals.size {
    for partner in @neighbors.successors(rivals.key_at(done)) {
      rivals.add(@mates[partner] else panic("the matching wasn't the largest"))
    }

    if rivals.size > at_most { return none }
    done += 1
  }

  rivals
}
