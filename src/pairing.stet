// Pairs neighboring triangles into pieces, or finds the triangles that can't all be paired.
//
// The search only proposes an answer. `Floor.lay` or `Shortage.of` then checks it.
import graph
import ./floor { Floor }
import ./grid { Piece, Triangle, Wood }
import ./shortage { Shortage, is_impossible }
import ./site { Site }

pub type Pairing = filled(Floor) | impossible(Shortage)

pub fn pair(site: Site) -> Pairing {
  claim match result {
    :filled(floor) => identical(floor.site, site)
    :impossible(shortage) =>
      shortage.explains(site) and shortage.lists_only_partners(site) and is_impossible(site)
  }

  matching = Matching.largest(site.open)
  if matching.smallest_shortage() is some(stranded) {
    :impossible(Shortage.of(site, stranded) else panic("the matching wasn't the largest"))
  } else {
    :filled(Floor.lay(site, matching.pieces()) else panic("the matching wasn't perfect"))
  }
}

// Triangles are numbered by their place in `triangles`.
type Matching { triangles: List<Triangle>, neighbors: graph.Graph, mates: List<u32?> }

fn Matching.largest(open: Set<Triangle>) -> Matching {
  triangles = open.keys()
  var links = List<(Int, Int)>()
  for index, triangle in triangles {
    if triangle.pointing == :left { continue }
    for wood in Wood.all {
      if open.position(triangle.partner(wood)) is some(partner) { links.push((index, partner)) }
    }
  }

  network = graph.Network.undirected(triangles.size, links) else panic("over a billion triangles")
  Matching { triangles, neighbors: network.graph, mates: network.maximum_matching() }
}

fn Matching.pieces(self) -> List<Piece> {
  var pieces = List<Piece>()
  for index, triangle in @triangles {
    if triangle.pointing == :left { continue }
    mate = @triangles[@mates[index] else panic("every triangle has a mate")]
    for wood in Wood.all {
      if triangle.partner(wood) == mate { pieces.push(triangle.piece(wood)) }
    }
  }

  pieces
}

// A shortage of up to this many triangles is never overlooked for a larger one.
const small_shortage = 6

// A small shortage is the easiest to follow. Returns none if no triangle is left over.
fn Matching.smallest_shortage(self) -> Set<Triangle>? {
  var stranded = (try @fewest_rivals()).into_list()
  while @shortage_within(min(stranded.size - 1, small_shortage)) is some(smaller) {
    stranded = smaller
  }

  Set.of(stranded.map(index => @triangles[index]))
}

// The search among the rivals may take as long as this many passes over the floor.
const search_passes = 10

// The rivals of each left-over triangle are a shortage. They can be most of the floor even if a
// small one exists, since its partners may have been taken by triangles outside it.
fn Matching.fewest_rivals(self) -> Set<Int>? {
  last = try @mates.find_last_where(mate => mate is none)
  share = search_passes * @mates.size / @mates.count(mate => mate is none)
  var smallest: Set<Int>? = none
  for index, mate in @mates {
    if mate is none {
      smallest = @rivals_of(index, smallest?.size else share) else smallest
    }
  }

  // If they're all too large for their share of the search, any one will do.
  smallest else @rivals_of(last, @mates.size) else panic("more rivals than triangles")
}

// A left-over triangle, those that took its partners, those that took their other partners, and so
// on. Between them, they're one partner short. Returns none once they're more than `at_most`.
fn Matching.rivals_of(self, left_over: Int, at_most: Int) -> Set<Int>? {
  var rivals = Set.of([left_over]), done = 0
  while done < rivals.size {
    for partner in @neighbors.successors(rivals.key_at(done)) {
      rivals.add(@mates[partner] else panic("the matching wasn't the largest"))
    }

    if rivals.size > at_most { return none }
    done += 1
  }

  rivals
}

// Some triangles that are linked by the partners that they share, and all their partners.
type Cluster { members: List<Int> = [], partners: List<Int> = [] }

// Returns none only if no shortage has `at_most` triangles or fewer.
//
// Every shortage has a left-over triangle. A smallest one is also a cluster, or else one of its
// parts would be short by itself.
fn Matching.shortage_within(self, at_most: Int) -> List<Int>? {
  var cluster = Cluster {}
  for index, mate in @mates {
    if mate is none and @grow(edit cluster, index, at_most) { return cluster.members }
  }

  none
}

// Adds `newcomer`, and then tries every way to grow the cluster into a shortage of no more than
// `at_most` triangles. If there's none, it returns false and leaves the cluster as it was.
//
// Members join in the order of the partners that bring them in, so the first `done` are skipped.
fn Matching.grow(self, edit cluster: Cluster, newcomer: Int, at_most: Int, done: Int = 0) -> Bool {
  partners_before = cluster.partners.size
  cluster.members.push(newcomer)
  for partner in @neighbors.successors(newcomer) { cluster.partners.push_unique(partner) }

  // Growing never loses a partner, so on open floor the search ends by the third triangle.
  if cluster.partners.size < at_most {
    if cluster.partners.size < cluster.members.size { return true }
    for index in done..cluster.partners.size {
      for rival in @neighbors.successors(cluster.partners[index]) {
        if cluster.members.has(rival) { continue }
        if @grow(edit cluster, rival, at_most, done: index) { return true }
      }
    }
  }

  _ = cluster.members.pop()
  cluster.partners.truncate(partners_before)
  false
}
