// A slow and obvious account of floors, which the other modules' tests compare with.
import ./grid { Point, Triangle }

pub fn are_neighbors(a: Triangle, b: Triangle) -> Bool {
  a.corners().count(corner => b.corners().has(corner)) == 2
}

// Every way to pair all the triangles with neighbors.
pub fn all_pairings(triangles: [Triangle]) -> List<List<(Triangle, Triangle)>> {
  first = triangles.first() else return [[]]
  var pairings = List<List<(Triangle, Triangle)>>()
  for second in triangles.filter(other => are_neighbors(first, other)) {
    rest = triangles.filter(other => other != first and other != second)
    for pairing in all_pairings(rest) { pairings.push(pairing + [(first, second)]) }
  }

  pairings
}
