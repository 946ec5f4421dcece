import random
import ./grid { Point }
import ./model { all_pairings, are_neighbors, has_shortage_of }
import ./outline { Outline }
import ./samples { fix_at_random, hexagon, patch, polygon }

fn shortage_in(site: Site) -> Shortage {
  :impossible(shortage) = pair(site) else panic("the site was filled")
  shortage
}

test "a site is filled just when it can be" (seed: Int, size: u8, by_pairs: Bool, fixed: u8) {
  var site = Site.new(patch(seed, size % 50, by_pairs).0)
  fix_at_random(edit site, seed, fixed % 3)

  match pair(site) {
    :filled(floor) => {
      halves = floor.pieces().flat_map(piece => [piece.half(:left), piece.half(:right)])
      expect halves.size == site.triangles.size and Set.of(halves) == site.triangles
    }
    :impossible(shortage) => {
      expect all_pairings(site.open.keys()).is_empty()
      expect shortage.partners
        == site.open.filter(open => shortage.stranded.any(each => are_neighbors(open, each)))
      expect shortage.partners.size == shortage.stranded.size - 1
    }
  }
}

test "no six or fewer triangles make a smaller shortage than the one that's found" (
  seed: Int,
  size: u8,
  by_pairs: Bool,
) {
  var site = Site.new(patch(seed, 20 + size % 40, by_pairs).0), rng = random.new(seed)
  for _ in 0..6 {
    if pair(site) is :impossible(shortage) {
      for fewer in 1..=min(shortage.stranded.size - 1, 6) {
        expect not has_shortage_of(site.open.keys(), fewer)
      }
    }

    // The rivals are often a smallest shortage already, so the other search is also tried alone.
    matching = Matching.largest(site.open)
    sizes = [1, 2, 3, 4, 5, 6]
    expect sizes.find_where(count => matching.shortage_within(count) is not none)
      == sizes.find_where(count => has_shortage_of(site.open.keys(), count))

    fix_at_random(edit site, rng.below(1000), 1)
  }
}

test "a shortage of just six is found where the rivals are more" {
  var site = Site.new(polygon([(1, :se), (4, :ne), (6, :n), (4, :nw), (1, :sw), (9, :s)]))
  site.fix(Piece { wood: :maple, foot: Point.at(2, 4) })
  site.fix(Piece { wood: :walnut, foot: Point.at(2, 6) })
  site.fix(Piece { wood: :walnut, foot: Point.at(4, 6) })
  site.fix(Piece { wood: :maple, foot: Point.at(1, 8) })
  site.fix(Piece { wood: :maple, foot: Point.at(2, 1) })

  expect Matching.largest(site.open).fewest_rivals()?.size == 10
  expect shortage_in(site).stranded.size == 6
}

test "a hexagon takes the same number of each wood" {
  :filled(floor) = pair(Site.new(hexagon(12))) else panic("a hexagon can be filled")
  expect Wood.all.map(wood => floor.count(wood)) == [144, 144, 144]
}

test "an outline can be impossible with as many triangles pointing each way" {
  // Two big triangles back to back, which share too short a side to settle their surpluses.
  site = Site.new(polygon([(3, :ne), (3, :nw), (2, :s), (3, :sw), (3, :se), (2, :n)]))
  expect site.open.count(triangle => triangle.pointing == :left) * 2 == site.open.size
  expect shortage_in(site).stranded.size <= 6
}

test "a triangle that fixed pieces shut in is shown by itself" {
  var site = Site.new(Outline.room(6, 6))
  shut_in = Triangle { base: Point.at(6, 4), pointing: :right }
  site.fix(shut_in.partner(:maple).piece(:cherry))
  site.fix(shut_in.partner(:cherry).piece(:walnut))
  site.fix(shut_in.partner(:walnut).piece(:maple))

  shortage = shortage_in(site)
  expect shortage.stranded.keys() == [shut_in] and shortage.partners.is_empty()
}
