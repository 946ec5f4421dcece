import ./grid { Point }
import ./outline { Outline }
import ./samples { polygon }

fn facing(site: Site, pointing: grid.Pointing) -> Set<Triangle> {
  site.open.filter(triangle => triangle.pointing == pointing)
}

test "a big triangle has too many small ones that point its way" {
  site = Site.new(polygon([(2, :n), (2, :se), (2, :sw)]))
  shortage = Shortage.of(site, facing(site, :right)) else panic("three triangles share a partner")
  expect shortage.stranded.size == 3 and shortage.partners == facing(site, :left)
  expect Shortage.of(site, facing(site, :left)) is none
}

test "a false shortage is refused" {
  site = Site.new(Outline.room(1, 1))
  outside = Triangle { base: Point.at(9, 9), pointing: :left }
  expect Shortage.of(site, Set()) is none
  expect Shortage.of(site, facing(site, :left)) is none
  expect Shortage.of(site, site.open) is none
  expect Shortage.of(site, Set.of([outside])) is none
}
