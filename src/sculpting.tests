import random
import ./grid { Piece }
import ./outline { Outline }
import ./samples { Kind, any_floor, fillable, random_floor }

fn room(across: Size, rows: Size) -> Floor { any_floor(Site.new(Outline.room(across, rows))) }

test "with no hints, a room is the familiar pattern of whole cubes" {
  sculpture = sculpt(room(5, 4), [])
  expect sculpture.flips == Flips {}
  for row in 0..4 {
    for place in 0..5 {
      bottom = Point.at(1 + 2 * place + row % 2, (3 * row + 1) / 2)
      expect sculpture.floor.loose.has(Piece { wood: :maple, foot: bottom.step(:n) })
      expect sculpture.floor.loose.has(Piece { wood: :cherry, foot: bottom })
      expect sculpture.floor.loose.has(Piece { wood: :walnut, foot: bottom })
    }
  }
}

test "hints and fixed pieces that are taken from a real floor are all met" (kind: Kind, seed: Int) {
  witness = random_floor(fillable(kind, seed), seed)
  heights = Relief.of(witness)
  var rng = random.new(seed), site = Site.new(witness.site.outline)
  for piece in rng.sample(witness.pieces(), rng.below(4)) { site.fix(piece) }
  hints = rng.sample(heights.points.keys(), rng.below(12)).map(point => {
    Hint { point, cubes: heights.cubes(point), reach: rng.between(1, 20) }
  })

  floor = sculpt(any_floor(site), hints).floor
  expect hints.all(hint => Relief.of(floor).cubes(hint.point) == hint.cubes)
  expect site.fixed.all(piece => floor.pieces().has(piece))
  expect Wood.all.all(wood => floor.count(wood) == witness.count(wood))
}

test "wild hints still give a floor with the same woods" (
  kind: Kind,
  seed: Int,
  heights: List<i32>,
) {
  paired = random_floor(fillable(kind, seed), seed)
  var rng = random.new(seed)
  points = rng.sample(Relief.of(paired).points.keys(), heights.size)
  hints = List.filled_by(points.size, index => Hint { point: points[index], cubes: heights[index] })
  floor = sculpt(paired, hints).floor
  expect Wood.all.all(wood => floor.count(wood) == paired.count(wood))
}

test "a fixed piece rides up on a hill" {
  top = Point.at(21, 16)
  var site = Site.new(Outline.room(20, 21))
  site.fix(Piece { wood: :maple, foot: top.step(:n).step(:ne) })
  floor = sculpt(any_floor(site), [Hint { point: top, cubes: 3 }]).floor
  expect Relief.of(floor).cubes(top) == 3
}

test "each flip moves one cube, and the flips can be stopped early" {
  hints = [Hint { point: Point.at(8, 8), cubes: 2 }, Hint { point: Point.at(24, 8), cubes: -1 }]
  all = sculpt(room(16, 11), hints).flips
  expect all.added > 20 and all.removed > 5

  limit = each(0, 1, 20, all.total(), all.total() + 1)
  sculpture = sculpt(room(16, 11), hints, limit)
  relief = Relief.of(sculpture.floor)
  expect sculpture.flips.total() == min(limit, all.total())
  expect relief.points.keys().sum(point => max(relief.cubes(point), 0)) == sculpture.flips.added
  expect relief.points.keys().sum(point => max(-relief.cubes(point), 0)) == sculpture.flips.removed
}
