import random
import ./samples { hexagon, patch, polygon, steps_around }

test "an outline encloses the triangles that it was drawn around" (seed: Int, size: u8) {
  (edge, triangles) = patch(seed, size % 60, by_pairs: false)
  expect edge.triangles().size == triangles.size
  expect Set.of(edge.triangles()) == triangles
}

test "an outline may go either way around" {
  only = [Triangle { base: Point.at(0, 0), pointing: :right }]
  expect polygon([(1, :n), (1, :se), (1, :sw)]).triangles() == only
  expect polygon([(1, :ne), (1, :nw), (1, :s)]).triangles() == only
}

expect hexagon(7).triangles().size == 6 * 7 * 7

test "a room has six triangles for each cube" {
  across = each(1..5)
  rows = each(1..6)
  expect Outline.room(across, rows).triangles().size == 6 * across * rows
}

test "a walk that isn't a simple loop is refused" {
  expect polygon([]) fails Flaw.too_short
  expect polygon([(1, :n), (1, :s)]) fails Flaw.too_short
  expect polygon([(2, :n), (2, :s)]) fails :touches_itself(_)
  expect polygon([(2_000_000_000, :n), (1, :se)]) fails :not_closed(_, _)

  bow_tie: List<(Size, Direction)> = [(1, :ne), (1, :s), (2, :nw), (1, :s), (1, :ne)]
  expect polygon(bow_tie) fails :touches_itself(Point { x: 0, y: 0 })
}

// The walks are accepted whole if the limit is their number of triangles, and under no lower one.
fn expect_size(start: Point, walks: [Walk], triangles: Size) {
  expect Outline.walk(start, walks, max_triangles: triangles) == Outline.walk(start, walks)
  for limit in 0..triangles { expect Outline.walk(start, walks, limit) fails TooLarge {} }
}

test "an outline is too large just when it has too many triangles" (seed: Int, size: u8) {
  (edge, triangles) = patch(seed, size % 60, by_pairs: false)
  expect_size(edge.points[0], [Walk { times: 1, steps: steps_around(edge) }], triangles.size)
}

test "any closed walk is measured rightly, or is found to touch itself" (seed: Int) {
  var rng = random.new(seed)
  for _ in 0..20 {
    start = Point.at(rng.between(-9, 9), rng.between(-9, 9))
    var walks = List.filled_by(rng.between(1, 3), _ => Walk {
      times: rng.between(1, 5),
      steps: List.filled_by(rng.between(1, 3), _ => Direction.all[rng.below(6)]),
    })

    Point { x, y } = end_of(Point.at(0, 0), walks)
    walks.push(Walk { times: x.abs(), steps: [if x > 0 { :sw } else { :ne }] })
    walks.push(Walk { times: y.abs(), steps: [if y > 0 { :s } else { :n }] })
    edge = Outline.walk(start, walks) catch flaw {
      expect flaw is :touches_itself(_) | :too_short
      continue
    }

    expect_size(start, walks, edge.triangles().size)
  }
}

test "a strip, which has the longest edge for its area, is allowed up to the limit" {
  walks: List<Walk> = [
    Walk { times: 9, steps: [:ne] },
    Walk { times: 1, steps: [:n] },
    Walk { times: 9, steps: [:sw] },
    Walk { times: 1, steps: [:s] },
  ]

  expect_size(Point.at(0, 0), walks, 18)
  expect Outline.walk(Point.at(0, 0), walks + walks, max_triangles: 18) fails :touches_itself(_)
}

test "a long walk around nothing isn't called too large" {
  walks = [Walk { times: 100, steps: [:n] }, Walk { times: 100, steps: [:s] }]
  expect Outline.walk(Point.at(0, 0), walks, max_triangles: 18) fails Flaw.touches_itself_far_along
}

test "an area may be too large for an Int" {
  walks = Direction.all.map(side => Walk { times: 1_000_000_000, steps: List.filled(10, side) })
  expect area_of(walks) == 6 * i128(10_000_000_000) * 10_000_000_000
  expect Outline.walk(Point.at(0, 0), walks, max_triangles: 18) fails TooLarge {}
}

test "the largest square room is just allowed" {
  expect Outline.room(1000, 1000) succeeds
  expect Outline.room(1000, 1001) fails TooLarge {}
}
