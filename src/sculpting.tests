import random
import server/scenarios
import ./command { hall, outcome, with_tool }
import ./grid { Piece, Point }
import ./site { Site }
import ./model { all_floors, cubes_on, in_margin, moves_with }
import ./outline { Outline }
import ./samples {
  Kind, any_floor, any_room, fillable, hexagon, measured, patch, random_floor, random_room, stirred,
  walled,
}
import ./surveyor { cubes_above_plain, pieces_of }

fn room(across: Size, rows: Size) -> Floor { any_floor(Site.new(Outline.room(across, rows))) }

test "with no hints, a room is the familiar pattern of whole cubes" {
  (across, rows) = (each(1, 2, 5), each(1, 2, 4, 9))
  sculpture = sculpt(room(across, rows), [])
  expect sculpture.flips == Flips {}
  for row in 0..rows {
    for place in 0..across {
      bottom = Point.at(1 + 2 * place + row % 2, (3 * row + 1) / 2)
      expect sculpture.floor.loose.has(Piece { wood: :maple, foot: bottom.step(:n) })
      expect sculpture.floor.loose.has(Piece { wood: :cherry, foot: bottom })
      expect sculpture.floor.loose.has(Piece { wood: :walnut, foot: bottom })
    }
  }
}

// Hints at some of a real floor's points, for the heights that it has there.
fn hints_from(witness: Floor, edit rng: random.Rng) -> List<Hint> {
  heights = Relief.of(witness)
  rng.sample(heights.points.keys(), rng.below(12)).map(point => {
    Hint { point, cubes: heights.cubes(point), reach: rng.between(1, 20) }
  })
}

// Fixes a few of a real floor's pieces, and sculpts its site toward hints that it meets. Fails the
// test unless the new floor has them all too, and the same woods.
fn sculpt_like(
  witness: Floor,
  hints: [Hint],
  edit rng: random.Rng,
  margin_steps: Size? = none,
) -> Floor {
  var site = copy witness.site
  for piece in rng.sample(witness.loose.keys(), rng.below(4)) { site.fix(piece) }

  floor = sculpt(any_floor(site), hints, none, margin_steps).floor
  reached = Relief.of(floor)
  expect hints.all(hint => reached.cubes(hint.point) == hint.cubes)
  expect site.fixed.all(piece => floor.pieces().has(piece))
  expect Wood.all.all(wood => floor.count(wood) == witness.count(wood))
  floor
}

test "hints and fixed pieces that are taken from a real floor are all met" (kind: Kind, seed: Int) {
  var rng = random.new(seed)
  witness = random_floor(fillable(kind, seed), seed)
  hints = hints_from(witness, edit rng)
  _ = sculpt_like(witness, hints, edit rng)
}

// Few enough floors fit these to try them all.
fn small_outline(kind: Kind, seed: Int) -> Outline {
  match kind {
    :room => Outline.room(3, 3)
    :hexagon => hexagon(2)
    :patch => patch(seed, 50, by_pairs: true).0
  }
}

test "no floor comes nearer to the hints than the finished one" (kind: Kind, seed: Int) {
  set_time_limit(120s)
  edge = small_outline(kind, seed)
  witness = random_floor(edge, seed)
  var rng = random.new(seed), site = Site.new(edge)
  for piece in rng.sample(witness.pieces(), rng.below(3)) { site.fix(piece) }
  floors = all_floors(site)
  rivals = floors.map(cubes_on)

  // Finding the floors is the slow part, so they're used for several sets of hints.
  for count in [1, 2, 4, 8, 16] {
    hints = rng.sample(rivals[0].keys(), count).map(point => {
      Hint { point, cubes: rng.between(-3, 3), reach: [none, 1, 9][rng.below(3)] }
    })

    cut_back = hints.map(hint => {
      possible = rivals.map(cubes => cubes[hint.point])
      Hint {
        ..hint,
        cubes: possible.min_by(cubes => (cubes - hint.cubes).abs()) else panic("no floor"),
      }
    })

    finished = cubes_on(sculpt(floors[rng.below(floors.size)], hints).floor)
    expect worst_miss(finished, cut_back) == rivals.map(cubes => worst_miss(cubes, cut_back)).min()
  }
}

fn worst_miss(cubes: Map<Point, Int>, hints: [Hint]) -> Int {
  hints.map(hint => (cubes[hint.point] - hint.cubes).abs()).max() else 0
}

test "a hint is only missed for the sake of the outline or another hint" (seed: Int) {
  set_time_limit(120s)

  // Hints only conflict badly when they're close together, and far from the walls.
  var rng = random.new(seed), site = Site.new(Outline.room(16, 16))
  middle = List.filled_by(49, index => Point.at(13 + index % 7, 9 + index / 7))
  if rng.below(2) == 0 {
    site.fix(Piece { wood: Wood.all[rng.below(3)], foot: middle[rng.below(middle.size)] })
  }

  hints = rng.sample(middle, rng.below(9)).map(point => Hint { point, cubes: rng.between(-4, 4) })
  floor = sculpt(any_floor(site), hints).floor
  reached = cubes_on(floor)
  for missed in hints.filter(hint => reached[hint.point] != hint.cubes) {
    way = (missed.cubes - reached[missed.point]).sign()
    moving = moves_with(floor, missed.point, is_rising: way > 0)
    expect site.border.rim().any(point => moving.has(point))
      or hints.any(
        hint => moving.has(hint.point) and (hint.cubes - reached[hint.point]).sign() != way
      )
  }
}

test "a hint that's out of reach gets all that it can, and its slopes don't pull it back" {
  (peak, knoll) = (Point.at(20, 12), Point.at(8, 8))
  hints = [Hint { point: peak, cubes: 9, reach: 2 }, Hint { point: knoll, cubes: 1 }]
  cubes = cubes_on(sculpt(room(20, 16), hints).floor)
  expect cubes[peak] == 3 and cubes[knoll] == 1
}

test "hints that conflict share the difference" {
  // Either can be met by itself, but neighbors differ by at most one cube.
  (peak, pit) = (Point.at(20, 14), Point.at(20, 15))
  hints = [Hint { point: peak, cubes: 2 }, Hint { point: pit, cubes: -2 }]
  for hint in hints {
    expect cubes_on(sculpt(room(20, 20), [hint]).floor)[hint.point] == hint.cubes
  }

  cubes = cubes_on(sculpt(room(20, 20), hints).floor)
  expect worst_miss(cubes, hints) == 2
}

test "a hint isn't missed for the sake of a hill that's never built" {
  // The peak alone would force the flat up, but the pit keeps it too low for that.
  (peak, pit, flat) = (Point.at(20, 15), Point.at(20, 16), Point.at(20, 13))
  hints = [
    Hint { point: peak, cubes: 3 },
    Hint { point: pit, cubes: -3 },
    Hint { point: flat, cubes: 0 },
  ]
  expect cubes_on(sculpt(room(20, 20), hints).floor)[flat] == 0
}

test "with no hints, fixed pieces cause no flips" {
  var site = Site.new(Outline.room(10, 10))
  for (column, row) in [(10, 7), (12, 7), (11, 6), (10, 8)] {
    site.fix(Piece { wood: :maple, foot: Point.at(column, row) })
  }

  site.fix(Piece { wood: :cherry, foot: Point.at(12, 8) })
  expect sculpt(any_floor(site), []).flips == Flips {}
}

test "wild hints still give a floor with the same woods" (
  kind: Kind,
  seed: Int,
  heights: List<i32>,
) {
  paired = random_floor(fillable(kind, seed), seed)
  var rng = random.new(seed)
  points = rng.sample(Relief.of(paired).points.keys(), heights.size)
  hints = List.filled_by(points.size, index => Hint { point: points[index], cubes: heights[index] })
  floor = sculpt(paired, hints).floor
  expect Wood.all.all(wood => floor.count(wood) == paired.count(wood))
}

test "a fixed piece rides up on a hill" {
  top = Point.at(21, 16)
  var site = Site.new(Outline.room(20, 21))
  site.fix(Piece { wood: :maple, foot: top.step(:n).step(:ne) })
  floor = sculpt(any_floor(site), [Hint { point: top, cubes: 3 }]).floor
  expect Relief.of(floor).cubes(top) == 3
}

test "before the first flip, a fixed piece is already at its final height" {
  (top, plaque) = (Point.at(21, 16), Point.at(22, 18))
  var site = Site.new(Outline.room(20, 21))
  site.fix(Piece { wood: :maple, foot: plaque })
  hints = [Hint { point: top, cubes: 3 }]
  first = cubes_on(sculpt(any_floor(site), hints, 0).floor)
  expect first[plaque] > 0
    and first[plaque] == cubes_on(sculpt(any_floor(site), hints).floor)[plaque]
}

test "a hill that's cut back has the slopes of the height that it gets" {
  top = Point.at(20, 12)
  asked = sculpt(room(20, 16), [Hint { point: top, cubes: 1000 }]).floor
  expect asked.loose == sculpt(room(20, 16), [Hint { point: top, cubes: 3 }]).floor.loose
}

test "a hollow that the walls rule out doesn't become a hill, nor a hill a hollow" {
  // The walls hold the corner at 0,18 three cubes up, and the one at 0,0 three cubes down.
  (column, row, cubes) = each((1, 17, -2), (2, 17, 0), (1, 0, 2), (0, 0, 0))
  hints = [Hint { point: Point.at(column, row), cubes }]
  expect sculpt(any_floor(Site.new(hexagon(18))), hints).flips == Flips {}
}

test "flips never take a point higher or lower than any hint asked for" (kind: Kind, seed: Int) {
  set_time_limit(120s)
  var rng = random.new(seed)
  edge = if kind == :hexagon { hexagon(rng.between(6, 14)) } else { fillable(kind, seed) }
  var site = Site.new(edge)
  witness = any_floor(site)
  for piece in rng.sample(witness.pieces(), rng.below(4)) { site.fix(piece) }
  hints = rng.sample(cubes_on(witness).keys(), rng.below(5)).map(point => {
    Hint { point, cubes: rng.between(-2, 2), reach: [none, 1, 20][rng.below(3)] }
  })

  // The ground counts as a hint of 0.
  asked = hints.map(hint => hint.cubes) + [0]
  first = cubes_on(sculpt(any_floor(site), hints, 0).floor)
  for point, cubes in cubes_on(sculpt(any_floor(site), hints).floor) {
    expect cubes <= first[point] or asked.any(wanted => wanted >= cubes)
    expect cubes >= first[point] or asked.any(wanted => wanted <= cubes)
  }
}

test "a hill spreads as far as its reach, or further if it has to" {
  // A floor can only fall a third of a cube for each step south.
  (top, hillside) = (Point.at(20, 15), Point.at(20, 11))
  (cubes, reach, expected) = each((1, 2, 0), (1, 12, 1), (3, 1, 2))
  heights = cubes_on(sculpt(room(20, 20), [Hint { point: top, cubes, reach }]).floor)
  expect heights[top] == cubes and heights[hillside] == expected
}

test "a hint that gets nothing doesn't flatten another hill" with scenarios {
  set_time_limit(120s)
  (hill, point, cubes, reach, added) =
    each(("hint 24,18 3", "0,18", 1, 100, 1044), ("margin 3\nhint 24,18 2", "3,18", -5, 40, 311))

  with_tool(() => {
    expect outcome("- -o floor.svg", "{hall}{hill}\nhint {point} {cubes} reach {reach}\n") == [
      "flips: {added} ({added} added a cube, 0 removed one)",
      "missed the hint at {point}: wanted {cubes}, reached 0",
    ]
  })
}

test "the reach of a hill or hollow that gets none of its height makes no difference" (
  is_hexagon: Bool,
  seed: Int,
) {
  set_time_limit(120s)

  // A hexagon's walls can force a point to the wrong side of the ground.
  var rng = random.new(seed)
  var site = Site.new(if is_hexagon { hexagon(9) } else { Outline.room(9, 10) })
  margin_steps = if is_hexagon { none } else { [none, 1, 2][rng.below(3)] }
  witness = any_floor(site)
  for piece in rng.sample(witness.pieces(), rng.below(3)) { site.fix(piece) }

  points = Set.of(rng.sample(cubes_on(witness).keys(), 6) + rng.sample(site.border.rim(), 1))
  hints = points.map(point => {
    Hint { point, cubes: rng.between(-2, 2), reach: [none, 9, 99][rng.below(3)] }
  })

  paired = any_floor(site)
  floor = sculpt(paired, hints, none, margin_steps).floor
  reached = cubes_on(floor)
  narrowed = hints.map(hint => {
    gets_nothing = hint.cubes != 0 and hint.cubes * reached[hint.point] <= 0
    if gets_nothing { Hint { ..hint, reach: 1 } } else { hint }
  })

  expect sculpt(paired, narrowed, none, margin_steps).floor.loose == floor.loose
}

test "a hint of 0 holds a hillside down, even from a wall" {
  (hill, hillside) = (Hint { point: Point.at(12, 10), cubes: 1, reach: 12 }, Point.at(8, 10))
  level = Hint { point: Point.at(0, 10), cubes: 0, reach: 99 }
  expect cubes_on(sculpt(room(12, 13), [hill]).floor)[hillside] == 1
  expect cubes_on(sculpt(room(12, 13), [hill, level]).floor)[hillside] == 0
}

test "each flip moves one cube, and the flips can be stopped early" {
  hints = [Hint { point: Point.at(8, 8), cubes: 2 }, Hint { point: Point.at(24, 8), cubes: -1 }]
  all = sculpt(room(16, 11), hints).flips
  expect all.added > 20 and all.removed > 5

  limit = each(0, 1, 20, all.total(), all.total() + 1)
  sculpture = sculpt(room(16, 11), hints, limit)
  relief = Relief.of(sculpture.floor)
  expect sculpture.flips.total() == min(limit, all.total())
  expect relief.points.keys().sum(point => max(relief.cubes(point), 0)) == sculpture.flips.added
  expect relief.points.keys().sum(point => max(-relief.cubes(point), 0)) == sculpture.flips.removed
}

test "with no hints, a measured room is the plain pattern at height 0" (seed: Int) {
  survey = random_room(seed)
  (cut, whole) = pieces_of(survey)
  sculpture = sculpt(stirred(walled(survey), seed), [])
  expect sculpture.flips == Flips {} and Set.of(sculpture.floor.pieces()) == Set.of(cut + whole)

  relief = Relief.of(sculpture.floor)
  expect relief.points.all(point => relief.cubes(point) == 0)
}

test "hints and fixed pieces from a real floor of a measured room are all met" (seed: Int) {
  var rng = random.new(seed)
  witness = stirred(walled(random_room(seed)), seed)
  possible = cubes_above_plain(witness.pieces())
  hints = rng.sample(possible.keys(), 30).map(point => Hint { point, cubes: possible[point] })

  floor = sculpt_like(witness, hints, edit rng)
  (reached, relief) = (cubes_above_plain(floor.pieces()), Relief.of(floor))
  expect hints.all(hint => reached[hint.point] == hint.cubes)
  expect Map.of(relief.points.keys(), point => (point, relief.cubes(point))) == reached
}

test "wings that are only joined by cut pieces each get their own hollow" {
  lower = [(-500, -300), (-90, -300), (-90, 20), (90, 20), (90, -300), (500, -300)]
  upper = [(500, 300), (90, 300), (90, 21), (-90, 21), (-90, 300), (-500, 300)]
  hints = [-3, 3].map(column => Hint { point: Point.at(column, 1), cubes: -1 })
  floor = sculpt(any_floor(walled(measured(100, lower[..] + upper))), hints).floor
  expect hints.all(hint => cubes_above_plain(floor.pieces())[hint.point] == -1)
}

test "a margin that's clear of a hill or a hollow doesn't change its shape" {
  set_time_limit(120s)
  (paired, point) = (room(16, 19), Point.at(16, each(13, 14, 15)))
  hints = [Hint { point, cubes: each(-2, -1, 1, 2), reach: each(6, 9) }]
  marginless = sculpt(paired, hints).floor
  expect sculpt(paired, hints, margin_steps: each(1, 3)).floor.loose == marginless.loose
}

fn margin_of(floor: Floor, steps: Int) -> List<Point> {
  in_margin(Relief.of(floor).points.keys(), floor.site.border, steps)
}

test "a wide slope is cut back just as far as the margin needs" {
  (paired, steps, cubes) = (room(12, 13), each(1, 2, 4), each(-1, 1))
  hints = [Hint { point: Point.at(12, 10), cubes, reach: 1_000_000 }]

  // Anything that could only move by taking the margin along stays on the ground.
  (plain, margin_points) = (sculpt(paired, []).floor, margin_of(paired, steps))
  var held = Set<Point>()
  for point in margin_points { held.add_all(moves_with(plain, point, is_rising: cubes < 0)) }
  for point, reached in cubes_on(sculpt(paired, hints, margin_steps: steps).floor) {
    expect reached == if held.has(point) { 0 } else { cubes }
  }
}

test "a hint that can be met is met, and the margin gives way no more than it has to" {
  (paired, cubes) = (room(12, 13), each(-2, 2))
  (point, steps) =
    each((Point.at(12, 10), 7), (Point.at(8, 10), 9), (Point.at(12, 10), 1_000_000_000))
  reached = cubes_on(sculpt(paired, [Hint { point, cubes, reach: 99 }], margin_steps: steps).floor)
  steepest = cubes_on(sculpt(paired, [Hint { point, cubes, reach: 1 }]).floor)
  margin_points = margin_of(paired, steps)
  expect reached[point] == cubes and margin_points.any(other => reached[other] != 0)
  expect margin_points.all(other => reached[other] == steepest[other])
}

test "a hint that no floor meets is cut back for the margin, and has the slopes that it gets" {
  (paired, point) = (room(20, 16), Point.at(20, 12))
  asked = sculpt(paired, [Hint { point, cubes: 1000 }], margin_steps: 4).floor
  reached = cubes_on(asked)
  expect reached[point] == 2 and margin_of(paired, 4).all(other => reached[other] == 0)
  expect asked.loose == sculpt(paired, [Hint { point, cubes: 2 }], margin_steps: 4).floor.loose
}

test "a margin costs no hint of a real floor, no fixed piece and no wood" (
  is_measured: Bool,
  seed: Int,
) {
  set_time_limit(120s)
  var rng = random.new(seed)
  witness = stirred(any_room(is_measured, seed).site(), seed)
  (hints, steps) = (hints_from(witness, edit rng), rng.between(1, 6))
  site = sculpt_like(witness, hints, edit rng, steps).site
  expect sculpt(any_floor(site), [], margin_steps: rng.between(1, 6)).flips == Flips {}
}

test "if the hints can't all be met, the margin is level after any number of flips" (
  is_measured: Bool,
  seed: Int,
  flip_limit: u8?,
) {
  set_time_limit(120s)
  var rng = random.new(seed)
  (paired, steps) = (any_floor(any_room(is_measured, seed).site()), rng.between(1, 4))
  var hints = rng.sample(Relief.of(paired).points.keys(), rng.between(1, 9)).map(point => {
    Hint { point, cubes: rng.between(-2, 2), reach: [none, 1, 99][rng.below(3)] }
  })

  hints[0].cubes = [-99, 99][rng.below(2)]
  reached = Relief.of(sculpt(paired, hints, flip_limit.map(limit => Int(limit)), steps).floor)
  expect margin_of(paired, steps).all(point => reached.cubes(point) == 0)
}

test "no floor with the same hints and fixed pieces has a plainer margin" (seed: Int) {
  set_time_limit(120s)
  var site = Site.new(Outline.room(3, 3)), rng = random.new(seed)
  witness = stirred(site, seed)
  for piece in rng.sample(witness.pieces(), rng.below(3)) { site.fix(piece) }
  possible = cubes_on(witness)
  hints = rng.sample(possible.keys(), rng.below(9))
    .map(point => { Hint { point, cubes: possible[point], reach: 99 } })

  steps = rng.between(1, 3)
  margin_points = margin_of(witness, steps)
  reached = cubes_on(sculpt(any_floor(site), hints, margin_steps: steps).floor)
  for rival in all_floors(site).map(cubes_on) {
    if worst_miss(rival, hints) > 0 { continue }
    expect margin_points.any(point => rival[point].abs() > reached[point].abs())
      or margin_points.all(point => rival[point].abs() == reached[point].abs())
  }
}
