import random

fn join(corners: [(Int, Int)]) -> Walls { Walls.join(corners.map(((x, y)) => Corner { x, y })) }

test "the room is on the left of each wall, whichever way round it's given" {
  corners = each([(0, 0), (4, 0), (0, 3)], [(0, 0), (0, 3), (4, 0)])
  expect join(corners).all.has(Wall { from: Corner { x: 0, y: 0 }, to: Corner { x: 4, y: 0 } })
  expect join(corners).doubled_area() == 12
}

test "walls may go straight on at a corner, but may not double back, touch or cross" {
  expect join([(0, 0), (2, 0), (4, 0), (0, 3)]) succeeds
  expect join([(0, 0), (4, 0), (2, 0)]) fails :touches(Corner { x: 2, y: 0 })
  expect join([(0, 0), (4, 0), (4, 4), (2, 0), (0, 4)]) fails :touches(Corner { x: 2, y: 0 })
  expect join([(0, 0), (4, 0), (0, 3), (0, 0)]) fails :repeats(Corner { x: 0, y: 0 })
  expect join([(0, 0), (4, 0), (0, 3), (4, 3)]) fails :crosses(_, _)
}

// Whether the corner is on the wall, and isn't one of its ends.
fn is_within(corner: Corner, wall: Wall) -> Bool {
  (ax, ay) = (wall.from.x - corner.x, wall.from.y - corner.y)
  (bx, by) = (wall.to.x - corner.x, wall.to.y - corner.y)
  ax * by == ay * bx and ax * bx + ay * by < 0
}

// Whether the walls' lines meet at one point, which is short of all their ends.
fn do_cross(a: Wall, b: Wall) -> Bool {
  (ax, ay, bx, by) = (a.to.x - a.from.x, a.to.y - a.from.y, b.to.x - b.from.x, b.to.y - b.from.y)
  (dx, dy) = (b.from.x - a.from.x, b.from.y - a.from.y)
  whole = F64(ax * by - ay * bx)
  whole != 0.0 and [dx * by - dy * bx, dx * ay - dy * ax].all(part => 0.0 < F64(part) / whole < 1.0)
}

test "walls are refused just when trying every pair finds a fault" (seed: Int) {
  var rng = random.new(seed)
  for _ in 0..200 {
    span = rng.between(2, 7)
    places = List.filled_by(span * span, index => Corner { x: index % span, y: index / span })
    var corners = rng.sample(places, rng.between(3, 12))

    // Corners that go around in order, but for one swap, are seldom far from being a room.
    corners.sort_by(corner => F64(2 * corner.y - span).atan2(F64(2 * corner.x - span)))
    corners.swap(rng.below(corners.size), rng.below(corners.size))

    walls = loop_through(corners)
    if walls.any(a => walls.any(b => is_within(a.from, b) or do_cross(a, b))) {
      expect Walls.join(corners) fails :touches(_) | :crosses(_, _)
    } else {
      expect Walls.join(corners).doubled_area() > 0
    }
  }
}
