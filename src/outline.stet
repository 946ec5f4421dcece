// The edge of a floor: a closed walk along grid lines.
import ./enclosure { Crossing, TooLarge, each_triangle_inside, max_pieces }
import ./grid { Direction, Point, Triangle }

// A stretch of an outline, which takes these steps in turn, `times` times over.
pub data Walk { times: Size, steps: List<Direction> }

pub type Flaw =
  | too_short
  | not_closed(start: Point, end: Point)
  | touches_itself(Point)
  | touches_itself_far_along

pub Flaw is Shown {
  fn text(self) -> Text {
    match self {
      :too_short => "the outline needs at least three steps"
      :not_closed(start, end) => "the outline starts at {start} but ends at {end}"
      :touches_itself(point) => "the outline touches itself at {point}"
      :touches_itself_far_along => "the outline touches itself, too far along to say where"
    }
  }
}

// Each point is one step from the next, the last is one step from the first, and none repeats.
pub type Outline { pub readonly points: List<Point> } where points.size >= 3

// Only tests pass their own `max_triangles`.
pub fn Outline.walk(start: Point, walks: [Walk], max_triangles: Size = 2 * max_pieces) -> Outline {
  claim if succeeds { area_of(walks) <= max_triangles }
  claim if fails TooLarge(_) { area_of(walks) > max_triangles }

  // This is found by arithmetic first, so that a mistyped length is refused without being walked.
  end = end_of(start, walks)
  if end != start { fail Flaw.not_closed(start, end) }

  length = walks.sum(walk => walk.times * walk.steps.size)
  if length < 3 { fail Flaw.too_short }

  // A loop that doesn't touch itself has at most two more steps than triangles (Pick's theorem), so
  // this gets past the end of any that's allowed. It comes first, since a loop that goes around
  // twice has its area counted twice.
  points = first_points(start, walks, at_most: max_triangles + 3)
  area = area_of(walks)
  if length > area + 2 { fail Flaw.touches_itself_far_along }
  if area > max_triangles { fail TooLarge {} }
  Outline { points }
}

// Fails if any of them repeats.
fn first_points(start: Point, walks: [Walk], at_most: Int) -> List<Point> {
  var visited = Set<Point>(), here = start
  for walk in walks {
    for _ in 0..walk.times {
      for direction in walk.steps {
        if not visited.add(here) { fail Flaw.touches_itself(here) }
        if visited.size == at_most { return visited.into_list() }
        here = here.step(direction)
      }
    }
  }

  visited.into_list()
}

// How many triangles a closed walk encloses, by the shoelace formula.
fn area_of(walks: [Walk]) -> i128 {
  var area = i128(0), start = Point.at(0, 0)
  for walk in walks {
    // Each repeat lies further along one line, so it sweeps as much as the first.
    var here = start
    for step in walk.steps {
      area += i128(walk.times) * (here.x * step.dy - here.y * step.dx)
      here = here.step(step)
    }

    start = end_of(start, [walk])
  }

  area.abs()
}

fn end_of(start: Point, walks: [Walk]) -> Point {
  Point {
    x: start.x + walks.sum(walk => walk.times * walk.steps.sum(step => step.dx)),
    y: start.y + walks.sum(walk => walk.times * walk.steps.sum(step => step.dy)),
  }
}

// The saw-toothed edge of `rows` rows of `across` whole cubes, which the plain tumbling pattern
// fits exactly. Every second row is set half a cube to the right.
pub fn Outline.room(across: Size, rows: Size) -> Outline {
  require across >= 1, rows >= 1

  // Each cube is three pieces.
  claim fails == (3 * across * rows > 3_000_000)

  if across > max_pieces / 3 / rows { fail TooLarge {} }

  var right_side: List<Direction> = [:n], left_side: List<Direction> = [:s]
  for row in 1..rows {
    right_side.extend([if row % 2 == 1 { :ne } else { :nw }, :n])
  }

  for row in reverse 1..rows {
    left_side.extend([if row % 2 == 1 { :sw } else { :se }, :s])
  }

  walks = [
    Walk { times: across, steps: [:se, :ne] },
    Walk { times: 1, steps: right_side },
    Walk { times: across, steps: [:nw, :sw] },
    Walk { times: 1, steps: left_side },
  ]

  Outline.walk(Point.at(0, 1), walks) catch _ { panic("a room's edge is a simple loop") }
}

// The triangles inside, from left to right and bottom to top.
pub fn Outline.triangles(self) -> List<Triangle> {
  var crossings = List<Crossing>()
  for index, from in @points {
    to = @points[(index + 1) % @points.size]
    if from.x != to.x { crossings.push((min(from.x, to.x), from.y + to.y)) }
  }

  crossings.sort()

  var triangles = List<Triangle>()
  each_triangle_inside(crossings, triangle => triangles.push(triangle))
  triangles
}
