// Outlines, rooms and floors for the other modules' tests.
import random
import ./floor { Floor }
import ./grid { Direction, Point, Triangle, Wood }
import ./outline { Outline, Walk }
import ./pairing { pair }
import ./site { Site }
import ./survey { Survey }
import ./walls { Corner, Walls }

pub fn polygon(sides: [(Size, Direction)]) -> Outline {
  walks = sides.map(((times, direction)) => Walk { times, steps: [direction] })
  Outline.walk(Point.at(0, 0), walks)
}

// Its lower left corner is 0,0.
pub fn hexagon(side: Size) -> Outline {
  polygon([(side, :se), (side, :ne), (side, :n), (side, :nw), (side, :sw), (side, :s)])
}

// The directions that lead around an outline from its first point.
pub fn steps_around(edge: Outline) -> List<Direction> {
  List.filled_by(edge.points.size, index => {
    (from, to) = (edge.points[index], edge.points[(index + 1) % edge.points.size])
    Direction.all.first_where(direction => from.step(direction) == to) else panic("it's one step")
  })
}

// The same shape, starting from this column and row.
pub fn moved(edge: Outline, column: Int, row: Int) -> Outline {
  Outline.walk(Point.at(column, row), [Walk { times: 1, steps: steps_around(edge) }])
}

// A random patch of about `size` triangles, with the outline that goes around it. It's grown a
// triangle at a time, or with `by_pairs` two at a time, which makes sure that it can be filled.
pub fn patch(seed: Int, size: Int, by_pairs: Bool) -> (Outline, Set<Triangle>) {
  var rng = random.new(seed)
  first = Triangle { base: Point.at(0, 0), pointing: :right }
  var triangles = Set.of([first, first.partner(:maple)])
  var edge = outline_of(triangles) else panic("a rhombus has an outline")
  while triangles.size < size {
    added = random_neighbor(triangles.key_at(rng.below(triangles.size)), edit rng)
    additions = Set.of([added, if by_pairs { random_neighbor(added, edit rng) } else { added }])
    if triangles.has_any(additions) { continue }

    grown = triangles.union(additions)
    edge = outline_of(grown) else continue
    triangles = grown
  }

  (edge, triangles)
}

fn random_neighbor(triangle: Triangle, edit rng: random.Rng) -> Triangle {
  triangle.partner(Wood.all[rng.below(3)])
}

// Returns none unless the triangles have a single edge that doesn't touch itself.
fn outline_of(triangles: Set<Triangle>) -> Outline? {
  var sides = Set<(Point, Point)>()
  for triangle in triangles {
    var clockwise = triangle.corners()
    if triangle.pointing == :left { clockwise.reverse() }
    for index, from in clockwise {
      to = clockwise[(index + 1) % 3]
      if not sides.swap_remove((to, from)) { sides.add((from, to)) }
    }
  }

  next = Map.of_pairs(sides.keys())
  start = sides.key_at(0).0
  var steps = List<Direction>(), here = start
  for _ in 0..sides.size {
    steps.push(try Direction.all.first_where(direction => here.step(direction) == next[here]))
    here = next[here]
  }

  Outline.walk(start, [Walk { times: 1, steps }]) catch _ { none }
}

// Tries to fix this many pieces at random. They may leave the site impossible.
pub fn fix_at_random(edit site: Site, seed: Int, attempts: Int) {
  var rng = random.new(seed)
  for _ in 0..attempts {
    triangle = site.triangles.key_at(rng.below(site.triangles.size))
    piece = triangle.piece(Wood.all[rng.below(3)])
    if site.open.has(piece.half(:left)) and site.open.has(piece.half(:right)) { site.fix(piece) }
  }
}

pub fn any_floor(site: Site) -> Floor {
  :filled(floor) = pair(site) else panic("the site can be filled")
  floor
}

pub fn measured(side: Int, corners: [(Int, Int)]) -> Survey {
  Survey { side, walls: Walls.join(corners.map(((x, y)) => Corner { x, y })) }
}

// A room within five sides of zero, which suits surveyor.tests. Its corners are often at round
// numbers, so that its walls run along grid lines and through grid points. Some rooms are smaller
// than a piece.
pub fn random_room(seed: Int) -> Survey {
  var rng = random.new(seed)
  side = [10, 11, 75, 100][rng.below(4)]
  (unit, span) = [(1, 5), (1, 5 * side), (side / 2, 10), (side, 2), (side, 5)][rng.below(5)]
  count = rng.between(3, 8)
  loop {
    corners = List.filled_by(count, _ => {
      Corner { x: unit * rng.between(-span, span), y: unit * rng.between(-span, span) }
    })

    walls = Walls.join(corners) catch _ { continue }
    return Survey { side, walls }
  }
}

pub fn walled(survey: Survey) -> Site { Site.within(survey, survey.layout()) }

// The two kinds of room that can have a margin.
pub type Room = saw_toothed(across: Size, rows: Size) | measured(Survey)

// A saw-toothed one has up to `most_cubes` each way. It has its own stream of numbers, so that its
// size isn't tied to what a test goes on to draw from the same seed.
pub fn any_room(is_measured: Bool, seed: Int, most_cubes: Size = 9) -> Room {
  if is_measured { return :measured(random_room(seed)) }
  var rng = random.stream(seed, 1)
  :saw_toothed(rng.between(1, most_cubes), rng.between(1, most_cubes))
}

pub fn Room.site(self) -> Site {
  match self {
    :saw_toothed(across, rows) => Site.new(Outline.room(across, rows))
    :measured(survey) => walled(survey)
  }
}

pub fn random_floor(edge: Outline, seed: Int) -> Floor { stirred(Site.new(edge), seed) }

// One of the site's floors, after some random flips.
pub fn stirred(site: Site, seed: Int) -> Floor {
  var floor = any_floor(site), rng = random.new(seed)
  for _ in 0..rng.below(20 * floor.site.triangles.size) {
    center = floor.site.triangles.key_at(rng.below(floor.site.triangles.size)).base
    _ = floor.flip(center, :add_cube) or floor.flip(center, :remove_cube)
  }

  floor
}

pub type Kind = room | hexagon | patch

// A small outline that can be filled.
pub fn fillable(kind: Kind, seed: Int) -> Outline {
  var rng = random.new(seed)
  match kind {
    :room => Outline.room(rng.between(1, 6), rng.between(1, 6))
    :hexagon => hexagon(rng.between(1, 5))
    :patch => patch(seed, rng.below(60), by_pairs: true).0
  }
}
