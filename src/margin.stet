// The frame of plain cubes that a plan can ask for around its hills.
import ./grid { Direction, Point }

// The floor's `points` that are this many steps or fewer from its rim. Only steps within the floor
// are tried, since any way out of it leads through the rim.
pub fn margin_of(points: Set<Point>, rim: [Point], steps: Size) -> List<Point> {
  var margin = Set.of(rim), done = 0
  for _ in 0..steps {
    reached = margin.size
    if done == reached { break }
    for index in done..reached {
      for direction in Direction.all {
        next = margin.key_at(index).step(direction)
        if points.has(next) { margin.add(next) }
      }
    }

    done = reached
  }

  margin.into_list()
}
