// The frame of plain cubes that a plan can ask for around its hills.
import ./grid { Direction, Point }
import ./relief { Relief }
import ./site { Site }

// The points that are `margin_steps` or fewer from the site's rim. The relief of any of its floors
// will do. Only steps within the floor are tried, since any way out of it leads through the rim.
pub fn points_in_margin(site: Site, relief: Relief, margin_steps: Size?) -> List<Point> {
  claim if margin_steps is none { result.is_empty() }

  steps = margin_steps else return []
  var found = Set.of(site.border.rim()), done = 0
  for _ in 0..steps {
    reached = found.size
    if done == reached { break }
    for index in done..reached {
      for direction in Direction.all {
        next = found.key_at(index).step(direction)
        if relief.points.has(next) { found.add(next) }
      }
    }

    done = reached
  }

  found.into_list()
}
