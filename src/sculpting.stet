// Reshapes a floor toward its hints, one flip at a time.
import ./fitting { Wish, fit }
import ./floor { Floor }
import ./grid { Direction, Point, Wood }
import ./landscape { Hint, height_at }
import ./margin { points_in_margin }
import ./relief { Relief, thirds_per_cube }
import ./site { Site }

pub data Flips { added: Int = 0, removed: Int = 0 }

pub fn Flips.total(self) -> Int { @added + @removed }

pub data Sculpture { floor: Floor, flips: Flips }

// Lays the plain pattern where `paired` was, and flips it into the landscape. Each hint has to be
// at a point of the floor.
pub fn sculpt(
  paired: Floor,
  hints: [Hint],
  flip_limit: Int? = none,
  margin_steps: Size? = none,
) -> Sculpture {
  claim identical(result.floor.site, paired.site)

  site = paired.site
  goal = goal_for(site, Relief.of(paired), hints, margin_steps)
  var floor = starting_heights(site, goal).floor(site) else panic("fitted heights make a floor")
  flips = flip_toward(edit floor, goal, flip_limit)
  Sculpture { floor, flips }
}

// The hints and the margin are settled first and then held, so that the slopes between them can't
// pull one away.
fn goal_for(site: Site, from: Relief, hints: [Hint], margin_steps: Size?) -> Relief {
  summits = fit(site, from, [], wishes_of(hints))
  if margin_steps is none {
    return fit(site, summits, points_of(hints), slopes_around(summits, hints))
  }

  margin_points = points_in_margin(site, from, margin_steps)
  framed = with_frame(site, summits, hints, margin_points)

  // The slopes are rounded as they would be with no margin, so that they keep their shape.
  slopes = slopes_around(framed, hints).map(wish => wish.rounded(summits))
  fit(site, framed, points_of(hints) + margin_points, slopes)
}

// If some floor meets all the hints, the user has to get one, so the margin is only as level as
// they allow. Otherwise it comes first, and cuts them back.
fn with_frame(site: Site, summits: Relief, hints: [Hint], margin_points: [Point]) -> Relief {
  if hints.all(hint => summits.cubes(hint.point) == hint.cubes) {
    fit(site, summits, points_of(hints), ground_at(margin_points))
  } else {
    fit(site, fit(site, summits, [], ground_at(margin_points)), margin_points, wishes_of(hints))
  }
}

fn slopes_around(summits: Relief, hints: [Hint]) -> List<Wish> {
  settled = hints.filter_map(hint => hint.cut_back(summits.cubes(hint.point)))
  summits.points.map(point => Wish { point, cubes: height_at(settled, point) })
}

fn points_of(hints: [Hint]) -> List<Point> { hints.map(hint => hint.point) }

fn wishes_of(hints: [Hint]) -> List<Wish> {
  hints.map(hint => Wish { point: hint.point, cubes: F64(hint.cubes) })
}

fn ground_at(points: [Point]) -> List<Wish> { points.map(point => Wish { point, cubes: 0.0 }) }

// No flip can change the height of a fixed piece, and one that stayed on the ground would leave a
// pit in a hill. So the floor starts as plain as it can be with those already at their final
// heights.
fn starting_heights(site: Site, goal: Relief) -> Relief {
  ground = goal.points.map(point => Wish { point, cubes: 0.0 })
  fit(site, goal, site.fixed.map(piece => piece.foot), ground)
}

// Every flip is a step toward the goal, and one is always possible until the goal is reached: of
// the points that are too low, the lowest is in a nook, and of those too high, the highest is on a
// cube.
fn flip_toward(edit floor: Floor, goal: Relief, limit: Int?) -> Flips {
  claim identical(floor.site, (old floor).site)
  claim every wood: Wood { floor.count(wood) == (old floor).count(wood) }

  var heights = Relief.of(floor).heights, flips = Flips {}, waiting = Deque<Int>()
  for index in 0..heights.size { waiting.push_back(index) }

  while flips.total() != limit and waiting.pop_front() is some(index) {
    if heights[index] == goal.heights[index] { continue }
    center = goal.points.key_at(index)
    is_low = heights[index] < goal.heights[index]
    if not floor.flip(center, if is_low { :add_cube } else { :remove_cube }) { continue }

    if is_low {
      heights[index] += thirds_per_cube
      flips.added += 1
    } else {
      heights[index] -= thirds_per_cube
      flips.removed += 1
    }

    // A flip can only make way for others next to it.
    for direction in Direction.all { waiting.push_back(goal.index(center.step(direction))) }
  }

  if flips.total() != limit and heights != goal.heights { panic("the flips got stuck") }
  flips
}
