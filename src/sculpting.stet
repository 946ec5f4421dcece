// Reshapes a floor toward its hints, one flip at a time.
import ./floor { Floor }
import ./grid { Direction, Wood }
import ./heights { goal_for, starting_heights }
import ./landscape { Hint }
import ./relief { Relief, thirds_per_cube }

pub data Flips { added: Int = 0, removed: Int = 0 }

pub fn Flips.total(self) -> Int { @added + @removed }

pub data Sculpture { floor: Floor, flips: Flips }

// Lays the plain pattern where `paired` was, and flips it into the landscape. Each hint has to be
// at a point of the floor.
pub fn sculpt(
  paired: Floor,
  hints: [Hint],
  flip_limit: Int? = none,
  margin_steps: Size? = none,
) -> Sculpture {
  claim identical(result.floor.site, paired.site)

  site = paired.site
  goal = goal_for(site, Relief.of(paired), hints, margin_steps)
  var floor = starting_heights(site, goal).floor(site) else panic("fitted heights make a floor")
  flips = flip_toward(edit floor, goal, flip_limit)
  Sculpture { floor, flips }
}

// Every flip is a step toward the goal, and one is always possible until the goal is reached: of
// the points that are too low, the lowest is in a nook, and of those too high, the highest is on a
// cube.
fn flip_toward(edit floor: Floor, goal: Relief, limit: Int?) -> Flips {
  claim identical(floor.site, (old floor).site)
  claim every wood: Wood { floor.count(wood) == (old floor).count(wood) }

  var heights = Relief.of(floor).heights, flips = Flips {}, waiting = Deque<Int>()
  for index in 0..heights.size { waiting.push_back(index) }

  while flips.total() != limit and waiting.pop_front() is some(index) {
    if heights[index] == goal.heights[index] { continue }
    center = goal.points.key_at(index)
    is_low = heights[index] < goal.heights[index]
    if not floor.flip(center, if is_low { :add_cube } else { :remove_cube }) { continue }

    if is_low {
      heights[index] += thirds_per_cube
      flips.added += 1
    } else {
      heights[index] -= thirds_per_cube
      flips.removed += 1
    }

    // A flip can only make way for others next to it.
    for direction in Direction.all { waiting.push_back(goal.index(center.step(direction))) }
  }

  if flips.total() != limit and heights != goal.heights { panic("the flips got stuck") }
  flips
}
