// Chooses the heights that a floor's flips start from, and those that they end at.
import ./fitting { Wish, fit }
import ./grid { Point }
import ./landscape { Hint, height_at }
import ./margin { points_in_margin }
import ./relief { Relief }
import ./site { Site }

// Heights that are settled a few wishes at a time. Each wish's point is then held, so whatever is
// settled first outranks all that follows.
type Draft { relief: Relief, held: List<Point> = [] }

fn Draft.settle(self, site: Site, wishes: [Wish]) -> Draft {
  relief = fit(site, @relief, @held, wishes)
  Draft { relief, held: @held + wishes.map(wish => wish.point) }
}

// `from` may be the relief of any floor of the site. The site's border and fixed pieces outrank
// every wish, and the slopes come last.
pub fn goal_for(site: Site, take from: Relief, hints: [Hint], margin_steps: Size?) -> Relief {
  hinted = hints.map(hint => Wish { point: hint.point, cubes: F64(hint.cubes) })
  blank = Draft { relief: from }
  hints_alone = blank.settle(site, hinted)
  can_meet_hints = hints.all(hint => hints_alone.relief.cubes(hint.point) == hint.cubes)

  // If some floor meets all the hints, the user has to get one, so they outrank the margin.
  // Otherwise it outranks them.
  with_margin = margin_steps.map(steps => {
    level = points_in_margin(site, blank.relief, steps).map(ground_at)
    if can_meet_hints {
      hints_alone.settle(site, level)
    } else {
      blank.settle(site, level).settle(site, hinted)
    }
  })

  settled = with_margin else hints_alone
  settled.settle(site, slopes_around(hints, settled.relief, hints_alone.relief)).relief
}

// A wish for every point, which follows the hints as far as they got in `settled`. Each is rounded
// as it would be with no margin, so that the slopes keep their shape inside one.
fn slopes_around(hints: [Hint], settled: Relief, hints_alone: Relief) -> List<Wish> {
  shaping = hints.filter_map(hint => hint.cut_back_or_drop(settled.cubes(hint.point)))
  List.filled_by(hints_alone.points.size, index => {
    point = hints_alone.points.key_at(index)
    Wish { point, cubes: height_at(shaping, point) }.rounded_from(hints_alone.heights[index])
  })
}

// No flip can change the height of a fixed piece, and one that stayed on the ground would leave a
// pit in a hill. So the floor starts as plain as it can be with those already at their final
// heights.
pub fn starting_heights(site: Site, goal: Relief) -> Relief {
  fit(site, goal, site.fixed.map(piece => piece.foot), goal.points.map(ground_at))
}

fn ground_at(point: Point) -> Wish { Wish { point, cubes: 0.0 } }
