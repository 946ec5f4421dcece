// Finds the heights that a real floor can have and that come nearest to some wishes.
//
// Heights belong to a floor just when no step north, southeast or southwest climbs by more than
// one. So raising a point can force its neighbors up, and they theirs, and how far it spreads is a
// question of shortest paths. Everything here is a *lift*: whole cubes added to a known floor.
import graph
import ./grid { Point }
import ./relief { Relief, thirds_per_cube }
import ./site { Site }

// A height in cubes, which needn't be whole or possible.
pub data Wish { point: Point, cubes: F64 }

// The whole cubes to add to a height, to come nearest to the wish.
fn Wish.lift_from(self, height: Int) -> F64 {
  (@cubes - F64(height) / F64(thirds_per_cube) + 0.5).floor()
}

// The wish as `fit` would round it, if its point started at this height. A wish that's midway
// between two heights goes by a float's last digit, so it may round the other way from another.
pub fn Wish.rounded_from(self, height: Int) -> Wish {
  Wish { ..self, cubes: F64(height) / F64(thirds_per_cube) + @lift_from(height) }
}

// Returns the heights of another floor of the site, which agrees with `from` at the `kept` points.
//
// Each wish is first cut back to what it could get by itself. If the wishes then conflict, the
// floor midway between the highest that's under them all and the lowest that's over them all makes
// the worst miss as small as it can be. From there, each wish takes whatever the others can spare.
// A point with no wish is left as low as it can go.
pub fn fit(site: Site, from: Relief, kept: [Point], wishes: [Wish]) -> Relief {
  slack = Slack.of(site, from)
  anchors = (site.border.rim() + kept).map(point => Lift { index: from.index(point), cubes: 0 })
  most = slack.highest_under(anchors)
  least = slack.lowest_over(anchors)

  targets = anchors + wishes.map(wish => {
    index = from.index(wish.point)
    wanted = wish.lift_from(from.heights[index])
    Lift { index, cubes: wanted.to_int_clamped(least[index], most[index]) }
  })

  under = slack.highest_under(targets)
  over = slack.lowest_over(targets)
  midway = List.filled_by(under.size, index => (under[index] + over[index]).floor_div(2))

  // What's too low rises as far as it can, and then what's too high sinks.
  ceilings =
    targets.map(target => Lift { ..target, cubes: max(target.cubes, midway[target.index]) })
  raised = slack.highest_under(ceilings)
  props = targets.map(target => Lift { ..target, cubes: min(target.cubes, raised[target.index]) })
  lifts = slack.lowest_over(props)

  heights =
    List.filled_by(lifts.size, index => from.heights[index] + thirds_per_cube * lifts[index])

  Relief { points: from.points, heights }
}

data Lift { index: Size, cubes: Int }

// Each link's end may be lifted more than its start, but only by the link's `spare` cubes.
type Slack { links: graph.Network, reversed: graph.Network, spare: List<u32> }

fn Slack.of(site: Site, relief: Relief) -> Slack {
  var links = List<(Int, Int)>(), spare = List<u32>()
  each_limit(site, (from, to, climb) => {
    (start, end) = (relief.index(from), relief.index(to))
    links.push((start, end))
    spare.push(u32((relief.heights[start] + climb - relief.heights[end]) / thirds_per_cube))
  })

  network = graph.Network.from_edges(relief.points.size, links) else panic("over a billion edges")
  Slack { links: network, reversed: network.reversed(), spare }
}

// Passes on two points, and the most that a floor may climb from the first to the second.
fn each_limit(site: Site, limit: fn(Point, Point, Int)) {
  // An edge that's left out here is on the rim, where nothing moves.
  for triangle in site.triangles {
    if triangle.pointing == :left { continue }
    [base, top, tip] = triangle.corners()
    limit(base, top, 1)
    limit(top, tip, 1)
    limit(tip, base, 1)
  }

  // A fixed piece can rise or sink, but only as a whole.
  for piece in site.fixed { limit(piece.corners().near, piece.corners().far, -2) }
}

// The greatest lift at each point that exceeds none of the given ones.
fn Slack.highest_under(self, lifts: [Lift]) -> List<Int> { spread(@links, @spare, lifts) }

// The least lift at each point that falls short of none of the given ones.
fn Slack.lowest_over(self, lifts: [Lift]) -> List<Int> {
  drops = lifts.map(lift => Lift { ..lift, cubes: -lift.cubes })
  spread(@reversed, @spare, drops).map(drop => -drop)
}

// For each point, the least sum of a start's cubes and the cost of a path from there.
fn spread(links: graph.Network, costs: [u32], starts: [Lift]) -> List<Int> {
  base = starts.map(start => start.cubes).min() else panic("the rim is always a start")
  var search = graph.Search.new(links.graph.node_count)

  // allow(slow-guard): it's one more pass over the starts, once for each search.
  search.start(starts.map(start => graph.Step { to: start.index, cost: u32(start.cubes - base) }))
  while search.next() is not none { search.relax_out_edges(links, costs, _ => 0) }

  List.filled_by(links.graph.node_count, index => {
    base + (search.paths.cost(index) else panic("every point is linked to the rim"))
  })
}
