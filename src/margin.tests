import ./model { is_within }
import ./outline { Outline }
import ./relief { Relief }
import ./samples { any_floor, walled }
import ./site { Site }
import ./surveyor { edge_of, measured, random_room }

fn expect_margins(site: Site, edge: [Point]) {
  points = Relief.of(any_floor(site)).points
  for steps in [1, 2, 3, 1_000_000_000] {
    expected = points.keys().filter(point => is_within(steps, point, edge))
    expect Set.of(margin_of(points, site.border.rim(), steps)) == Set.of(expected)
  }
}

test "a room's margin is the points that are near its outline" {
  edge = Outline.room(each(1, 2, 7), each(1, 2, 7, 8))
  expect_margins(Site.new(edge), edge.points)
}

test "a measured room's margin is the points that are near a cut piece's corner" (seed: Int) {
  survey = random_room(seed)
  expect_margins(walled(survey), edge_of(survey))
}

test "a wall that runs along a grid line has its margin too" {
  far = each(-500, 500)
  survey = measured(100, [(0, -500), (far, -500), (far, 500), (0, 500)])
  expect_margins(walled(survey), edge_of(survey))
}
