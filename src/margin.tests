import server/scenarios { run_command }
import ./command { closet, hall, outcome, with_tool }
import ./model { is_within }
import ./outline { Outline }
import ./samples { any_floor, measured, random_room, walled }
import ./surveyor { edge_of }

fn expect_margins(site: Site, edge: [Point]) {
  relief = Relief.of(any_floor(site))
  for steps in [1, 2, 3, 1_000_000_000] {
    expected = relief.points.keys().filter(point => is_within(steps, point, edge))
    expect Set.of(points_in_margin(site, relief, steps)) == Set.of(expected)
  }
}

test "a room's margin is the points that are near its outline" {
  edge = Outline.room(each(1, 2, 7), each(1, 2, 7, 8))
  expect_margins(Site.new(edge), edge.points)
}

test "a measured room's margin is the points that are near a cut piece's corner" (seed: Int) {
  survey = random_room(seed)
  expect_margins(walled(survey), edge_of(survey))
}

test "a wall that runs along a grid line has its margin too" {
  far = each(-500, 500)
  survey = measured(100, [(0, -500), (far, -500), (far, 500), (0, 500)])
  expect_margins(walled(survey), edge_of(survey))
}

test "a margin stops the slopes, and changes no count and no cut" with scenarios {
  set_time_limit(120s)
  ell = "side 100\nwalls 0,0 5200,0 5200,2400 3400,2400 3400,4100 600,4100 0,3500\n"
  square = "side 100\nwalls 0,0 -2000,0 -2000,-2000 0,-2000\n"
  (before, steps, after, added, removed) = each(
    (hall, 3, "hint 24,18 2 reach 1000000", 1699, 0),
    (ell, 2, "hint 20,18 -3 reach 1000000", 0, 3081),
    ("", 1, square + "hint -12,-10 1 reach 1000000", 218, 0),
    ("room 12 10\n", 2, "hint 12,8 1 reach 1000000", 146, 0),
    (hall + "hint 24,18 2\n", 3, "", 311, 0),
    (closet, 1_000_000_000, "", 0, 0),
  )

  with_tool(() => {
    given = "{before}margin {steps}\n{after}"
    ran = run_command("- -o floor.svg", input: given)
    expect ran.exit_code == 0 and ran.stdout == ""
    expect ran.stderr.lines()[3..]
      == ["flips: {added + removed} ({added} added a cube, {removed} removed one)"]
    expect ran.stderr.lines()[..3] == run_command("-", input: before + after).stderr.lines()[..3]

    listed = run_command("- --cuts", input: given)
    marginless = run_command("- --cuts", input: before + after)
    expect listed.exit_code == marginless.exit_code and listed.stdout == marginless.stdout
  })
}

test "a margin gives way to a hint that can be met, and cuts back one that can't" with scenarios {
  with_tool(() => {
    plan = "room 12 10\nmargin 1000000000\n"
    expect outcome("-", plan + "hint 12,8 1")[1..]
      == ["the margin gave way at 4 of its points, starting at 11,8"]
    expect outcome("-", plan + "hint 12,8 9") == [
      "flips: 0 (0 added a cube, 0 removed one)",
      "missed the hint at 12,8: wanted 9, reached 0",
    ]
  })
}
