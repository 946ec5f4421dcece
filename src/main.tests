// These tests run the real main on a simulated machine.
import random
import server/scenarios { CommandResult, check_all_or_nothing, read_file, run_command }
import ./command { closet, hall, outcome, pantry, refusal, with_tool }
import ./floor { Floor }
import ./grid { Piece, Triangle }
import ./model { cubes_on, is_within }
import ./outline { Outline }
import ./samples { Kind, fillable, moved, random_floor, steps_around, stirred, walled }
import ./site { Site }
import ./survey { Survey }
import ./surveyor { cubes_above_plain, edge_of, has_mark, mark_of, pieces_of, random_room }
import ./viewer { view, view_room }

test "the picture is printed or saved, and the counts are reported" with scenarios {
  with_tool(() => {
    printed = run_command("-", input: pantry)
    expect printed.exit_code == 0 and printed.stdout.starts_with("<svg ")
    expect printed.stderr
      == "maple: 6\ncherry: 6\nwalnut: 6\nflips: 0 (0 added a cube, 0 removed one)\n"
    expect run_command("pantry -o pantry.svg") == CommandResult { stderr: printed.stderr }
    expect read_file("pantry.svg") == printed.stdout
  })
}

test "each wood is given its own count, which includes its fixed pieces" with scenarios {
  with_tool(() => {
    // In any floor of a hexagon, a wood's count is the product of the walls that its sides run
    // along.
    walls = "start 0,0\nwalk 2 se\nwalk 3 ne\nwalk 5 n\nwalk 2 nw\nwalk 3 sw\nwalk 5 s\n"
    ran = run_command("-", input: walls + each("", "fix maple 2,1\nfix walnut 2,4", "hint 2,2 -9"))
    expect ran.stderr.starts_with("maple: 6\ncherry: 10\nwalnut: 15\n")
  })
}

test "a hint is met if it can be, and reported if it isn't" with scenarios {
  with_tool(() => {
    expect outcome("-", "room 1 1\nhint 1,1 -1") == ["flips: 1 (0 added a cube, 1 removed one)"]
    expect outcome("-", "room 1 1\nhint 1,1 -1000000000") == [
      "flips: 1 (0 added a cube, 1 removed one)",
      "missed the hint at 1,1: wanted -1000000000, reached -1",
    ]

    unmoved: List<Text> = [
      "flips: 0 (0 added a cube, 0 removed one)",
      "missed the hint at 1,1: wanted -1, reached 0",
    ]
    expect outcome("-", "room 1 1\nhint 1,1 -1\nfix maple 1,1") == unmoved
    expect outcome("- --flips 0", "room 1 1\nhint 1,1 -1") == unmoved
  })
}

test "every missed hint is reported, in the plan's order, and no other" with scenarios {
  with_tool(() => {
    // A cube in a single row can be taken away, but nothing can be put on it.
    plan = "room 4 1\nhint 7,1 2\nhint 3,1 -1\nhint 1,1 -5\nhint 5,1 0\nhint 0,1 1"
    expect outcome("-", plan)[1..] == [
      "missed the hint at 7,1: wanted 2, reached 0",
      "missed the hint at 1,1: wanted -5, reached -1",
      "missed the hint at 0,1: wanted 1, reached 0",
    ]
  })
}

test "the picture is a floor of the plan, and the summary is true of it" (
  kind: Kind,
  seed: Int,
  is_wild: Bool,
  flip_limit: u8?,
) with scenarios {
  set_time_limit(120s)
  var rng = random.new(seed)
  edge = moved(fillable(kind, seed), rng.between(-50, 50), rng.between(-50, 50))
  witness = random_floor(edge, seed)
  possible = cubes_on(witness)
  fixed = rng.sample(witness.pieces(), rng.below(5))
  hints = rng.sample(possible.keys(), rng.below(7)).map(point => {
    (point, if is_wild { rng.between(-3, 3) } else { possible[point] })
  })

  var plan = "start {edge.points[0]}\n"
  for direction in steps_around(edge) { plan.add("walk 1 {direction}\n") }
  for piece in fixed { plan.add("fix {piece.wood} {piece.foot}\n") }
  for (point, cubes) in hints { plan.add("hint {point} {cubes}\n") }

  with_tool(() => {
    ran = run_command(
      if flip_limit is some(limit) { "- --flips {limit}" } else { "-" },
      input: plan,
    )
    expect ran.exit_code == 0

    seen = view(ran.stdout, edge).pieces()
    floor = Floor.lay(Site.new(edge), seen) else panic("the picture isn't an exact cover")
    expect fixed.all(piece => seen.has(piece))

    reached = cubes_on(floor)
    missed = hints.filter(((point, cubes)) => reached[point] != cubes)
    expect is_wild or flip_limit is not none or missed.is_empty()

    lines = ran.stderr.lines().map(line => "{line}")
    expect lines[..3] == Wood.all.map(wood => "{wood}: {seen.count(piece => piece.wood == wood)}")
    expect lines[4..] == missed.map(((point, cubes)) => {
      "missed the hint at {point}: wanted {cubes}, reached {reached[point]}"
    })
  })
}

const hills: [u8] = embed "../examples/hills.plan"
const hexagon: [u8] = embed "../examples/hexagon.plan"
const measured: [u8] = embed "../examples/measured.plan"
const impossible: [u8] = embed "../examples/impossible.plan"

test "the examples do what README.md says" with scenarios {
  with_tool(() => {
    expect outcome("-", hills.utf8_lossy()) == ["flips: 1871 (1557 added a cube, 314 removed one)"]
    expect outcome("-", hexagon.utf8_lossy()).size == 1
    expect outcome("-", measured.utf8_lossy()).size == 1
    expect run_command("-", input: impossible.utf8_lossy()).exit_code == 1
  })
}

test "the guide is only drawn on request" with scenarios {
  with_tool(() => {
    expect run_command("pantry --guide").stdout.contains("id=\"rulers\"")
    expect not run_command("pantry").stdout.contains("id=\"rulers\"")
  })
}

test "the guide marks each of the plan's hints and fixed pieces" with scenarios {
  with_tool(() => {
    plan = "room 3 2\nhint 1,1 -1\nhint 4,3 7\nfix maple 3,1\nfix cherry 5,0"
    picture = view(run_command("- --guide", input: plan).stdout, Outline.room(3, 2))
    marks = picture.inside("marks")
    expect picture.shapes_in(marks[0]).size == 2
    expect marks.filter(mark => mark.name == "text").map(mark => mark.text) == ["-1", "7"]

    disks = marks.filter(mark => mark.name == "circle")
    expect picture.points_at(disks.map(disk => (disk.number("cx"), disk.number("cy"))))
      == [Point.at(1, 1), Point.at(4, 3)]
  })
}

test "an impossible outline exits with 1, and is explained in words and a picture" with scenarios {
  with_tool(() => {
    expect run_command("- -o why.svg", input: "start 0,0\nwalk 1 n se sw") == refusal(
      1,
      "no floor fits: the triangle with corners 0,0 0,1 1,0 has no free neighbor to pair with",
    )
    expect (read_file("why.svg") else "").contains("need a partner: 1")
  })
}

fn expect_marked(plan: Str, count: Int) {
  ran = run_command("- -o why.svg", input: plan)
  expect ran.exit_code == 1 and ran.stdout == ""
  expect ran.stderr.contains(": {count} triangles that point right have only {count - 1} free")
  expect (read_file("why.svg") else "").contains(">need a partner: {count}<")
  expect read_file("why.svg") == run_command("-", input: plan).stdout
}

test "a few triangles are marked if they're enough, and always the same ones" with scenarios {
  with_tool(() => {
    walls = "start 0,0\nwalk 7 se\nwalk 10 ne\nwalk 7 n\nwalk 10 nw\nwalk 7 sw\nwalk 10 s\n"
    expect_marked(walls + "fix walnut 11,9\nfix walnut 15,7\n", 4)
    expect_marked("start -3,-5\nwalk 1 n nw sw n n n ne se n se se sw se s s nw s sw\n", 2)
  })
}

test "an impossible plan's picture replaces the old floor" with scenarios {
  with_tool(() => {
    expect run_command("- -o old.svg", input: impossible.utf8_lossy()).exit_code == 1
    expect (read_file("old.svg") else "").contains(">partners available: 5<")
  })
}

test "a floor at the furthest corner of the grid is the same as one nearby" with scenarios {
  with_tool(() => {
    column = each(-1_000_000_000, 999_999_998)
    row = each(-1_000_000_000, 999_999_998)
    plan = "start {column},{row}\nwalk 1 se ne n nw sw s\nhint {column + 1},{row} -2"
    ran = run_command("- --guide", input: plan)
    edge = moved(Outline.room(1, 1), column, row)
    expect view(ran.stdout, edge).pieces().size == 3
    expect ran.stderr.ends_with("missed the hint at {column + 1},{row}: wanted -2, reached -1\n")
  })
}

test "a bad option exits with 2, and draws nothing" with scenarios {
  with_tool(() => {
    ran = run_command(each("", "pantry --flips -1", "pantry --oak"))
    expect ran.exit_code == 2 and ran.stdout == ""
  })
}

test "a bad plan exits with 2, and leaves the old picture" with scenarios {
  with_tool(() => {
    expect run_command("- -o old.svg", input: "room 3")
      == refusal(2, "line 1: expected `room ACROSS ROWS`")
    expect run_command("x -o old.svg") == refusal(2, "\"x\": no such file or folder")
    expect read_file("old.svg") == "old"
  })
}

test "a lone CR ends a comment, and counts as a line" with scenarios {
  set_time_limit(120s)
  with_tool(() => {
    expect outcome("- -o floor.svg", "room 20 20 # hall\rhint 20,15 3\r")
      == ["flips: 1034 (1034 added a cube, 0 removed one)"]
    expect run_command("-", input: "room 20 20\r\n# hall\r\rhint 20,15 3\nmargin 0\r")
      == refusal(2, `line 5: expected a whole number from 1 to 1000000000, but found "0"`)
  })
}

test "the picture never overwrites the plan" with scenarios {
  with_tool(() => {
    expect run_command("pantry -o ./pantry") == refusal(2, "the picture would overwrite the plan")
    expect read_file("pantry") == pantry
  })
}

test "the picture doesn't overwrite a plan that's piped in" with scenarios {
  with_tool(() => {
    expect run_command("- -o pantry", input: pantry)
      == refusal(2, "the picture would overwrite the plan")
    expect read_file("pantry") == pantry
  })
}

test "a picture that can't be saved exits with 3" with scenarios {
  with_tool(() => {
    expect run_command("pantry -o nowhere/pantry.svg").exit_code == 3
  })
}

test "whatever fails, the picture is the old one or the new one" with scenarios {
  with_tool(() => check_all_or_nothing("pantry -o old.svg"))
}

test "a measured room's summary gives whole and cut pieces, and misses" with scenarios {
  set_time_limit(120s)
  (hint, line) = each(
    ("hint 24,18 2", "walnut: 613 (552 whole, 61 cut)"),
    ("hint 6,18 9", "missed the hint at 6,18: wanted 9, reached 2"),
  )

  with_tool(() => {
    ran = run_command("- -o floor.svg", input: hall + hint)
    expect ran.exit_code == 0 and ran.stdout == "" and ran.stderr.lines().has(line)
    expect ran.stderr.starts_with("maple: 600 (564 whole, 36 cut)\n")
  })
}

test "a hint that gets nothing doesn't flatten another hill" with scenarios {
  set_time_limit(120s)
  (hill, point, cubes, reach, added) =
    each(("hint 24,18 3", "0,18", 1, 100, 1044), ("margin 3\nhint 24,18 2", "3,18", -5, 40, 311))

  with_tool(() => {
    expect outcome("- -o floor.svg", "{hall}{hill}\nhint {point} {cubes} reach {reach}\n") == [
      "flips: {added} ({added} added a cube, 0 removed one)",
      "missed the hint at {point}: wanted {cubes}, reached 0",
    ]
  })
}

test "a mistake in a measured room exits with 2" with scenarios {
  with_tool(() => {
    expect run_command("-", input: hall + "fix walnut 0,3")
      == refusal(2, "line 3: this piece crosses a wall or overlaps a cut piece")
    expect run_command("-", input: "side 100\nwalls 0,0 4200,0 0,3600 4200,3600")
      == refusal(2, "line 2: the walls from 0,0 to 4200,3600 and from 0,3600 to 4200,0 cross")
    expect run_command("-", input: "side 10\nwalls 0,0 20000,0 20000,20000 0,20000")
      == refusal(2, "the outline is too large: a floor can have at most 3000000 pieces")
  })
}

fn plan_of(survey: Survey) -> Text {
  "side {survey.side}\nwalls {survey.walls.all.map(wall => "{wall.from}").join(" ")}\n"
}

fn halves_of(pieces: [Piece]) -> Set<Triangle> {
  Set.of(pieces.flat_map(piece => [piece.half(:left), piece.half(:right)]))
}

test "the picture fills a measured room once, and the summary and the list are true of it" (
  seed: Int,
  flip_limit: u8,
) with scenarios {
  set_time_limit(120s)
  survey = random_room(seed)
  (cut, whole) = pieces_of(survey)
  var rng = random.new(seed), plan = plan_of(survey)
  fixed = rng.sample(stirred(walled(survey), seed).loose.keys(), rng.below(3))
  hints = rng.sample(cubes_above_plain(cut + whole).keys(), 12)
    .filter(point => has_mark(survey.walls, mark_of(point, survey.side)))
    .map(point => (point, rng.between(-2, 1)))
  for piece in fixed { plan.add("fix {piece.wood} {piece.foot}\n") }
  for (point, cubes) in hints { plan.add("hint {point} {cubes}\n") }

  with_tool(() => {
    ran = run_command("- --guide --flips {flip_limit}", input: plan)
    expect ran.exit_code == 0

    picture = view_room(ran.stdout, survey)
    seen = picture.pieces()
    expect seen.size == cut.size + whole.size and halves_of(seen) == halves_of(cut + whole)
    expect (cut + fixed).all(piece => seen.has(piece))
    expect picture.shapes_in(picture.inside("marks")[0]).size == fixed.size

    lines = ran.stderr.lines().map(line => "{line}")
    expect lines[..3] == picture.entries().map(((_, label)) => label)

    listed = run_command("- --cuts --flips {flip_limit}", input: plan)
    expect listed == CommandResult { stdout: cutting.list(survey), stderr: ran.stderr }

    reached = cubes_above_plain(seen)
    missed = hints.filter(((point, cubes)) => reached[point] != cubes)
    expect lines[4..] == missed.map(((point, cubes)) => {
      "missed the hint at {point}: wanted {cubes}, reached {reached[point]}"
    })
  })
}

test "the cutting list is printed or saved in place of the picture" with scenarios {
  (given, count) = each(
    (closet, "maple: 6 (3 whole, 3 cut)"),
    (
      "side 75\nwalls -100,-60 -100,200 20,200 20,125 160,125 160,10 90,-60",
      "maple: 7 (1 whole, 6 cut)",
    ),
  )

  with_tool(() => {
    list = cutting.list(survey_of(plan.parse(given).site))
    stderr = run_command("-", input: given).stderr
    expect stderr.starts_with(count)
    expect run_command("- --cuts", input: given) == CommandResult { stdout: list, stderr }
    expect run_command("- --cuts --guide -o cuts", input: given) == CommandResult { stderr }
    expect read_file("cuts") == list
  })
}

test "no list is written without walls, or if no floor fits" with scenarios {
  set_time_limit(120s)
  with_tool(() => {
    arguments = each("- --cuts", "- --cuts -o old.svg")
    expect run_command(arguments, input: pantry) == refusal(2, "--cuts needs a plan with `walls`")
    expect run_command(arguments, input: impossible.utf8_lossy()).exit_code == 2
    expect run_command(arguments, input: hall + "fix maple 1,15\nfix maple 1,16") == refusal(
      1,
      "no floor fits: the triangle with corners 0,16 0,17 1,16 has no free neighbor to pair with",
    )
    expect read_file("old.svg") == "old"
  })
}

test "the list never overwrites the plan, and exits with 3 if it can't be saved" with scenarios {
  with_tool(() => {
    scenarios.write_file("closet", closet)
    expect run_command("closet --cuts -o closet")
      == refusal(2, "the cutting list would overwrite the plan")
    expect run_command("closet --cuts -o nowhere/cuts").exit_code == 3
  })
}

test "a margin stops the slopes, and changes no count and no cut" with scenarios {
  set_time_limit(120s)
  ell = "side 100\nwalls 0,0 5200,0 5200,2400 3400,2400 3400,4100 600,4100 0,3500\n"
  square = "side 100\nwalls 0,0 -2000,0 -2000,-2000 0,-2000\n"
  (before, steps, after, added, removed) = each(
    (hall, 3, "hint 24,18 2 reach 1000000", 1699, 0),
    (ell, 2, "hint 20,18 -3 reach 1000000", 0, 3081),
    ("", 1, square + "hint -12,-10 1 reach 1000000", 218, 0),
    ("room 12 10\n", 2, "hint 12,8 1 reach 1000000", 146, 0),
    (hall + "hint 24,18 2\n", 3, "", 311, 0),
    (closet, 1_000_000_000, "", 0, 0),
  )

  with_tool(() => {
    given = "{before}margin {steps}\n{after}"
    ran = run_command("- -o floor.svg", input: given)
    expect ran.exit_code == 0 and ran.stdout == ""
    expect ran.stderr.lines()[3..]
      == ["flips: {added + removed} ({added} added a cube, {removed} removed one)"]
    expect ran.stderr.lines()[..3] == run_command("-", input: before + after).stderr.lines()[..3]

    listed = run_command("- --cuts", input: given)
    unframed = run_command("- --cuts", input: before + after)
    expect listed.exit_code == unframed.exit_code and listed.stdout == unframed.stdout
  })
}

test "a margin gives way to a hint that can be met, and cuts back one that can't" with scenarios {
  with_tool(() => {
    plan = "room 12 10\nmargin 1000000000\n"
    expect outcome("-", plan + "hint 12,8 1")[1..]
      == ["the margin gave way at 4 of its points, starting at 11,8"]
    expect outcome("-", plan + "hint 12,8 9") == [
      "flips: 0 (0 added a cube, 0 removed one)",
      "missed the hint at 12,8: wanted 9, reached 0",
    ]
  })
}

test "the summary ends by saying that the margin gave way" with scenarios {
  set_time_limit(120s)
  (cause, line) = each(
    ("hint 24,18 6", "the margin gave way at 7 of its points, starting at 23,2"),
    ("fix cherry 4,18", "the margin gave way at 4 of its points, starting at 2,18"),
  )

  with_tool(() => {
    expect outcome("- -o floor.svg", "{hall}margin 3\n{cause}\n")[1..] == [line]
  })
}

test "the summary counts just the points of the margin that the picture has off the ground" (
  is_measured: Bool,
  seed: Int,
) with scenarios {
  set_time_limit(120s)
  var rng = random.new(seed)
  (across, rows, steps) = (rng.between(1, 6), rng.between(1, 6), rng.between(1, 3))
  (survey, outline) = (random_room(seed), Outline.room(across, rows))
  site = if is_measured { walled(survey) } else { Site.new(outline) }
  edge = if is_measured { edge_of(survey) } else { outline.points }

  // Pieces and hints from a real floor are what a margin gives way to.
  witness = stirred(site, seed)
  possible = Relief.of(witness)
  var plan = if is_measured { plan_of(survey) } else { "room {across} {rows}\n" }
  plan.add("margin {steps}\n")
  for piece in rng.sample(witness.loose.keys(), rng.below(4)) {
    plan.add("fix {piece.wood} {piece.foot}\n")
  }

  hinted = rng.sample(possible.points.keys().filter(point => site.has_point(point)), rng.below(20))
  for point in hinted { plan.add("hint {point} {possible.cubes(point)}\n") }
  arguments = ["-", "- --flips 0", "- --flips 2"][rng.below(3)]

  with_tool(() => {
    ran = run_command(arguments, input: plan)
    expect ran.exit_code == 0
    if is_measured {
      expect run_command("{arguments} --cuts", input: plan).stderr == ran.stderr
    }

    reached = if is_measured {
      cubes_above_plain(view_room(ran.stdout, survey).pieces())
    } else {
      cubes_on(Floor.lay(site, view(ran.stdout, outline).pieces()) else panic("it's a floor"))
    }

    var expected = hinted.filter(point => reached[point] != possible.cubes(point)).map(point => {
      "missed the hint at {point}: wanted {possible.cubes(point)}, reached {reached[point]}"
    })

    off = reached.keys().filter(point => reached[point] != 0 and is_within(steps, point, edge))
    if off.map(point => (point.x, point.row())).sorted() is [(column, row), ..] {
      expected.push("the margin gave way at {off.size} of its points, starting at {column},{row}")
    }

    expect ran.stderr.lines()[4..].map(line => "{line}") == expected
  })
}

test "the guide draws nothing for a margin" with scenarios {
  with_tool(() => {
    expect run_command("- --guide", input: pantry + "margin 1") == run_command("pantry --guide")
  })
}

test "a mistake in a margin exits with 2" with scenarios {
  with_tool(() => {
    walked = "start 0,0\nwalk 4 se\nwalk 4 ne\nwalk 4 n\nwalk 4 nw\nwalk 4 sw\nwalk 4 s\n"
    expect run_command("-", input: walked + "margin 1\n")
      == refusal(2, "`margin` needs `room` or `walls`")
    expect run_command("-", input: "room 12 10\nmargin 2\nmargin 2\n")
      == refusal(2, "line 3: the plan already has a `margin`")
  })
}
