// These tests run the real main on a simulated machine.
import server/scenarios { CommandResult, check_all_or_nothing, read_file, run_command }
import ./command { closet, hall, outcome, pantry, refusal, with_tool }
import ./outline { Outline }
import ./samples { moved }
import ./viewer { view }

test "the picture is printed or saved, and the counts are reported" with scenarios {
  with_tool(() => {
    printed = run_command("-", input: pantry)
    expect printed.exit_code == 0 and printed.stdout.starts_with("<svg ")
    expect printed.stderr
      == "maple: 6\ncherry: 6\nwalnut: 6\nflips: 0 (0 added a cube, 0 removed one)\n"
    expect run_command("pantry -o pantry.svg") == CommandResult { stderr: printed.stderr }
    expect read_file("pantry.svg") == printed.stdout
  })
}

const hills: [u8] = embed "../examples/hills.plan"
const hexagon: [u8] = embed "../examples/hexagon.plan"
const measured: [u8] = embed "../examples/measured.plan"
const impossible: [u8] = embed "../examples/impossible.plan"

test "the examples do what README.md says" with scenarios {
  with_tool(() => {
    expect outcome("-", hills.utf8_lossy()) == ["flips: 1871 (1557 added a cube, 314 removed one)"]
    expect outcome("-", hexagon.utf8_lossy()).size == 1
    expect outcome("-", measured.utf8_lossy()).size == 1
    expect run_command("-", input: impossible.utf8_lossy()).exit_code == 1
  })
}

test "the guide is only drawn on request" with scenarios {
  with_tool(() => {
    expect run_command("pantry --guide").stdout.contains("id=\"rulers\"")
    expect not run_command("pantry").stdout.contains("id=\"rulers\"")
  })
}

test "the guide marks each of the plan's hints and fixed pieces" with scenarios {
  with_tool(() => {
    plan = "room 3 2\nhint 1,1 -1\nhint 4,3 7\nfix maple 3,1\nfix cherry 5,0"
    picture = view(run_command("- --guide", input: plan).stdout, Outline.room(3, 2))
    marks = picture.inside("marks")
    expect picture.shapes_in(marks[0]).size == 2
    expect marks.filter(mark => mark.name == "text").map(mark => mark.text) == ["-1", "7"]

    disks = marks.filter(mark => mark.name == "circle")
    expect picture.points_at(disks.map(disk => (disk.number("cx"), disk.number("cy"))))
      == [Point.at(1, 1), Point.at(4, 3)]
  })
}

test "an impossible outline exits with 1, and is explained in words and a picture" with scenarios {
  with_tool(() => {
    expect run_command("- -o why.svg", input: "start 0,0\nwalk 1 n se sw") == refusal(
      1,
      "no floor fits: the triangle with corners 0,0 0,1 1,0 has no free neighbor to pair with",
    )
    expect (read_file("why.svg") else "").contains("need a partner: 1")
  })
}

fn expect_marked(plan: Str, count: Int) {
  ran = run_command("- -o why.svg", input: plan)
  expect ran.exit_code == 1 and ran.stdout == ""
  expect ran.stderr.contains(": {count} triangles that point right have only {count - 1} free")
  expect (read_file("why.svg") else "").contains(">need a partner: {count}<")
  expect read_file("why.svg") == run_command("-", input: plan).stdout
}

test "a few triangles are marked if they're enough, and always the same ones" with scenarios {
  with_tool(() => {
    walls = "start 0,0\nwalk 7 se\nwalk 10 ne\nwalk 7 n\nwalk 10 nw\nwalk 7 sw\nwalk 10 s\n"
    expect_marked(walls + "fix walnut 11,9\nfix walnut 15,7\n", 4)
    expect_marked("start -3,-5\nwalk 1 n nw sw n n n ne se n se se sw se s s nw s sw\n", 2)
  })
}

test "an impossible plan's picture replaces the old floor" with scenarios {
  with_tool(() => {
    expect run_command("- -o old.svg", input: impossible.utf8_lossy()).exit_code == 1
    expect (read_file("old.svg") else "").contains(">partners available: 5<")
  })
}

test "a floor at the furthest corner of the grid is the same as one nearby" with scenarios {
  with_tool(() => {
    column = each(-1_000_000_000, 999_999_998)
    row = each(-1_000_000_000, 999_999_998)
    plan = "start {column},{row}\nwalk 1 se ne n nw sw s\nhint {column + 1},{row} -2"
    ran = run_command("- --guide", input: plan)
    edge = moved(Outline.room(1, 1), column, row)
    expect view(ran.stdout, edge).pieces().size == 3
    expect ran.stderr.ends_with("missed the hint at {column + 1},{row}: wanted -2, reached -1\n")
  })
}

test "a bad option exits with 2, and draws nothing" with scenarios {
  with_tool(() => {
    ran = run_command(each("", "pantry --flips -1", "pantry --oak"))
    expect ran.exit_code == 2 and ran.stdout == ""
  })
}

test "a bad plan exits with 2, and leaves the old picture" with scenarios {
  with_tool(() => {
    expect run_command("- -o old.svg", input: "room 3")
      == refusal(2, "line 1: expected `room ACROSS ROWS`")
    expect run_command("x -o old.svg") == refusal(2, "\"x\": no such file or folder")
    expect read_file("old.svg") == "old"
  })
}

test "a lone CR ends a comment, and counts as a line" with scenarios {
  set_time_limit(120s)
  with_tool(() => {
    expect outcome("- -o floor.svg", "room 20 20 # hall\rhint 20,15 3\r")
      == ["flips: 1034 (1034 added a cube, 0 removed one)"]
    expect run_command("-", input: "room 20 20\r\n# hall\r\rhint 20,15 3\nmargin 0\r")
      == refusal(2, `line 5: expected a whole number from 1 to 1000000000, but found "0"`)
  })
}

test "the picture never overwrites the plan" with scenarios {
  with_tool(() => {
    expect run_command("pantry -o ./pantry") == refusal(2, "the picture would overwrite the plan")
    expect read_file("pantry") == pantry
  })
}

test "the picture doesn't overwrite a plan that's piped in" with scenarios {
  with_tool(() => {
    expect run_command("- -o pantry", input: pantry)
      == refusal(2, "the picture would overwrite the plan")
    expect read_file("pantry") == pantry
  })
}

test "a picture that can't be saved exits with 3" with scenarios {
  with_tool(() => {
    expect run_command("pantry -o nowhere/pantry.svg").exit_code == 3
  })
}

test "whatever fails, the picture is the old one or the new one" with scenarios {
  with_tool(() => check_all_or_nothing("pantry -o old.svg"))
}

test "a hint that gets nothing doesn't flatten another hill" with scenarios {
  set_time_limit(120s)
  (hill, point, cubes, reach, added) =
    each(("hint 24,18 3", "0,18", 1, 100, 1044), ("margin 3\nhint 24,18 2", "3,18", -5, 40, 311))

  with_tool(() => {
    expect outcome("- -o floor.svg", "{hall}{hill}\nhint {point} {cubes} reach {reach}\n") == [
      "flips: {added} ({added} added a cube, 0 removed one)",
      "missed the hint at {point}: wanted {cubes}, reached 0",
    ]
  })
}

test "a mistake in a measured room exits with 2" with scenarios {
  with_tool(() => {
    expect run_command("-", input: hall + "fix walnut 0,3")
      == refusal(2, "line 3: this piece crosses a wall or overlaps a cut piece")
    expect run_command("-", input: "side 100\nwalls 0,0 4200,0 0,3600 4200,3600")
      == refusal(2, "line 2: the walls from 0,0 to 4200,3600 and from 0,3600 to 4200,0 cross")
    expect run_command("-", input: "side 10\nwalls 0,0 20000,0 20000,20000 0,20000")
      == refusal(2, "the outline is too large: a floor can have at most 3000000 pieces")
  })
}

test "the cutting list is printed or saved in place of the picture" with scenarios {
  (given, count) = each(
    (closet, "maple: 6 (3 whole, 3 cut)"),
    (
      "side 75\nwalls -100,-60 -100,200 20,200 20,125 160,125 160,10 90,-60",
      "maple: 7 (1 whole, 6 cut)",
    ),
  )

  with_tool(() => {
    list = cutting.list(survey_of(plan.parse(given).site))
    stderr = run_command("-", input: given).stderr
    expect stderr.starts_with(count)
    expect run_command("- --cuts", input: given) == CommandResult { stdout: list, stderr }
    expect run_command("- --cuts --guide -o cuts", input: given) == CommandResult { stderr }
    expect read_file("cuts") == list
  })
}

test "no list is written without walls, or if no floor fits" with scenarios {
  set_time_limit(120s)
  with_tool(() => {
    arguments = each("- --cuts", "- --cuts -o old.svg")
    expect run_command(arguments, input: pantry) == refusal(2, "--cuts needs a plan with `walls`")
    expect run_command(arguments, input: impossible.utf8_lossy()).exit_code == 2
    expect run_command(arguments, input: hall + "fix maple 1,15\nfix maple 1,16") == refusal(
      1,
      "no floor fits: the triangle with corners 0,16 0,17 1,16 has no free neighbor to pair with",
    )
    expect read_file("old.svg") == "old"
  })
}

test "the list never overwrites the plan, and exits with 3 if it can't be saved" with scenarios {
  with_tool(() => {
    scenarios.write_file("closet", closet)
    expect run_command("closet --cuts -o closet")
      == refusal(2, "the cutting list would overwrite the plan")
    expect run_command("closet --cuts -o nowhere/cuts").exit_code == 3
  })
}

test "a margin stops the slopes, and changes no count and no cut" with scenarios {
  set_time_limit(120s)
  ell = "side 100\nwalls 0,0 5200,0 5200,2400 3400,2400 3400,4100 600,4100 0,3500\n"
  square = "side 100\nwalls 0,0 -2000,0 -2000,-2000 0,-2000\n"
  (before, steps, after, added, removed) = each(
    (hall, 3, "hint 24,18 2 reach 1000000", 1699, 0),
    (ell, 2, "hint 20,18 -3 reach 1000000", 0, 3081),
    ("", 1, square + "hint -12,-10 1 reach 1000000", 218, 0),
    ("room 12 10\n", 2, "hint 12,8 1 reach 1000000", 146, 0),
    (hall + "hint 24,18 2\n", 3, "", 311, 0),
    (closet, 1_000_000_000, "", 0, 0),
  )

  with_tool(() => {
    given = "{before}margin {steps}\n{after}"
    ran = run_command("- -o floor.svg", input: given)
    expect ran.exit_code == 0 and ran.stdout == ""
    expect ran.stderr.lines()[3..]
      == ["flips: {added + removed} ({added} added a cube, {removed} removed one)"]
    expect ran.stderr.lines()[..3] == run_command("-", input: before + after).stderr.lines()[..3]

    listed = run_command("- --cuts", input: given)
    unframed = run_command("- --cuts", input: before + after)
    expect listed.exit_code == unframed.exit_code and listed.stdout == unframed.stdout
  })
}

test "a margin gives way to a hint that can be met, and cuts back one that can't" with scenarios {
  with_tool(() => {
    plan = "room 12 10\nmargin 1000000000\n"
    expect outcome("-", plan + "hint 12,8 1")[1..]
      == ["the margin gave way at 4 of its points, starting at 11,8"]
    expect outcome("-", plan + "hint 12,8 9") == [
      "flips: 0 (0 added a cube, 0 removed one)",
      "missed the hint at 12,8: wanted 9, reached 0",
    ]
  })
}

test "the guide draws nothing for a margin" with scenarios {
  with_tool(() => {
    expect run_command("- --guide", input: pantry + "margin 1") == run_command("pantry --guide")
  })
}

test "a mistake in a margin exits with 2" with scenarios {
  with_tool(() => {
    walked = "start 0,0\nwalk 4 se\nwalk 4 ne\nwalk 4 n\nwalk 4 nw\nwalk 4 sw\nwalk 4 s\n"
    expect run_command("-", input: walked + "margin 1\n")
      == refusal(2, "`margin` needs `room` or `walls`")
    expect run_command("-", input: "room 12 10\nmargin 2\nmargin 2\n")
      == refusal(2, "line 3: the plan already has a `margin`")
  })
}
