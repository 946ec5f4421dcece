// What the command writes, and then its exit codes: for impossible plans, for mistakes, and in
// saving. Each module's own tests check what is in the picture, the list and the summary.
import server/scenarios { CommandResult, check_all_or_nothing, read_file, run_command }
import ./command { closet, hall, outcome, pantry, refusal, with_tool }

const hills: [u8] = embed "../examples/hills.plan"
const hexagon: [u8] = embed "../examples/hexagon.plan"
const measured: [u8] = embed "../examples/measured.plan"
const closet_example: [u8] = embed "../examples/closet.plan"
const impossible: [u8] = embed "../examples/impossible.plan"

test "the picture is printed or saved, and the counts are reported" with scenarios {
  with_tool(() => {
    printed = run_command("-", input: pantry)
    expect printed.exit_code == 0 and printed.stdout.starts_with("<svg ")
    expect printed.stderr
      == "maple: 6\ncherry: 6\nwalnut: 6\nflips: 0 (0 added a cube, 0 removed one)\n"
    expect run_command("pantry -o pantry.svg") == CommandResult { stderr: printed.stderr }
    expect read_file("pantry.svg") == printed.stdout
  })
}

test "the cutting list is printed or saved in place of the picture" with scenarios {
  (given, count) = each(
    (closet, "maple: 6 (3 whole, 3 cut)"),
    (
      "side 75\nwalls -100,-60 -100,200 20,200 20,125 160,125 160,10 90,-60",
      "maple: 7 (1 whole, 6 cut)",
    ),
  )

  with_tool(() => {
    list = cutting.list(survey_of(plan.parse(given).site))
    stderr = run_command("-", input: given).stderr
    expect stderr.starts_with(count)
    expect run_command("- --cuts", input: given) == CommandResult { stdout: list, stderr }
    expect run_command("- --cuts --guide -o cuts", input: given) == CommandResult { stderr }
    expect read_file("cuts") == list
  })
}

test "the guide adds nothing to a list, which has a cut for each part of a wall" with scenarios {
  with_tool(() => {
    ran = run_command("- --cuts --guide", input: "side 100\nwalls 0,0 130,0 260,0 260,200 0,200\n")
    expect ran.exit_code == 0 and ran.stderr.starts_with("maple: 5 (1 whole, 4 cut)\n")
    expect ran.stdout == """
      1 maple cut 0,100 to 0,0 at 0,0
      1 maple cut 87,50 to -87,50 at 1,1
      1 maple cut 0,0 to 0,50 and 0,50 to -87,50 at 3,1
      1 maple cut -86,50 to -86,50 keep west at 4,0
      1 cherry cut -87,100 to -43,100 and -43,100 to 0,100 at 2,-1
      1 cherry cut -87,100 to -86,100 keep north and -86,100 to -86,150 at 4,-1
      2 walnut cut 0,100 to 87,100 at 0,-1 2,-1
      1 walnut cut 0,0 to 0,100 at 3,0

      """
  })
}

test "the examples do what README.md says" with scenarios {
  with_tool(() => {
    expect outcome("-", hills.utf8_lossy()) == ["flips: 1871 (1557 added a cube, 314 removed one)"]
    expect outcome("-", hexagon.utf8_lossy()).size == 1
    expect outcome("-", measured.utf8_lossy()).size == 1
    expect run_command("-", input: impossible.utf8_lossy()).exit_code == 1
    expect run_command("- --cuts", input: closet_example) == run_command("- --cuts", input: closet)
  })
}

test "an impossible outline exits with 1, and is explained in words and a picture" with scenarios {
  with_tool(() => {
    expect run_command("- -o why.svg", input: "start 0,0\nwalk 1 n se sw") == refusal(
      1,
      "no floor fits: the triangle with corners 0,0 0,1 1,0 has no free neighbor to pair with",
    )
    expect (read_file("why.svg") else "").contains("need a partner: 1")
  })
}

test "an impossible plan's picture replaces the old floor" with scenarios {
  with_tool(() => {
    expect run_command("- -o old.svg", input: impossible.utf8_lossy()).exit_code == 1
    expect (read_file("old.svg") else "").contains(">partners available: 5<")
  })
}

test "no list is written without walls, or if no floor fits" with scenarios {
  set_time_limit(120s)
  with_tool(() => {
    arguments = each("- --cuts", "- --cuts -o old.svg")
    expect run_command(arguments, input: pantry) == refusal(2, "--cuts needs a plan with `walls`")
    expect run_command(arguments, input: impossible.utf8_lossy()).exit_code == 2
    expect run_command(arguments, input: hall + "fix maple 1,15\nfix maple 1,16") == refusal(
      1,
      "no floor fits: the triangle with corners 0,16 0,17 1,16 has no free neighbor to pair with",
    )
    expect read_file("old.svg") == "old"
  })
}

test "a bad option exits with 2, and draws nothing" with scenarios {
  with_tool(() => {
    ran = run_command(each("", "pantry --flips -1", "pantry --oak"))
    expect ran.exit_code == 2 and ran.stdout == ""
  })
}

test "a bad plan exits with 2, and leaves the old picture" with scenarios {
  with_tool(() => {
    expect run_command("- -o old.svg", input: "room 3")
      == refusal(2, "line 1: expected `room ACROSS ROWS`")
    expect run_command("x -o old.svg") == refusal(2, "\"x\": no such file or folder")
    expect read_file("old.svg") == "old"
  })
}

test "a mistake in a measured room exits with 2" with scenarios {
  with_tool(() => {
    expect run_command("-", input: hall + "fix walnut 0,3")
      == refusal(2, "line 3: this piece crosses a wall or overlaps a cut piece")
    expect run_command("-", input: "side 100\nwalls 0,0 4200,0 0,3600 4200,3600")
      == refusal(2, "line 2: the walls from 0,0 to 4200,3600 and from 0,3600 to 4200,0 cross")
    expect run_command("-", input: "side 10\nwalls 0,0 20000,0 20000,20000 0,20000")
      == refusal(2, "the outline is too large: a floor can have at most 3000000 pieces")
  })
}

test "a mistake in a margin exits with 2" with scenarios {
  with_tool(() => {
    walked = "start 0,0\nwalk 4 se\nwalk 4 ne\nwalk 4 n\nwalk 4 nw\nwalk 4 sw\nwalk 4 s\n"
    expect run_command("-", input: walked + "margin 1\n")
      == refusal(2, "`margin` needs `room` or `walls`")
    expect run_command("-", input: "room 12 10\nmargin 2\nmargin 2\n")
      == refusal(2, "line 3: the plan already has a `margin`")
  })
}

test "a lone CR ends a comment, and counts as a line" with scenarios {
  set_time_limit(120s)
  with_tool(() => {
    expect outcome("- -o floor.svg", "room 20 20 # hall\rhint 20,15 3\r")
      == ["flips: 1034 (1034 added a cube, 0 removed one)"]
    expect run_command("-", input: "room 20 20\r\n# hall\r\rhint 20,15 3\nmargin 0\r")
      == refusal(2, `line 5: expected a whole number from 1 to 1000000000, but found "0"`)
  })
}

test "the picture never overwrites the plan" with scenarios {
  with_tool(() => {
    expect run_command(each("pantry -o pantry", "pantry -o ./pantry"))
      == refusal(2, "the picture would overwrite the plan")
    expect read_file("pantry") == pantry
  })
}

test "the picture doesn't overwrite a plan that's piped in" with scenarios {
  with_tool(() => {
    expect run_command("- -o pantry", input: pantry)
      == refusal(2, "the picture would overwrite the plan")
    expect read_file("pantry") == pantry
  })
}

test "a picture that can't be saved exits with 3" with scenarios {
  with_tool(() => {
    expect run_command("pantry -o nowhere/pantry.svg").exit_code == 3
  })
}

test "the list never overwrites the plan, and exits with 3 if it can't be saved" with scenarios {
  with_tool(() => {
    scenarios.write_file("closet", closet)
    expect run_command("closet --cuts -o closet")
      == refusal(2, "the cutting list would overwrite the plan")

    ran = run_command("closet --cuts -o nowhere/cuts")
    expect ran.exit_code == 3 and ran.stdout == ""
    expect ran.stderr.starts_with("tumble: the cutting list wasn't written: ")
  })
}

test "whatever fails, the picture is the old one or the new one" with scenarios {
  with_tool(() => check_all_or_nothing("pantry -o old.svg"))
}
