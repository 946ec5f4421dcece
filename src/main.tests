// These tests run the real main on a simulated machine.
import server/scenarios { CommandResult, check_all_or_nothing, read_file, run_command }

const hall = "room 3 2\n"

fn with_tool(scene: fn()) {
  scenarios.run(main, autostart: false, files: [("hall", hall), ("old.svg", "old")], scene)
}

fn refusal(exit_code: u8, message: Str) -> CommandResult {
  CommandResult { exit_code, stderr: "tumble: {message}\n" }
}

test "the picture is printed or saved, and the counts are reported" with scenarios {
  with_tool(() => {
    printed = run_command("-", input: hall)
    expect printed.exit_code == 0 and printed.stdout.starts_with("<svg ")
    expect printed.stderr
      == "maple: 6\ncherry: 6\nwalnut: 6\nflips: 0 (0 added a cube, 0 removed one)\n"
    expect run_command("hall -o hall.svg") == CommandResult { stderr: printed.stderr }
    expect read_file("hall.svg") == printed.stdout
  })
}

test "each wood is given its own count, which includes its fixed pieces" with scenarios {
  with_tool(() => {
    // In any floor of a hexagon, a wood's count is the product of the walls that its sides run
    // along.
    walls = "start 0,0\nwalk 2 se\nwalk 3 ne\nwalk 5 n\nwalk 2 nw\nwalk 3 sw\nwalk 5 s\n"
    ran = run_command("-", input: walls + each("", "fix maple 2,1\nfix walnut 2,4", "hint 2,2 -9"))
    expect ran.stderr.starts_with("maple: 6\ncherry: 10\nwalnut: 15\n")
  })
}

// The lines of the summary that follow the counts of wood.
fn outcome(arguments: Str, plan: Str) -> List<Text> {
  ran = run_command(arguments, input: plan)
  expect ran.exit_code == 0
  ran.stderr.lines()[3..].map(line => "{line}")
}

test "a hint is met if it can be, and reported if it isn't" with scenarios {
  with_tool(() => {
    expect outcome("-", "room 1 1\nhint 1,1 -1") == ["flips: 1 (0 added a cube, 1 removed one)"]
    expect outcome("-", "room 1 1\nhint 1,1 -1000000000") == [
      "flips: 1 (0 added a cube, 1 removed one)",
      "missed the hint at 1,1: wanted -1000000000, reached -1",
    ]

    unmoved: List<Text> = [
      "flips: 0 (0 added a cube, 0 removed one)",
      "missed the hint at 1,1: wanted -1, reached 0",
    ]
    expect outcome("-", "room 1 1\nhint 1,1 -1\nfix maple 1,1") == unmoved
    expect outcome("- --flips 0", "room 1 1\nhint 1,1 -1") == unmoved
  })
}

test "every missed hint is reported, in the plan's order, and no other" with scenarios {
  with_tool(() => {
    // A cube in a single row can be taken away, but nothing can be put on it.
    plan = "room 4 1\nhint 7,1 2\nhint 3,1 -1\nhint 1,1 -5\nhint 5,1 0\nhint 0,1 1"
    expect outcome("-", plan)[1..] == [
      "missed the hint at 7,1: wanted 2, reached 0",
      "missed the hint at 1,1: wanted -5, reached -1",
      "missed the hint at 0,1: wanted 1, reached 0",
    ]
  })
}

const hills: [u8] = embed "../examples/hills.plan"
const hexagon: [u8] = embed "../examples/hexagon.plan"
const impossible: [u8] = embed "../examples/impossible.plan"

test "the examples do what README.md says" with scenarios {
  with_tool(() => {
    expect outcome("-", hills.utf8_lossy()) == ["flips: 1871 (1557 added a cube, 314 removed one)"]
    expect outcome("-", hexagon.utf8_lossy()).size == 1
    expect run_command("-", input: impossible.utf8_lossy()).exit_code == 1
  })
}

test "the guide is only drawn on request" with scenarios {
  with_tool(() => {
    expect run_command("hall --guide").stdout.contains("id=\"rulers\"")
    expect not run_command("hall").stdout.contains("id=\"rulers\"")
  })
}

test "an impossible outline exits with 1, and is explained in words and a picture" with scenarios {
  with_tool(() => {
    expect run_command("- -o why.svg", input: "start 0,0\nwalk 1 n se sw") == refusal(
      1,
      "no floor fits: the triangle with corners 0,0 0,1 1,0 has no free neighbor to pair with",
    )
    expect (read_file("why.svg") else "").contains("need a partner: 1")
  })
}

test "a bad plan exits with 2, and leaves the old picture" with scenarios {
  with_tool(() => {
    expect run_command("- -o old.svg", input: "room 3")
      == refusal(2, "line 1: expected `room ACROSS ROWS`")
    expect run_command("x -o old.svg") == refusal(2, "\"x\": no such file or folder")
    expect read_file("old.svg") == "old"
  })
}

test "the picture never overwrites the plan" with scenarios {
  with_tool(() => {
    expect run_command("hall -o ./hall") == refusal(2, "the picture would overwrite the plan")
    expect read_file("hall") == hall
  })
}

test "a picture that can't be saved exits with 3" with scenarios {
  with_tool(() => {
    expect run_command("hall -o nowhere/hall.svg").exit_code == 3
  })
}

test "whatever fails, the picture is the old one or the new one" with scenarios {
  with_tool(() => check_all_or_nothing("hall -o old.svg"))
}
