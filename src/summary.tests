// These tests read the summary from the real command.
import random
import server/scenarios { CommandResult, run_command }
import ./command { hall, outcome, with_tool }
import ./cutting
import ./floor { Floor }
import ./grid { Piece, Triangle }
import ./model { cubes_on, in_margin }
import ./outline { Outline }
import ./samples {
  Kind, Room, any_room, fillable, moved, random_floor, random_room, steps_around, stirred, walled,
}
import ./site { Site }
import ./surveyor { cubes_above_plain, has_mark, mark_of, pieces_of }
import ./viewer { view, view_room }

test "each wood is given its own count, which includes its fixed pieces" with scenarios {
  with_tool(() => {
    // In any floor of a hexagon, a wood's count is the product of the walls that its sides run
    // along.
    walls = "start 0,0\nwalk 2 se\nwalk 3 ne\nwalk 5 n\nwalk 2 nw\nwalk 3 sw\nwalk 5 s\n"
    ran = run_command("-", input: walls + each("", "fix maple 2,1\nfix walnut 2,4", "hint 2,2 -9"))
    expect ran.stderr.starts_with("maple: 6\ncherry: 10\nwalnut: 15\n")
  })
}

test "a measured room's summary gives whole and cut pieces, and misses" with scenarios {
  set_time_limit(120s)
  (hint, line) = each(
    ("hint 24,18 2", "walnut: 613 (552 whole, 61 cut)"),
    ("hint 6,18 9", "missed the hint at 6,18: wanted 9, reached 2"),
  )

  with_tool(() => {
    ran = run_command("- -o floor.svg", input: hall + hint)
    expect ran.exit_code == 0 and ran.stdout == "" and ran.stderr.lines().has(line)
    expect ran.stderr.starts_with("maple: 600 (564 whole, 36 cut)\n")
  })
}

test "the flips that are counted are those that `--flips` allows" with scenarios {
  with_tool(() => {
    expect outcome("- -o floor.svg --flips 10", "room 20 20\nhint 20,15 3\n")[0]
      == "flips: 10 (10 added a cube, 0 removed one)"
  })
}

test "a hint is met if it can be, and reported if it isn't" with scenarios {
  with_tool(() => {
    expect outcome("-", "room 1 1\nhint 1,1 -1") == ["flips: 1 (0 added a cube, 1 removed one)"]
    expect outcome("-", "room 1 1\nhint 1,1 -1000000000") == [
      "flips: 1 (0 added a cube, 1 removed one)",
      "missed the hint at 1,1: wanted -1000000000, reached -1",
    ]

    unmoved: List<Text> = [
      "flips: 0 (0 added a cube, 0 removed one)",
      "missed the hint at 1,1: wanted -1, reached 0",
    ]
    expect outcome("-", "room 1 1\nhint 1,1 -1\nfix maple 1,1") == unmoved
    expect outcome("- --flips 0", "room 1 1\nhint 1,1 -1") == unmoved
  })
}

test "every missed hint is reported, in the plan's order, and no other" with scenarios {
  with_tool(() => {
    // A cube in a single row can be taken away, but nothing can be put on it.
    plan = "room 4 1\nhint 7,1 2\nhint 3,1 -1\nhint 1,1 -5\nhint 5,1 0\nhint 0,1 1"
    expect outcome("-", plan)[1..] == [
      "missed the hint at 7,1: wanted 2, reached 0",
      "missed the hint at 1,1: wanted -5, reached -1",
      "missed the hint at 0,1: wanted 1, reached 0",
    ]
  })
}

test "a hint that's cut back by another, or by the margin, is reported" with scenarios {
  set_time_limit(120s)
  (plan, line) = each(
    ("room 20 20\nhint 20,14 3\nhint 20,15 -2\n", "missed the hint at 20,14: wanted 3, reached 1"),
    (hall + "margin 3\nhint 24,18 7\n", "missed the hint at 24,18: wanted 7, reached 5"),
  )

  with_tool(() => { expect outcome("- -o floor.svg", plan)[1] == line })
}

test "the summary ends by saying that the margin gave way" with scenarios {
  set_time_limit(120s)
  (cause, line) = each(
    ("hint 24,18 6", "the margin gave way at 7 of its points, starting at 23,2"),
    ("fix cherry 4,18", "the margin gave way at 4 of its points, starting at 2,18"),
  )

  with_tool(() => {
    expect outcome("- -o floor.svg", "{hall}margin 3\n{cause}\n")[1..] == [line]
  })
}

// A generated plan. `shape` is the lines that give its outline or its walls.
type Sketch {
  shape: Text,
  fixed: List<Piece>,
  hints: List<(Point, Int)>,
  margin_steps: Int? = none,
}

fn Sketch.plan(self) -> Text {
  var plan = copy @shape
  if @margin_steps is some(steps) { plan.add("margin {steps}\n") }
  for piece in @fixed { plan.add("fix {piece.wood} {piece.foot}\n") }
  for (point, cubes) in @hints { plan.add("hint {point} {cubes}\n") }
  plan
}

// What the summary should say of the hints, if the picture shows these heights.
fn Sketch.expected_misses(self, reached: Map<Point, Int>) -> List<Text> {
  @hints.filter(((point, cubes)) => reached[point] != cubes).map(((point, cubes)) => {
    "missed the hint at {point}: wanted {cubes}, reached {reached[point]}"
  })
}

fn walk_lines(edge: Outline) -> Text {
  "start {edge.points[0]}\n{steps_around(edge).map(direction => "walk 1 {direction}\n").join("")}"
}

fn room_lines(room: Room) -> Text {
  match room {
    :saw_toothed(across, rows) => "room {across} {rows}\n"
    :measured(survey) =>
      "side {survey.side}\nwalls {survey.walls.all.map(wall => "{wall.from}").join(" ")}\n"
  }
}

test "the picture is a floor of the plan, and the summary is true of it" (
  kind: Kind,
  seed: Int,
  is_wild: Bool,
  flip_limit: u8?,
) with scenarios {
  set_time_limit(120s)
  var rng = random.new(seed)
  edge = moved(fillable(kind, seed), rng.between(-50, 50), rng.between(-50, 50))
  witness = random_floor(edge, seed)
  possible = cubes_on(witness)
  fixed = rng.sample(witness.pieces(), rng.below(5))
  hints = rng.sample(possible.keys(), rng.below(7)).map(point => {
    (point, if is_wild { rng.between(-3, 3) } else { possible[point] })
  })

  sketch = Sketch { shape: walk_lines(edge), fixed, hints }
  arguments = if flip_limit is some(limit) { "- --flips {limit}" } else { "-" }

  with_tool(() => {
    ran = run_command(arguments, input: sketch.plan())
    expect ran.exit_code == 0

    seen = view(ran.stdout, edge).pieces()
    floor = Floor.lay(Site.new(edge), seen) else panic("the picture isn't an exact cover")
    expect fixed.all(piece => seen.has(piece))

    missed = sketch.expected_misses(cubes_on(floor))
    expect is_wild or flip_limit is not none or missed.is_empty()

    lines = ran.stderr.lines().map(line => "{line}")
    expect lines[..3] == Wood.all.map(wood => "{wood}: {seen.count(piece => piece.wood == wood)}")
    expect lines[4..] == missed
  })
}

fn halves_of(pieces: [Piece]) -> Set<Triangle> {
  Set.of(pieces.flat_map(piece => [piece.half(:left), piece.half(:right)]))
}

test "the picture fills a measured room once, and the summary and the list are true of it" (
  seed: Int,
  flip_limit: u8,
) with scenarios {
  set_time_limit(120s)
  survey = random_room(seed)
  (cut, whole) = pieces_of(survey)
  var rng = random.new(seed)
  fixed = rng.sample(stirred(walled(survey), seed).loose.keys(), rng.below(3))
  hints = rng.sample(cubes_above_plain(cut + whole).keys(), 12)
    .filter(point => has_mark(survey.walls, mark_of(point, survey.side)))
    .map(point => (point, rng.between(-2, 1)))
  sketch = Sketch { shape: room_lines(:measured(survey)), fixed, hints }

  with_tool(() => {
    ran = run_command("- --guide --flips {flip_limit}", input: sketch.plan())
    expect ran.exit_code == 0

    picture = view_room(ran.stdout, survey)
    seen = picture.pieces()
    expect seen.size == cut.size + whole.size and halves_of(seen) == halves_of(cut + whole)
    expect (cut + fixed).all(piece => seen.has(piece))
    expect picture.shapes_in(picture.inside("marks")[0]).size == fixed.size

    lines = ran.stderr.lines().map(line => "{line}")
    expect lines[..3] == picture.entries().map(((_, label)) => label)
    expect lines[4..] == sketch.expected_misses(cubes_above_plain(seen))

    listed = run_command("- --cuts --flips {flip_limit}", input: sketch.plan())
    expect listed == CommandResult { stdout: cutting.list(survey), stderr: ran.stderr }
  })
}

test "the summary counts just the points of the margin that the picture has off the ground" (
  is_measured: Bool,
  seed: Int,
) with scenarios {
  set_time_limit(120s)
  var rng = random.new(seed)
  (room, steps) = (any_room(is_measured, seed, most_cubes: 6), rng.between(1, 3))
  site = room.site()

  // Pieces and hints from a real floor are what a margin gives way to.
  witness = stirred(site, seed)
  possible = Relief.of(witness)
  fixed = rng.sample(witness.loose.keys(), rng.below(4))
  hints = rng.sample(possible.points.keys().filter(point => site.has_point(point)), rng.below(20))
    .map(point => (point, possible.cubes(point)))
  sketch = Sketch { shape: room_lines(room), fixed, hints, margin_steps: steps }
  arguments = ["-", "- --flips 0", "- --flips 2"][rng.below(3)]

  with_tool(() => {
    ran = run_command(arguments, input: sketch.plan())
    expect ran.exit_code == 0
    if is_measured {
      expect run_command("{arguments} --cuts", input: sketch.plan()).stderr == ran.stderr
    }

    reached = match site.border {
      :walls(survey, _) => cubes_above_plain(view_room(ran.stdout, survey).pieces())
      :outline(outline) =>
        cubes_on(Floor.lay(site, view(ran.stdout, outline).pieces()) else panic("it's a floor"))
    }

    var expected = sketch.expected_misses(reached)
    off = in_margin(reached.keys(), site.border, steps).filter(point => reached[point] != 0)
    if off.map(point => (point.x, point.row())).sorted() is [(column, row), ..] {
      expected.push("the margin gave way at {off.size} of its points, starting at {column},{row}")
    }

    expect ran.stderr.lines()[4..].map(line => "{line}") == expected
  })
}
