import ./samples { hexagon, measured }

fn complaint(text: Str) -> Text {
  _ = parse(text) catch mistake { return "{mistake}" }
  "accepted"
}

test "a plan has an outline and fixed pieces, in either order" {
  site = parse("\u{feff}# A hall\r\nfix maple 1,1  # a plaque\n\n  room 2\t3").site
  expect site.border == :outline(Outline.room(2, 3))
  expect site.fixed == [Piece { wood: :maple, foot: Point.at(1, 1) }]
}

table LineEnd | written: Str {
  lf          | "\n"
  cr_lf       | "\r\n"
  cr          | "\r"
}

test "any mixture of line ends gives the same plan, and the same line numbers" (
  ends: [LineEnd; 6],
) {
  lines = ["# A hall", "room 2 3 # small", " ", "hint 1,1 -1 #", "fix maple 1,1", "margin 1"]
  var mixed = ""
  for index, line in lines { mixed.add("{line}{ends[index].written}") }
  expect complaint("{mixed}oak").starts_with("line 7: ")
  expect parse(mixed) == parse(lines.join("\n"))

  // Each end that's doubled makes one empty line.
  doubled = ends.map(end => "#{end.written}{end.written}").join("")
  expect complaint("{doubled}oak").starts_with("line 13: ")
}

test "a walk repeats its directions" {
  sides = ["se", "ne", "n", "nw", "sw", "s"].map(side => "walk 4 {side}\n").join("")
  expect parse("start 0,0\n{sides}").site.border == :outline(hexagon(4))

  teeth = "start 0,1\nwalk 3 se ne\nwalk 1 n\nwalk 3 nw sw\nwalk 1 s"
  expect parse(teeth).site.border == :outline(Outline.room(3, 1))
}

test "hints may be inside the outline or on it" {
  expect parse("hint 1,1 -2\nroom 1 1\nhint 2,2 +3 reach 9").hints == [
    Hint { point: Point.at(1, 1), cubes: -2 },
    Hint { point: Point.at(2, 2), cubes: 3, reach: 9 },
  ]

  expect complaint("room 1 1\nhint 2,3 1") == "line 2: this hint is outside the outline"
  expect complaint("room 1 1\nhint 1,1 1\nhint 1,1 2") == "line 3: this point already has a hint"
  expect complaint("hint 1,1 1 9") == "line 1: expected `hint COLUMN,ROW CUBES [reach STEPS]`"
  expect complaint("hint 1,1 1 reach 0").starts_with("line 1: expected a whole number from 1 ")
}

test "each mistake is explained" {
  expect complaint("") == "there's no outline: give a `room` or a `start`, or `side` and `walls`"
  expect complaint("\nrom 1 1").starts_with("line 2: expected one of room, start, walk, fix")
  expect complaint("room 1") == "line 1: expected `room ACROSS ROWS`"
  expect complaint("room 0 1")
    == `line 1: expected a whole number from 1 to 1000000000, but found "0"`
  expect complaint("room 1 1\nstart 0,0") == "line 2: the plan already has an outline"
  expect complaint("room 1 1\nwalk 1 n") == "line 2: `walk` needs a `start` before it"
  expect complaint("start 4") == `line 1: expected a point such as 4,7, but found "4"`
  expect complaint("start 0,0\nwalk 2") == "line 2: expected `walk TIMES DIRECTION...`"
  expect complaint("start 0,0\nwalk 2 e")
    == `line 2: expected one of n, ne, se, s, sw, nw, but found "e"`
  expect complaint("start -3,2\nwalk 2 n ne") == "the outline starts at -3,2 but ends at -1,5"
  expect complaint("start 2,3\nwalk 2 n\nwalk 2 s") == "the outline touches itself at 2,4"
  expect complaint("start 2,3") == "the outline needs at least three steps"
  expect complaint("fix oak 1,1")
    == `line 1: expected one of maple, cherry, walnut, but found "oak"`
  expect complaint("room 1 1\nfix maple 1,2")
    == "line 2: this piece isn't wholly inside the outline"
  expect complaint("room 1 1\nfix maple 1,1\nfix maple 1,1")
    == "line 3: this piece overlaps another fixed piece"
}

const box = "walls 0,0 400,0 400,300 0,300"

test "`side` and `walls` come once each, in either order, and need each other" {
  border = parse(each("side 100\n{box}", "{box}\nside 100")).site.border
  expect border is :walls(survey, _)
    and survey == measured(100, [(0, 0), (400, 0), (400, 300), (0, 300)])

  expect complaint(box) == "`walls` needs a `side`"
  expect complaint("side 100") == "`side` needs `walls`"
  expect complaint("side 100\nroom 1 1") == "`side` needs `walls`"
  expect complaint("side 100\nside 100") == "line 2: the plan already has a `side`"
  for other in [box, "room 1 1", "start 0,0"] {
    expect complaint("{box}\n{other}") == "line 2: the plan already has an outline"
    expect complaint("{other}\n{box}") == "line 2: the plan already has an outline"
  }
}

test "each mistake in the measurements is explained" {
  expect complaint("side 10\n{box}") == "accepted"
  expect complaint("side 1000\nwalls -1000000,-1000000 1000000,1000000 0,1") == "accepted"
  for length in ["9", "1001", "62.5"] {
    expect complaint("side {length}")
      .starts_with("line 1: expected a whole number from 10 to 1000,")
  }

  for corner in ["1000001,0", "0,-1000001", "0.5,0"] {
    expect complaint("{box} {corner}").contains("a whole number from -1000000 to 1000000,")
  }

  expect complaint("{box} 7") == `line 1: expected a corner such as 4200,3600, but found "7"`
  expect complaint("walls 0,0 1,1") == "line 1: expected `walls X,Y X,Y X,Y...`"
  expect complaint("{box} 0,0") == "line 1: the walls repeat the corner 0,0"
  expect complaint("{box} 400,9") == "line 1: the walls touch at 400,9"
  expect complaint("walls 0,0 4,0 0,3 4,3")
    == "line 1: the walls from 0,0 to 4,3 and from 0,3 to 4,0 cross"
}

test "a hint may be on a wall, but not on a corner that's sawn off" {
  expect complaint("side 100\n{box}\nhint {each("0,0", "0,2", "2,3", "3,1")} 1") == "accepted"
  expect complaint("side 100\n{box}\nhint 5,1 1") == "line 3: this hint is outside the outline"
}

test "a `margin` comes once, anywhere, with `room` or `walls`" {
  (outline, steps) = (each("room 1 1", "side 100\n{box}"), each(1, 1_000_000_000))
  expect parse(outline).margin_steps is none
  expect parse("margin {steps}\n{outline}").margin_steps == steps
  expect parse("{outline}\nmargin {steps}").margin_steps == steps
}

test "each mistake in a `margin` is explained" {
  for steps in ["0", "-1", "1000000001", "1.5", "wide"] {
    expect complaint("room 1 1\nmargin {steps}")
      == "line 2: expected a whole number from 1 to 1000000000, but found \"{steps}\""
  }

  expect complaint(each("margin", "margin 1 2")) == "line 1: expected `margin STEPS`"
  expect complaint("margin 1\nmargin 2") == "line 2: the plan already has a `margin`"
  expect complaint("margin 1\nstart 0,0\nwalk 1 n se sw") == "`margin` needs `room` or `walls`"
  expect complaint("margin 1").starts_with("there's no outline")
}

test "the largest numbers don't overflow" {
  far = "start 1000000000,-1000000000\nwalk 1 n se sw"
  expect complaint(far) == "accepted"
  expect complaint("{far}\nwalk 1000000000 n n n").starts_with("the outline starts at")
  expect complaint("start 1000000001,0").starts_with("line 1: expected a whole number")
  expect complaint("hint 0,0 -1000000001").starts_with("line 1: expected a whole number")
  expect complaint("start 9223372036854775807,0").starts_with("line 1: expected a whole number")
}

test "a damaged plan is read or refused, and never panics" (position: u8, new_byte: u8?) {
  var bytes = copy "start 0,1\nwalk 3 se ne\nwalk 1 n\nwalk 3 nw sw\nwalk 1 s\nfix maple 1,1\nhint 3,1 2 reach 4".bytes
  index = Int(position) % bytes.size
  if new_byte is some(byte) { bytes[index] = byte } else { bytes.truncate(index) }
  _ = complaint(bytes.utf8_lossy())
}
