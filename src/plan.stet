// Reads the text in which a parquet maker describes a floor. README.md gives the format.
import ./grid { Direction, Piece, Point, Wood }
import ./landscape { Hint }
import ./outline { Outline, Walk }
import ./scale { Side, max_side, min_side }
import ./site { Site }
import ./survey { Survey }
import ./walls { Corner, Walls, max_millimetres }

pub data Plan { site: Site, hints: List<Hint>, margin_steps: Size? }

// `line` is none if no one line is at fault.
pub data Mistake { line: Int?, message: Text }

pub Mistake is Shown {
  fn text(self) -> Text {
    if @line is some(line) { "line {line}: {@message}" } else { @message }
  }
}

table Keyword | form: Str {
  room        | "room ACROSS ROWS"
  start       | "start COLUMN,ROW"
  walk        | "walk TIMES DIRECTION..."
  fix         | "fix WOOD COLUMN,ROW"
  hint        | "hint COLUMN,ROW CUBES [reach STEPS]"
  side        | "side MILLIMETRES"
  walls       | "walls X,Y X,Y X,Y..."
  margin      | "margin STEPS"
}

type Shape =
  | room(across: Size, rows: Size)
  | walked(start: Point, walks: List<Walk>)
  | measured(Walls)

// What the lines have said so far. Each piece and hint is kept with its line number until there's
// an outline to check it against, so that they can come in any order.
type Draft {
  shape: Shape? = none,
  side: Side? = none,
  margin_steps: Size? = none,
  fixed: List<(Int, Piece)> = [],
  hints: List<(Int, Hint)> = [],
}

// Something wrong on the line that's being read.
type Slip { message: Text }

pub fn parse(text: Str) -> Plan {
  var draft = Draft {}
  with_lf = text.replace("\r\n", "\n").replace("\r", "\n")
  for index, line in with_lf.trim_prefix("\u{feff}").lines() {
    draft.add(index + 1, line.cut('#').0.words().list()) catch slip {
      fail Mistake { line: index + 1, message: slip.message }
    }
  }

  if draft.margin_steps is not none and draft.shape is some(:walked(_, _)) {
    fail Mistake { line: none, message: "`margin` needs `room` or `walls`" }
  }

  var site = draft.site() catch fault { fail Mistake { line: none, message: "{fault}" } }
  for (line, piece) in draft.fixed {
    site.fix(piece) catch misfit { fail Mistake { line, message: misfit.message } }
  }

  var hinted = Set<Point>()
  for (line, hint) in draft.hints {
    if not site.has_point(hint.point) {
      fail Mistake { line, message: "this hint is outside the outline" }
    }

    if not hinted.add(hint.point) {
      fail Mistake { line, message: "this point already has a hint" }
    }
  }

  Plan { site, hints: draft.hints.map(entry => entry.1), margin_steps: draft.margin_steps }
}

fn Draft.add(edit self, line: Int, words: [Str]) {
  first = words.first() else return
  keyword =
    Keyword.from_name(first) else fail unexpected(first, one_of(Keyword.all.map(each => "{each}")))

  match (keyword, words[1..]) {
    (:room, [across, rows]) => @begin(:room(parse_count(across), parse_count(rows)))
    (:start, [point]) => @begin(:walked(parse_point(point), []))
    (:walk, [times, _, ..]) => {
      @extend(Walk { times: parse_count(times), steps: words[2..].map(parse_direction) })
    }
    (:side, [length]) => {
      if @side is not none { fail Slip { message: "the plan already has a `side`" } }
      @side = parse_number(length, min_side, max_side)
    }
    (:walls, [_, _, _, ..]) => @begin(:measured(parse_walls(words[1..])))
    (:margin, [steps]) => {
      if @margin_steps is not none { fail Slip { message: "the plan already has a `margin`" } }
      @margin_steps = parse_count(steps)
    }
    (:fix, [wood, foot]) => {
      @fixed.push((line, Piece { wood: parse_wood(wood), foot: parse_point(foot) }))
    }
    (:hint, [point, cubes]) => @hints.push((line, parse_hint(point, cubes, none)))
    (:hint, [point, cubes, "reach", steps]) =>
      @hints.push((line, parse_hint(point, cubes, parse_count(steps))))
    else => fail Slip { message: "expected `{keyword.form}`" }
  }
}

fn Draft.begin(edit self, take shape: Shape) {
  if @shape is not none { fail Slip { message: "the plan already has an outline" } }
  @shape = shape
}

fn Draft.extend(edit self, take walk: Walk) {
  if edit @shape is some(:walked(_, walks)) {
    walks.push(walk)
  } else {
    fail Slip { message: "`walk` needs a `start` before it" }
  }
}

fn Draft.site(self) -> Site {
  match (@shape, @side) {
    (some(:room(across, rows)), none) => Site.new(Outline.room(across, rows))
    (some(:walked(start, walks)), none) => Site.new(Outline.walk(start, walks))
    (some(:measured(walls)), some(side)) => {
      survey = Survey { side, walls }
      Site.within(survey, survey.layout())
    }
    (some(:measured(_)), none) => fail Mistake { line: none, message: "`walls` needs a `side`" }
    (_, some(_)) => fail Mistake { line: none, message: "`side` needs `walls`" }
    (none, none) => fail Mistake {
      line: none,
      message: "there's no outline: give a `room` or a `start`, or `side` and `walls`",
    }
  }
}

// This leaves room in an Int for all the arithmetic that's done on a plan's numbers.
const largest_number = 1_000_000_000

fn parse_number(word: Str, lowest: Int, highest: Int = largest_number) -> Int {
  if word.to_int() is some(number) and lowest <= number <= highest { return number }
  fail unexpected(word, "a whole number from {lowest} to {highest}")
}

fn parse_count(word: Str) -> Size { parse_number(word, 1) }

fn parse_point(word: Str) -> Point {
  (column, some(row)) = word.cut(',') else fail unexpected(word, "a point such as 4,7")
  Point.at(parse_number(column, -largest_number), parse_number(row, -largest_number))
}

fn parse_walls(words: [Str]) -> Walls {
  corners = words.map(parse_corner)
  Walls.join(corners) catch tangle { fail Slip { message: "{tangle}" } }
}

fn parse_corner(word: Str) -> Corner {
  (x, some(y)) = word.cut(',') else fail unexpected(word, "a corner such as 4200,3600")
  Corner {
    x: parse_number(x, -max_millimetres, max_millimetres),
    y: parse_number(y, -max_millimetres, max_millimetres),
  }
}

fn parse_hint(point: Str, cubes: Str, reach: Size?) -> Hint {
  Hint { point: parse_point(point), cubes: parse_number(cubes, -largest_number), reach }
}

fn parse_direction(word: Str) -> Direction {
  Direction.from_name(word) else fail unexpected(word, one_of(Direction.all.map(each => "{each}")))
}

fn parse_wood(word: Str) -> Wood {
  Wood.from_name(word) else fail unexpected(word, one_of(Wood.all.map(each => "{each}")))
}

fn one_of(names: [Text]) -> Text { "one of {names.join(", ")}" }

fn unexpected(word: Str, wanted: Str) -> Slip {
  Slip { message: "expected {wanted}, but found \"{word}\"" }
}
