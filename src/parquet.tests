import server/scenarios { run_command }
import ./command { with_tool }
import ./outline { Outline }
import ./pairing { pair }
import ./samples {
  Kind, any_floor, fillable, fix_at_random, moved, patch, random_floor, random_room, stirred,
  walled,
}
import ./site { Site }
import ./surveyor { pieces_of }
import ./viewer { view, view_room, wood_colored }

test "the picture shows each piece once, and the legend counts them" (seed: Int, size: u8) {
  var site = Site.new(patch(seed, size % 50, by_pairs: true).0)
  fix_at_random(edit site, seed, 1)
  :filled(floor) = pair(site) else return

  svg = draw(floor)
  drawn = svg.lines().filter(line => line.starts_with("<use "))
  expect drawn.size * 2 == site.triangles.size
  for piece in floor.pieces() {
    spot = Page.around(site.border.rim()).spot(piece.foot)
    place = "x=\"{spot.x}\" y=\"{spot.y}\""
    expect drawn.count(line => line.contains("#{piece.wood}") and line.contains(place)) == 1
  }

  for wood in Wood.all {
    expect svg.contains(">{wood}: {drawn.count(line => line.contains("#{wood}"))}</text>")
  }
}

test "the whole floor is seen on the page, wherever its outline is" (
  kind: Kind,
  seed: Int,
  x: i16,
  y: i16,
) {
  edge = moved(fillable(kind, seed), x, y)
  floor = random_floor(edge, seed)
  picture = view(draw(floor), edge)
  seen = picture.pieces()
  expect seen.size == floor.pieces().size and Set.of(seen) == Set.of(floor.pieces())

  entries = picture.entries()
  expect entries.map(((fill, _)) => wood_colored(fill)) == Wood.all
  expect entries.map(((_, label)) => label)
    == Wood.all.map(wood => "{wood}: {seen.count(piece => piece.wood == wood)}")
}

test "a floor that's wider than the legend, or tall and thin, is on the page" {
  edge = each(Outline.room(40, 1), Outline.room(1, 40))
  expect view(draw(any_floor(Site.new(edge))), edge).pieces().size == 120
}

test "every board has the shape of its wood's rhombus" {
  (wood, shape) = each(
    ("maple", "M0 0L-26 -15L0 -30L26 -15Z"),
    ("cherry", "M0 -30L0 0L-26 -15L-26 -45Z"),
    ("walnut", "M0 -30L0 0L26 -15L26 -45Z"),
  )

  for board in 0..board_count {
    expect boards().text().contains("<g id=\"{wood}-{board}\"><path d=\"{shape}\"")
  }
}

test "a measured room is trimmed to its walls, and its legend counts the cut pieces" (seed: Int) {
  survey = random_room(seed)
  floor = stirred(walled(survey), seed)
  picture = view_room(draw(floor), survey)
  expect picture.pieces() == floor.pieces()

  (cut, whole) = pieces_of(survey)
  for index, wood in Wood.all {
    (sawn, unsawn) = (cut.count(each => each.wood == wood), whole.count(each => each.wood == wood))
    label = picture.entries()[index].1
    expect label == "{wood}: {unsawn + sawn} ({unsawn} whole, {sawn} cut)"
    expect picture.label_widths()[index] >= 8 * label.size
  }
}

test "a floor at the furthest corner of the grid is the same as one nearby" with scenarios {
  with_tool(() => {
    column = each(-1_000_000_000, 999_999_998)
    row = each(-1_000_000_000, 999_999_998)
    plan = "start {column},{row}\nwalk 1 se ne n nw sw s\nhint {column + 1},{row} -2"
    ran = run_command("- --guide", input: plan)
    edge = moved(Outline.room(1, 1), column, row)
    expect view(ran.stdout, edge).pieces().size == 3
    expect ran.stderr.ends_with("missed the hint at {column + 1},{row}: wanted -2, reached -1\n")
  })
}
