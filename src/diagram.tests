import server/scenarios { read_file, run_command }
import ./command { with_tool }
import ./grid { Piece }
import ./model { are_neighbors }
import ./pairing { pair }
import ./samples { measured }
import ./surveyor { pieces_of }
import ./viewer { Picture, view, view_room }

fn marked(svg: Str, id: Str) -> Str {
  line = svg.lines().first_where(each => each.contains("id=\"{id}\"")) else panic("no such layer")
  line.split('"').get(3) else panic("no path data")
}

test "the stranded triangles and their partners are marked" {
  site = Site.new(samples.polygon([(2, :n), (2, :se), (2, :sw)]))
  :impossible(shortage) = pair(site) else panic("a triangle can't be filled")
  expect describe(shortage).starts_with("2 triangles that point right have only 1 free neighbor ")

  svg = draw(site, shortage)
  expect svg.contains(">need a partner: 2<") and svg.contains(">partners available: 1<")

  page = Page.around(site.border.rim())
  expect marked(svg, "partners")
    == page.path_around([Point.at(1, 0), Point.at(1, 1), Point.at(0, 1)])
  expect marked(svg, "stranded").count("Z") == 2 and marked(svg, "unmarked").count("Z") == 1
  for triangle in shortage.stranded {
    expect marked(svg, "stranded").contains(page.path_around(triangle.corners()))
  }
}

test "large numbers have no commas, in the words or in the picture" {
  site = Site.new(samples.polygon([(46, :n), (46, :se), (46, :sw)]))
  stranded = site.open.filter(triangle => triangle.pointing == :right)
  shortage = Shortage.of(site, stranded) else panic("more triangles point right than left")
  expect describe(shortage)
    .starts_with("1081 triangles that point right have only 1035 free neighbors to pair with.")

  svg = draw(site, shortage)
  expect svg.contains(">need a partner: 1081<") and svg.contains(">partners available: 1035<")
}

// Each triangle that's drawn in a layer.
fn seen_in(picture: Picture, id: Str, site: Site) -> List<Triangle> {
  picture.shapes_in(picture.layer(id)).map(corners => {
    site.triangles.keys().first_where(each => each.corners() == corners) else panic("it's outside")
  })
}

test "the picture and the words show a shortage that anyone can check" (
  seed: Int,
  size: u8,
  fixed: u8,
) {
  edge = samples.patch(seed, size % 60, by_pairs: false).0
  var site = Site.new(edge)
  samples.fix_at_random(edit site, seed, fixed % 4)
  :impossible(shortage) = pair(site) else return

  picture = view(draw(site, shortage), edge)
  red = seen_in(picture, "stranded", site)
  blue = seen_in(picture, "partners", site)
  all = red + blue + seen_in(picture, "unmarked", site)
  expect all.size == site.open.size and Set.of(all) == site.open
  expect picture.shapes_in(picture.layer("fixed"))
    == site.fixed.map(piece => copy piece.corners().ring()[..])

  expect blue.size < red.size and red.all(triangle => triangle.pointing == red[0].pointing)
  expect Set.of(blue) == site.open.filter(open => red.any(each => are_neighbors(open, each)))

  expect picture.layer("stranded").attributes["fill"] == "#d9432f"
  expect picture.layer("partners").attributes["fill"] == "#79b4e0"
  expect picture.entries()
    == [("#d9432f", "need a partner: {red.size}"), ("#79b4e0", "partners available: {blue.size}")]

  // A swatch's last corner is its tip.
  points_right = picture.swatches().map(corners => corners[2].0 > corners[0].0)
  expect points_right == [red[0].pointing == :right, red[0].pointing == :left]

  words = describe(shortage)
  expect red.any(each => words.contains("corners {each.corners().map(at => "{at}").join(" ")}"))
  if not blue.is_empty() {
    expect words.starts_with(
      "{red.size} triangles that point {red[0].pointing} have only {blue.size} free"
    )
  }
}

test "in a measured room, the cut pieces are shown as fixed, and trimmed to the walls" {
  survey = measured(100, [(0, 0), (500, 0), (450, 500), (0, 500)])
  var site = samples.walled(survey)
  for row in [2, 3] { site.fix(Piece { wood: :maple, foot: Point.at(1, row) }) }
  :impossible(shortage) = pair(site) else panic("a triangle is shut in against the wall")

  picture = view_room(draw(site, shortage), survey, trimmed: "fixed")
  expect seen_in(picture, "stranded", site) == shortage.stranded.keys()
  expect Set.of(picture.shapes_in(picture.layer("fixed")))
    == Set.of((pieces_of(survey).0 + site.fixed).map(piece => copy piece.corners().ring()[..]))
}

fn expect_marked(plan: Str, count: Int) {
  ran = run_command("- -o why.svg", input: plan)
  expect ran.exit_code == 1 and ran.stdout == ""
  expect ran.stderr.contains(": {count} triangles that point right have only {count - 1} free")
  expect (read_file("why.svg") else "").contains(">need a partner: {count}<")
  expect read_file("why.svg") == run_command("-", input: plan).stdout
}

test "a few triangles are marked if they're enough, and always the same ones" with scenarios {
  with_tool(() => {
    walls = "start 0,0\nwalk 7 se\nwalk 10 ne\nwalk 7 n\nwalk 10 nw\nwalk 7 sw\nwalk 10 s\n"
    expect_marked(walls + "fix walnut 11,9\nfix walnut 15,7\n", 4)
    expect_marked("start -3,-5\nwalk 1 n nw sw n n n ne se n se se sw se s s nw s sw\n", 2)
  })
}
