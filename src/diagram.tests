import ./pairing { pair }
import ./samples

fn marked(svg: Str, id: Str) -> Str {
  line = svg.lines().first_where(each => each.contains("id=\"{id}\"")) else panic("no such layer")
  line.split('"').get(3) else panic("no path data")
}

test "the stranded triangles and their partners are marked" {
  site = Site.new(samples.polygon([(2, :n), (2, :se), (2, :sw)]))
  :impossible(shortage) = pair(site) else panic("a triangle can't be filled")
  expect describe(shortage).starts_with("2 triangles that point right have only 1 free neighbor ")

  svg = draw(site, shortage)
  page = Page.around(site.outline)
  expect marked(svg, "partners")
    == page.path_around([Point.at(1, 0), Point.at(1, 1), Point.at(0, 1)])
  expect marked(svg, "stranded").count("Z") == 2 and marked(svg, "unmarked").count("Z") == 1
  for triangle in shortage.stranded {
    expect marked(svg, "stranded").contains(page.path_around(triangle.corners()))
  }
}
