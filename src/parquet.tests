import ./pairing { pair }
import ./samples { fix_at_random, patch }
import ./site { Site }

test "the picture shows each piece once, and the legend counts them" (seed: Int, size: u8) {
  var site = Site.new(patch(seed, size % 50, by_pairs: true).0)
  fix_at_random(edit site, seed, 1)
  :filled(floor) = pair(site) else return

  svg = draw(floor)
  drawn = svg.lines().filter(line => line.starts_with("<use "))
  expect drawn.size * 2 == site.triangles.size
  for piece in floor.pieces() {
    spot = Page.around(site.outline).spot(piece.foot)
    place = "x=\"{spot.x}\" y=\"{spot.y}\""
    expect drawn.count(line => line.contains("#{piece.wood}") and line.contains(place)) == 1
  }

  for wood in Wood.all {
    expect svg.contains(">{wood}: {drawn.count(line => line.contains("#{wood}"))}</text>")
  }
}

test "every board has the shape of its wood's rhombus" {
  (wood, shape) = each(
    ("maple", "M0 0L-26 -15L0 -30L26 -15Z"),
    ("cherry", "M0 -30L0 0L-26 -15L-26 -45Z"),
    ("walnut", "M0 -30L0 0L26 -15L26 -45Z"),
  )

  for board in 0..board_count {
    expect boards().text().contains("<g id=\"{wood}-{board}\"><path d=\"{shape}\"")
  }
}
