// The count of one wood, as both the summary and the picture's legend give it.
import ./floor { Floor }
import ./grid { Wood }

// `cut` is how many of the pieces a wall passes through. It's none if the plan has no walls.
pub type Tally { wood: Wood, pieces: Int, cut: Int? }

pub fn Tally.of(floor: Floor, wood: Wood) -> Tally {
  cut = floor.site.cut.count(piece => piece.wood == wood)
  has_walls = floor.site.border is :walls(_, _)
  Tally { wood, pieces: floor.count(wood), cut: if has_walls { cut } else { none } }
}

pub fn Tally.line(self) -> Text { "{@wood}: {@pieces}{@breakdown()}" }

// The end of the line, which only a measured room has.
pub fn Tally.breakdown(self) -> Text {
  if @cut is some(cut) { " ({@pieces - cut} whole, {cut} cut)" } else { "" }
}
