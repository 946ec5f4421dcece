// The cutting list, which says where to saw each piece that a wall passes through.
import ./grid { Piece, Wood }
import ./scale { Side, half_millimetres }
import ./stretch { Stretch, each_stretch }
import ./surd { Fraction, Surd }
import ./survey { Survey }
import ./walls { Wall }

// X and Y in millimetres from a piece's foot.
type End = (Int, Int)

type Compass = north | northeast | east | southeast | south | southwest | west | northwest

// The wood that's kept is on the left, going from the first end to the second. A cut that's too
// short to show that has to say which way to `keep`.
type Cut { from: End, to: End, keep: Compass? } where (keep is not none) == is_short(from, to)

Cut is Shown {
  fn text(self) -> Text {
    ends = "{@from.0},{@from.1} to {@to.0},{@to.1}"
    if @keep is some(way) { "{ends} keep {way}" } else { ends }
  }
}

fn is_short(from: End, to: End) -> Bool {
  (to.0 - from.0).abs() <= 1 and (to.1 - from.1).abs() <= 1
}

// It's given nothing but the measurements, so no hint or fixed piece can change it.
pub fn list(survey: Survey) -> Text {
  var text = ""
  for (wood, cuts), pieces in batches(cuts_by_piece(survey)) {
    sawn = cuts.map(cut => "{cut}").join(" and ")
    feet = pieces.map(piece => "{piece.foot}").join(" ")
    text.add("{pieces.size} {wood} cut {sawn} at {feet}\n")
  }

  text
}

fn cuts_by_piece(survey: Survey) -> Map<Piece, List<Cut>> {
  var cuts = Map<Piece, List<Cut>>()
  for wall in survey.walls.all {
    each_stretch(wall, survey.side, (piece, stretch) => {
      cuts.get_or_insert(piece, []).push(measure(wall, piece, stretch, survey.side))
    })
  }

  cuts
}

// Gathers the pieces that are sawn alike, in the list's order.
fn batches(cuts: Map<Piece, List<Cut>>) -> Map<(Wood, List<Cut>), List<Piece>> {
  // Every piece is in the batch for its own wood and cuts, just once, and nothing else is in any.
  claim every piece in cuts.keys() { result.has(sawing_of(piece, cuts)) }
  claim if in_order(cuts) returns pieces {
    every sawing, batch in result {
      batch == pieces.filter(piece => sawing_of(piece, cuts) == sawing)
    }
  }

  in_order(cuts).group_by(piece => sawing_of(piece, cuts))
}

fn in_order(cuts: Map<Piece, List<Cut>>) -> List<Piece> {
  claim every piece: Piece { result.count(each => each == piece) == Int(cuts.has(piece)) }

  cuts.keys().sorted_by(piece => (Int(piece.wood), piece.foot.x, piece.foot.row()))
}

fn sawing_of(piece: Piece, cuts: Map<Piece, List<Cut>>) -> (Wood, List<Cut>) {
  (piece.wood, cuts[piece].sorted_by(cut => (cut.from, cut.to, cut.keep?.name else "")))
}

fn measure(wall: Wall, piece: Piece, stretch: Stretch, side: Side) -> Cut {
  (foot_x, foot_y) = half_millimetres(piece.foot, side)
  x = Surd { whole: 2 * wall.from.x }.minus(foot_x)
  y = Surd { whole: 2 * wall.from.y - foot_y }
  (dx, dy) = (wall.to.x - wall.from.x, wall.to.y - wall.from.y)
  from = (advance(x, dx, stretch.start, side), advance(y, dy, stretch.start, side))
  to = (advance(x, dx, stretch.end, side), advance(y, dy, stretch.end, side))
  Cut { from, to, keep: if is_short(from, to) { left_of(dx, dy) } else { none } }
}

// The way straight into the room, from a wall that runs this far rightward and upward.
fn left_of(dx: Int, dy: Int) -> Compass {
  match (dx.sign(), dy.sign()) {
    (1, 0) => :north
    (1, 1) => :northwest
    (0, 1) => :west
    (-1, 1) => :southwest
    (-1, 0) => :south
    (-1, -1) => :southeast
    (0, -1) => :east
    (1, -1) => :northeast
    else => panic("no corner repeats")
  }
}

// Adds a share of some millimetres to a number of `halves`, and rounds to whole ones. No part of a
// piece is as much as two sides from its foot.
fn advance(halves: Surd, millimetres: Int, share: Fraction, side: Side) -> Int {
  over = halves.times(share.under).plus(share.over.scaled(2 * millimetres))
  Fraction { over, under: share.under.scaled(2) }.rounded(bound: 2 * side)
}
