import ./grid { Point }
import ./samples { measured, random_room }
import ./surveyor { listed_cuts, mark_of, pieces_of, saw_line }
import ./walls { Corner }

test "pieces that are sawn alike share a line, whichever way round the walls go" {
  corners = [(0, 0), (400, 0), (400, 300), (0, 300)]
  expect list(measured(100, corners.reversed())) == list(measured(100, corners))
  expect list(measured(100, corners)) == """
    1 maple cut 0,100 to 0,0 at 0,0
    1 maple cut 54,31 to 54,69 at 4,0
    1 maple cut -33,19 to -33,81 at 5,1
    2 cherry cut -87,100 to 0,100 at 2,-1 4,-1
    2 cherry cut 0,100 to -87,100 at 2,2 4,2
    1 cherry cut -33,19 to -33,119 at 5,0
    2 walnut cut 0,100 to 87,100 at 0,-1 2,-1
    2 walnut cut 87,100 to 0,100 at 0,2 2,2
    1 walnut cut 0,100 to 54,100 and 54,100 to 54,131 at 4,-1
    1 walnut cut 54,31 to 54,100 and 54,100 to 0,100 at 4,2

    """
}

test "walls may slant or turn inward, and halves go up" {
  corners = [(-100, -60), (-100, 200), (20, 200), (20, 125), (160, 125), (160, 10), (90, -60)]
  expect list(measured(75, corners)) == """
    1 maple cut 30,58 to 30,17 at -2,0
    1 maple cut -35,53 to 39,53 and -35,55 to -35,53 at -1,-2
    1 maple cut -35,55 to -35,20 at -1,1
    1 maple cut -39,53 to 25,53 and 25,53 to 30,58 at 1,-2
    1 maple cut -45,26 to -45,49 and 22,13 to -22,13 at 1,1
    1 maple cut 30,17 to 30,58 at 2,0
    1 cherry cut -35,95 to -35,20 at -1,0
    1 cherry cut -26,15 to 0,15 at 0,-1
    1 cherry cut 0,50 to -65,50 at 0,2
    1 cherry cut -45,88 to -45,101 and -22,88 to -45,88 at 1,0
    1 cherry cut -35,20 to 0,55 at 2,-1
    1 cherry cut -35,20 to -35,88 and -35,88 to -65,88 at 3,0
    1 walnut cut 30,92 to 30,17 at -2,-1
    1 walnut cut 30,50 to 30,17 and 65,50 to 30,50 at -2,2
    1 walnut cut 0,15 to 26,15 at 0,-1
    1 walnut cut 20,12 to 20,50 and 20,50 to 0,50 at 0,2
    1 walnut cut 65,88 to 22,88 at 1,0
    1 walnut cut 0,55 to 30,85 and 30,85 to 30,92 at 2,-1

    """
}

test "each wall gives one cut, even in a line with the last, or around a tiny room" {
  expect list(measured(1000, [(0, 500), (1, 500), (2, 500), (0, 501)]))
    == "1 maple cut 0,500 to 1,500 keep north and 0,501 to 0,500 keep east and 1,500 to 2,500 keep north and 2,500 to 0,501 at 0,0\n"
}

test "a very short cut says what to keep, and only shares a line with those that agree" {
  lower = [(0, 0), (433, 0), (433, 600), (900, 600)]
  upper = [(900, 1200), (433, 1200), (433, 900), (0, 900)]
  expect list(measured(100, lower[..] + upper)) == """
    4 maple cut 0,100 to 0,0 at 0,0 0,3 0,6 5,10
    2 maple cut 87,50 to 87,50 keep west at 4,0 4,3
    1 maple cut 87,50 to 87,50 keep east at 4,9
    2 maple cut 0,0 to 0,100 at 5,1 5,4
    2 maple cut 34,20 to 34,80 at 10,6 10,9
    2 maple cut -53,30 to -53,70 at 11,7 11,10
    5 cherry cut -87,100 to 0,100 at 2,-1 4,-1 6,5 8,5 10,5
    5 cherry cut 0,100 to -87,100 at 2,8 4,8 6,11 8,11 10,11
    2 cherry cut 0,0 to 0,100 at 5,0 5,3
    1 cherry cut 0,100 to 0,0 at 5,9
    2 cherry cut -53,30 to -53,130 at 11,6 11,9
    4 walnut cut 0,100 to 87,100 at 0,-1 2,-1 6,5 8,5
    4 walnut cut 87,100 to 0,100 at 0,8 2,8 6,11 8,11
    1 walnut cut 0,100 to 87,100 and 87,100 to 87,150 at 4,-1
    1 walnut cut 87,50 to 87,150 at 4,2
    1 walnut cut 87,50 to 87,100 and 87,100 to 87,100 keep north at 4,5
    1 walnut cut 87,100 to 0,100 and 87,150 to 87,100 at 4,8
    1 walnut cut 87,100 to 87,50 and 87,100 to 87,100 keep south at 4,11
    1 walnut cut 0,100 to 34,100 and 34,100 to 34,120 at 10,5
    1 walnut cut 34,20 to 34,120 at 10,8
    1 walnut cut 34,20 to 34,100 and 34,100 to 0,100 at 10,11

    """
}

test "a very short cut by a slanted wall names a corner of the compass" {
  expect list(measured(100, [(164, 23), (66, 144), (255, 202), (257, 53)])) == """
    1 maple cut 1,1 to 0,0 keep southeast at 1,1
    1 maple cut -49,72 to -9,23 and -9,23 to 82,53 at 2,0
    1 maple cut -5,52 to -60,35 and -4,2 to -5,52 at 3,1
    1 cherry cut -21,94 to 0,69 and 0,100 to -21,94 at 1,0
    1 cherry cut -60,135 to -87,127 and -4,3 to -3,3 keep northwest and -3,3 to -4,102 at 3,0
    1 walnut cut 0,69 to 38,22 and 87,127 to 1,101 at 1,0

    """
}

test "cuts with equal numbers sort alphabetically" {
  piece = Piece { wood: :maple, foot: Point.at(0, 0) }
  cuts = Compass.all.map(way => Cut { from: (0, 0), to: (0, 0), keep: way })
  expect sawing_of(piece, Map.of_pairs([(piece, cuts)])).1.map(cut => "{cut}").is_sorted()
}

test "a wall that all but follows a side is measured exactly" {
  (wall, top) = (
    Wall { from: Corner { x: -716035, y: -413403 }, to: Corner { x: 716035, y: 413403 } },
    Piece { wood: :maple, foot: Point.at(0, 0) },
  )

  stretch = Stretch.of(wall, top, 999) else panic("it takes a sliver")
  expect measure(wall, top, stretch, 999) == Cut { from: (0, 0), to: (865, 500), keep: none }
}

test "the list has each cut piece once, with the cuts that a second way of measuring gives" (
  seed: Int,
) {
  survey = random_room(seed)
  var left =
    pieces_of(survey).0.map(piece => (piece, "{piece.wood} cut {listed_cuts(survey, piece)}"))
  left.sort_by(((piece, _)) => (Int(piece.wood), piece.foot.x, piece.foot.row()))

  var expected = ""
  while not left.is_empty() {
    sawn = left[0].1
    feet = left.filter(each => each.1 == sawn).map(each => "{each.0.foot}")
    expected.add("{feet.size} {sawn} at {feet.join(" ")}\n")
    left.retain(each => each.1 != sawn)
  }

  expect list(survey) == expected
}

// One of the list's cuts as a sawyer reads it. `kept` points from it into the wood to keep.
type Reading { ends: List<Int>, kept: (Int, Int) }

fn read_cut(text: Str) -> Reading {
  ends = text.split_in(ascii_set(" ,")).filter_map(word => word.to_int())
  if text.cut_text(" keep ").1 is some(way) {
    east = Int(way.ends_with("east")) - Int(way.ends_with("west"))
    north = Int(way.starts_with("north")) - Int(way.starts_with("south"))
    return Reading { ends, kept: (east, north) }
  }

  // Rounding can put the ends a millimetre apart by itself, so that much shows no direction.
  (dx, dy) = (ends[2] - ends[0], ends[3] - ends[1])
  Reading { ends, kept: if max(dx.abs(), dy.abs()) > 1 { (-dy, dx) } else { (0, 0) } }
}

fn read_cuts(listed: Str, piece: Piece) -> List<Reading> {
  for line in listed.lines() {
    (_, some(rest)) = line.cut_text(" {piece.wood} cut ") else continue
    (cuts, some(feet)) = rest.cut_text(" at ") else panic("a line names its pieces")
    if feet.words().has("{piece.foot}") { return cuts.split_text(" and ").map(read_cut) }
  }

  panic("the piece isn't listed")
}

test "every cut tells me to keep the side that's in the room" (seed: Int) {
  survey = random_room(seed)
  listed = list(survey)
  for piece in pieces_of(survey).0 {
    (foot, cuts) = (mark_of(piece.foot, survey.side), read_cuts(listed, piece))
    for wall in survey.walls.all {
      (from, to) = saw_line(wall, piece, survey.side) else continue
      exact = [from.x - foot.x, from.y - foot.y, to.x - foot.x, to.y - foot.y]
      inward = (wall.from.y - wall.to.y, wall.to.x - wall.from.x)
      expect cuts.any(cut => {
        [0, 1, 2, 3].all(index => (F64(cut.ends[index]) - exact[index]).abs() < 0.501)
          and cut.kept.0 * inward.0 + cut.kept.1 * inward.1 > 0
      })
    }
  }
}
