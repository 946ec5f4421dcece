import ./samples { measured, random_room }
import ./surveyor { has_mark, mark_of, pieces_of, plain_pattern }

test "the cut and whole pieces are those that trying every one finds" (seed: Int) {
  survey = random_room(seed)
  (cut, whole) = pieces_of(survey)
  layout = survey.layout()
  expect layout.cut.size == cut.size and Set.of(layout.cut) == Set.of(cut)
  expect layout.whole.size == whole.size and Set.of(layout.whole) == Set.of(whole)
}

test "the whole pieces and the kept parts of the cut ones add up to the room" (seed: Int) {
  survey = random_room(seed)
  layout = survey.layout()
  piece_area = F64(survey.side * survey.side) * F64(3).sqrt() / 2.0
  var area = F64(layout.whole.size) * piece_area
  for piece in layout.cut {
    kept = surveyor.kept_area(survey, piece)
    expect 0.0 < kept < piece_area
    area += kept
  }

  expect (2.0 * area - F64(survey.walls.doubled_area())).abs() < 1e-6
}

test "a room is too large just when its whole and cut pieces are too many" (seed: Int) {
  survey = random_room(seed)
  (cut, whole) = pieces_of(survey)
  count = cut.size + whole.size
  expect survey.layout(limit: count) == survey.layout()
  for limit in [0, cut.size - 1, count / 2, count - 1] {
    expect survey.layout(limit) fails TooLarge {}
  }
}

test "a room may lie within one piece" {
  layout = measured(1000, [(0, 500), (1, 500), (0, 501)]).layout()
  expect layout.cut == [Piece { wood: :maple, foot: Point.at(0, 0) }]
  expect layout.whole.is_empty()
}

test "a room far up or down takes the same pieces, since the pattern repeats every three rows" {
  low = each(-999_900, 0, 996_300)
  layout = measured(100, [(0, low), (4200, low), (4200, low + 3600), (0, low + 3600)]).layout()
  expect layout.whole.count(piece => piece.wood == :maple) == 564
  expect layout.cut.count(piece => piece.wood == :maple) == 36
}

test "a room has the points that its walls go around or through" (seed: Int) {
  survey = random_room(seed)
  for point in Set.of(plain_pattern().flat_map(piece => piece.corners().ring())) {
    expect survey.has_point(point) == has_mark(survey.walls, mark_of(point, survey.side))
  }
}

test "the furthest points are outside the largest room" {
  survey = measured(1000, [(-1_000_000, -1_000_000), (1_000_000, -1_000_000), (0, 1_000_000)])
  far = 1_000_000_000
  expect not survey.has_point(Point.at(each(-far, far), each(-far, 0, far)))
}
