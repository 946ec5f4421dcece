import ./survey { Survey }
import ./samples { random_room }
import ./surveyor { plain_pattern, saw_line }

fn cut_by(wall: Wall, side: Side) -> List<Piece> {
  var pieces = List<Piece>()
  each_stretch(wall, side, (piece, _) => pieces.push(piece))
  pieces
}

fn wall_between(from: (Int, Int), to: (Int, Int)) -> Wall {
  Wall { from: Corner { x: from.0, y: from.1 }, to: Corner { x: to.0, y: to.1 } }
}

test "running along a side or touching a corner isn't cutting" {
  top = Piece { wood: :maple, foot: Point.at(0, 0) }
  expect cut_by(wall_between((0, -200), (0, 300)), 100) == [top]
  expect cut_by(wall_between((0, 0), (1, 1)), 100) == [top]
  expect cut_by(wall_between((-50, 0), (50, 0)), 100).map(piece => piece.wood) == [:cherry, :walnut]
}

test "a wall cuts a piece however little it takes" {
  // Both follow the grid line that runs northeast, one just above it and one just below. They
  // stray from it by less than a billionth of a millimetre in this piece.
  top = Piece { wood: :maple, foot: Point.at(0, 0) }
  expect cut_by(wall_between((0, 0), (716035, 413403)), 100).has(top)
  expect not cut_by(wall_between((0, 0), (978122, 564719)), 100).has(top)
}

test "a wall cuts the pieces that trying every one finds, once each" (seed: Int) {
  Survey { side, walls } = random_room(seed)
  for wall in walls.all {
    expected = plain_pattern().filter(piece => saw_line(wall, piece, side) is not none)
    found = cut_by(wall, side)
    expect found.size == expected.size and Set.of(found) == Set.of(expected)
  }
}
