fn is_near(a: F64, b: F64) -> Bool { (a - b).abs() < 1e-9 }

test "a hill is round, and falls from its hint to the ground at its reach" {
  top = Point.at(0, 0)
  hints = [Hint { point: top, cubes: 4, reach: 10 }]
  expect is_near(height_at(hints, top), 4.0)
  for (x, y) in [(0, 1), (1, 0), (1, -1), (0, -1), (-1, 0), (-1, 1)] {
    expect is_near(height_at(hints, Point { x: 5 * x, y: 5 * y }), 2.0)
    expect height_at(hints, Point { x: 10 * x, y: 10 * y }) == 0.0
  }
}

test "a hint reaches six steps for each cube unless it says otherwise" {
  hints = [Hint { point: Point.at(0, 0), cubes: -2 }]
  expect height_at(hints, Point.at(0, 11)) < 0.0 and height_at(hints, Point.at(0, 12)) == 0.0
}

test "a hint of 0 holds the ground down, for six steps around" {
  hill = Hint { point: Point.at(0, 0), cubes: 4 }
  hints = [hill, Hint { point: Point.at(0, 8), cubes: 0 }]
  expect height_at(hints, Point.at(0, 13)) < height_at([hill], Point.at(0, 13))
  expect height_at(hints, Point.at(0, 14)) == height_at([hill], Point.at(0, 14))
}

test "hills that overlap keep their own heights, and don't pile up" (first: i8, second: i8) {
  hints = [
    Hint { point: Point.at(0, 0), cubes: first },
    Hint { point: Point.at(0, 8), cubes: second },
  ]
  for hint in hints {
    expect (height_at(hints, hint.point) - F64(hint.cubes)).abs() < 1e-6
  }

  for row in -9..20 {
    height = height_at(hints, Point.at(1, row))
    expect F64(min(0, min(first, second))) <= height <= F64(max(0, max(first, second)))
  }
}
