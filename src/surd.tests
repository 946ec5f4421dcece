test "a sign is right even when the two terms all but cancel" {
  // 2 - √3 is about a quarter, so its powers are positive, and tiny.
  var power = Surd { whole: 1 }
  for _ in 0..28 {
    power = power.times(Surd { whole: 2, roots: -1 })
    expect power.sign() == 1 and power.scaled(-1).sign() == -1
    expect power.plus(power.scaled(-1)).sign() == 0
  }
}

test "fractions are compared by their values" {
  root = Fraction { over: Surd { whole: 3 }, under: Surd { roots: 1 } }
  expect Fraction.of(265, 153).is_below(root) and root.is_below(Fraction.of(1351, 780))
  expect not Fraction.of(1, 2).is_below(Fraction.of(2, 4))
}

test "a fraction rounds to the nearest, and a half goes up" (over: i8, under: u8) {
  // A factor that's all but zero changes nothing.
  tiny = Surd { whole: 1351, roots: -780 }
  divisor = 1 + Int(under) % 8
  expect Fraction { over: tiny.scaled(over), under: tiny.scaled(divisor) }.rounded(bound: 128)
    == (2 * Int(over) + divisor).floor_div(2 * divisor)
}
