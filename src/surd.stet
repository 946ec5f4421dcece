// Exact arithmetic with √3. Walls are in whole millimetres, but columns are a multiple of √3 apart,
// and a wall can miss a piece's corner by less than a float could tell.

// The number `whole + roots × √3`.
pub data Surd { whole: Int = 0, roots: Int = 0 }

pub fn Surd.plus(self, other: Surd) -> Surd {
  Surd { whole: @whole + other.whole, roots: @roots + other.roots }
}

pub fn Surd.minus(self, other: Surd) -> Surd {
  Surd { whole: @whole - other.whole, roots: @roots - other.roots }
}

pub fn Surd.scaled(self, factor: Int) -> Surd {
  Surd { whole: @whole * factor, roots: @roots * factor }
}

pub fn Surd.times(self, other: Surd) -> Surd {
  Surd {
    whole: @whole * other.whole + 3 * @roots * other.roots,
    roots: @whole * other.roots + @roots * other.whole,
  }
}

// The term with the larger square decides.
pub fn Surd.sign(self) -> Int {
  Int((i128(@whole) * @whole.abs() + 3 * i128(@roots) * @roots.abs()).sign())
}

// `under` has to be positive.
pub data Fraction { over: Surd, under: Surd }

pub fn Fraction.of(over: Int, under: Int) -> Fraction {
  Fraction { over: Surd { whole: over }, under: Surd { whole: under } }
}

pub fn Fraction.is_below(self, other: Fraction) -> Bool {
  @over.times(other.under).minus(other.over.times(@under)).sign() < 0
}

// The nearest whole number, with halves going up. It has to be within `bound` of zero.
pub fn Fraction.rounded(self, bound: Size) -> Int {
  var low = -bound, high = Int(bound)
  while low < high {
    middle = (low + high).floor_div(2)
    if @is_below(Fraction.of(2 * middle + 1, 2)) { high = middle } else { low = middle + 1 }
  }

  low
}
