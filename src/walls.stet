// The straight walls of a measured room, which needn't follow the grid.

// How far a corner may be from zero, along either axis.
pub const max_millimetres = 1_000_000

pub type Millimetres = Int where -max_millimetres <= it <= max_millimetres

// `x` is rightward, and `y` upward.
pub data Corner { x: Millimetres, y: Millimetres }

pub Corner is Shown {
  fn text(self) -> Text { "{@x},{@y}" }
}

pub data Wall { from: Corner, to: Corner }

// The walls make one loop that doesn't touch itself, and each has the room on its left.
pub type Walls { pub readonly all: List<Wall> }

pub type Tangle = repeats(Corner) | touches(Corner) | crosses(Wall, Wall)

pub Tangle is Shown {
  fn text(self) -> Text {
    match self {
      :repeats(corner) => "the walls repeat the corner {corner}"
      :touches(corner) => "the walls touch at {corner}"
      :crosses(a, b) => "the walls from {a.from} to {a.to} and from {b.from} to {b.to} cross"
    }
  }
}

// The corners may go either way round.
pub fn Walls.join(corners: [Corner]) -> Walls {
  require corners.size >= 3

  var seen = Set<Corner>()
  for corner in corners {
    if not seen.add(corner) { fail Tangle.repeats(corner) }
  }

  walls = Walls { all: loop_through(corners) }
  check_apart(walls.all)
  if walls.doubled_area() > 0 { walls } else { Walls { all: loop_through(corners.reversed()) } }
}

fn loop_through(corners: [Corner]) -> List<Wall> {
  List.filled_by(corners.size, index => {
    Wall { from: corners[index], to: corners[(index + 1) % corners.size] }
  })
}

// Twice the room's square millimetres, by the shoelace formula.
pub fn Walls.doubled_area(self) -> Int { @all.sum(wall => wall.turn_to(Corner { x: 0, y: 0 })) }

// This is positive if the corner is to the left of the wall's line, and zero if it's on that line.
fn Wall.turn_to(self, corner: Corner) -> Int {
  (@to.x - @from.x) * (corner.y - @from.y) - (@to.y - @from.y) * (corner.x - @from.x)
}

fn Wall.separates_ends_of(self, other: Wall) -> Bool {
  @turn_to(other.from).sign() * @turn_to(other.to).sign() < 0
}

// Sweeps a line across the room from left to right, so that a traced curve of many corners is
// quick to check (Shamos and Hoey). Walls have to be neighbors along that line before they cross.
fn check_apart(walls: [Wall]) {
  order = List.filled_by(walls.size, index => index).sorted_by(index => walls[index].from.rank())
  onward = walls.map(wall => {
    if wall.from.rank() < wall.to.rank() { wall } else { Wall { from: wall.to, to: wall.from } }
  })

  // The walls that the line meets, from the bottom up. They're kept by number, which is the
  // quickest to shift along.
  var met = List<u32>()
  for index in order {
    corner = walls[index].from
    place = met.partition_point(wall => onward[wall].turn_to(corner) > 0)
    while place < met.size and onward[met[place]].turn_to(corner) == 0 {
      if onward[met.remove(place)].to != corner { fail Tangle.touches(corner) }
    }

    var begun =
      [(index - 1).floor_mod(walls.size), index].filter(wall => onward[wall].from == corner)
    if begun is [a, b] and onward[a].turn_to(onward[b].to) < 0 { begun.reverse() }
    for offset, wall in begun { met.insert(place + offset, u32(wall)) }

    for upper in [place, place + begun.size] {
      if upper == 0 or upper == met.size { continue }
      (a, b) = (onward[met[upper - 1]], onward[met[upper]])
      if a.separates_ends_of(b) and b.separates_ends_of(a) { fail Tangle.crosses(a, b) }
    }
  }
}

// The sweep meets the corners in this order.
fn Corner.rank(self) -> (Int, Int) { (@x, @y) }
