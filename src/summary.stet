// What the user is told about a floor: its woods, its flips, and where it falls short of the plan.
import ./grid { Point, Wood }
import ./landscape { Hint }
import ./margin { points_in_margin }
import ./relief { Relief }
import ./sculpting { Sculpture }
import ./tally { Tally }

pub fn lines_for(sculpture: Sculpture, hints: [Hint], margin_steps: Size?) -> List<Text> {
  // Each wood has a line with the number of its own pieces, and within walls, how many are cut.
  claim every wood: Wood {
    count = sculpture.floor.pieces().count(piece => piece.wood == wood)
    cut = sculpture.floor.site.cut.count(piece => piece.wood == wood)
    result[Int(wood)] == match sculpture.floor.site.border {
      :outline(_) => "{wood}: {count}"
      :walls(_, _) => "{wood}: {count} ({count - cut} whole, {cut} cut)"
    }
  }

  // The counts and the flips are followed by all of this floor's misses, and then by any breach of
  // its margin.
  claim if Relief.of(sculpture.floor) returns relief {
    result[Wood.all.size + 1..]
      == misses(relief, hints)
        + breach(relief, points_in_margin(sculpture.floor.site, relief, margin_steps))
  }

  Sculpture { floor, flips } = sculpture
  var lines = Wood.all.map(wood => Tally.of(floor, wood).line())
  lines.push("flips: {flips.total()} ({flips.added} added a cube, {flips.removed} removed one)")
  relief = Relief.of(floor)
  lines += misses(relief, hints)
  lines + breach(relief, points_in_margin(floor.site, relief, margin_steps))
}

fn misses(relief: Relief, hints: [Hint]) -> List<Text> {
  // Every missed hint is reported, with the height that it reached, and no other hint is.
  claim every hint in hints {
    reached = relief.cubes(hint.point)
    reached == hint.cubes or result.has(describe_miss(hint, reached))
  }

  claim result.size == hints.count(hint => relief.cubes(hint.point) != hint.cubes)

  var lines = List<Text>()
  for hint in hints {
    reached = relief.cubes(hint.point)
    if reached != hint.cubes { lines.push(describe_miss(hint, reached)) }
  }

  lines
}

fn describe_miss(hint: Hint, reached: Int) -> Text {
  "missed the hint at {hint.point}: wanted {hint.cubes}, reached {reached}"
}

fn breach(relief: Relief, margin_points: [Point]) -> List<Text> {
  // There's a line if any of the margin's points is off the ground, and only then.
  claim result.size == Int(margin_points.any(point => relief.cubes(point) != 0))

  // It counts them all, and names the first by column and then row.
  claim every line in result {
    moved = margin_points.filter(point => relief.cubes(point) != 0)
    any first in moved {
      line == describe_breach(moved.size, first)
        and moved.all(
          point => first.x < point.x or (first.x == point.x and first.row() <= point.row())
        )
    }
  }

  moved = margin_points.filter(point => relief.cubes(point) != 0)
  first = moved.min_by(point => (point.x, point.row())) else return []
  [describe_breach(moved.size, first)]
}

fn describe_breach(count: Int, first: Point) -> Text {
  "the margin gave way at {count} of its points, starting at {first}"
}
