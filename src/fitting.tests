import random
import ./model { all_floors }
import ./outline { Outline }
import ./samples { fix_at_random, hexagon }

fn worst_miss(relief: Relief, wanted: [(Point, Int)]) -> Int {
  wanted.map(((point, cubes)) => (relief.cubes(point) - cubes).abs()).max() else 0
}

test "no floor has a smaller worst miss" (seed: Int, is_room: Bool, fixed: u8, count: u8) {
  set_time_limit(120s)
  var site = Site.new(if is_room { Outline.room(3, 3) } else { hexagon(3) })
  fix_at_random(edit site, seed, 1 + fixed % 3)
  reliefs = all_floors(site).map(Relief.of)
  var rng = random.new(seed)
  from = rng.choice(reliefs) else return

  kept = rng.sample(from.points.keys(), count % 2)
  allowed = reliefs.filter(each => kept.all(point => each.cubes(point) == from.cubes(point)))
  var wishes = List<Wish>(), reachable = List<(Point, Int)>()
  for point in rng.sample(from.points.keys(), count % 20) {
    cubes = rng.between(-3, 3)
    wishes.push(Wish { point, cubes: F64(cubes) })
    best = allowed.min_by(each => (each.cubes(point) - cubes).abs()) else panic("`from` is allowed")
    reachable.push((point, best.cubes(point)))
  }

  fitted = fit(site, from, kept, wishes)
  expect allowed.any(each => each.heights == fitted.heights)
  expect worst_miss(fitted, reachable) == allowed.map(each => worst_miss(each, reachable)).min()
}

test "a wish far out of reach gets the most that the outline allows" {
  site = Site.new(hexagon(6))
  from = Relief.of(samples.any_floor(site))
  center = Point.at(6, 3)
  highest = fit(site, from, [], [Wish { point: center, cubes: 1e9 }]).cubes(center)
  lowest = fit(site, from, [], [Wish { point: center, cubes: -1e9 }]).cubes(center)
  expect highest - lowest == 6
}
