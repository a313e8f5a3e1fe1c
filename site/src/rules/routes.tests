test "the library's steps are a shortcut, and there's a longer way round them" {
  direct = between(:lodge, :library)
  expect (direct.meters, direct.steps) == (90 + 220 + 50, 40)
  level = between(:lodge, :library, avoids_stairs: true)
  expect (level.meters, level.steps) == (90 + 150 + 180 + 110 + 120 + 290 + 50, 0)
}

test "only the chapel can't be reached without stairs" {
  (from, to) = (each(Place.all), each(Place.all))
  has_stairs = between(from, to, avoids_stairs: true).steps > 0
  expect has_stairs == ((from == :chapel) != (to == :chapel))
}

test "a route follows the paths from door to door, and has their meters and their steps" {
  (from, to) = (each(Place.all), each(Place.all))
  route = between(from, to, avoids_stairs: each(false, true))
  expect route.points.first() == from.door and route.points.last() == to.door

  var meters = 0, steps = 0
  for i in 1..route.points.size {
    ends = [route.points[i - 1], route.points[i]]
    path = campus.paths.first_where(it => ends.has(it.from) and ends.has(it.to))
      else panic("the route leaves the paths")
    meters += path.meters
    steps += path.steps
  }

  expect meters == route.meters and steps == route.steps
}

test "no detour is shorter than the route" (from: Place, by_way_of: Place, to: Place) {
  expect between(from, to).meters <= between(from, by_way_of).meters + between(by_way_of, to).meters
  expect between(from, to).meters == between(to, from).meters
}

// The meters and steps of every way on from a trail's end that doesn't cross the trail.
fn all_ways(trail: [Point], goal: Point) -> List<(Int, Int)> {
  here = trail[trail.size - 1]
  if here == goal { return [(0, 0)] }
  var ways = List<(Int, Int)>()
  for path in campus.paths.filter(it => it.from == here or it.to == here) {
    next = if path.from == here { path.to } else { path.from }
    if trail.has(next) { continue }
    for (meters, steps) in all_ways(trail + [next], goal) {
      ways.push((meters + path.meters, steps + path.steps))
    }
  }

  ways
}

test "a route is the shortest of all, or the shortest of those with the fewest steps" {
  (from, to) = (each(Place.all), each(Place.all))
  ways = all_ways([from.door], to.door)
  (direct, level) = (between(from, to), between(from, to, avoids_stairs: true))
  expect ways.min() == (Int(direct.meters), Int(direct.steps))
  expect ways.min_by(((meters, steps)) => (steps, meters)) == (Int(level.meters), Int(level.steps))
}
