test "the library's steps are a shortcut, and there's a longer way round them" {
  direct = between(:lodge, :library)
  expect (direct.meters, direct.steps) == (90 + 220 + 50, 40)
  level = between(:lodge, :library, avoids_stairs: true)
  expect (level.meters, level.steps) == (90 + 150 + 180 + 110 + 120 + 290 + 50, 0)
}

test "only the chapel can't be reached without stairs" {
  (from, to) = (each(Place.all), each(Place.all))
  has_stairs = between(from, to, avoids_stairs: true).steps > 0
  expect has_stairs == ((from == :chapel) != (to == :chapel))
}

test "a route follows the paths from door to door, and is as long as they are" {
  (from, to) = (each(Place.all), each(Place.all))
  route = between(from, to, avoids_stairs: each(false, true))
  expect route.points.first() == from.door and route.points.last() == to.door

  var meters = 0
  for i in 1..route.points.size {
    ends = [route.points[i - 1], route.points[i]]
    path = campus.paths.first_where(it => ends.has(it.from) and ends.has(it.to))
    meters += (path else panic("the route leaves the paths")).meters
  }

  expect meters == route.meters
}

test "no detour is shorter than the route" (from: Place, by_way_of: Place, to: Place) {
  expect between(from, to).meters <= between(from, by_way_of).meters + between(by_way_of, to).meters
  expect between(from, to).meters == between(to, from).meters
}
