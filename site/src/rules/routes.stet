// The best way between any two places. All of them are worked out when the page is built.
import ./campus { Place, Point }

pub data Route { points: List<Point>, meters: u16 = 0, steps: u16 = 0 }

const shortest = Place.all.map(place => routes_from(place, avoids_stairs: false))
const gentlest = Place.all.map(place => routes_from(place, avoids_stairs: true))

// A route that avoids stairs still has some if there's no way round them.
pub fn between(from: Place, to: Place, avoids_stairs: Bool = false) -> Route {
  claim if avoids_stairs { (result.steps > 0) == ((from == :chapel) != (to == :chapel)) }

  if avoids_stairs { gentlest[Int(from)][Int(to)] } else { shortest[Int(from)][Int(to)] }
}

fn Route.cost(self, avoids_stairs: Bool) -> (u16, u16) {
  if avoids_stairs { (@steps, @meters) } else { (@meters, @steps) }
}

// This is Dijkstra's search. It returns a route to each place, in the order of `Place.all`.
fn routes_from(start: Place, avoids_stairs: Bool = false) -> List<Route> {
  var best = Map<Point, Route>()
  var frontier: List<Route> = [Route { points: [start.door] }]
  while not frontier.is_empty() {
    frontier.sort_by(route => route.cost(avoids_stairs))
    route = frontier.remove(0)
    if best.has(route.end()) { continue }
    frontier.append(route.continuations())
    best[route.end()] = route
  }

  Place.all.map(place => best.get(place.door) else panic("a place has no path to it"))
}

fn Route.end(self) -> Point { @points.last() else panic("a route has no points") }

fn Route.continuations(self) -> List<Route> {
  here = @end()
  campus.paths.filter(path => path.from == here or path.to == here).map(path => Route {
    points: @points + [if path.from == here { path.to } else { path.from }],
    meters: @meters + u16(path.meters),
    steps: @steps + u16(path.steps),
  })
}
