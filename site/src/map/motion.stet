// Where to draw the people and carts of a class that's on its way. Progress runs from 0 at the
// start of a route to 1 at its end, and `elapsed` counts minutes from the word to go.
import ../rules/campus { Point }
import ../rules/classes
import ../rules/travel { Crossing }

pub fn point_along(points: [Point], progress: F64) -> (F64, F64) {
  lengths = List.filled_by(points.size - 1, i => distance(points[i], points[i + 1]))
  var remaining = lengths.sum() * progress
  for i, length in lengths {
    if remaining <= length { return between(points[i], points[i + 1], remaining / length) }
    remaining -= length
  }

  (x, y) = points[points.size - 1]
  (F64(x), F64(y))
}

// Walkers file out while the class gathers. `place_in_line` is 0 for the first, and 1 for the last.
pub fn walker_progress(crossing: Crossing, elapsed: F64, place_in_line: F64) -> F64 {
  walked = elapsed - place_in_line * F64(travel.minutes_to_gather)
  (walked / F64(crossing.walking_minutes())).clamp(0.0, 1.0)
}

pub fn cart_progress(crossing: Crossing, elapsed: F64) -> F64 {
  runs = crossing.runs()
  run = runs.last_where(it => F64(it.boards) <= elapsed) else return 0.0
  from_arrival = (elapsed - F64(run.arrives)) / F64(crossing.driving_minutes())
  if from_arrival > 0.0 and runs.last() == run { return 1.0 }
  max(1.0 - from_arrival.abs(), 0.0)
}

// The class's banner goes with its walkers, and then with the carts that are still shuttling.
pub fn banner_progress(crossing: Crossing, elapsed: F64) -> F64 {
  on_foot = F64(travel.minutes_to_gather + crossing.walking_minutes())
  if crossing.party.walkers() > 0 and elapsed < on_foot {
    elapsed / on_foot
  } else {
    cart_progress(crossing, elapsed)
  }
}

fn distance(a: Point, b: Point) -> F64 { F64(b.0 - a.0).hypot(F64(b.1 - a.1)) }

fn between(a: Point, b: Point, share: F64) -> (F64, F64) {
  (F64(a.0) + F64(b.0 - a.0) * share, F64(a.1) + F64(b.1 - a.1) * share)
}

expect point_along([(0, 0), (30, 0), (30, 70)], 0.5) == (30.0, 20.0)
expect point_along([(0, 0), (30, 0), (30, 70)], 1.0) == (30.0, 70.0)

test "a cart boards, drives, comes back for more, and stays after its last run" {
  // It's a 3 minute drive. The runs board at 3 and 11, and arrive at 8 and 16.
  crossing = Crossing(classes.Party { headcount: 10, pace: 30, riders: 10 }, :lakeside, :boathouse)
  minutes = [0.0, 5.0, 6.5, 8.0, 9.5, 12.0, 14.5, 20.0]
  expect minutes.map(it => cart_progress(crossing, it)) == [0.0, 0.0, 0.5, 1.0, 0.5, 0.0, 0.5, 1.0]
}
