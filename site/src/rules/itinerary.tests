import ./examples { hundred_walkers }

test "a class is at home, then on its way, and then there" {
  var tenth = Itinerary(:tenth, hundred_walkers)
  trip = tenth.go(:gym, 600)  // It's 320 m, so 3 minutes to gather and 7 to walk.
  expect tenth.whereabouts(599) == :at(:dorms)
  expect tenth.whereabouts(600) == :traveling(trip)
  expect tenth.whereabouts(609) == :traveling(trip)
  expect tenth.whereabouts(610) == :at(:gym)
}

test "a class finishes one trip before it begins another" {
  var tenth = Itinerary(:tenth, hundred_walkers)
  _ = tenth.go(:gym, 600)
  expect tenth.go(:green, 605).departs == 610
}

test "staying put isn't a trip" {
  var tenth = Itinerary(:tenth, hundred_walkers)
  expect tenth.go(:dorms, 600).arrives == 600
  expect tenth.trips.is_empty()
}

test "the roll call tells a tent from a roof and from a path" {
  var tenth = Itinerary(:tenth, hundred_walkers)
  _ = tenth.go(:green, 600)
  both = [tenth, Itinerary(:fifth, Party { headcount: 7, pace: 80 })]
  expect roll_call(both, 0) == RollCall { indoors: 107 }
  expect roll_call(both, 601) == RollCall { indoors: 7, traveling: 100 }
  expect roll_call(both, 700) == RollCall { indoors: 7, outdoors: 100 }
}
