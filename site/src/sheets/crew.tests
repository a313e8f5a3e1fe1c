import ../rules/generated { Packed }
import ../rules/rain { Rain }
import ../rules/travel { Crossing }

test "drivers are warned of every move that has stairs" (packed: Packed, rain: Rain?) {
  day = Day(packed.plan(), rain)
  for itinerary in day.itineraries.filter(it => it.party.riders > 0) {
    for trip in itinerary.trips.filter(it => it.crossing.steps > 0) {
      row = row_for(0, wording.move(itinerary.class, trip, day), :on_clock(trip.departs))
      expect row.trouble.contains("{trip.crossing.steps} steps")
    }
  }
}

test "each of a move's times is written from the rain, if its beginning is" {
  party = Party { headcount: 100, pace: 50, riders: 18, carts: 2 }
  move = Move {
    crossing: Crossing(party, :garden, :playhouse),
    purpose: "",
    trouble: "",
    is_for_rain: true,
  }

  row = row_for(0, move, :from_rain(-9))
  expect row.start == "Rain − 9"
    and row.runs == "10 at Rain − 6, 8 at Rain"
    and row.end == "Rain + 4"
}
