import ../rules/generated { Packed }
import ../rules/rain { Rain }

test "drivers are warned of every move that has stairs" (packed: Packed, rain: Rain?) {
  day = Day(packed.plan(), rain)
  for itinerary in day.itineraries.filter(it => it.party.riders > 0) {
    for trip in itinerary.trips.filter(it => it.crossing.steps > 0) {
      row = row_for(trip, day.stay_after(itinerary.class, trip), day)
      expect row.trouble.contains("{trip.crossing.steps} steps")
    }
  }
}
