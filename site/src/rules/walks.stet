// A class's ordinary way to a gathering, which it keeps to unless a call comes.
import ./campus { Place }
import ./itinerary { Itinerary, Trip }
import ./travel { Crossing }

// A class goes home between gatherings if it would have this many minutes there.
const shortest_rest = 15

// The class could set off on `trip` from `ready` on. If it goes home first, that's when it's home.
pub data Walk { goes_home_first: Bool, ready: Int, trip: Trip }

// For a class that's busy until `free_at`, and is next due at `place`.
pub fn usual(itinerary: Itinerary, free_at: Int, place: Place, due: Int) -> Walk {
  by_way_of_home(itinerary, free_at, place, due) else direct(itinerary, free_at, place, due)
}

// There's none if the class is at home already, or would have too short a rest there.
pub fn by_way_of_home(itinerary: Itinerary, free_at: Int, place: Place, due: Int) -> Walk? {
  home = itinerary.class.home
  if itinerary.place() == home { return none }
  gets_home = itinerary.ready_at(free_at) + itinerary.crossing_to(home).minutes()
  onward = Crossing(itinerary.party, home, place)
  leaves_home = due - onward.minutes()
  if leaves_home - gets_home < shortest_rest { return none }
  Walk { goes_home_first: true, ready: gets_home, trip: Trip(onward, leaves_home) }
}

// A class leaves home just in time. It leaves anywhere else at once, so as not to tie the place up.
pub fn direct(itinerary: Itinerary, free_at: Int, place: Place, due: Int) -> Walk {
  (ready, crossing) = (itinerary.ready_at(free_at), itinerary.crossing_to(place))
  is_home = itinerary.place() == itinerary.class.home
  departs = if is_home { max(ready, due - crossing.minutes()) } else { ready }
  Walk { goes_home_first: false, ready, trip: Trip(crossing, departs) }
}
