// Plays a plan out, from each class's first trip of the day to its last.
import ./campus { Place }
import ./classes { Class }
import ./itinerary { Itinerary }
import ./plan { Gathering, Id, Plan }
import ./stay { Stay, Trouble }
import ./travel { Crossing }

// A class goes home between gatherings if it would have this many minutes there.
const shortest_rest = 15

// `itineraries` are in the order of `Class.all`.
pub data Day { itineraries: List<Itinerary> = [], stays: List<Stay> = [] }

pub fn Day.new(plan: Plan) -> Day {
  var day = Day {}
  for class in Class.all {
    var itinerary = Itinerary(class, plan.party(class)), free_at = 0
    for gathering in plan.program(class) {
      venue = gathering.venue else continue
      rest_if_there_is_time(edit itinerary, free_at, venue, gathering.start)
      day.stays.push(go_as_planned(edit itinerary, free_at, gathering, venue))
      free_at = gathering.end
    }

    _ = itinerary.go(class.home, free_at)
    day.itineraries.push(itinerary)
  }

  day
}

pub fn Day.troubles(self, id: Id) -> List<Trouble> {
  @stays.filter(it => it.gathering.id == id).flat_map(it => it.troubles(@stays))
}

fn rest_if_there_is_time(edit itinerary: Itinerary, free_at: Int, next: Place, due: Int) {
  home = itinerary.class.home
  gets_home = itinerary.ready_at(free_at) + itinerary.crossing_to(home).minutes()
  leaves_home = due - Crossing(itinerary.party, home, next).minutes()
  if leaves_home - gets_home >= shortest_rest { _ = itinerary.go(home, free_at) }
}

// A class leaves home just in time. It leaves anywhere else at once, so as not to tie the place up.
fn time_to_leave(itinerary: Itinerary, free_at: Int, next: Place, due: Int) -> Int {
  ready = itinerary.ready_at(free_at)
  if itinerary.place() != itinerary.class.home { return ready }
  max(ready, due - itinerary.crossing_to(next).minutes())
}

fn go_as_planned(
  edit itinerary: Itinerary,
  free_at: Int,
  gathering: Gathering,
  venue: Place,
) -> Stay {
  leaves = time_to_leave(itinerary, free_at, venue, gathering.start)
  Stay { gathering, trip: itinerary.go(venue, leaves), due: gathering.start, until: gathering.end }
}
