// Plays a plan out in some weather, from each class's first trip of the day to its last. The plan
// is only read, so no weather can alter it.
import ./classes { Class }
import ./itinerary { Itinerary, Trip }
import ./moves
import ./plan { Id, Plan }
import ./rain { Rain }
import ./stay { Stay, Trouble }

pub data Day { itineraries: List<Itinerary> = [], stays: List<Stay> = [] }

pub fn Day.new(plan: Plan, rain: Rain? = none) -> Day {
  // Each class has exactly one itinerary, which carries all of its people.
  claim result.itineraries.size == Class.all.size
  claim every i, itinerary in result.itineraries {
    itinerary.class == Class.all[i] and itinerary.party == plan.party(Class.all[i])
  }

  var day = Day {}
  for class in Class.all {
    day.itineraries.push(follow_program(plan, class, rain, edit day.stays))
  }

  day
}

fn follow_program(plan: Plan, class: Class, rain: Rain?, edit stays: List<Stay>) -> Itinerary {
  claim result.class == class and result.party == plan.party(class)
  claim result.place() == class.home

  var itinerary = Itinerary(class, plan.party(class)), free_at = 0
  for gathering in plan.program(class) {
    if gathering.venue is none { continue }
    next = moves.attend(edit itinerary, free_at, gathering, rain)
    if next.first() is some(first) and first.trip.departs < free_at {
      cut_short(edit stays, class, first.trip.departs)
    }

    stays.append(next)
    free_at = gathering.end
  }

  _ = itinerary.go(class.home, free_at)
  itinerary
}

// A class that's called out of its tent early no longer holds it.
fn cut_short(edit stays: List<Stay>, class: Class, leaves: Int) {
  for edit stay in stays {
    if stay.gathering.class == class { stay.until = min(stay.until, leaves) }
  }
}

pub fn Day.troubles(self, id: Id) -> List<Trouble> {
  @stays.filter(it => it.gathering.id == id).flat_map(it => it.troubles(@stays))
}

pub fn Day.is_troubled(self, stay: Stay) -> Bool { not stay.troubles(@stays).is_empty() }

// A class is stranded if the rain falls on one of its gatherings, and that has no workable shelter.
pub fn Day.strands(self, stay: Stay) -> Bool { stay.role != :planned and @is_troubled(stay) }

pub fn Day.stranded(self) -> List<Class> {
  Class.all.filter(class => @stays.any(it => it.gathering.class == class and @strands(it)))
}

// A stay for each tent that the rain falls on, with the most urgent call first.
pub fn Day.calls(self) -> List<Stay> {
  @stays.filter(it => it.role != :planned).sorted_by(it => it.call_by() else it.trip.departs)
}

// The stay that a class's trip leads to. A trip home leads to none.
pub fn Day.stay_after(self, class: Class, trip: Trip) -> Stay? {
  @stays.first_where(it => it.gathering.class == class and it.trip == trip)
}
