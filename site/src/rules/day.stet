// Plays a plan out in some weather, from each class's first trip of the day to its last. The plan
// is only read, so no weather can alter it.
import ./bookings
import ./campus { Place }
import ./classes { Class }
import ./fair_day { Progress }
import ./itinerary { Itinerary, Spot, Trip }
import ./moves
import ./plan { Gathering, Id, Plan }
import ./rain { Rain }
import ./routes
import ./stay { Stay, Trouble }

part promises

pub type Day { pub readonly itineraries: List<Itinerary> = [], pub readonly stays: List<Stay> = [] }

pub fn Day.new(plan: Plan, rain: Rain? = none) -> Day {
  // Each class has exactly one itinerary, which carries all of its people.
  claim result.itineraries.size == Class.all.size
  claim every i, itinerary in result.itineraries {
    itinerary.class == Class.all[i] and itinerary.party == plan.party(Class.all[i])
  }

  // Each stay is for one of the plan's gatherings, and matches its class's itinerary.
  claim every stay in result.stays {
    plan.gatherings.has(stay.gathering)
      and bookings.is_right(stay, result.itineraries[Int(stay.gathering.class)], rain)
  }

  // No gathering is left out, and no class is ever at a venue without a stay that holds it.
  claim every gathering in plan.gatherings { bookings.provide_for(result.stays, gathering, rain) }
  claim every itinerary in result.itineraries {
    every time: Int {
      if time >= 0 { bookings.accounts_for(result.stays, itinerary, time) }
    }
  }

  // Until the radar shows any rain, each class is where the fair-weather plan has it.
  claim every itinerary in result.itineraries {
    every time: Int {
      if fair_day.lasts(rain, time) {
        itinerary.spot(time) == fair_day.spot(plan, itinerary.class, time)
      }
    }
  }

  var day = Day {}
  for class in Class.all {
    (itinerary, stays) = follow_program(plan, class, rain)
    day.itineraries.push(itinerary)
    day.stays.append(stays)
  }

  day
}

fn follow_program(plan: Plan, class: Class, rain: Rain?) -> (Itinerary, List<Stay>) {
  claim result.0.class == class and result.0.party == plan.party(class)
  claim result.0.place() == class.home
  claim every stay in result.1 {
    plan.gatherings.has(stay.gathering) and bookings.is_right(stay, result.0, rain)
  }

  claim every gathering in plan.gatherings {
    if gathering.class == class { bookings.provide_for(result.1, gathering, rain) }
  }

  claim every time: Int {
    if time >= 0 { bookings.accounts_for(result.1, result.0, time) }
  }

  claim every time: Int {
    if fair_day.lasts(rain, time) { result.0.spot(time) == fair_day.spot(plan, class, time) }
  }

  program = plan.program(class)
  var itinerary = Itinerary(class, plan.party(class)), stays = List<Stay>(), free_at = 0
  for done, gathering in program {
    invariant itinerary.class == class and itinerary.party == plan.party(class)
    invariant 0 <= free_at and every later in program[done..] { free_at <= later.start }
    invariant bookings.are_right_since(0, stays, itinerary, free_at, rain)
    invariant every stay in stays { plan.gatherings.has(stay.gathering) }
    invariant every earlier in program[..done] { bookings.provide_for(stays, earlier, rain) }

    invariant every time: Int {
      if fair_day.lasts(rain, time) {
        Progress.of(itinerary, free_at, time)
          .agrees_with(fair_day.through(program[..done], plan.party(class), class.home, time))
      }
    }

    if gathering.venue is none { continue }
    add_gathering(edit itinerary, edit stays, free_at, gathering, rain)
    free_at = gathering.end
  }

  _ = itinerary.go(class.home, free_at)
  (itinerary, stays)
}

fn add_gathering(
  edit itinerary: Itinerary,
  edit stays: List<Stay>,
  free_at: Int,
  gathering: Gathering,
  rain: Rain?,
) {
  proved require gathering.class == itinerary.class and gathering.venue is not none
  proved require 0 <= free_at <= gathering.start
  proved require bookings.are_right_since(0, stays, itinerary, free_at, rain)

  claim itinerary.class == old itinerary.class and itinerary.party == old itinerary.party
  claim bookings.are_right_since(0, stays, itinerary, gathering.end, rain)
  claim bookings.provide_for(stays, gathering, rain)
  claim stays.size >= old stays.size
  claim every i, stay in stays {
    if i < old stays.size {
      stay.gathering == (old stays)[i].gathering and stay.role == (old stays)[i].role
    } else {
      stay.gathering == gathering
    }
  }

  claim every time: Int {
    if fair_day.lasts(rain, time) {
      Progress.of(itinerary, gathering.end, time)
        .agrees_with(Progress.of(old itinerary, free_at, time).after(gathering))
    }
  }

  next = moves.attend(edit itinerary, free_at, gathering, rain)
  if next.first() is some(first) and first.trip.departs < free_at {
    cut_short(edit stays, first.trip.departs)
  }

  stays.append(next)
}

// A class that's called out of its tent early no longer holds it.
fn cut_short(edit stays: List<Stay>, leaves: Int) {
  claim stays.size == old stays.size
  claim every i, before in old stays {
    stays[i] == Stay { ..before, until: min(before.until, leaves) }
  }

  for edit stay in stays { stay.until = min(stay.until, leaves) }
}

// The stay in which a gathering finishes, unless it hasn't been placed.
pub fn Day.last_stay(self, id: Id) -> Stay? {
  claim if result is some(stay) { @stays.has(stay) and stay.gathering.id == id }

  @stays.last_where(it => it.gathering.id == id)
}

pub fn Day.troubles(self, id: Id) -> List<Trouble> {
  claim result.is_empty() == every stay in @stays {
    if stay.gathering.id == id { stay.is_workable(@stays) }
  }

  @stays.filter(it => it.gathering.id == id).flat_map(it => it.troubles(@stays))
}

// Whether anything is wrong with a gathering, at its venue or in its shelter.
pub fn Day.has_trouble(self, id: Id) -> Bool {
  claim result == any stay in @stays { stay.gathering.id == id and not stay.is_workable(@stays) }

  not @troubles(id).is_empty()
}

pub fn Day.is_troubled(self, stay: Stay) -> Bool { not stay.troubles(@stays).is_empty() }

// How late its class is for a gathering, at its venue or in its shelter, or 0 if it's on time.
pub fn Day.minutes_late(self, gathering: Gathering) -> Int {
  claim result >= 0 and every stay in @stays {
    if stay.gathering == gathering { stay.trip.arrives - stay.due <= result }
  }

  claim result == 0 or any stay in @stays {
    stay.gathering == gathering and stay.trip.arrives - stay.due == result
  }

  late = @stays.filter(it => it.gathering == gathering and it.trip.arrives > it.due)
  late.map(it => it.trip.arrives - it.due).max() else 0
}

// A class is stranded if the rain falls on one of its gatherings, and that has no workable shelter.
pub fn Day.strands(self, stay: Stay) -> Bool { stay.meets_rain() and @is_troubled(stay) }

pub fn Day.stranded(self) -> List<Class> {
  claim every class: Class {
    result.has(class) == any stay in @stays {
      stay.gathering.class == class and stay.meets_rain() and not stay.is_workable(@stays)
    }
  }

  Class.all.filter(class => @stays.any(it => it.gathering.class == class and @strands(it)))
}

// Whether a gathering has a trouble that doesn't itself strand its class. That's any at its venue
// but the lack of a shelter.
pub fn Day.has_other_trouble(self, id: Id) -> Bool {
  claim result == any stay in @stays {
    stay.gathering.id == id and stay.role is not :shelter(_) and not stay.has_sound_place(@stays)
  }

  // No trouble is of a third kind.
  claim every stay in @stays {
    if stay.gathering.id == id and not stay.is_workable(@stays) { result or stay.meets_rain() }
  }

  @stays
    .filter(it => it.gathering.id == id and it.role is not :shelter(_))
    .any(it => it.troubles(@stays).any(trouble => trouble != :no_shelter))
}

// A stay for each tent that the rain falls on, with the most urgent call first.
pub fn Day.calls(self) -> List<Stay> {
  claim is_permutation(result, @stays.filter(it => it.meets_rain()))
  claim every later, stay in result {
    every earlier in 0..later {
      if result[earlier].call_by() is some(first) and stay.call_by() is some(second) {
        first <= second
      }
    }
  }

  @stays.filter(it => it.meets_rain()).sorted_by(it => it.call_by() else it.trip.departs)
}

// The earlier gatherings that a class leaves before they end, to make its trip for this call.
pub fn Day.cut_short_by(self, call: Stay) -> List<Gathering> {
  @stays
    .filter(
      it => it.gathering.class == call.gathering.class
        and call.trip.departs < it.gathering.end <= call.gathering.start
    )
    .map(it => it.gathering)
}

// On the map, a tent flies its first call until that gathering is over. If another is due by then,
// it flies that too.
pub fn Day.flags(self, lawn: Place, time: Int) -> List<Stay> {
  // Each is for a gathering in that tent that isn't over.
  claim every flag in result {
    @stays.has(flag) and flag.gathering.venue is some(venue) and venue == lawn and time < flag.until
  }

  // No call's minute goes by unshown.
  claim every stay in @stays {
    is_here = stay.gathering.venue is some(venue) and venue == lawn
    if is_here and stay.call_by() == time and time < stay.until {
      any flag in result { flag.call_by() == time }
    }
  }

  open =
    @calls().filter(it => it.gathering.venue is some(venue) and venue == lawn and time < it.until)

  current = open.first() else return []
  next = open.first_where(it => it.call_by() is some(call) and time <= call < current.until)
  if next is some(coming) and coming != current { [current, coming] } else { [current] }
}

// The stay that a class's trip leads to. A trip home leads to none.
pub fn Day.stay_after(self, class: Class, trip: Trip) -> Stay? {
  @stays.first_where(it => it.gathering.class == class and it.trip == trip)
}
