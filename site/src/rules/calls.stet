// Chooses a class's way to its shelter, and the call that sends it there. moves.stet then makes the
// trips.
import ./approach
import ./campus { Hall, Place }
import ./classes { Party }
import ./itinerary { Itinerary }
import ./plan { Gathering }
import ./rain { Rain }
import ./travel { Crossing }
import ./walks { Walk }

// A gathering whose tent the rain will fall on, and that has a shelter.
pub data Washout { gathering: Gathering, tent: Place, shelter: Hall, party: Party, rain: Rain }

pub fn Washout.due(self) -> Int { @rain.shelter_due(@gathering) }

// How long its class takes to reach the shelter.
fn Washout.minutes_from(self, place: Place) -> Int { Crossing(@party, place, @shelter).minutes() }

pub type Way =
  // It would have gone home first, but goes on to its shelter at once.
  | skips_home
  // It's called before it sets off for its tent, and so never does.
  | straight(goes_home_first: Bool)
  // It takes its usual walk to its tent, and goes on from there.
  | by_tent(Walk)

// There's no `call_by` if no call would work. One that the radar is too late for is a missed call.
pub data Decision { way: Way, call_by: Int? }

// For a class that's busy until `free_at`.
pub fn decide(itinerary: Itinerary, free_at: Int, washout: Washout) -> Decision {
  proved require washout.party == itinerary.party and washout.tent.kind == :lawn

  // The call works, and no later one would.
  spec heading = approach.of(
    itinerary, free_at, washout.gathering.start, washout.tent, washout.shelter, washout.rain,
  )
  claim heading.is_latest(result.call_by) by {
    approach.subtracting_finds_latest(heading, result.call_by)
  }

  (start, seen) = (washout.gathering.start, washout.rain.seen_at())
  to_tent = walks.usual(itinerary, free_at, washout.tent, start)
  if to_tent.goes_home_first and rain_spoils_rest(itinerary, free_at, washout) {
    at_once = walks.direct(itinerary, free_at, washout.tent, start)
    return Decision { way: :skips_home, call_by: call_to_go_straight(itinerary, at_once, washout) }
  }

  from_tent = call_to_beat_the_rain(to_tent, washout)
  first_call = from_tent
    else call_to_go_straight(itinerary, to_tent, washout)
    else call_missed_by_going_home(itinerary, free_at, to_tent, washout)

  // A class can't be turned round on a path, so it only goes straight if it's warned in time.
  if from_tent is none and seen <= to_tent.trip.departs {
    return Decision { way: :straight(to_tent.goes_home_first), call_by: first_call }
  }

  is_seen_in_time = first_call is some(call) and seen <= call
  call_by = if is_seen_in_time {
    first_call
  } else {
    second_chance(to_tent, washout) else first_call
  }

  Decision { way: :by_tent(to_tent), call_by }
}

// Whether a class knows, as it would set off for home, that it would soon have to leave again.
fn rain_spoils_rest(itinerary: Itinerary, free_at: Int, washout: Washout) -> Bool {
  washout.rain.seen_at() <= itinerary.ready_at(free_at)
    and walks.by_way_of_home(itinerary, free_at, washout.shelter, washout.due()) is none
}

// The last minute that gets the class from its tent to its shelter before the rain, if it can be at
// the tent by then.
fn call_to_beat_the_rain(to_tent: Walk, washout: Washout) -> Int? {
  call = washout.rain.start - washout.minutes_from(washout.tent)
  if to_tent.trip.arrives <= call { call } else { none }
}

// The last minute that sends the class straight to its shelter in time, before it sets off for its
// tent.
fn call_to_go_straight(itinerary: Itinerary, to_tent: Walk, washout: Washout) -> Int? {
  from = to_tent.trip.crossing.from
  call = min(to_tent.trip.departs, washout.due() - washout.minutes_from(from))

  // A call can cut short the gatherings that a class is having in the same tent, but no others.
  earliest = if from == washout.tent and itinerary.trips.last() is some(last) {
    last.arrives
  } else {
    to_tent.ready
  }

  if earliest <= call { call } else { none }
}

// The minute that a class sets off for home unwarned, if it could have made its shelter instead.
fn call_missed_by_going_home(
  itinerary: Itinerary,
  free_at: Int,
  to_tent: Walk,
  washout: Washout,
) -> Int? {
  sets_off = itinerary.ready_at(free_at)
  if not to_tent.goes_home_first or washout.rain.seen_at() <= sets_off { return none }
  arrives = sets_off + washout.minutes_from(itinerary.place())
  if arrives <= washout.due() { sets_off } else { none }
}

// Nobody is due in a shelter before the gathering begins, so a class that's early at its tent may
// still be on time. This is the last minute for that, without waiting in the tent in the rain.
fn second_chance(to_tent: Walk, washout: Washout) -> Int? {
  (in_tent, rain) = (to_tent.trip.arrives, washout.rain)
  on_time = washout.due() - washout.minutes_from(washout.tent)
  call = min(on_time, max(in_tent, rain.start))
  if max(in_tent, rain.seen_at()) <= call { call } else { none }
}
