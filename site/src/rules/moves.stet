// How a class gets to one gathering, and from there or from before it into its shelter. What's
// proved about the calls is in call_promises.stet.
import ./approach
import ./bookings
import ./calls { Washout }
import ./fair_day { Progress }
import ./itinerary { Itinerary }
import ./plan { Gathering }
import ./rain { Rain }
import ./stay { Role, Stay }
import ./walks { Walk }

part call_promises

// Takes a class that's busy until `free_at` to its next gathering, and returns its stays there.
pub fn attend(
  edit itinerary: Itinerary,
  free_at: Int,
  gathering: Gathering,
  rain: Rain?,
) -> List<Stay> {
  spec before = old itinerary
  spec sets_off = before.ready_at(free_at)
  spec leaves = min(sets_off, result.first()?.trip.departs else sets_off)

  // The stays are the ones that this gathering calls for, and it finishes in the last of them.
  claim every stay in result {
    stay.gathering == gathering and bookings.is_called_for(stay, rain)
  }

  claim if gathering.venue is not none {
    result.last() is some(last) and bookings.is_final(last, rain)
  }

  // They match the itinerary from when the class leaves, and nothing changes before that.
  claim bookings.carries_on(before, itinerary, leaves)
  claim if gathering.venue is not none and gathering.class == before.class {
    bookings.are_right_since(leaves, result, itinerary, gathering.end, rain)
  }

  // If it leaves early, that's to give up the tent that it's in.
  claim if leaves < sets_off and result.first() is some(first) {
    before.ready_at(leaves) == leaves
      and leaves <= itinerary.ready_at(0)
      and itinerary.trips.has(first.trip)
      and bookings.gives_up(before.place(), first.trip, rain)
  }

  // Until the radar shows the rain, the class does what it would in fair weather.
  claim every time: Int {
    if fair_day.lasts(rain, time) and gathering.venue is not none and free_at <= gathering.start {
      Progress.of(itinerary, gathering.end, time)
        .agrees_with(Progress.of(before, free_at, time).after(gathering))
    }
  }

  venue = gathering.venue else return []
  var role = Role.planned
  if rain is some(wet) and wet.falls_on(gathering) {
    if gathering.shelter is some(shelter) {
      washout = Washout { gathering, tent: venue, shelter, party: itinerary.party, rain: wet }
      return take_shelter(edit itinerary, free_at, washout)
    }

    role = :exposed
  }

  walk = walks.usual(itinerary, free_at, venue, gathering.start)
  follow(edit itinerary, free_at, walk)
  [Stay { gathering, trip: walk.trip, due: gathering.start, until: gathering.end, role }]
}

fn take_shelter(edit itinerary: Itinerary, free_at: Int, washout: Washout) -> List<Stay> {
  proved require washout.party == itinerary.party and washout.tent.kind == :lawn

  spec before = old itinerary
  spec home = before.class.home
  spec gathering = washout.gathering
  spec rain = washout.rain
  spec heading = approach.of(before, free_at, gathering.start, washout.tent, washout.shelter, rain)

  // The class ends up in its shelter, straight or by way of its tent, and its stays say so.
  claim 1 <= result.size <= 2 and itinerary.place() == washout.shelter
  claim result.last() is some(last)
    and last.place() == washout.shelter
    and heading.is_answered_by(last, home)

  claim if result is [hall] { heading.goes_straight(hall, gathering.start, home) }
  claim if result is [tent, hall] { heading.goes_by_tent(tent, hall, washout.tent) }
  claim bookings.match_itinerary(result, before.ready_at(free_at), itinerary, gathering, rain)

  // It only leaves before it's free if it's in the tent already, and then isn't early.
  claim every i, trip in itinerary.trips {
    if i < before.trips.size {
      trip == before.trips[i]
    } else {
      trip.departs >= free_at or (before.place() == washout.tent and trip.arrives >= heading.due)
    }
  }

  decision = calls.decide(itinerary, free_at, washout)
  match decision.way {
    :skips_home => [answer_call(edit itinerary, free_at, decision.call_by, washout)]
    :straight(goes_home_first) => {
      if goes_home_first { _ = itinerary.go(itinerary.class.home, free_at) }
      [answer_call(edit itinerary, free_at, decision.call_by, washout)]
    }
    :by_tent(walk) => {
      follow(edit itinerary, free_at, walk)
      hall = answer_call(edit itinerary, free_at, decision.call_by, washout)
      (due, until) = (washout.gathering.start, hall.trip.departs)
      [Stay { gathering: washout.gathering, trip: walk.trip, due, until }, hall]
    }
  }
}

fn follow(edit itinerary: Itinerary, free_at: Int, walk: Walk) {
  if walk.goes_home_first { _ = itinerary.go(itinerary.class.home, free_at) }
  _ = itinerary.go(walk.trip.crossing.to, walk.trip.departs)
}

// A class leaves for its shelter at its call, or once it's free if there's none, but never before
// the radar shows the rain. At home, it waits so as not to arrive before its gathering begins.
fn answer_call(edit itinerary: Itinerary, free_at: Int, call_by: Int?, washout: Washout) -> Stay {
  gathering = washout.gathering
  hears = max(call_by else free_at, washout.rain.seen_at())
  leaves = walks.direct(itinerary, hears, washout.shelter, gathering.start).trip.departs
  trip = itinerary.go(washout.shelter, leaves)
  Stay { gathering, trip, due: washout.due(), until: gathering.end, role: :shelter(call_by) }
}
