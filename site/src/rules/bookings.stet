// What it means for a day's stays to be right. This is only for proofs.
import ./campus { Place }
import ./itinerary { Itinerary, Spot, Trip }
import ./plan { Gathering }
import ./rain { Rain }
import ./stay { Stay }

pub spec fn is_rained_on(gathering: Gathering, rain: Rain?) -> Bool {
  rain is some(wet)
    and gathering.venue is some(venue)
    and venue.kind == :lawn
    and wet.start < gathering.end
}

// A stay is at its gathering's venue from the start, or in its shelter once the rain has begun too.
pub spec fn is_called_for(stay: Stay, rain: Rain?) -> Bool {
  (gathering, place) = (stay.gathering, stay.trip.crossing.to)
  is_wet = is_rained_on(gathering, rain)
  if stay.role is :shelter(_) {
    is_wet
      and gathering.shelter is some(hall)
      and hall == place
      and rain is some(wet)
      and stay.due == max(wet.start, gathering.start)
  } else {
    gathering.venue is some(venue)
      and venue == place
      and stay.due == gathering.start
      and (stay.role == :exposed) == (is_wet and gathering.shelter is none)
  }
}

// A class leaves at its call. At home, it waits if that would get it there before its gathering
// begins, and then arrives just as it does.
pub spec fn answers(stay: Stay, call: Int, home: Place) -> Bool {
  (crossing, start) = (stay.trip.crossing, stay.gathering.start)
  if crossing.from == home and call + crossing.minutes() < start {
    stay.trip.arrives == start
  } else {
    stay.trip.departs == call
  }
}

// A class reaches its shelter on time exactly when the radar allows its call.
spec fn keeps_its_call(stay: Stay, rain: Rain?) -> Bool {
  if stay.role is :shelter(call_by) and rain is some(wet) {
    if call_by is some(call) and wet.start - wet.warning <= call {
      answers(stay, call, stay.gathering.class.home) and stay.trip.arrives <= stay.due
    } else {
      stay.trip.arrives > stay.due
    }
  }
}

// Whether its gathering finishes there, as it doesn't in a tent that's given up for a shelter.
pub spec fn is_final(stay: Stay, rain: Rain?) -> Bool {
  stay.role != :planned or not is_rained_on(stay.gathering, rain)
}

// A gathering that's been placed has a stay to finish in.
pub spec fn provide_for(stays: [Stay], gathering: Gathering, rain: Rain?) -> Bool {
  gathering.venue is none
    or any stay in stays { stay.gathering == gathering and is_final(stay, rain) }
}

// The whole class makes the stay's trip, and is there until the stay is over.
pub spec fn is_kept(stay: Stay, itinerary: Itinerary) -> Bool {
  crossing = stay.trip.crossing
  crossing.party == itinerary.party
    and (crossing.from == crossing.to or itinerary.trips.has(stay.trip))
    and every time: Int {
      if stay.trip.arrives <= time < stay.until { itinerary.spot(time) == Spot.at(crossing.to) }
    }
}

// A trip from a tent to a hall, once the radar has shown the rain.
pub spec fn gives_up(tent: Place, trip: Trip, rain: Rain?) -> Bool {
  tent.kind == :lawn
    and trip.crossing.from == tent
    and trip.crossing.to.kind == :hall
    and rain is some(wet)
    and wet.start - wet.warning <= trip.departs
}

// A place is held until its gathering ends, or a tent until the class gives it up.
pub spec fn ends_rightly(stay: Stay, itinerary: Itinerary, rain: Rain?) -> Bool {
  stay.until == stay.gathering.end or any trip in itinerary.trips {
    trip.departs == stay.until and gives_up(stay.trip.crossing.to, trip, rain)
  }
}

// If the class is on a lawn or in a hall at this time, one of its stays holds that place.
pub spec fn accounts_for(stays: [Stay], itinerary: Itinerary, time: Int) -> Bool {
  spot = itinerary.spot(time)
  spot.from != spot.to or spot.to == itinerary.class.home or any stay in stays {
    stay.gathering.class == itinerary.class
      and stay.trip.crossing.to == spot.to
      and stay.trip.arrives <= time < stay.until
  }
}

// All that's true of each stay.
pub spec fn is_right(stay: Stay, itinerary: Itinerary, rain: Rain?) -> Bool {
  opaque
  stay.gathering.class == itinerary.class
    and is_called_for(stay, rain)
    and keeps_its_call(stay, rain)
    and is_kept(stay, itinerary)
    and ends_rightly(stay, itinerary, rain)
}

// A stay is over by the time that its class is free, or has arrived somewhere else.
pub spec fn is_over(stay: Stay, itinerary: Itinerary, free_at: Int) -> Bool {
  stay.until <= itinerary.ready_at(free_at)
    and (stay.place() == itinerary.place() or stay.until <= itinerary.ready_at(0))
}

// These are the stays of a class that's busy until `free_at`, from the minute `since` on.
pub spec fn are_right_since(
  since: Int,
  stays: [Stay],
  itinerary: Itinerary,
  free_at: Int,
  rain: Rain?,
) -> Bool {
  (every stay in stays {
    is_right(stay, itinerary, rain) and is_over(stay, itinerary, free_at)
  })
    and every time: Int {
      if since <= time < itinerary.ready_at(free_at) { accounts_for(stays, itinerary, time) }
    }
}

// One gathering's stays match the itinerary, from when the class is free or leaves for the first.
pub spec fn match_itinerary(
  stays: [Stay],
  free: Int,
  itinerary: Itinerary,
  gathering: Gathering,
  rain: Rain,
) -> Bool {
  since = min(free, stays.first()?.trip.departs else free)
  (every stay in stays { is_kept(stay, itinerary) })
    and (every stay in stays { ends_rightly(stay, itinerary, rain) })
    and (every stay in stays { is_over(stay, itinerary, gathering.end) })
    and every time: Int {
      if gathering.class == itinerary.class and since <= time < itinerary.ready_at(gathering.end) {
        accounts_for(stays, itinerary, time)
      }
    }
}

// Nothing has changed before `time`, and any trips that were added end no sooner than that.
pub spec fn carries_on(before: Itinerary, after: Itinerary, time: Int) -> Bool {
  after.class == before.class
    and after.party == before.party
    and (after.trips == before.trips or time <= after.ready_at(0))
    and (every trip in before.trips { after.trips.has(trip) })
    and every earlier: Int {
      if earlier < time { after.spot(earlier) == before.spot(earlier) }
    }
}
