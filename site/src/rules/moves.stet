// How a class gets to one gathering, and from there or from before it into its shelter.
import ./approach { Approach }
import ./bookings
import ./campus { Place }
import ./fair_day { Progress }
import ./itinerary { Itinerary, Trip }
import ./plan { Gathering }
import ./rain { Rain }
import ./stay { Stay }
import ./travel { Crossing }

// A class goes home between gatherings if it would have this many minutes there.
const shortest_rest = 15

// Takes a class that's busy until `free_at` to its next gathering, and returns its stays there.
pub fn attend(
  edit itinerary: Itinerary,
  free_at: Int,
  gathering: Gathering,
  rain: Rain?,
) -> List<Stay> {
  // A class that would be on a lawn in the rain is never passed over. It's marked as exposed, or
  // it's late, or else it's in a hall by the time that both the rain and its gathering have begun.
  claim if rain is some(wet)
      and gathering.venue is some(lawn)
      and lawn.kind == :lawn
      and wet.start < gathering.end {
    result.last() is some(last)
      and last.role != :planned
      and (last.role == :exposed
        or last.trip.arrives > last.due
        or (last.place().kind == :hall and last.trip.arrives <= max(wet.start, gathering.start)))
  }

  // However it gets there, a class is due in its shelter once the rain and its gathering have
  // begun.
  claim if rain is some(wet) and result.last() is some(last) and last.role is :shelter(_) {
    last.due == max(wet.start, gathering.start)
  }

  // One that goes by way of its tent doesn't wait there in the rain. It's on time whenever it would
  // be by leaving as soon as it's there and the radar shows the rain.
  claim if rain is some(wet) and result is [tent, hall] {
    hall.trip.departs <= max(tent.trip.arrives, wet.start)
      and (hall.trip.arrives <= hall.due)
        == (max(tent.trip.arrives, wet.start - wet.warning) + hall.trip.crossing.minutes()
          <= hall.due)
  }

  spec before = old itinerary
  spec sets_off = before.ready_at(free_at)
  spec is_in_tent = gathering.venue is some(lawn) and lawn.kind == :lawn and before.place() == lawn
  spec could_leave = if is_in_tent { before.trips.last()?.arrives else sets_off } else { sets_off }

  // One that knows of the rain by the time it's free is on time whenever it could be.
  claim if rain is some(wet)
      and wet.start - wet.warning <= sets_off
      and result.last() is some(last)
      and last.role is :shelter(_)
      and max(could_leave, wet.start - wet.warning) + before.crossing_to(last.place()).minutes()
        <= last.due {
    last.trip.arrives <= last.due
  }

  // If it goes home first, it has a quarter of an hour there.
  claim if rain is some(wet)
      and wet.start - wet.warning <= sets_off
      and before.place() != before.class.home
      and result.first() is some(first)
      and first.trip.crossing.from == before.class.home {
    first.trip.departs >= sets_off + before.crossing_to(before.class.home).minutes() + 15
  }

  // One that's sent from home straight to its shelter is never there before its gathering begins.
  // If it's late, it didn't wait: it left as soon as it was home and the radar showed the rain.
  claim if rain is some(wet)
      and result is [only]
      and only.role is :shelter(_)
      and only.trip.crossing.from == before.class.home {
    gets_home = sets_off + before.crossing_to(before.class.home).minutes()
    gathering.start <= only.trip.arrives
      and (only.trip.arrives <= only.due
        or only.trip.departs == max(gets_home, wet.start - wet.warning))
  }

  // An earlier gathering is only cut short in the same tent, and by no more than the rain demands.
  claim every i in before.trips.size..itinerary.trips.size {
    itinerary.trips[i].departs >= free_at
      or (is_in_tent
        and rain is some(wet)
        and itinerary.trips[i].arrives >= max(wet.start, gathering.start))
  }

  // The call that's listed is the latest that works, and there's none only if none would.
  claim if rain is some(wet)
      and gathering.venue is some(tent)
      and result.last() is some(last)
      and last.role is :shelter(call_by) {
    approach.of(before, free_at, gathering.start, tent, last.place(), wet).is_latest(call_by)
  }

  // A class only lacks a call if going straight to its shelter, once it's free, would be late.
  claim if result.last() is some(last) and last.role == :shelter(none) {
    sets_off + before.crossing_to(last.place()).minutes() > last.due
  }

  // An officer who can make that call has the class on time, and one who can't has it late.
  claim if rain is some(wet) and result.last() is some(last) and last.role is :shelter(call_by) {
    (last.trip.arrives <= last.due) == (call_by is some(call) and wet.start - wet.warning <= call)
  }

  // The stays are this gathering's, and match the itinerary from when the class leaves for it.
  spec leaves = min(sets_off, result.first()?.trip.departs else sets_off)
  claim every stay in result { stay.gathering == gathering }
  claim bookings.carries_on(before, itinerary, leaves)
  claim if gathering.venue is not none {
    result.last() is some(last) and bookings.is_final(last, rain)
  }

  claim if gathering.venue is not none and gathering.class == before.class {
    bookings.are_right_since(leaves, result, itinerary, gathering.end, rain)
  } by {
    // Each part is much quicker to prove alone.
    prove every stay in result { bookings.is_called_for(stay, rain) }
    prove every stay in result { bookings.is_kept(stay, itinerary) }
    prove every stay in result { bookings.ends_rightly(stay, itinerary, rain) }
    prove every stay in result { bookings.is_over(stay, itinerary, gathering.end) }
    prove every time: Int {
      if leaves <= time < itinerary.ready_at(gathering.end) {
        bookings.accounts_for(result, itinerary, time)
      }
    }
  }

  // If it leaves early, that's to give up the tent that it's in.
  claim if leaves < sets_off and result.first() is some(first) {
    before.ready_at(leaves) == leaves
      and leaves <= itinerary.ready_at(0)
      and itinerary.trips.has(first.trip)
      and bookings.gives_up(before.place(), first.trip, rain)
  }

  // Until the radar shows the rain, the class does what it would in fair weather.
  claim every time: Int {
    if fair_day.lasts(rain, time) and gathering.venue is not none and free_at <= gathering.start {
      Progress.of(itinerary, gathering.end, time)
        .agrees_with(Progress.of(before, free_at, time).after(gathering))
    }
  }

  venue = gathering.venue else return []
  is_out = itinerary.place() != itinerary.class.home
  would_go_home = is_out and has_time_to_rest(itinerary, free_at, venue, gathering.start)
  skips_home = would_go_home and rain_spoils_rest(itinerary, free_at, gathering, rain)
  var missed_call: Int? = none
  if would_go_home and not skips_home {
    missed_call = call_missed_by_going_home(itinerary, free_at, gathering, rain)
    _ = itinerary.go(itinerary.class.home, free_at)
  }

  ready = itinerary.ready_at(free_at)
  trip = trip_to(itinerary, ready, venue, gathering.start)
  var planned = Stay { gathering, trip, due: gathering.start, until: gathering.end }

  if rain is some(coming) and coming.falls_on(gathering) {
    if gathering.shelter is some(shelter) {
      return take_shelter(edit itinerary, ready, planned, shelter, coming, skips_home, missed_call)
    }

    planned.role = :exposed
  }

  _ = itinerary.go(venue, trip.departs)
  [planned]
}

fn has_time_to_rest(itinerary: Itinerary, free_at: Int, next: Place, due: Int) -> Bool {
  home = itinerary.class.home
  gets_home = itinerary.ready_at(free_at) + itinerary.crossing_to(home).minutes()
  leaves_home = due - Crossing(itinerary.party, home, next).minutes()
  leaves_home - gets_home >= shortest_rest
}

// Whether a class knows, as it sets off for home, that it would soon have to leave for a shelter.
fn rain_spoils_rest(itinerary: Itinerary, free_at: Int, gathering: Gathering, rain: Rain?) -> Bool {
  rain is some(coming)
    and coming.falls_on(gathering)
    and coming.seen_at() <= itinerary.ready_at(free_at)
    and gathering.shelter is some(shelter)
    and not has_time_to_rest(itinerary, free_at, shelter, coming.shelter_due(gathering))
}

// The minute that a class sets off for home unwarned, if it could have made its shelter instead.
fn call_missed_by_going_home(
  itinerary: Itinerary,
  free_at: Int,
  gathering: Gathering,
  rain: Rain?,
) -> Int? {
  (coming, shelter) = (try rain, try gathering.shelter)
  sets_off = itinerary.ready_at(free_at)
  arrives = sets_off + itinerary.crossing_to(shelter).minutes()
  if sets_off < coming.seen_at() and arrives <= coming.shelter_due(gathering) {
    sets_off
  } else {
    none
  }
}

// A class leaves home just in time. It leaves anywhere else at once, so as not to tie the place up.
fn trip_to(itinerary: Itinerary, ready: Int, place: Place, start: Int) -> Trip {
  crossing = itinerary.crossing_to(place)
  is_home = itinerary.place() == itinerary.class.home
  Trip(crossing, if is_home { max(ready, start - crossing.minutes()) } else { ready })
}

// The class keeps to the fair-weather plan until the call, which comes at the last moment that
// works. If the radar is too late for any call, the class leaves when it shows, and is late. A
// class that skips home gets its call as soon as it's ready. `missed_call` is listed if no call
// from here would work.
fn take_shelter(
  edit itinerary: Itinerary,
  ready: Int,
  planned: Stay,
  shelter: Place,
  rain: Rain,
  skips_home: Bool,
  missed_call: Int?,
) -> List<Stay> {
  proved require planned.trip.crossing == itinerary.crossing_to(planned.place())
  proved require itinerary.ready_at(ready) == ready <= planned.trip.departs
  proved require itinerary.place() == itinerary.class.home or planned.trip.departs == ready
  proved require planned.place().kind == :lawn and shelter.kind == :hall
  proved require planned.until == planned.gathering.end
  proved require if missed_call is some(call) {
    call < min(rain.seen_at(), earliest_call(itinerary, ready, planned.place())) and not skips_home
  }

  // The class ends up in its shelter. It only counts as being on time if it's there when both the
  // rain and the gathering have begun, having answered a call that the radar allowed.
  claim result.last() is some(last) and last.place() == shelter and itinerary.place() == shelter
  claim if result.last() is some(last) and last.trip.arrives <= last.due {
    last.trip.arrives <= max(rain.start, planned.gathering.start)
      and last.role is :shelter(some(call))
      and call >= rain.start - rain.warning
      and bookings.answers(last, call, itinerary.class.home)
  }

  // It goes straight there, or by way of its tent.
  spec before = old itinerary
  claim 1 <= result.size <= 2 and every stay in result { stay.gathering == planned.gathering }
  claim result.last() is some(last)
    and last.role is :shelter(call_by)
    and last.due == rain.shelter_due(planned.gathering)
    and (last.trip.arrives <= last.due) == (call_by is some(call) and rain.seen_at() <= call)

  claim if result is [hall] {
    could_leave = max(earliest_call(before, ready, planned.place()), rain.seen_at())
    hall.trip.crossing == before.crossing_to(shelter)
      and (before.place() != before.class.home or planned.gathering.start <= hall.trip.arrives)
      and (hall.trip.arrives <= hall.due
        or (could_leave + hall.trip.crossing.minutes() > hall.due
          and (before.place() != before.class.home or hall.trip.departs == could_leave)))
  }

  claim if result is [tent, hall] {
    tent == Stay { ..planned, until: hall.trip.departs }
      and hall.trip.departs <= max(tent.trip.arrives, rain.start)
      and (hall.trip.arrives <= hall.due)
        == (max(tent.trip.arrives, rain.seen_at()) + hall.trip.crossing.minutes() <= hall.due)
      and (hall.trip.arrives <= hall.due or ready < rain.seen_at())
  }

  // Its stays match its itinerary, and it only leaves before it's ready to give up its tent.
  spec since = min(ready, result.first()?.trip.departs else ready)
  claim bookings.carries_on(before, itinerary, since)
  claim every stay in result { bookings.is_kept(stay, itinerary) }
  claim every stay in result { bookings.ends_rightly(stay, itinerary, rain) }
  claim every stay in result { bookings.is_over(stay, itinerary, planned.until) }
  claim every time: Int {
    if planned.gathering.class == before.class
        and since <= time < itinerary.ready_at(planned.until) {
      bookings.accounts_for(result, itinerary, time)
    }
  }

  claim if since < ready and result.first() is some(first) {
    before.ready_at(since) == since
      and since <= itinerary.ready_at(0)
      and itinerary.trips.has(first.trip)
      and bookings.gives_up(before.place(), first.trip, rain)
  }

  claim every i, trip in itinerary.trips {
    if i < before.trips.size {
      trip == before.trips[i]
    } else {
      trip.departs >= ready
        or (before.place() == planned.place()
          and trip.arrives >= rain.shelter_due(planned.gathering))
    }
  }

  // Nothing changes until the radar shows the rain.
  claim every time: Int {
    if time < rain.seen_at() { keeps_to(planned.trip, before, itinerary, time) }
  }

  // The call is the latest that works from where the class is now.
  spec heading = Approach {
    rain_starts: rain.start,
    seen: rain.seen_at(),
    due: rain.shelter_due(planned.gathering),
    skips_home,
    missed_call,
    ready,
    can_leave: earliest_call(old itinerary, ready, planned.place()),
    sets_off: planned.trip.departs,
    in_tent: planned.trip.arrives,
    minutes_straight: (old itinerary).crossing_to(shelter).minutes(),
    minutes_from_tent: Crossing((old itinerary).party, planned.place(), shelter).minutes(),
  }

  claim if not skips_home or rain.seen_at() <= ready == planned.trip.departs {
    result.last() is some(last) and last.role is :shelter(call_by) and heading.is_latest(call_by)
  } by {
    approach.subtracting_finds_latest(heading, result[result.size - 1].call_by())
  }

  clear_tent_at = rain.start - Crossing(itinerary.party, planned.place(), shelter).minutes()
  if planned.trip.arrives <= clear_tent_at and not skips_home {
    return clear_tent(edit itinerary, planned, shelter, rain, clear_tent_at)
  }

  // The class isn't to go to the tent first, so the call has to come before it sets off.
  due = rain.shelter_due(planned.gathering)
  divert_at = min(planned.trip.departs, due - itinerary.crossing_to(shelter).minutes())
  can_divert = divert_at >= earliest_call(itinerary, ready, planned.place())
  call_by: Int? = if can_divert { divert_at } else { missed_call }
  if rain.seen_at() > planned.trip.departs {
    return clear_tent(edit itinerary, planned, shelter, rain, call_by)
  }

  hears = max(if can_divert { divert_at } else { ready }, rain.seen_at())
  leaves = trip_to(itinerary, hears, shelter, planned.gathering.start).departs
  trip = itinerary.go(shelter, leaves)
  [Stay { ..planned, trip, due, role: :shelter(call_by) }]
}

// At this time, the class is where it would be if it had only gone on to make this trip.
spec fn keeps_to(trip: Trip, before: Itinerary, after: Itinerary, time: Int) -> Bool {
  after.spot(time) == before.spot(time)
    .after_move(before.place(), trip.crossing.to, trip.departs, trip.arrives, time)
}

// A call can cut short the gatherings that a class is having in the same tent, but no others.
fn earliest_call(itinerary: Itinerary, ready: Int, tent: Place) -> Int {
  if itinerary.trips.last() is some(last) and last.crossing.to == tent {
    last.arrives
  } else {
    ready
  }
}

// The class goes to its tent, and on from there. If the radar is too late for `first_call`, there
// may be a second chance, since nobody is due in a shelter before the gathering begins.
fn clear_tent(
  edit itinerary: Itinerary,
  planned: Stay,
  shelter: Place,
  rain: Rain,
  first_call: Int?,
) -> List<Stay> {
  spec before = old itinerary
  spec onward = Crossing(before.party, planned.place(), shelter)

  proved require planned.trip.crossing == itinerary.crossing_to(planned.place())
  proved require itinerary.ready_at(planned.trip.departs) == planned.trip.departs
  proved require planned.place() != shelter
  proved require planned.trip.departs <= max(rain.seen_at(), first_call else rain.seen_at())

  // It has the tent until it's there, the radar has shown the rain, and its call has come.
  claim result is [tent, hall]
    and tent == Stay { ..planned, until: hall.trip.departs }
    and hall.gathering == planned.gathering
    and hall.until == planned.until
    and hall.due == rain.shelter_due(planned.gathering)
    and hall.trip.crossing == onward
    and hall.trip.arrives == hall.trip.departs + onward.minutes()
    and hall.role is :shelter(call_by)
    and hall.trip.departs
      == max(planned.trip.arrives, max(rain.seen_at(), call_by else rain.seen_at()))

  // The first call stands, unless the radar is too late for it and there's a second chance.
  spec second = min(
    rain.shelter_due(planned.gathering) - onward.minutes(),
    max(planned.trip.arrives, rain.start),
  )
  claim result[1].role is :shelter(call_by)
    and if (first_call is some(first) and rain.seen_at() <= first)
        or second < max(planned.trip.arrives, rain.seen_at()) {
          call_by == first_call
        } else {
          call_by is some(call) and call == second
        }

  // Those two trips are all that's added to its itinerary.
  claim itinerary.place() == shelter and itinerary.trips.last() == result[1].trip
  claim bookings.carries_on(before, itinerary, planned.trip.departs)
  claim every stay in result { bookings.is_kept(stay, itinerary) }
  claim every i, trip in itinerary.trips {
    if i < before.trips.size {
      trip == before.trips[i]
    } else {
      trip.departs >= planned.trip.departs
    }
  }

  claim every time: Int {
    if planned.gathering.class == before.class
        and planned.trip.departs <= time < itinerary.ready_at(planned.until) {
      bookings.accounts_for(result, itinerary, time)
    }
  }

  claim every time: Int {
    if time < rain.seen_at() { keeps_to(planned.trip, before, itinerary, time) }
  }

  reaches_tent = itinerary.go(planned.place(), planned.trip.departs).arrives
  due = rain.shelter_due(planned.gathering)
  second_call = min(due - itinerary.crossing_to(shelter).minutes(), max(reaches_tent, rain.start))
  is_seen_in_time = first_call is some(call) and rain.seen_at() <= call
  can_make_second = max(reaches_tent, rain.seen_at()) <= second_call
  call_by: Int? = if not is_seen_in_time and can_make_second { second_call } else { first_call }

  trip = itinerary.go(shelter, max(call_by else rain.seen_at(), rain.seen_at()))
  [Stay { ..planned, until: trip.departs }, Stay { ..planned, trip, due, role: :shelter(call_by) }]
}
