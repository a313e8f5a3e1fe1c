// What the officer can count on, for every plan and every rain.
part of day

// The class is at this place for a gathering that's ticked.
spec fn Day.is_willing(self, class: Class, place: Place, time: Int) -> Bool {
  any stay in @stays {
    stay.gathering.class == class
      and stay.gathering.can_share
      and stay.place() == place
      and stay.trip.arrives <= time < stay.until
  }
}

// The gathering's class is at the place, which seats everyone who's there. Any other class is only
// there if it's a hall, and both of their gatherings are ticked.
spec fn Day.has_room_for(self, gathering: Gathering, place: Place, time: Int) -> Bool {
  @itineraries.sum(it => people_at(it, place, time)) <= place.seats and every one in @itineraries {
    if one.class == gathering.class {
      one.whereabouts(time) == :at(place)
    } else if one.whereabouts(time) == :at(place) {
      place.kind == :hall and gathering.can_share and @is_willing(one.class, place, time)
    }
  }
}

spec fn people_at(itinerary: Itinerary, place: Place, time: Int) -> Int {
  opaque
  if itinerary.whereabouts(time) == :at(place) { itinerary.party.headcount } else { 0 }
}

// In any weather, a class whose stay has no troubles is really there, and has room.
pub proof fn workable_stay_has_room(plan: Plan, rain: Rain?, ours: Stay, time: Int) {
  spec day = Day(plan, rain)

  require day.stays.has(ours) and ours.is_workable(day.stays)
  require max(0, ours.trip.arrives) <= time < ours.until

  claim day.has_room_for(ours.gathering, ours.place(), time)

  prove bookings.is_right(ours, day.itineraries[Int(ours.gathering.class)], rain)
  prove ours.place().kind != :house
  prove every theirs in day.stays {
    if theirs.gathering.id == ours.gathering.id { theirs.gathering.class == ours.gathering.class }
  }

  prove every one in day.itineraries { bookings.accounts_for(day.stays, one, time) }
  prove every theirs in day.stays {
    theirs.headcount() == plan.party(theirs.gathering.class).headcount
  }

  // Each other class that's there has a stay that was counted.
  prove every one in day.itineraries {
    people_at(one, ours.place(), time)
      <= counted(ours, day.stays, one.class, time)
        + if one.class == ours.gathering.class { ours.headcount() } else { 0 }
  } by {
    counts_each_sharer(ours, day.stays, one.class, time)
  }

  prove ours.headcount() + ours.others_at(day.stays, time) <= ours.place().seats
  adds_up_by_class(day.itineraries, ours, day.stays, time)
}

// No place is said to work for riders unless they could get there from home without stairs.
pub proof fn workable_stay_is_step_free(stay: Stay, stays: [Stay]) {
  require stay.troubles(stays).is_empty() and stay.trip.crossing.party.riders > 0

  claim routes.between(stay.gathering.class.home, stay.place(), avoids_stairs: true).steps == 0
}

// If a class isn't listed as stranded, the rain never falls on its gatherings. It spends each wet
// minute in the hall that was chosen, and has room there.
pub proof fn unstranded_class_is_sheltered(
  plan: Plan,
  rain: Rain,
  gathering: Gathering,
  time: Int,
) {
  require plan.gatherings.has(gathering) and gathering.venue?.kind == :lawn
  require max(rain.start, gathering.start) <= time < gathering.end

  spec day = Day(plan, rain)

  require not day.stranded().has(gathering.class)

  claim gathering.shelter is some(hall)
    and plan.party(gathering.class).headcount <= hall.seats
    and day.has_room_for(gathering, hall, time)

  if day.stays.first_where(it => it.gathering == gathering and it.meets_rain()) is some(ours) {
    workable_stay_has_room(plan, rain, ours, time)
  }
}

// There's no false alarm: a class is listed only if the rain falls on one of its gatherings, and
// that has no workable shelter.
pub proof fn stranded_class_lacks_shelter(plan: Plan, rain: Rain?, class: Class) {
  spec day = Day(plan, rain)
  claim day.stranded().has(class) == any gathering in plan.gatherings {
    gathering.class == class
      and bookings.is_rained_on(gathering, rain)
      and (gathering.shelter is none or any stay in day.stays {
        stay.gathering == gathering and stay.role is :shelter(_) and not stay.is_workable(day.stays)
      })
  }
}

// Wherever the rain is slid to, the day is the fair one until the radar shows it.
pub proof fn day_is_fair_until_seen(plan: Plan, rain: Rain, class: Class, time: Int) {
  require time < rain.start - rain.warning

  spec wet = Day(plan, rain).itineraries[Int(class)]
  spec fair = Day(plan).itineraries[Int(class)]

  claim wet.whereabouts(time) == fair.whereabouts(time)

  prove wet.spot(time) == fair.spot(time)
}

// The sheets' rule for rain between two starts. If a shelter works at the next start, the radar
// shows the real rain before its call, and the class is in at most 4 minutes after it's due.
pub proof fn next_start_is_in_reach(plan: Plan, real: Rain, next: Rain, stay: Stay) {
  require real.start < next.start < real.start + 5 and next.warning == real.warning

  spec day = Day(plan, next)

  require day.stays.has(stay) and stay.role is :shelter(_) and stay.is_workable(day.stays)

  claim stay.call_by() is some(call) and real.start - real.warning < call
  claim stay.trip.arrives <= max(real.start, stay.gathering.start) + 4
}

// A hall's seats are counted by stays, and its people by classes. The rest of this file shows that
// the first count covers the second. This is one class's part in `Stay.others_at`.
spec fn counted(ours: Stay, stays: [Stay], class: Class, time: Int) -> Int {
  opaque
  stays.sum(it => if it.gathering.class == class and ours.is_hallmate(it) and it.holds(time) {
    it.headcount()
  } else {
    0
  })
}

proof fn counts_each_sharer(ours: Stay, stays: [Stay], class: Class, time: Int) {
  claim counted(ours, stays, class, time) >= 0
  claim every theirs in stays {
    if theirs.gathering.class == class and ours.is_hallmate(theirs) and theirs.holds(time) {
      theirs.headcount() <= counted(ours, stays, class, time)
    }
  }
}

proof fn adds_up_by_class(itineraries: [Itinerary], ours: Stay, stays: [Stay], time: Int) {
  require itineraries.size == Class.all.size
  require every i, one in itineraries { one.class == Class.all[i] }
  require every one in itineraries {
    people_at(one, ours.place(), time)
      <= counted(ours, stays, one.class, time)
        + if one.class == ours.gathering.class { ours.headcount() } else { 0 }
  }

  claim itineraries.sum(it => people_at(it, ours.place(), time))
    <= ours.headcount() + ours.others_at(stays, time)

  counts_add_up(ours, stays, time)
  prove itineraries.sum(it => counted(ours, stays, it.class, time))
    == Class.all.sum(class => counted(ours, stays, class, time))
  prove itineraries.sum(it => if it.class == ours.gathering.class { ours.headcount() } else { 0 })
    == ours.headcount()
}

proof fn counts_add_up(ours: Stay, stays: [Stay], time: Int) {
  claim Class.all.sum(class => counted(ours, stays, class, time)) == ours.others_at(stays, time)
}
