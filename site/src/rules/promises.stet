// What the officer can count on, for every plan and every rain.
part of day

// In any weather, a class whose stay has no troubles is really there, and no other class is.
pub proof fn workable_stay_is_private(plan: Plan, rain: Rain?, ours: Stay, time: Int) {
  spec day = Day(plan, rain)

  require day.stays.has(ours) and ours.is_workable(day.stays)
  require max(0, ours.trip.arrives) <= time < ours.until

  claim every one in day.itineraries {
    (one.whereabouts(time) == :at(ours.place())) == (one.class == ours.gathering.class)
  }

  prove bookings.is_right(ours, day.itineraries[Int(ours.gathering.class)], rain)
  prove ours.place().kind != :house
  prove every theirs in day.stays {
    if theirs.gathering.id == ours.gathering.id { theirs.gathering.class == ours.gathering.class }
  }

  prove every one in day.itineraries { bookings.accounts_for(day.stays, one, time) }
  prove every one in day.itineraries {
    if one.spot(time) == Spot.at(ours.place()) { one.class == ours.gathering.class }
  }
}

// No place is said to work for riders unless they could get there from home without stairs.
pub proof fn workable_stay_is_step_free(stay: Stay, stays: [Stay]) {
  require stay.troubles(stays).is_empty() and stay.trip.crossing.party.riders > 0

  claim routes.between(stay.gathering.class.home, stay.place(), avoids_stairs: true).steps == 0
}

// If a class isn't listed as stranded, the rain never falls on its gatherings. It spends each wet
// minute in the hall that was chosen, which seats it, and no other class is there.
pub proof fn unstranded_class_is_sheltered(
  plan: Plan,
  rain: Rain,
  gathering: Gathering,
  time: Int,
) {
  require plan.gatherings.has(gathering) and gathering.venue?.kind == :lawn
  require max(rain.start, gathering.start) <= time < gathering.end

  spec day = Day(plan, rain)

  require not day.stranded().has(gathering.class)

  claim gathering.shelter is some(hall)
    and plan.party(gathering.class).headcount <= hall.seats
    and every one in day.itineraries {
      (one.whereabouts(time) == :at(hall)) == (one.class == gathering.class)
    }

  if day.stays.first_where(it => it.gathering == gathering and it.role != :planned) is some(ours) {
    workable_stay_is_private(plan, rain, ours, time)
  }
}

// There's no false alarm: a class is listed only if the rain falls on one of its gatherings, and
// that has no workable shelter.
pub proof fn stranded_class_lacks_shelter(plan: Plan, rain: Rain?, class: Class) {
  spec day = Day(plan, rain)
  claim day.stranded().has(class) == any gathering in plan.gatherings {
    gathering.class == class
      and bookings.is_rained_on(gathering, rain)
      and (gathering.shelter is none or any stay in day.stays {
        stay.gathering == gathering and stay.role is :shelter(_) and not stay.is_workable(day.stays)
      })
  }
}

// Wherever the rain is slid to, the day is the fair one until the radar shows it.
pub proof fn day_is_fair_until_seen(plan: Plan, rain: Rain, class: Class, time: Int) {
  require time < rain.start - rain.warning

  spec wet = Day(plan, rain).itineraries[Int(class)]
  spec fair = Day(plan).itineraries[Int(class)]

  claim wet.whereabouts(time) == fair.whereabouts(time)

  prove wet.spot(time) == fair.spot(time)
}
