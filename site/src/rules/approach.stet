// Which calls would work for a tent, and how its class then moves, as README.md gives them. This is
// only for proofs: calls.stet works a call out by subtracting, and is proved to find the last
// minute that works here.
import ./bookings
import ./campus { Place }
import ./itinerary { Itinerary }
import ./rain { Rain }
import ./stay { Stay }
import ./travel { Crossing }

// How a class stands as it heads for a tent that the rain will fall on.
pub spec data Approach {
  rain_starts: Int,
  seen: Int,  // The radar shows the rain.
  due: Int,   // The class has to be in its shelter.
  skips_home: Bool,
  missed_call: Int?,  // It left for home unwarned, and could have made its shelter instead.
  ready: Int,         // It's free, and home if it goes there first.
  can_leave: Int,     // That's when it's ready, or when it got to the tent if it's there already.
  sets_off: Int,      // With no call, it leaves for the tent.
  in_tent: Int,       // With no call, it gets there.
  minutes_straight: Int,
  minutes_from_tent: Int,
}

// The class is busy until `free_at`, and its gathering in the tent begins at `start`.
pub spec fn of(
  so_far: Itinerary,
  free_at: Int,
  start: Int,
  tent: Place,
  hall: Place,
  rain: Rain,
) -> Approach {
  (party, here, home) = (so_far.party, so_far.place(), so_far.class.home)
  free = so_far.ready_at(free_at)
  gets_home = free + Crossing(party, here, home).minutes()
  would_go_home = here != home and gets_home + 15 + Crossing(party, home, tent).minutes() <= start
  skips_home = would_go_home
    and rain.start - rain.warning <= free
    and gets_home + 15 + Crossing(party, home, hall).minutes() > max(rain.start, start)

  goes_home = would_go_home and not skips_home
  could_have_skipped = goes_home
    and free < rain.start - rain.warning
    and free + Crossing(party, here, hall).minutes() <= max(rain.start, start)

  from = if goes_home { home } else { here }
  ready = if goes_home { gets_home } else { free }
  to_tent = Crossing(party, from, tent).minutes()
  sets_off = if from == home { max(ready, start - to_tent) } else { ready }
  Approach {
    rain_starts: rain.start,
    seen: rain.start - rain.warning,
    due: max(rain.start, start),
    skips_home,
    missed_call: if could_have_skipped { free } else { none },
    ready,
    can_leave: if from == tent { so_far.trips.last()?.arrives else ready } else { ready },
    sets_off,
    in_tent: sets_off + to_tent,
    minutes_straight: Crossing(party, from, hall).minutes(),
    minutes_from_tent: Crossing(party, tent, hall).minutes(),
  }
}

// A call gets the class from its tent to its shelter before the rain, or else it comes before the
// class sets off for the tent or for home, and sends it straight there in time.
spec fn Approach.is_first_chance(self, call: Int) -> Bool {
  (@in_tent <= call and call + @minutes_from_tent <= @rain_starts)
    or (@can_leave <= call <= @sets_off and call + @minutes_straight <= @due)
    or (@missed_call is some(missed) and call == missed)
}

// A class that set off unwarned leaves its tent in time, without waiting there in the rain.
spec fn Approach.is_second_chance(self, call: Int) -> Bool {
  @sets_off < @seen <= call
    and @in_tent <= call <= max(@in_tent, @rain_starts)
    and call + @minutes_from_tent <= @due
}

spec fn Approach.needs_second_chance(self) -> Bool {
  (every call: Int {
    if @is_first_chance(call) { call < @seen }
  }) and @is_second_chance(max(@seen, @in_tent))
}

// A class that skips home doesn't wait for a later call.
pub spec fn Approach.works(self, call: Int) -> Bool {
  if @skips_home {
    @can_leave <= call <= @ready and call + @minutes_straight <= @due
  } else if @needs_second_chance() {
    @is_second_chance(call)
  } else {
    @is_first_chance(call)
  }
}

// The call works and no later one would, or else there's no call because none would work.
pub spec fn Approach.is_latest(self, listed: Int?) -> Bool {
  opaque
  (if listed is some(call) { @works(call) }) and every other: Int {
    if @works(other) { listed is some(call) and other <= call }
  }
}

// The class is on time in the hall exactly when the radar allows its call, which it then answers.
pub spec fn Approach.is_answered_by(self, hall: Stay, home: Place) -> Bool {
  hall.due == @due
    and hall.role is :shelter(call_by)
    and if call_by is some(call) and @seen <= call {
      hall.trip.arrives <= @due and bookings.answers(hall, call, home)
    } else {
      hall.trip.arrives > @due
    }
}

// It's only late if leaving as soon as it could would be. From home, it isn't there before `start`.
pub spec fn Approach.goes_straight(self, hall: Stay, start: Int, home: Place) -> Bool {
  (could_leave, is_from_home) = (max(@can_leave, @seen), hall.trip.crossing.from == home)
  hall.trip.crossing.minutes() == @minutes_straight
    and (not is_from_home or start <= hall.trip.arrives)
    and (hall.trip.arrives <= @due
      or (could_leave + @minutes_straight > @due
        and (not is_from_home or hall.trip.departs == could_leave)))
}

// It leaves its tent once it's there, the radar has shown the rain, and its call has come. It's
// only late if it was warned too late to do otherwise.
pub spec fn Approach.goes_by_tent(self, tent: Stay, hall: Stay, lawn: Place) -> Bool {
  is_on_time = hall.trip.arrives <= @due
  (tent.trip.departs, tent.trip.arrives) == (@sets_off, @in_tent)
    and hall.trip.crossing.from == lawn
    and tent.until == hall.trip.departs == max(@in_tent, max(@seen, hall.call_by() else @seen))
    and hall.trip.departs <= max(@in_tent, @rain_starts)
    and is_on_time == (max(@in_tent, @seen) + hall.trip.crossing.minutes() <= @due)
    and (is_on_time or @ready < @seen)
}

// The latest call can be found without trying every minute.
pub proof fn subtracting_finds_latest(way: Approach, listed: Int?) {
  spec clears_tent = way.rain_starts - way.minutes_from_tent
  spec diverts = min(way.sets_off, way.due - way.minutes_straight)
  spec first = if way.in_tent <= clears_tent and not way.skips_home { clears_tent } else { diverts }
  spec second = min(way.due - way.minutes_from_tent, max(way.in_tent, way.rain_starts))
  spec is_missed = first < max(way.can_leave, way.seen)
  spec latest = if is_missed and way.sets_off < way.seen and max(way.in_tent, way.seen) <= second {
    second
  } else {
    first
  }

  claim if way.can_leave <= way.sets_off <= way.in_tent
      and (not way.skips_home or way.seen <= way.ready == way.sets_off)
      and (if way.missed_call is some(missed) {
        missed < min(way.can_leave, way.seen) and not way.skips_home
      })
      and (if way.can_leave <= latest {
        listed is some(call) and call == latest
      } else {
        listed == way.missed_call
      }) {
    way.is_latest(listed)
  }

  prove if not way.skips_home and way.can_leave <= min(first, way.sets_off) {
    way.is_first_chance(first)
  }
}
