// What the officer can count on for one gathering's call, wherever the day has left its class.
part of moves

// The class's itinerary once it has attended the gathering, and its stays there.
spec fn attended(
  before: Itinerary,
  free_at: Int,
  gathering: Gathering,
  rain: Rain?,
) -> (Itinerary, List<Stay>) {
  var after = before
  stays = attend(edit after, free_at, gathering, rain)
  (after, stays)
}

pub proof fn listed_call_is_latest(
  before: Itinerary,
  free_at: Int,
  gathering: Gathering,
  rain: Rain,
) {
  spec stays = attended(before, free_at, gathering, rain).1

  // The call that's listed is the latest that works, and there's none only if none would.
  claim if gathering.venue is some(tent)
      and stays.last() is some(last)
      and last.role is :shelter(call_by) {
    approach.of(before, free_at, gathering.start, tent, last.place(), rain).is_latest(call_by)
  }

  // A class only lacks a call if going straight to its shelter, once it's free, would be late.
  claim if stays.last() is some(last) and last.role == :shelter(none) {
    before.ready_at(free_at) + before.crossing_to(last.place()).minutes() > last.due
  }

  // An officer who can make that call has the class on time, and one who can't has it late.
  claim if stays.last() is some(last) and last.role is :shelter(call_by) {
    (last.trip.arrives <= last.due) == (call_by is some(call) and rain.start - rain.warning <= call)
  }
}

pub proof fn class_is_on_time_if_it_can_be(
  before: Itinerary,
  free_at: Int,
  gathering: Gathering,
  rain: Rain,
) {
  spec stays = attended(before, free_at, gathering, rain).1
  spec seen = rain.start - rain.warning
  spec sets_off = before.ready_at(free_at)
  spec gets_home = sets_off + before.crossing_to(before.class.home).minutes()
  spec could_leave = if is_in_tent(before, gathering) {
    before.trips.last()?.arrives else sets_off
  } else {
    sets_off
  }

  // One that knows of the rain by the time it's free is on time whenever it could be.
  claim if seen <= sets_off
      and stays.last() is some(last)
      and last.role is :shelter(_)
      and max(could_leave, seen) + before.crossing_to(last.place()).minutes() <= last.due {
    last.trip.arrives <= last.due
  }

  // If it goes home first, it has a quarter of an hour there.
  claim if seen <= sets_off
      and before.place() != before.class.home
      and stays.first() is some(first)
      and first.trip.crossing.from == before.class.home {
    first.trip.departs >= gets_home + 15
  }

  // One that goes by way of its tent doesn't wait there in the rain. It's on time whenever it would
  // be by leaving as soon as it's there and the radar shows the rain.
  claim if stays is [tent, hall] {
    hall.trip.departs <= max(tent.trip.arrives, rain.start)
      and (hall.trip.arrives <= hall.due)
        == (max(tent.trip.arrives, seen) + hall.trip.crossing.minutes() <= hall.due)
  }

  // One that's sent from home straight to its shelter is never there before its gathering begins.
  // If it's late, it didn't wait: it left as soon as it was home and the radar showed the rain.
  claim if stays is [only]
      and only.role is :shelter(_)
      and only.trip.crossing.from == before.class.home {
    gathering.start <= only.trip.arrives
      and (only.trip.arrives <= only.due or only.trip.departs == max(gets_home, seen))
  }
}

// An earlier gathering is only cut short in the same tent, and by no more than the rain demands.
pub proof fn only_same_tent_is_cut_short(
  before: Itinerary,
  free_at: Int,
  gathering: Gathering,
  rain: Rain?,
) {
  spec after = attended(before, free_at, gathering, rain).0

  claim every i in before.trips.size..after.trips.size {
    after.trips[i].departs >= free_at
      or (is_in_tent(before, gathering)
        and rain is some(wet)
        and after.trips[i].arrives >= max(wet.start, gathering.start))
  }
}

spec fn is_in_tent(itinerary: Itinerary, gathering: Gathering) -> Bool {
  gathering.venue is some(lawn) and lawn.kind == :lawn and itinerary.place() == lawn
}

// A gathering's box changes none of its moves, nor its call.
pub proof fn box_changes_no_move(
  before: Itinerary,
  free_at: Int,
  gathering: Gathering,
  rain: Rain?,
) {
  spec ticked = attended(before, free_at, Gathering { ..gathering, can_share: true }, rain)
  spec unticked = attended(before, free_at, Gathering { ..gathering, can_share: false }, rain)

  claim ticked.0 == unticked.0 and ticked.1.size == unticked.1.size
  claim if ticked.1.last() is some(one) and unticked.1.last() is some(other) {
    one.trip == other.trip and one.call_by() == other.call_by()
  }
}
