// Where a class is at any minute of a fair day. This is only for proofs. It reads neither the rain
// nor the shelters.
import ./campus { Place }
import ./classes { Class, Party }
import ./itinerary { Itinerary, Spot }
import ./plan { Gathering, Plan }
import ./rain { Rain }
import ./travel { Crossing }

// The moves so far leave a class free at `place` from `ready` on, and put it at `spot` at `time`.
pub spec data Progress {
  party: Party,
  home: Place,
  place: Place,
  ready: Int,
  time: Int,
  spot: Spot,
}

pub spec fn Progress.of(itinerary: Itinerary, free_at: Int, time: Int) -> Progress {
  Progress {
    party: itinerary.party,
    home: itinerary.class.home,
    place: itinerary.place(),
    ready: itinerary.ready_at(free_at),
    time,
    spot: itinerary.spot(time),
  }
}

spec fn Progress.go(self, to: Place, departs: Int) -> Progress {
  arrives = departs + Crossing(@party, @place, to).minutes()
  Progress {
    ..self,
    place: to,
    ready: arrives,
    spot: @spot.after_move(@place, to, departs, arrives, @time),
  }
}

// It goes by way of home if it has a quarter of an hour there, and then arrives just in time.
pub spec fn Progress.after(self, gathering: Gathering) -> Progress {
  venue = gathering.venue else return self
  at_home = @go(@home, @ready)
  leaves_home = gathering.start - Crossing(@party, @home, venue).minutes()
  there = if @place == @home or at_home.ready + 15 <= leaves_home {
    at_home.go(venue, max(at_home.ready, leaves_home))
  } else {
    @go(venue, @ready)
  }

  Progress { ..there, ready: max(there.ready, gathering.end) }
}

pub spec fn through(program: [Gathering], party: Party, home: Place, time: Int) -> Progress {
  claim result.party == party and result.home == home and result.time == time

  if program.last() is some(last) {
    through(program[..program.size - 1], party, home, time).after(last)
  } else {
    Progress { party, home, place: home, ready: 0, time, spot: Spot.at(home) }
  }
}

pub spec fn spot(plan: Plan, class: Class, time: Int) -> Spot {
  done = through(plan.program(class), plan.party(class), class.home, time)
  done.go(class.home, done.ready).spot
}

// Whether the day is still fair at this time, for all that the radar shows.
pub spec fn lasts(rain: Rain?, time: Int) -> Bool {
  if rain is some(wet) { time < wet.start - wet.warning }
}

// The two are the same, or else they only part after the time that's asked about.
pub spec fn Progress.agrees_with(self, other: Progress) -> Bool {
  self == other
    or (@spot == other.spot and @time == other.time and @time < min(@ready, other.ready))
}
