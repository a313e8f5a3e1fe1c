// Where one class is at each minute of the day.
import ./campus { Place }
import ./classes { Class, Party }
import ./travel { Crossing }

pub type Trip {
  pub readonly crossing: Crossing,
  pub readonly departs: Int,
  pub readonly arrives: Int,
}
  claim @arrives == @departs + @crossing.minutes()

pub fn Trip.new(crossing: Crossing, departs: Int) -> Trip {
  Trip { crossing, departs, arrives: departs + crossing.minutes() }
}

pub fn Trip.is_under_way(self, time: Int) -> Bool { @departs <= time < @arrives }

pub type Whereabouts = at(Place) | traveling(Trip)

pub type Itinerary {
  pub readonly class: Class,
  pub readonly party: Party,
  pub readonly trips: List<Trip>,
}
  // The whole class makes every trip, and a trip is between two different places.
  claim every trip in @trips {
    trip.crossing.party == @party and trip.crossing.from != trip.crossing.to
  }
  // It only ever sets off from where it is.
  claim every i, trip in @trips {
    trip.crossing.from == if i == 0 { @class.home } else { @trips[i - 1].crossing.to }
  }
  // It's never on two trips at once.
  claim every later, trip in @trips {
    every earlier in 0..later { @trips[earlier].arrives <= trip.departs }
  }

pub fn Itinerary.new(class: Class, party: Party) -> Itinerary {
  Itinerary { class, party, trips: [] }
}

// Where the trips so far have left the class.
pub fn Itinerary.place(self) -> Place { @trips.last()?.crossing.to else @class.home }

pub fn Itinerary.crossing_to(self, place: Place) -> Crossing { Crossing(@party, @place(), place) }

// Returns `time`, or when the last trip ends if that's later.
pub fn Itinerary.ready_at(self, time: Int) -> Int { max(time, @trips.last()?.arrives else time) }

// Sends the class to a place at `time`, or as soon after as it has finished its last trip. If it's
// there already, the trip that's returned takes no time, and isn't recorded.
pub fn Itinerary.go(edit self, place: Place, time: Int) -> Trip {
  claim result.crossing == old @crossing_to(place)
  claim result.departs == old @ready_at(time)
  claim @place() == place and @party == old @party and @class == old @class

  // Until it departs, the class is where it would have been anyway.
  claim every minute: Int {
    @spot(minute) == (old self).spot(minute)
      .after_move(old @place(), place, result.departs, result.arrives, minute)
  }

  trip = Trip(@crossing_to(place), @ready_at(time))
  if place != @place() { @trips.push(trip) }
  trip
}

pub fn Itinerary.whereabouts(self, time: Int) -> Whereabouts {
  claim every trip in @trips { trip.is_under_way(time) == (result == :traveling(trip)) }
  claim if result is :traveling(trip) { @trips.has(trip) }

  // Otherwise it's at home until its first trip, and then wherever its latest trip took it.
  claim if @trips.is_empty() or time < @trips[0].departs { result == :at(@class.home) }
  claim every i, trip in @trips {
    if trip.arrives <= time and (i == @trips.size - 1 or time < @trips[i + 1].departs) {
      result == :at(trip.crossing.to)
    }
  }

  next = @trips.first_where(trip => time < trip.arrives) else return :at(@place())
  if next.departs <= time { :traveling(next) } else { :at(next.crossing.from) }
}

// Whereabouts in a form that proofs can build. It's a place if `from` and `to` are the same.
pub spec data Spot { from: Place, to: Place, departs: Int }

pub spec fn Spot.at(place: Place) -> Spot { Spot { from: place, to: place, departs: 0 } }

pub spec fn Spot.after_move(
  self,
  from: Place,
  to: Place,
  departs: Int,
  arrives: Int,
  minute: Int,
) -> Spot {
  if from == to or minute < departs {
    self
  } else if minute < arrives {
    Spot { from, to, departs }
  } else {
    Spot.at(to)
  }
}

pub spec fn Itinerary.spot(self, time: Int) -> Spot {
  opaque

  claim if @trips.is_empty() or @trips[@trips.size - 1].arrives <= time {
    result == Spot.at(@place())
  }

  match @whereabouts(time) {
    :at(place) => Spot.at(place)
    :traveling(trip) => Spot {
      from: trip.crossing.from,
      to: trip.crossing.to,
      departs: trip.departs,
    }
  }
}

pub data RollCall { indoors: Int = 0, outdoors: Int = 0, traveling: Int = 0 }

pub fn roll_call(itineraries: [Itinerary], time: Int) -> RollCall {
  // Nobody is lost, and nobody is counted twice.
  claim result.indoors + result.outdoors + result.traveling
    == itineraries.sum(it => Int(it.party.headcount))

  var roll = RollCall {}
  for itinerary in itineraries {
    match itinerary.whereabouts(time) {
      :traveling(_) => roll.traveling += itinerary.party.headcount
      :at(place) if place.kind == :lawn => roll.outdoors += itinerary.party.headcount
      :at(_) => roll.indoors += itinerary.party.headcount
    }
  }

  roll
}
