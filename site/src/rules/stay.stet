// A class's use of one place for a gathering, and all that can be wrong with it.
import ./campus { Place }
import ./classes { Class }
import ./itinerary { Trip }
import ./plan { Gathering }
import ./travel { Crossing }

pub type Role =
  | planned  // It's at its venue, and dry.
  | exposed  // It's on a lawn in the rain, with nowhere to go.
  // `call_by` is the latest call that gets the class here in time, or none if no call could.
  | shelter(call_by: Int?)

// `trip` brings the class, which ought to be there by `due`.
pub data Stay { gathering: Gathering, trip: Trip, due: Int, until: Int, role: Role = :planned }

pub fn Stay.place(self) -> Place { @trip.crossing.to }

pub fn Stay.headcount(self) -> Int { @trip.crossing.party.headcount }

// A class that comes early needs the place early, and it's kept for one that's late.
pub fn Stay.from(self) -> Int {
  claim result == if @trip.arrives < @due { @trip.arrives } else { @due }

  min(@trip.arrives, @due)
}

pub fn Stay.holds(self, time: Int) -> Bool { @from() <= time < @until }

// Whether the rain falls on this stay: the class is left out on its lawn, or has had to shelter. An
// indoor gathering doesn't count, and nor does a tent that the class gives up for its shelter.
pub fn Stay.meets_rain(self) -> Bool {
  claim result == (@role == :exposed or @role is :shelter(_))

  @role != :planned
}

pub fn Stay.call_by(self) -> Int? {
  if @role is :shelter(call_by) { call_by } else { none }
}

pub type Trouble =
  | no_shelter
  | taken(by: Gathering, from: Int, until: Int)
  | too_small(seats_short: Int)
  | stairs(steps: Int)
  | late(minutes: Int)

// The two are for different gatherings in one hall, and both of their boxes are ticked.
pub spec fn Stay.is_hallmate(self, other: Stay) -> Bool {
  other.gathering.id != @gathering.id
    and other.place() == @place()
    and @place().kind == :hall
    and @gathering.can_share
    and other.gathering.can_share
}

// How many people of other gatherings share its hall at this minute.
pub spec fn Stay.others_at(self, stays: [Stay], time: Int) -> Int {
  stays.sum(it => if @is_hallmate(it) and it.from() <= time < it.until {
    it.headcount()
  } else {
    0
  })
}

// The place seats the class, and at each minute of the stay, all who share it as well.
pub spec fn Stay.seats_everyone(self, stays: [Stay]) -> Bool {
  opaque
  @headcount() <= @place().seats
    and every time in @from()..@until { @headcount() + @others_at(stays, time) <= @place().seats }
}

// `stays` are all of the day's.
pub spec fn Stay.is_workable(self, stays: [Stay]) -> Bool {
  @role != :exposed and @has_sound_place(stays)
}

// Its place is free, big enough and reachable in time, whether or not it keeps the rain off.
pub spec fn Stay.has_sound_place(self, stays: [Stay]) -> Bool {
  is_free = every other in stays {
    other.gathering.id == @gathering.id
      or other.place() != @place()
      or min(@until, other.until) <= max(@from(), other.from())
      or @is_hallmate(other)
  }

  is_big_enough = @seats_everyone(stays)
  is_level = @trip.crossing.steps == 0 and @place() != :chapel
  is_reachable = @trip.arrives <= @due and (is_level or @trip.crossing.party.riders == 0)
  is_free and is_big_enough and is_reachable
}

pub fn Stay.troubles(self, stays: [Stay]) -> List<Trouble> {
  claim result.is_empty() == @is_workable(stays)
  claim result.all(it => it == :no_shelter) == @has_sound_place(stays)

  // It's taken by each gathering that it overlaps and can't share with, and by none that it can.
  claim every other in stays {
    (from, until) = (max(@from(), other.from()), min(@until, other.until))
    is_rival = other.gathering.id != @gathering.id and other.place() == @place() and from < until
    if is_rival and not @is_hallmate(other) {
      any trouble in result { trouble is :taken(by, _, _) and by == other.gathering }
    }
  }

  claim every trouble in result {
    if trouble is :taken(other, _, _) {
      not (@gathering.can_share and other.can_share and @place().kind == :hall)
    }
  }

  var found = stays.filter_map(other => @clash_with(other))
  if @role == :exposed { found.push(:no_shelter) }
  people = @headcount() + @fullest_company(stays).sum(it => it.headcount())
  if people > @place().seats { found.push(:too_small(people - @place().seats)) }
  found.append(stairs_on(@way_in()))
  if @trip.arrives > @due { found.push(:late(@trip.arrives - @due)) }
  found
}

pub fn stairs_on(crossing: Crossing) -> List<Trouble> {
  if crossing.steps > 0 and crossing.party.avoids_stairs() { [:stairs(crossing.steps)] } else { [] }
}

// A class that stays on in a place still had to get in.
fn Stay.way_in(self) -> Crossing {
  crossing = @trip.crossing
  if crossing.from != crossing.to { return crossing }
  Crossing(crossing.party, @gathering.class.home, crossing.to)
}

fn Stay.clash_with(self, other: Stay) -> Trouble? {
  if other.gathering.id == @gathering.id or other.place() != @place() { return none }
  (from, until) = (max(@from(), other.from()), min(@until, other.until))
  if from < until and not @shares_with(other) { :taken(other.gathering, from, until) } else { none }
}

fn Stay.shares_with(self, other: Stay) -> Bool {
  @gathering.can_share
    and other.gathering.can_share
    and other.gathering.id != @gathering.id
    and other.place() == @place()
    and @place().kind == :hall
    and max(@from(), other.from()) < min(@until, other.until)
}

// The classes that share its hall at any time, youngest first.
pub fn Stay.shared_with(self, stays: [Stay]) -> List<Class> {
  claim every class: Class {
    result.has(class) == any other in stays {
      other.gathering.class == class
        and @is_hallmate(other)
        and max(@from(), other.from()) < min(@until, other.until)
    }
  }

  if not @gathering.can_share { return [] }
  classes_of(stays.filter(it => @shares_with(it)))
}

pub fn classes_of(stays: [Stay]) -> List<Class> {
  Class.all.filter(class => stays.any(it => it.gathering.class == class))
}

// The stays that share its hall at the minute when that's fullest.
pub fn Stay.fullest_company(self, stays: [Stay]) -> List<Stay> {
  spec company = result.sum(it => it.headcount())

  // No minute of the stay has more people sharing, and some minute has that many.
  claim company >= 0 and every time in @from()..@until { @others_at(stays, time) <= company }
  claim company == 0 or any time in @from()..@until { @others_at(stays, time) == company }

  if not @gathering.can_share { return [] }
  sharers = stays.filter(it => @shares_with(it))
  prove every time in @from()..@until {
    @others_at(stays, time) == headcount_at(sharers, time)
  } by {
    counts_sharers(self, stays, time)
  }

  // A hall only gets fuller when a stay begins.
  beginnings = sharers.map(it => max(@from(), it.from()))
  fullest = beginnings.max_by(time => headcount_at(sharers, time)) else return []
  prove every time in @from()..@until {
    headcount_at(sharers, time) <= headcount_at(sharers, fullest)
  } by {
    is_fullest_at_a_beginning(sharers, @from(), time, headcount_at(sharers, fullest))
  }

  present = sharers.filter(it => it.holds(fullest))
  prove @from() <= fullest < @until
  prove present.sum(it => it.headcount()) == @others_at(stays, fullest)
  present
}

proof fn counts_sharers(ours: Stay, stays: [Stay], time: Int) {
  require ours.holds(time)
  claim ours.others_at(stays, time) == headcount_at(stays.filter(it => ours.shares_with(it)), time)
}

// All who are there at `time` were there when the last of them came.
proof fn is_fullest_at_a_beginning(stays: [Stay], from: Int, time: Int, most: Int) {
  require from <= time and most >= 0
  require every stay in stays { headcount_at(stays, max(from, stay.from())) <= most }
  claim headcount_at(stays, time) <= most

  if stays.filter(it => it.holds(time)).max_by(it => it.from()) is some(last) {
    sum_le(
      stays,
      it => if it.holds(time) { it.headcount() } else { 0 },
      it => if it.holds(max(from, last.from())) { it.headcount() } else { 0 },
    )
  }
}

fn headcount_at(stays: [Stay], time: Int) -> Int {
  stays.sum(it => if it.holds(time) { it.headcount() } else { 0 })
}

// A class that's been told its room will work never finds another gathering in it, unless that's a
// hall and both are ticked.
pub proof fn only_shares_by_consent(ours: Stay, theirs: Stay, stays: [Stay], time: Int) {
  require ours.troubles(stays).is_empty() and stays.has(theirs)
  require ours.trip.arrives <= time < ours.until and theirs.trip.arrives <= time < theirs.until
  claim ours.gathering.id == theirs.gathering.id
    or ours.trip.crossing.to != theirs.trip.crossing.to
    or (ours.gathering.can_share and theirs.gathering.can_share and ours.place().kind == :hall)
}

// A gathering that isn't ticked needs seats for its own class alone, whoever else is ticked.
pub proof fn unticked_stay_counts_only_its_class(ours: Stay, stays: [Stay]) {
  require not ours.gathering.can_share
  claim ours.seats_everyone(stays) == (ours.headcount() <= ours.place().seats)
}
