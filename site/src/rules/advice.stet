// Answers "what if?" by playing the day out again, so advice can't disagree with the map.
import ./campus { Hall }
import ./classes { Class }
import ./clock { Minute }
import ./day { Day }
import ./harm
import ./plan { Choice, Gathering, Id, Plan }
import ./rain { Rain, Warning }
import ./starts { every_rain }
import ./stay { Stay, Trouble }

// How late a class would be for its next gathering.
pub data Delay { next: Gathering, minutes: Int }

// `strands` has the classes whose shelters a hall would spoil, if it has no troubles of its own.
// There's only a `delay` if nothing else is wrong.
pub data Verdict {
  stay: Stay,
  troubles: List<Trouble>,
  strands: List<Class> = [],
  delay: Delay? = none,
}

pub fn Verdict.works(self) -> Bool {
  @troubles.is_empty() and @strands.is_empty() and @delay is none
}

// How a choice would turn out, for its gathering, the others' shelters and its class's next one.
pub fn verdict(plan: Plan, id: Id, choice: Choice, rain: Rain) -> Verdict? {
  spec unplaced = Day(plan.given(id, :venue(none)), rain)
  spec trial = plan.given(id, choice)
  spec chosen = Day(trial, rain)

  // A hall that's said to work spoils no other gathering's shelter.
  claim if result is some(found) and found.works() and is_hall(choice) {
    every stay in chosen.stays { not harm.is_spoiled(stay, unplaced, chosen) }
  }

  // A place that's said to work doesn't leave the class late for its next gathering in that rain,
  // and a venue doesn't in fair weather either.
  claim if result is some(found) and found.works() {
    every stay in chosen.stays {
      if trial.follows(id, stay.gathering) { stay.trip.arrives <= stay.due }
    }
  }

  claim if result is some(found) and found.works() and choice is :venue(_) {
    every stay in Day(trial).stays {
      if trial.follows(id, stay.gathering) { stay.trip.arrives <= stay.due }
    }
  }

  // A delay is for the class's next gathering, and gives the larger of the two figures.
  claim if result is some(found) and found.delay is some(delay) {
    if_fair = if choice is :venue(_) { Day(trial).minutes_late(delay.next) } else { 0 }
    trial.follows(id, delay.next)
      and 0 < delay.minutes == max(chosen.minutes_late(delay.next), if_fair)
  }

  // A hall with no troubles of its own names just the classes that it harms. No other place names
  // any.
  claim if result is some(found) {
    every class: Class {
      found.strands.has(class)
        == (is_hall(choice) and found.troubles.is_empty() and any stay in chosen.stays {
          stay.gathering.class == class and harm.is_spoiled(stay, unplaced, chosen)
        })
    }
  }

  own = try own_verdict(plan, id, choice, rain)
  if not own.troubles.is_empty() { return own }
  tried = plan.given(id, choice)
  wet = Day(tried, rain)
  if own.stay.place().kind == :hall {
    strands = harm.classes_with_spoiled_shelter(Day(plan.given(id, :venue(none)), rain), wet)
    if not strands.is_empty() { return Verdict { ..own, strands } }
  }

  next = tried.next_after(id) else return own
  if_fair = if choice is :venue(_) { Day(tried).minutes_late(next) } else { 0 }
  minutes = max(wet.minutes_late(next), if_fair)
  if minutes > 0 { Verdict { ..own, delay: Delay { next, minutes } } } else { own }
}

// For its own gathering, a venue is judged in fair weather, and a shelter in the rain. There's no
// verdict on a shelter that this rain wouldn't send anyone to.
fn own_verdict(plan: Plan, id: Id, choice: Choice, rain: Rain) -> Verdict? {
  claim if result is some(found) and found.troubles.is_empty() {
    (found.stay.place().kind == :hall) == is_hall(choice)
  }

  is_shelter = choice is :shelter(_)
  day = Day(plan.given(id, choice), if is_shelter { rain } else { none })
  stay = try day.stays.last_where(it => it.gathering.id == id)
  if is_shelter and not stay.meets_rain() { return none }
  Verdict { stay, troubles: stay.troubles(day.stays) }
}

spec fn is_hall(choice: Choice) -> Bool {
  choice is :shelter(some(_)) or (choice is :venue(some(venue)) and venue.kind == :hall)
}

// What Trouble suggests for one rain: a workable shelter that adds to no gathering's troubles. Of
// several, it takes the one that holds up best if the rain comes at another time, and then the
// smallest.
pub fn suggestion(plan: Plan, id: Id, rain: Rain) -> Hall? {
  // Taking the advice gives the gathering a workable stay in that hall.
  claim if result is some(hall) {
    is_sheltered(Day(plan.given(id, :shelter(hall)), rain), id, hall)
  }

  // It strands no class that wasn't stranded already.
  claim if result is some(hall) {
    every class in Day(plan.given(id, :shelter(hall)), rain).stranded() {
      Day(plan, rain).stranded().has(class)
    }
  }

  // Nor does a class that's stranded anyway lose a shelter that worked.
  claim if result is some(hall) {
    harm.strands_no_new_gathering(Day(plan, rain), Day(plan.given(id, :shelter(hall)), rain))
  }

  gathering = try plan.find(id)
  workable_shelters(plan, id, rain)
    .filter(hall => harms_nobody(plan, id, hall, rain))
    .min_by(
      hall => (rough_risk(plan.given(id, :shelter(hall)), gathering, rain.warning), hall.seats)
    )
}

// The classes that a shelter would strand at a start that doesn't strand them now, youngest first.
pub fn stranded_in_other_rains(plan: Plan, id: Id, hall: Hall, warning: Warning) -> List<Class> {
  claim every class: Class {
    result.has(class) == any rain in every_rain(warning) {
      Day(plan.given(id, :shelter(hall)), rain).stranded().has(class)
        and not Day(plan, rain).stranded().has(class)
    }
  }

  advised = plan.given(id, :shelter(hall))
  found = every_rain(warning).map(rain => harm.newly_stranded(Day(plan, rain), Day(advised, rain)))
  prove every i, rain in every_rain(warning) {
    every class: Class {
      found[i].has(class)
        == (Day(advised, rain).stranded().has(class) and not Day(plan, rain).stranded().has(class))
    }
  }

  Class.all.filter(class => found.any(it => it.has(class)))
}

// What Any rain offers: the smallest hall that's safe for a gathering, whenever the rain starts.
pub fn offer(plan: Plan, gathering: Gathering, warning: Warning) -> Hall? {
  // It's workable for every start that rains on the gathering.
  claim every rain in every_rain(warning) {
    if result is some(hall) and gathering.is_outdoors() and rain.start < gathering.end {
      is_sheltered(Day(plan.given(gathering.id, :shelter(hall)), rain), gathering.id, hall)
    }
  }

  claim every rain in every_rain(warning) {
    if result is some(hall) {
      harm.does_no_harm(plan, Day(plan, rain), Day(plan.given(gathering.id, :shelter(hall)), rain))
    }
  }

  rains = every_rain(warning)
  campus.halls
    .sorted_by(hall => hall.seats)
    .first_where(hall => is_safe(plan, gathering, hall, rains))
}

fn is_safe(plan: Plan, gathering: Gathering, hall: Hall, rains: [Rain]) -> Bool {
  rains.all(rain => not rain.falls_on(gathering) or can_shelter_in(plan, gathering.id, hall, rain))
    and rains.all(rain => harms_nobody(plan, gathering.id, hall, rain))
}

pub fn workable_shelters(plan: Plan, id: Id, rain: Rain) -> List<Hall> {
  campus.halls.filter(hall => can_shelter_in(plan, id, hall, rain))
}

// The gathering has a workable stay in that hall.
spec fn is_sheltered(day: Day, id: Id, hall: Hall) -> Bool {
  any stay in day.stays {
    stay.gathering.id == id and stay.place() == hall and stay.is_workable(day.stays)
  }
}

fn can_shelter_in(plan: Plan, id: Id, hall: Hall, rain: Rain) -> Bool {
  claim if result {
    is_sheltered(Day(plan.given(id, :shelter(hall)), rain), id, hall)
  }

  own_verdict(plan, id, :shelter(hall), rain) is some(found) and found.troubles.is_empty()
}

fn harms_nobody(plan: Plan, id: Id, hall: Hall, rain: Rain) -> Bool {
  harm.is_harmless(plan, Day(plan, rain), Day(plan.given(id, :shelter(hall)), rain))
}

// This runs as the rain slides, so it tries only the times that matter most to the gathering.
fn rough_risk(plan: Plan, gathering: Gathering, warning: Warning) -> Int {
  starts: List<Minute> = [clock.opening, gathering.start, gathering.end - 1]
  starts.sum(start => Day(plan, Rain { start, warning }).stranded().size)
}
