// Answers "what if?" by playing the day out again, so advice can't disagree with the map.
import ./campus { Hall }
import ./classes { Class }
import ./clock { Minute }
import ./day { Day }
import ./plan { Choice, Gathering, Id, Plan }
import ./rain { Rain, Warning }
import ./starts { every_rain }
import ./stay { Stay, Trouble }

// How late a class would be for its next gathering.
pub data Delay { next: Gathering, minutes: Int }

// `strands` has the classes whose shelters a hall would spoil, if it has no troubles of its own.
// There's only a `delay` if nothing else is wrong.
pub data Verdict {
  stay: Stay,
  troubles: List<Trouble>,
  strands: List<Class> = [],
  delay: Delay? = none,
}

pub fn Verdict.works(self) -> Bool {
  @troubles.is_empty() and @strands.is_empty() and @delay is none
}

// How a choice would turn out, for its gathering, the others' shelters and its class's next one.
pub fn verdict(plan: Plan, id: Id, choice: Choice, rain: Rain) -> Verdict? {
  spec unplaced = Day(changed(plan, id, :venue(none)), rain)
  spec trial = changed(plan, id, choice)
  spec chosen = Day(trial, rain)

  // A hall that's said to work spoils no other gathering's shelter.
  claim if result is some(found) and found.works() and is_hall(choice) {
    every stay in chosen.stays { not is_spoiled(stay, unplaced, chosen) }
  }

  // A place that's said to work doesn't leave the class late for its next gathering in that rain,
  // and a venue doesn't in fair weather either.
  claim if result is some(found) and found.works() {
    every stay in chosen.stays {
      if trial.follows(id, stay.gathering) { stay.trip.arrives <= stay.due }
    }
  }

  claim if result is some(found) and found.works() and choice is :venue(_) {
    every stay in Day(trial).stays {
      if trial.follows(id, stay.gathering) { stay.trip.arrives <= stay.due }
    }
  }

  // A delay is for the class's next gathering, and gives the larger of the two figures.
  claim if result is some(found) and found.delay is some(delay) {
    if_fair = if choice is :venue(_) { Day(trial).minutes_late(delay.next) } else { 0 }
    trial.follows(id, delay.next)
      and 0 < delay.minutes == max(chosen.minutes_late(delay.next), if_fair)
  }

  // A hall with no troubles of its own names just the classes that it harms. No other place names
  // any.
  claim if result is some(found) {
    every class: Class {
      found.strands.has(class)
        == (is_hall(choice) and found.troubles.is_empty() and any stay in chosen.stays {
          stay.gathering.class == class and is_spoiled(stay, unplaced, chosen)
        })
    }
  }

  own = try own_verdict(plan, id, choice, rain)
  if not own.troubles.is_empty() { return own }
  tried = changed(plan, id, choice)
  wet = Day(tried, rain)
  if own.stay.place().kind == :hall {
    strands = harmed_classes(Day(changed(plan, id, :venue(none)), rain), wet)
    if not strands.is_empty() { return Verdict { ..own, strands } }
  }

  next = tried.next_after(id) else return own
  if_fair = if choice is :venue(_) { Day(tried).minutes_late(next) } else { 0 }
  minutes = max(wet.minutes_late(next), if_fair)
  if minutes > 0 { Verdict { ..own, delay: Delay { next, minutes } } } else { own }
}

// For its own gathering, a venue is judged in fair weather, and a shelter in the rain. There's no
// verdict on a shelter that this rain wouldn't send anyone to.
fn own_verdict(plan: Plan, id: Id, choice: Choice, rain: Rain) -> Verdict? {
  claim if result is some(found) and found.troubles.is_empty() {
    (found.stay.place().kind == :hall) == is_hall(choice)
  }

  is_shelter = choice is :shelter(_)
  day = Day(changed(plan, id, choice), if is_shelter { rain } else { none })
  stay = try day.stays.last_where(it => it.gathering.id == id)
  if is_shelter and not stay.meets_rain() { return none }
  Verdict { stay, troubles: stay.troubles(day.stays) }
}

spec fn is_hall(choice: Choice) -> Bool {
  choice is :shelter(some(_)) or (choice is :venue(some(venue)) and venue.kind == :hall)
}

// The stay is in a shelter that was workable before, and isn't after.
spec fn is_spoiled(stay: Stay, before: Day, after: Day) -> Bool {
  opaque
  stay.role is :shelter(_) and not stay.is_workable(after.stays) and any was in before.stays {
    was.gathering.id == stay.gathering.id
      and was.role is :shelter(_)
      and was.is_workable(before.stays)
  }
}

// The classes that have a shelter spoiled, youngest first.
fn harmed_classes(before: Day, after: Day) -> List<Class> {
  claim every class: Class {
    result.has(class) == any stay in after.stays {
      stay.gathering.class == class and is_spoiled(stay, before, after)
    }
  }

  spoiled = after.stays.filter(stay => loses_shelter(stay, before, after))
  Class.all.filter(class => spoiled.any(it => it.gathering.class == class))
}

fn loses_shelter(stay: Stay, before: Day, after: Day) -> Bool {
  claim result == is_spoiled(stay, before, after)

  stay.role is :shelter(_)
    and after.is_troubled(stay)
    and before.stays.any(
      was => was.gathering.id == stay.gathering.id
        and was.role is :shelter(_)
        and not before.is_troubled(was)
    )
}

// Finds a workable shelter that adds to no other gathering's troubles. Of several, it takes the one
// that holds up best if the rain comes at another time, and then the smallest.
pub fn better_shelter(plan: Plan, id: Id, rain: Rain) -> Hall? {
  // Taking the advice gives the gathering a workable stay in that hall.
  claim if result is some(hall) {
    shelters(Day(changed(plan, id, :shelter(hall)), rain), id, hall)
  }

  // It strands no class that wasn't stranded already.
  claim if result is some(hall) {
    every class in Day(changed(plan, id, :shelter(hall)), rain).stranded() {
      Day(plan, rain).stranded().has(class)
    }
  }

  // Nor does a class that's stranded anyway lose a shelter that worked.
  claim if result is some(hall) {
    spoils_no_shelter(Day(plan, rain), Day(changed(plan, id, :shelter(hall)), rain))
  }

  gathering = try plan.find(id)
  workable_shelters(plan, id, rain)
    .filter(hall => is_harmless(plan, id, hall, rain))
    .min_by(
      hall => (rough_risk(changed(plan, id, :shelter(hall)), gathering, rain.warning), hall.seats)
    )
}

// The classes that a shelter would strand at a start that doesn't strand them now, youngest first.
pub fn newly_stranded(plan: Plan, id: Id, hall: Hall, warning: Warning) -> List<Class> {
  claim every class: Class {
    result.has(class) == any rain in every_rain(warning) {
      Day(changed(plan, id, :shelter(hall)), rain).stranded().has(class)
        and not Day(plan, rain).stranded().has(class)
    }
  }

  advised = changed(plan, id, :shelter(hall))
  found = every_rain(warning).map(rain => only_stranded_after(plan, advised, rain))
  prove every i, rain in every_rain(warning) {
    every class: Class {
      found[i].has(class)
        == (Day(advised, rain).stranded().has(class) and not Day(plan, rain).stranded().has(class))
    }
  }

  Class.all.filter(class => found.any(it => it.has(class)))
}

fn only_stranded_after(before: Plan, after: Plan, rain: Rain) -> List<Class> {
  claim every class: Class {
    result.has(class)
      == (Day(after, rain).stranded().has(class) and not Day(before, rain).stranded().has(class))
  }

  already = Day(before, rain).stranded()
  Day(after, rain).stranded().filter(class => not already.has(class))
}

// Finds the smallest hall that's safe for a gathering, whenever the rain starts.
pub fn safe_shelter(plan: Plan, gathering: Gathering, warning: Warning) -> Hall? {
  // It's workable for every start that rains on the gathering.
  claim every rain in every_rain(warning) {
    if result is some(hall) and gathering.is_outdoors() and rain.start < gathering.end {
      shelters(Day(changed(plan, gathering.id, :shelter(hall)), rain), gathering.id, hall)
    }
  }

  claim every rain in every_rain(warning) {
    if result is some(hall) {
      does_no_harm(plan, Day(plan, rain), Day(changed(plan, gathering.id, :shelter(hall)), rain))
    }
  }

  rains = every_rain(warning)
  campus.halls
    .sorted_by(hall => hall.seats)
    .first_where(hall => is_safe(plan, gathering, hall, rains))
}

// No class is newly stranded, no shelter stops working, and no trouble is new or worse.
spec fn does_no_harm(plan: Plan, before: Day, after: Day) -> Bool {
  (every class in after.stranded() { before.stranded().has(class) })
    and spoils_no_shelter(before, after)
    and every one in plan.gatherings {
      is_no_worse(before.troubles(one.id), after.troubles(one.id))
    }
}

fn is_safe(plan: Plan, gathering: Gathering, hall: Hall, rains: [Rain]) -> Bool {
  rains.all(rain => not rain.falls_on(gathering) or is_workable(plan, gathering.id, hall, rain))
    and rains.all(rain => is_harmless(plan, gathering.id, hall, rain))
}

pub fn workable_shelters(plan: Plan, id: Id, rain: Rain) -> List<Hall> {
  campus.halls.filter(hall => is_workable(plan, id, hall, rain))
}

spec fn shelters(day: Day, id: Id, hall: Hall) -> Bool {
  any stay in day.stays {
    stay.gathering.id == id and stay.place() == hall and stay.is_workable(day.stays)
  }
}

spec fn spoils_no_shelter(before: Day, after: Day) -> Bool {
  every stay in after.stays {
    not stay.meets_rain() or stay.is_workable(after.stays) or any was in before.stays {
      was.gathering == stay.gathering and was.meets_rain() and not was.is_workable(before.stays)
    }
  }
}

fn is_workable(plan: Plan, id: Id, hall: Hall, rain: Rain) -> Bool {
  claim if result {
    shelters(Day(changed(plan, id, :shelter(hall)), rain), id, hall)
  }

  own_verdict(plan, id, :shelter(hall), rain) is some(found) and found.troubles.is_empty()
}

fn is_harmless(plan: Plan, id: Id, hall: Hall, rain: Rain) -> Bool {
  (before, after) = (Day(plan, rain), Day(changed(plan, id, :shelter(hall)), rain))
  after.stranded().all(class => before.stranded().has(class))
    and keeps_shelters(before, after)
    and plan.gatherings.all(it => is_no_worse(before.troubles(it.id), after.troubles(it.id)))
}

fn keeps_shelters(before: Day, after: Day) -> Bool {
  claim result == spoils_no_shelter(before, after)

  after.stays
    .filter(stay => after.strands(stay))
    .all(stay => before.stays.any(was => was.gathering == stay.gathering and before.strands(was)))
}

fn is_no_worse(before: [Trouble], after: [Trouble]) -> Bool {
  after.all(kind => after.sum(it => amount(it, kind)) <= before.sum(it => amount(it, kind)))
}

// A trouble's minutes, seats or steps, or 0 if it's of another kind.
fn amount(trouble: Trouble, kind: Trouble) -> Int {
  match (trouble, kind) {
    (:no_shelter, :no_shelter) => 1
    (:taken(one, from, until), :taken(other, _, _)) if one.id == other.id => until - from
    (:too_small(seats), :too_small(_)) => seats
    (:stairs(steps), :stairs(_)) => steps
    (:late(minutes), :late(_)) => minutes
    else => 0
  }
}

// This runs as the rain slides, so it tries only the times that matter most to the gathering.
fn rough_risk(plan: Plan, gathering: Gathering, warning: Warning) -> Int {
  starts: List<Minute> = [clock.opening, gathering.start, gathering.end - 1]
  starts.sum(start => Day(plan, Rain { start, warning }).stranded().size)
}

fn changed(plan: Plan, id: Id, choice: Choice) -> Plan {
  var trial = plan
  trial.choose(id, choice)
  trial
}
