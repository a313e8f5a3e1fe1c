// The shelters that Trouble suggests and Any rain offers. Each hall is tried by playing the day out
// again, so advice can't disagree with the map.
import ./campus { Hall }
import ./classes { Class }
import ./clock { Minute }
import ./day { Day }
import ./harm
import ./plan { Gathering, Id, Plan }
import ./rain { Rain, Warning }
import ./starts { every_rain }

// What Trouble suggests for one rain: a workable shelter that adds to no gathering's troubles. Of
// several, it takes the one that holds up best if the rain comes at another time, and then the
// smallest.
pub fn suggestion(plan: Plan, id: Id, rain: Rain) -> Hall? {
  // Taking the advice gives the gathering a workable stay in that hall.
  claim if result is some(hall) {
    is_sheltered(Day(plan.given(id, :shelter(hall)), rain), id, hall)
  }

  // It strands no class that wasn't stranded already.
  claim if result is some(hall) {
    every class in Day(plan.given(id, :shelter(hall)), rain).stranded() {
      Day(plan, rain).stranded().has(class)
    }
  }

  // Nor does a class that's stranded anyway lose a shelter that worked.
  claim if result is some(hall) {
    harm.strands_no_new_gathering(Day(plan, rain), Day(plan.given(id, :shelter(hall)), rain))
  }

  gathering = try plan.find(id)
  workable_shelters(plan, id, rain)
    .filter(hall => harms_nobody(plan, id, hall, rain))
    .min_by(
      hall => (rough_risk(plan.given(id, :shelter(hall)), gathering, rain.warning), hall.seats)
    )
}

// The classes that a shelter would strand at a start that doesn't strand them now, youngest first.
pub fn stranded_in_other_rains(plan: Plan, id: Id, hall: Hall, warning: Warning) -> List<Class> {
  claim every class: Class {
    result.has(class) == any rain in every_rain(warning) {
      Day(plan.given(id, :shelter(hall)), rain).stranded().has(class)
        and not Day(plan, rain).stranded().has(class)
    }
  }

  advised = plan.given(id, :shelter(hall))
  found = every_rain(warning).map(rain => harm.newly_stranded(Day(plan, rain), Day(advised, rain)))
  prove every i, rain in every_rain(warning) {
    every class: Class {
      found[i].has(class)
        == (Day(advised, rain).stranded().has(class) and not Day(plan, rain).stranded().has(class))
    }
  }

  Class.all.filter(class => found.any(it => it.has(class)))
}

// What Any rain offers: the smallest hall that's safe for a gathering, whenever the rain starts.
pub fn offer(plan: Plan, gathering: Gathering, warning: Warning) -> Hall? {
  // It's workable for every start that rains on the gathering.
  claim every rain in every_rain(warning) {
    if result is some(hall) and gathering.is_outdoors() and rain.start < gathering.end {
      is_sheltered(Day(plan.given(gathering.id, :shelter(hall)), rain), gathering.id, hall)
    }
  }

  claim every rain in every_rain(warning) {
    if result is some(hall) {
      harm.does_no_harm(plan, Day(plan, rain), Day(plan.given(gathering.id, :shelter(hall)), rain))
    }
  }

  rains = every_rain(warning)
  campus.halls
    .sorted_by(hall => hall.seats)
    .first_where(hall => is_safe(plan, gathering, hall, rains))
}

fn is_safe(plan: Plan, gathering: Gathering, hall: Hall, rains: [Rain]) -> Bool {
  rains.all(rain => not rain.falls_on(gathering) or can_shelter_in(plan, gathering.id, hall, rain))
    and rains.all(rain => harms_nobody(plan, gathering.id, hall, rain))
}

pub fn workable_shelters(plan: Plan, id: Id, rain: Rain) -> List<Hall> {
  campus.halls.filter(hall => can_shelter_in(plan, id, hall, rain))
}

// The gathering has a workable stay in that hall.
spec fn is_sheltered(day: Day, id: Id, hall: Hall) -> Bool {
  any stay in day.stays {
    stay.gathering.id == id and stay.place() == hall and stay.is_workable(day.stays)
  }
}

fn can_shelter_in(plan: Plan, id: Id, hall: Hall, rain: Rain) -> Bool {
  claim if result {
    is_sheltered(Day(plan.given(id, :shelter(hall)), rain), id, hall)
  }

  day = Day(plan.given(id, :shelter(hall)), rain)
  day.last_stay(id) is some(stay) and stay.meets_rain() and not day.is_troubled(stay)
}

fn harms_nobody(plan: Plan, id: Id, hall: Hall, rain: Rain) -> Bool {
  claim if result {
    harm.does_no_harm(plan, Day(plan, rain), Day(plan.given(id, :shelter(hall)), rain))
  }

  harm.is_harmless(plan, Day(plan, rain), Day(plan.given(id, :shelter(hall)), rain))
}

// This runs as the rain slides, so it tries only the times that matter most to the gathering.
fn rough_risk(plan: Plan, gathering: Gathering, warning: Warning) -> Int {
  starts: List<Minute> = [clock.opening, gathering.start, gathering.end - 1]
  starts.sum(start => Day(plan, Rain { start, warning }).stranded().size)
}
