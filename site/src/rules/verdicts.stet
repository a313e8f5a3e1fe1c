// What a place says of a choice, during a drag or in the form. It's found by playing the day out
// again, so it can't disagree with the map.
import ./classes { Class }
import ./day { Day }
import ./harm { is_spoiled }
import ./plan { Choice, Gathering, Id, Plan }
import ./rain { Rain }
import ./stay { Stay, Trouble }

pub type Troubles = List<Trouble> where not it.is_empty()
pub type Classes = List<Class> where not it.is_empty()

// A choice gets the first of these that applies.
pub type Verdict =
  | troubled(Troubles)                     // The gathering itself would have these there.
  | strands(Classes)                       // It's a hall, and would spoil these classes' shelters.
  | delays(next: Gathering, minutes: Int)  // The class would be late for its next gathering.
  | works(minutes_away: Int)

// How a choice would turn out, for its gathering, the others' shelters and its class's next one.
pub fn judge(plan: Plan, id: Id, choice: Choice, rain: Rain) -> Verdict? {
  spec unplaced = Day(plan.given(id, :venue(none)), rain)
  spec trial = plan.given(id, choice)
  spec chosen = Day(trial, rain)

  // A hall that's said to work spoils no other gathering's shelter.
  claim if result is some(:works(_)) and is_hall(choice) {
    every stay in chosen.stays { not is_spoiled(stay, unplaced, chosen) }
  }

  // A place that's said to work doesn't leave the class late for its next gathering in that rain,
  // and a venue doesn't in fair weather either.
  claim if result is some(:works(_)) {
    every stay in chosen.stays {
      if trial.follows(id, stay.gathering) { stay.trip.arrives <= stay.due }
    }
  }

  claim if result is some(:works(_)) and choice is :venue(_) {
    every stay in Day(trial).stays {
      if trial.follows(id, stay.gathering) { stay.trip.arrives <= stay.due }
    }
  }

  // A delay is for the class's next gathering, and gives the larger of the two figures.
  claim if result is some(:delays(next, minutes)) {
    if_fair = if choice is :venue(_) { Day(trial).minutes_late(next) } else { 0 }
    trial.follows(id, next) and 0 < minutes == max(chosen.minutes_late(next), if_fair)
  }

  // A hall with no troubles of its own names just the classes that it harms. No other place names
  // any.
  claim if result is some(found) {
    every class: Class {
      (found is :strands(classes) and classes.has(class))
        == (is_hall(choice) and found is not :troubled(_) and any stay in chosen.stays {
          stay.gathering.class == class and is_spoiled(stay, unplaced, chosen)
        })
    }
  }

  (own, troubles) = try own_stay(plan, id, choice, rain)
  if not troubles.is_empty() { return :troubled(troubles) }

  tried = plan.given(id, choice)
  wet = Day(tried, rain)
  if own.place().kind == :hall {
    harmed = harm.classes_with_spoiled_shelter(Day(plan.given(id, :venue(none)), rain), wet)
    if not harmed.is_empty() { return :strands(harmed) }
  }

  if tried.next_after(id) is some(next) {
    if_fair = if choice is :venue(_) { Day(tried).minutes_late(next) } else { 0 }
    minutes = max(wet.minutes_late(next), if_fair)
    if minutes > 0 { return :delays(next, minutes) }
  }

  :works(own.trip.crossing.minutes())
}

// The gathering's stay in the chosen place, and its troubles. A venue is judged in fair weather,
// and a shelter in the rain. There's none in a shelter that this rain wouldn't send anyone to.
fn own_stay(plan: Plan, id: Id, choice: Choice, rain: Rain) -> (Stay, List<Trouble>)? {
  claim if result is some((stay, troubles)) and troubles.is_empty() {
    (stay.place().kind == :hall) == is_hall(choice)
  }

  is_shelter = choice is :shelter(_)
  day = Day(plan.given(id, choice), if is_shelter { rain } else { none })
  stay = try day.last_stay(id)
  if is_shelter and not stay.meets_rain() { return none }
  (stay, stay.troubles(day.stays))
}

spec fn is_hall(choice: Choice) -> Bool {
  choice is :shelter(some(_)) or (choice is :venue(some(venue)) and venue.kind == :hall)
}
