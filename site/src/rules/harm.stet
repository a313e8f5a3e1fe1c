// What a change to the plan would cost, found by comparing the day before it with the day after.
import ./classes { Class }
import ./day { Day }
import ./plan { Plan }
import ./stay { Stay, Trouble, classes_of }

// Youngest first.
pub fn newly_stranded(before: Day, after: Day) -> List<Class> {
  claim every class: Class {
    result.has(class) == (after.stranded().has(class) and not before.stranded().has(class))
  }

  stranded = after.stranded()
  if stranded.is_empty() { return [] }
  already = before.stranded()
  stranded.filter(class => not already.has(class))
}

// The stay is in a shelter that was workable before, and isn't after. A gathering with no shelter
// has none to spoil, so it never counts, though it does for `strands_no_new_gathering`.
pub spec fn is_spoiled(stay: Stay, before: Day, after: Day) -> Bool {
  opaque
  stay.role is :shelter(_) and not stay.is_workable(after.stays) and any was in before.stays {
    was.gathering.id == stay.gathering.id
      and was.role is :shelter(_)
      and was.is_workable(before.stays)
  }
}

// The classes that have a shelter spoiled, youngest first.
pub fn classes_with_spoiled_shelter(before: Day, after: Day) -> List<Class> {
  claim every class: Class {
    result.has(class) == any stay in after.stays {
      stay.gathering.class == class and is_spoiled(stay, before, after)
    }
  }

  classes_of(after.stays.filter(stay => finds_shelter_spoiled(stay, before, after)))
}

fn finds_shelter_spoiled(stay: Stay, before: Day, after: Day) -> Bool {
  claim result == is_spoiled(stay, before, after)

  stay.role is :shelter(_)
    and after.is_troubled(stay)
    and before.stays.any(
      was => was.gathering.id == stay.gathering.id
        and was.role is :shelter(_)
        and not before.is_troubled(was)
    )
}

// Each gathering that strands its class did so before, with the same shelter or the same lack of
// one. That's stricter than spoiling no shelter, since a gathering can also be stranded with none.
pub spec fn strands_no_new_gathering(before: Day, after: Day) -> Bool {
  every stay in after.stays {
    not stay.meets_rain() or stay.is_workable(after.stays) or any was in before.stays {
      was.gathering == stay.gathering and was.meets_rain() and not was.is_workable(before.stays)
    }
  }
}

fn finds_no_new_stranding(before: Day, after: Day) -> Bool {
  claim result == strands_no_new_gathering(before, after)

  after.stays
    .filter(stay => after.strands(stay))
    .all(stay => before.stays.any(was => was.gathering == stay.gathering and before.strands(was)))
}

// No class is newly stranded, no shelter stops working, and no trouble is new or worse.
pub spec fn does_no_harm(plan: Plan, before: Day, after: Day) -> Bool {
  (every class in after.stranded() { before.stranded().has(class) })
    and strands_no_new_gathering(before, after)
    and every one in plan.gatherings {
      is_no_worse(before.troubles(one.id), after.troubles(one.id))
    }
}

// Whether a change may be suggested or offered.
pub fn is_harmless(plan: Plan, before: Day, after: Day) -> Bool {
  claim result == does_no_harm(plan, before, after)

  newly_stranded(before, after).is_empty()
    and finds_no_new_stranding(before, after)
    and plan.gatherings.all(it => is_no_worse(before.troubles(it.id), after.troubles(it.id)))
}

fn is_no_worse(before: [Trouble], after: [Trouble]) -> Bool {
  after.all(kind => after.sum(it => amount(it, kind)) <= before.sum(it => amount(it, kind)))
}

// A trouble's minutes, seats or steps, or 0 if it's of another kind.
fn amount(trouble: Trouble, kind: Trouble) -> Int {
  match (trouble, kind) {
    (:no_shelter, :no_shelter) => 1
    (:taken(one, from, until), :taken(other, _, _)) if one.id == other.id => until - from
    (:too_small(seats), :too_small(_)) => seats
    (:stairs(steps), :stairs(_)) => steps
    (:late(minutes), :late(_)) => minutes
    else => 0
  }
}
