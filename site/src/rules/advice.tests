import ../survey
import ./clock { at }
import ./examples { on_the_hour, ticked, to_the_minute, with_equal_numbers, with_sample_numbers }
import ./generated { Packed, Scattered }
import ./plan { Gathering }
import ./sample
import ./verdicts

const four_oclock = Rain { start: at(16, 0), warning: 30 }

test "the sample works in fair weather, and strands three classes at four o'clock" {
  fair = Day(sample.saturday())
  expect fair.stays.all(it => it.troubles(fair.stays).is_empty())
  expect Day(sample.saturday(), four_oclock).stranded() == [:tenth, :twenty_fifth, :sixtieth]
}

test "following the advice makes the sample safe at every hour" {
  var plan = sample.saturday()
  for rain in [four_oclock, Rain { start: at(9, 0), warning: 30 }] {
    for one in sample.saturday().gatherings {
      if Day(plan, rain).troubles(one.id).is_empty() { continue }
      plan.choose(one.id, :shelter(suggestion(plan, one.id, rain) else continue))
    }
  }

  expect survey.risks(plan, 30).filter(it => not it.stranded.is_empty()) == []
}

test "a shelter that makes the class late for its next gathering isn't suggested" {
  // The Boathouse is the smallest hall, but only the Gym leaves time for the talk.
  (picnic, talk) = (on_the_hour(:tenth, 15, 17, :green), on_the_hour(:tenth, 17, 18, :gym))
  few = classes.Party { headcount: 50, pace: 120 }
  expect suggestion(with_equal_numbers([picnic], few), picnic.id, four_oclock) == :boathouse
  busy = with_equal_numbers([picnic, Gathering { ..talk, start: at(17, 6) }], few)
  expect suggestion(busy, picnic.id, four_oclock) == :gym
}

test "there's no advice when no hall is big enough, or no shelter is needed" {
  (lunch, picnic) = (on_the_hour(:tenth, 11, 12, :field), on_the_hour(:tenth, 15, 17, :field))
  crowded = with_equal_numbers([lunch, picnic], classes.Party { headcount: 401, pace: 80 })
  expect suggestion(crowded, picnic.id, four_oclock) is none
  expect verdicts.judge(crowded, lunch.id, :shelter(:gym), four_oclock) is none
}

test "taking a suggestion strands no class that wasn't stranded already" (
  packed: Packed,
  rain: Rain,
) {
  plan = packed.plan()
  before = Day(plan, rain)
  for stay in before.stays.filter(it => before.strands(it)) {
    id = stay.gathering.id
    hall = suggestion(plan, id, rain) else continue
    var advised = copy plan
    advised.choose(id, :shelter(hall))
    expect Day(advised, rain).stranded().all(class => before.stranded().has(class))
  }
}

// How much of each kind of trouble each gathering has, in minutes, seats or steps.
fn harms(day: Day) -> Map<(Id, Text), Int> {
  var found = Map<(Id, Text), Int>()
  for stay in day.stays {
    for trouble in stay.troubles(day.stays) {
      (kind, amount): (Text, Int) = match trouble {
        :no_shelter => ("no shelter", 1)
        :taken(other, from, until) => ("taken by {other.id}", until - from)
        :too_small(seats) => ("seats", seats)
        :stairs(steps) => ("steps", steps)
        :late(minutes) => ("late", minutes)
      }

      found.get_or_insert((stay.gathering.id, kind), 0) += amount
    }

    if day.strands(stay) { found[(stay.gathering.id, "stranded")] = 1 }
  }

  found
}

test "taking a suggestion brings no new trouble, and makes none worse" (
  packed: Packed,
  rain: Rain,
) {
  plan = packed.plan()
  day = Day(plan, rain)
  before = harms(day)
  for stay in day.stays.filter(it => day.strands(it)) {
    id = stay.gathering.id
    hall = suggestion(plan, id, rain) else continue
    after = harms(Day(plan.given(id, :shelter(hall)), rain))
    expect after.keys().filter(harm => (after.get(harm) else 0) > (before.get(harm) else 0)) == []
  }
}

test "a shelter isn't suggested if it moves another class's clash from its tent to its shelter" {
  // From the Library or the Playhouse, the 5th would reach its dinner while the 10th is still
  // there.
  picnic = to_the_minute(:tenth, "Picnic", at(15, 0), at(17, 15), :green, :commons)
  games = to_the_minute(:fifth, "Games", at(16, 0), at(17, 0), :green)
  dinner = to_the_minute(:fifth, "Dinner", at(17, 15), at(19, 0), :commons)
  others = [on_the_hour(:fortieth, 15, 18, :gym), on_the_hour(:fiftieth, 15, 18, :chapel)]
  plan = with_equal_numbers([picnic, games, dinner] + others)
  rain = Rain { start: at(16, 20), warning: 45 }
  expect Day(plan, rain).stranded() == [:fifth]
  expect Day(plan.given(games.id, :shelter(:playhouse)), rain).stranded() == [:tenth]
  expect suggestion(plan, games.id, rain) == none
}

test "the chapel is no shelter for riders, even if their last gathering was put there" {
  service = to_the_minute(:sixtieth, "Service", at(14, 0), at(15, 0), :chapel)
  tea = to_the_minute(:sixtieth, "Tea", at(15, 30), at(17, 0), :orchard)
  (plan, rain) = (with_sample_numbers([service, tea]), Rain { start: at(12, 0), warning: 30 })
  day = Day(plan.given(tea.id, :shelter(:chapel)), rain)
  expect day.troubles(tea.id) == [:stairs(64)] and day.stranded() == [:sixtieth]
  expect suggestion(plan, tea.id, rain) == none
}

test "a shelter that makes a late class later still isn't suggested" {
  // The Commons is 18 minutes from Lakeside, and 25 from the Boathouse, which is the smallest hall.
  tea = to_the_minute(:sixtieth, "Tea", at(15, 0), at(17, 0), :lakeside)
  supper = to_the_minute(:sixtieth, "Supper", at(17, 15), at(19, 0), :commons)
  plan = with_sample_numbers([tea, supper])
  expect Day(plan, four_oclock).troubles(supper.id) == [:late(3)]
  expect suggestion(plan, tea.id, four_oclock) == :playhouse
}

test "a hall is only suggested or offered for sharing if it seats everyone" {
  // The Library is the smallest hall for the 40th's 115, but not with the 60th's 45.
  jazz = ticked(to_the_minute(:fortieth, "Jazz", at(15, 0), at(17, 0), :orchard))
  bridge = ticked(to_the_minute(:sixtieth, "Bridge", at(15, 0), at(17, 0), :library))
  plan = with_sample_numbers([
    jazz,
    bridge,
    ticked(to_the_minute(:fiftieth, "Talk", at(15, 0), at(17, 0), :playhouse)),
  ])
  expect suggestion(plan, jazz.id, four_oclock) == :commons
  expect offer(plan, jazz, 30) == :commons

  // With 60 fewer in the Playhouse, both classes fit.
  var fewer = plan
  fewer.set_party(:fiftieth, classes.Party { headcount: 40, pace: 50 })
  expect offer(fewer, jazz, 30) == :playhouse
}

// The two conditions for an offer, tried by brute force.
fn meets_both_conditions(plan: Plan, ours: Gathering, hall: Hall, warning: Warning) -> Bool {
  mended = plan.given(ours.id, :shelter(hall))
  for start in at(9, 0)..=at(23, 0) by 5 {
    rain = Rain { start, warning }
    (before, after) = (Day(plan, rain), Day(mended, rain))
    (had, has) = (harms(before), harms(after))
    if has.has((ours.id, "stranded"))
        or after.stranded().any(class => not before.stranded().has(class))
        or has.any((harm, size) => size > (had.get(harm) else 0)) {
      return false
    }
  }

  true
}

test "the offer is the smallest hall that meets both conditions, if any does" (
  scattered: Scattered,
  warning: Warning,
  pick: u8,
) {
  set_time_limit(2m)
  plan = scattered.plan()
  outdoors = plan.gatherings.filter(it => it.is_outdoors())
  if outdoors.is_empty() { return }
  ours = outdoors[pick % outdoors.size]
  safe = campus.halls.filter(hall => meets_both_conditions(plan, ours, hall, warning))
  expect offer(plan, ours, warning) == safe.min_by(hall => hall.seats)
}
