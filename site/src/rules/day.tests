import ./classes { Party }
import ./clock { at }
import ./examples { gathering, plan_of, trips_of }

test "a class leaves home just in time, and goes back when there's time to rest" {
  day = Day(plan_of([gathering(:tenth, 12, 13, :gym), gathering(:tenth, 14, 15, :field)]))
  expect trips_of(day, :tenth)
    == ["11:50 AM–12:00 PM gym", "1:00–1:10 PM dorms", "1:48–2:00 PM field", "3:00–3:12 PM dorms"]
}

test "a gathering that hasn't been placed leaves its class at home" {
  expect trips_of(Day(plan_of([gathering(:tenth, 12, 13, none)])), :tenth).is_empty()
}

test "back-to-back gatherings only work in the same place" {
  lunch = gathering(:tenth, 12, 13, :gym)
  (here, there) = (gathering(:tenth, 13, 14, :gym), gathering(:tenth, 13, 14, :field))
  expect Day(plan_of([lunch, here])).troubles(here.id).is_empty()
  expect Day(plan_of([lunch, there])).troubles(there.id) == [:late(3 + 6)]
}

test "two classes in one hall are both in trouble, unless one follows the other" {
  (first, second) = (gathering(:tenth, 12, 14, :gym), gathering(:fifth, 13, 15, :gym))
  third = gathering(:fortieth, 15, 16, :gym)
  day = Day(plan_of([first, second, third]))
  expect day.troubles(first.id) == [:taken(second, at(13, 0), at(14, 0))]
  expect day.troubles(second.id) == [:taken(first, at(13, 0), at(14, 0))]
  expect day.troubles(third.id).is_empty()
}

test "a hall may be full, but not over" {
  tea = gathering(:tenth, 15, 16, :boathouse)
  expect Day(plan_of([tea], Party { headcount: 80, pace: 50 })).troubles(tea.id).is_empty()
  expect Day(plan_of([tea], Party { headcount: 81, pace: 50 })).troubles(tea.id) == [:too_small(1)]
}

test "stairs only trouble a class that has riders" {
  service = gathering(:tenth, 15, 16, :chapel)
  with_rider = Party { headcount: 80, pace: 50, riders: 1 }
  expect Day(plan_of([service])).troubles(service.id).is_empty()
  expect Day(plan_of([service], with_rider)).troubles(service.id) == [:stairs(64)]
}
