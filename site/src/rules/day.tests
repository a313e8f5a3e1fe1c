import ./classes { Party }
import ./clock { at }
import ./examples {
  on_the_hour, ticked, to_the_minute, trips_of, with_equal_numbers, with_sample_numbers,
}
import ./generated

test "a class leaves home just in time, and goes back when there's time to rest" {
  day = Day(with_equal_numbers([
    on_the_hour(:tenth, 12, 13, :gym), on_the_hour(:tenth, 14, 15, :field),
  ]))
  expect trips_of(day, :tenth)
    == ["11:50 AM–12:00 PM gym", "1:00–1:10 PM dorms", "1:48–2:00 PM field", "3:00–3:12 PM dorms"]
}

test "a gathering that hasn't been placed leaves its class at home" {
  expect trips_of(Day(with_equal_numbers([on_the_hour(:tenth, 12, 13, none)])), :tenth).is_empty()
}

test "back-to-back gatherings only work in the same place" {
  lunch = on_the_hour(:tenth, 12, 13, :gym)
  (here, there) = (on_the_hour(:tenth, 13, 14, :gym), on_the_hour(:tenth, 13, 14, :field))
  expect Day(with_equal_numbers([lunch, here])).troubles(here.id).is_empty()
  expect Day(with_equal_numbers([lunch, there])).troubles(there.id) == [:late(3 + 6)]
}

test "two classes in one hall are both in trouble, unless one follows the other" {
  (first, second) = (on_the_hour(:tenth, 12, 14, :gym), on_the_hour(:fifth, 13, 15, :gym))
  third = on_the_hour(:fortieth, 15, 16, :gym)
  day = Day(with_equal_numbers([first, second, third]))
  expect day.troubles(first.id) == [:taken(second, at(13, 0), at(14, 0))]
  expect day.troubles(second.id) == [:taken(first, at(13, 0), at(14, 0))]
  expect day.troubles(third.id).is_empty()
}

test "a hall may be full, but not over" {
  tea = on_the_hour(:tenth, 15, 16, :boathouse)
  expect Day(with_equal_numbers([tea], Party { headcount: 80, pace: 50 }))
    .troubles(tea.id)
    .is_empty()
  expect Day(with_equal_numbers([tea], Party { headcount: 81, pace: 50 })).troubles(tea.id)
    == [:too_small(1)]
}

test "stairs only trouble a class that has riders" {
  service = on_the_hour(:tenth, 15, 16, :chapel)
  with_rider = Party { headcount: 80, pace: 50, riders: 1 }
  expect Day(with_equal_numbers([service])).troubles(service.id).is_empty()
  expect Day(with_equal_numbers([service], with_rider)).troubles(service.id) == [:stairs(64)]
}

test "two gatherings only share a place if both are ticked, and it's a hall" {
  (venue, ours, theirs) = (each<campus.Venue>(:gym, :field), each(false, true), each(false, true))
  first = Gathering { ..on_the_hour(:tenth, 12, 14, venue), can_share: ours }
  second = Gathering { ..on_the_hour(:fifth, 13, 15, venue), can_share: theirs }
  day = Day(with_equal_numbers([first, second]))
  if venue == :gym and ours and theirs {
    expect day.troubles(first.id) == [] and day.troubles(second.id) == []
  } else {
    expect day.troubles(first.id) == [:taken(second, at(13, 0), at(14, 0))]
    expect day.troubles(second.id) == [:taken(first, at(13, 0), at(14, 0))]
  }
}

test "a shared hall may be full, but not over" {
  pair = [on_the_hour(:tenth, 12, 14, :library), on_the_hour(:fifth, 13, 15, :library)].map(ticked)
  for one in pair {
    expect Day(with_equal_numbers(pair, Party { headcount: 60, pace: 50 })).troubles(one.id) == []
    expect Day(with_equal_numbers(pair, Party { headcount: 61, pace: 50 })).troubles(one.id)
      == [:too_small(2)]
  }
}

test "only those who are in a hall at the same minute have to fit in it" {
  // The Commons seats 260, which is any two of these classes, but not three.
  (fair, lunch) = (on_the_hour(:tenth, 12, 18, :commons), on_the_hour(:fifth, 12, 14, :commons))
  (tea_starts, late) = (at(14, 0) - each(0, 1), on_the_hour(:sixtieth, 17, 18, :commons))
  all = [fair, lunch, to_the_minute(:fortieth, "Tea", tea_starts, at(16, 0), :commons), late].map(
    ticked
  )
  day = Day(with_equal_numbers(all))
  crowded: List<Trouble> = if tea_starts < at(14, 0) { [:too_small(40)] } else { [] }
  expect all.map(it => day.troubles(it.id)) == [crowded, crowded, crowded, []]
}

test "a class that comes early to a shared hall needs its seats early" {
  // With no time to go home, the 25th goes straight on, and finds the 5th's 210 people there.
  day = Day(with_sample_numbers([
    to_the_minute(:twenty_fifth, "Panel", at(13, 0), at(14, 0), :gym),
    ticked(to_the_minute(:twenty_fifth, "Tea", at(14, 30), at(16, 0), :commons)),
    ticked(to_the_minute(:fifth, "Lunch", at(12, 0), at(14, 30), :commons)),
  ]))
  expect day.stays.map(it => it.troubles(day.stays)) == [[:too_small(200)], [], [:too_small(200)]]
}

test "a gathering that clashes isn't counted among those who share" {
  (talk, tea) = (on_the_hour(:tenth, 12, 14, :commons), on_the_hour(:fifth, 12, 14, :commons))
  bridge = on_the_hour(:sixtieth, 12, 14, :commons)
  day = Day(with_equal_numbers([ticked(talk), ticked(tea), bridge]))
  expect day.troubles(talk.id) == [:taken(bridge, at(12, 0), at(14, 0))]
  expect day.troubles(bridge.id)
    == [tea, talk].map(it => Trouble.taken(ticked(it), at(12, 0), at(14, 0)))
}

test "ticking boxes changes no move, no stay and no call" (
  crowded: generated.Crowded,
  packed: generated.Packed,
  rain: Rain?,
) {
  for plan in [crowded.plan(), packed.plan()] {
    var unticked = copy plan
    for one in plan.gatherings { unticked.put(Gathering { ..one, can_share: false }) }
    (before, after) = (Day(unticked, rain), Day(plan, rain))
    expect after.itineraries == before.itineraries
    expect after.stays.map(without_box) == before.stays
    expect after.calls().map(without_box) == before.calls()
  }
}

fn without_box(stay: Stay) -> Stay {
  Stay { ..stay, gathering: Gathering { ..stay.gathering, can_share: false } }
}
