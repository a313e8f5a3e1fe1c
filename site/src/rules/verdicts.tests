import ./campus { Hall }
import ./clock { at }
import ./examples { on_the_hour, ticked, to_the_minute, with_equal_numbers, with_sample_numbers }
import ./generated { Packed }

const four_oclock = Rain { start: at(16, 0), warning: 30 }

fn strands(plan: Plan, ours: Gathering, choice: Choice) -> List<Class>? {
  if (try judge(plan, ours.id, choice, four_oclock)) is :strands(classes) { classes } else { [] }
}

test "each class that a hall strands is named once, youngest first" {
  supper = on_the_hour(:fiftieth, 16, 22, none)
  others = [
    on_the_hour(:fortieth, 16, 17, :green, :gym),
    on_the_hour(:tenth, 18, 19, :field, :gym),
    on_the_hour(:fortieth, 20, 21, :green, :gym),
  ]

  expect strands(with_equal_numbers(others + [supper]), supper, :venue(:gym))
    == some([:tenth, :fortieth])
}

test "a hall strands its own class, if that's then late for its next shelter" {
  (talk, party) = (on_the_hour(:tenth, 16, 17, none), on_the_hour(:tenth, 17, 19, :green, :gym))
  plan = with_equal_numbers([talk, party])
  expect strands(plan, talk, :venue(:library)) == some([:tenth])
  expect strands(plan, talk, :venue(:gym)) == some([])
}

test "a shelter counts if it would work, whatever becomes of its class's others" {
  supper = on_the_hour(:fiftieth, 18, 20, none)
  (picnic, dinner) =
    (on_the_hour(:tenth, 15, 17, :field), on_the_hour(:tenth, 18, 20, :field, :gym))
  expect strands(with_equal_numbers([picnic, dinner, supper]), supper, :venue(:gym))
    == some([:tenth])

  rival = on_the_hour(:fifth, 18, 20, :green, :gym)
  expect strands(with_equal_numbers([dinner, rival, supper]), supper, :venue(:gym)) == some([])
}

test "a shelter can spoil another, though no lawn is said to" {
  (tea, supper) = (on_the_hour(:tenth, 16, 17, :green), on_the_hour(:tenth, 17, 19, :field, :gym))
  plan = with_equal_numbers([tea, supper])
  expect strands(plan, tea, :shelter(:commons)) == some([:tenth])
  expect strands(plan, tea, :shelter(:gym)) == some([])
  expect strands(plan, tea, :venue(:orchard)) == some([])
  expect delay(plan, tea, :venue(:orchard), four_oclock) == some((supper.id, 21))
}

test "a venue strands a class whose shelter it would overfill, but not one that it fits in with" {
  (talk, picnic) = (on_the_hour(:fiftieth, 16, 18, none), on_the_hour(:tenth, 15, 18, :green, :gym))
  hall = each<Hall>(:gym, :commons)
  plan = with_sample_numbers([ticked(talk), ticked(picnic).given(:shelter(hall))])
  expect strands(plan, talk, :venue(hall)) == some(if hall == :gym { [] } else { [:tenth] })
}

fn delay(plan: Plan, ours: Gathering, choice: Choice, rain: Rain) -> (Id, Int)? {
  some(:delays(next, minutes)) = judge(plan, ours.id, choice, rain) else return none
  (next.id, minutes)
}

test "a delay is for the class's own next gathering that's placed, and for no later one" {
  lunch = to_the_minute(:sixtieth, "Lunch", at(12, 0), at(13, 30), :boathouse)
  toast = to_the_minute(:sixtieth, "Toast", at(13, 30), at(13, 45), :playhouse)
  talk = to_the_minute(:sixtieth, "Talk", at(14, 0), at(15, 0), :gym)
  games = to_the_minute(:fifth, "Games", at(13, 30), at(14, 0), :library)
  rain = Rain { start: at(12, 45), warning: 30 }
  unplaced = with_sample_numbers([talk, games, toast.given(:venue(none)), lunch])
  expect delay(unplaced, lunch, :venue(:playhouse), rain) == some((talk.id, 7))
  expect delay(with_sample_numbers([talk, toast, lunch]), lunch, :venue(:playhouse), rain) is none
}

test "a lawn is judged in the rain by way of its shelter, and a shelter only in the rain" {
  (plan, rain) = (examples.tea_and_talk(), Rain { start: at(15, 30), warning: 30 })
  (tea, talk) = (plan.gatherings[0], plan.gatherings[1])
  expect delay(plan, tea, :venue(:lakeside), rain) == some((talk.id, 3))

  // From the Green, the 60th is late for its Talk in fair weather.
  on_green = plan.given(tea.id, :venue(:green))
  expect Day(on_green).troubles(talk.id) == [:late(7)]
  expect judge(on_green, tea.id, :shelter(:commons), rain) is some(:works(_))
}

test "a place that has no other fault gives the lateness that Trouble would, or else works" (
  packed: Packed,
  rain: Rain,
  pick: u8,
  venue: campus.Venue,
  hall: Hall,
) {
  plan = packed.plan()
  ours = plan.gatherings[pick % plan.gatherings.size]
  next = plan.gatherings
      .filter(it => it.class == ours.class and it.start > ours.start)
      .min_by(it => it.start)
    else return
  for choice in [Choice.venue(venue), :shelter(hall)] {
    found = judge(plan, ours.id, choice, rain) else continue
    if found is :troubled(_) | :strands(_) { continue }
    saved = plan.given(ours.id, choice)
    var troubles = Day(saved, rain).troubles(next.id)
    if choice is :venue(_) { troubles += Day(saved).troubles(next.id) }
    latest = troubles.filter_map(it => if it is :late(minutes) { minutes } else { none }).max()
    if latest is some(minutes) {
      expect found == :delays(next, minutes)
    } else {
      expect found is :works(_)
    }
  }
}
