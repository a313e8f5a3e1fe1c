import json
import test_tabs { BrowserTab, TabStorageArea, becomes_true, css, open_tab }
import ../page_helpers { open_plan }
import ../rules/classes { Class, Party }
import ../rules/clock { at }
import ../rules/day { Day }
import ../rules/examples { picnic_and_lunch, to_the_minute, with_sample_numbers }
import ../rules/generated { seeded_plan }
import ../rules/plan { Plan }
import ../rules/rain { Rain }

with test_tabs

test "four o'clock rain finds two dinners in one gym, and the sixtieth facing stairs" {
  tab = open_tab("/")
  expect tab.texts(css("aside h2")) == ["3 classes are stranded"]
  expect tab.texts(css("#stranded span")) == ["10th", "25th", "60th", "465 people"]
  expect tab.texts(css(".troubles li")) == [
    "The way to the Old Chapel has 64 steps, and 22 people need a cart.",
    "The 980 m from Lakeside take 38 min, so they reach the Old Chapel 8 min late.",
    "The 25th Dinner also needs the Gym, 6:30–9:00 PM.",
    "The 10th Dinner also needs the Gym, 6:30–9:00 PM.",
  ]
  expect tab.texts(css(".tray button")) == ["50th Supper", "40th Lunch"]
}

test "more warning cures the long walk, but not the stairs" {
  tab = open_tab("/")
  tab.type("Radar warning", "45")
  expect tab.texts(css(".troubles article:first-child li"))
    == ["The way to the Old Chapel has 64 steps, and 22 people need a cart."]
}

test "an empty day says how to begin" {
  expect open_plan(with_sample_numbers([])).texts(css(".troubles p"))
    == ["The day is empty. Add a gathering, and then drag it onto the map."]
}

test "a class that stays on in a hall is late from an earlier delay, and not from a walk" {
  tab = open_plan(with_sample_numbers([
    to_the_minute(:sixtieth, "Lunch", at(12, 0), at(13, 0), :boathouse),
    to_the_minute(:sixtieth, "Toast", at(13, 0), at(13, 15), :library),
    to_the_minute(:sixtieth, "Talk", at(13, 15), at(15, 0), :library),
  ]))
  tab.click("Fair")
  expect tab.texts(css(".troubles :is(h3, li)")) == [
    "60th Toast 1:00–1:15 PM",
    "The 680 m from the Boathouse take 26 min, so they reach the Library 26 min late.",
    "60th Talk 1:15–3:00 PM",
    "An earlier delay makes them 11 min late.",
  ]
}

test "a class of one is written of in the singular" {
  var plan = with_sample_numbers([to_the_minute(:sixtieth, "Tea", at(15, 0), at(17, 0), :lakeside)])
  plan.set_party(:sixtieth, Party { ..plan.party(:sixtieth), headcount: 1, riders: 1 })
  tab = open_plan(plan)
  expect tab.texts(css(".troubles li"))
    == ["It has no shelter, so 1 person is left out at Lakeside."]
  for button in ["60th Tea", "Old Chapel (shelter)", "Save"] { tab.click(button) }
  expect tab.texts(css(".troubles li"))
    == ["The way to the Old Chapel has 64 steps, and 1 person needs a cart."]
}

test "the suggested shelters clear the afternoon, and then the morning" {
  tab = open_tab("/")
  tab.click("Shelter the 60th in the Boathouse")
  tab.click("Shelter the 10th in the Playhouse")
  expect tab.texts(css("aside h2")) == ["Nobody is stranded"]

  tab.type("Rain starts", "{at(12, 30)}")
  expect tab.texts(css("aside h2")) == ["1 class is stranded"]
  expect tab.texts(css(".troubles li"))
    == ["It has no shelter, so 115 people are left out at the Rose Garden."]
  tab.click(css(".troubles article button"))
  expect tab.is_visible("Nobody is stranded, wherever you slide the rain.")

  tab.click("Fair")
  expect tab.is_visible("No trouble in sight") and tab.is_visible("17 gatherings, 9 outdoors")
}

test "watching the move runs from just before the first call until the last class is in" {
  tab = open_tab("/")
  tab.set_frame_rate(5)
  tab.click("Watch the move")
  expect tab.texts(css("#map-time")) == ["3:27 PM"]
  test_tabs.wait(15s)
  expect tab.texts(css("#map-time")) == ["4:08 PM"] and tab.is_visible("890 indoors")
}

test "a saved plan that can't be read gives the sample, and says so" {
  tab = open_tab("/")
  tab.store(each<TabStorageArea>(:local, :unsent), "plan", `{"parties": []}`)
  tab.reload()
  expect tab.is_visible("The saved plan couldn't be read, so this is the sample.")
}

// Each suggestion, and then anything that's said beside it.
fn suggestions(tab: BrowserTab) -> List<Text> {
  expect becomes_true(10s, () => not tab.is_visible("Checking other rains…"))
  tab.texts(css(".troubles article :is(button, .other-rains)")).filter(it => not it.is_empty())
}

test "a suggestion says whom it would strand in another rain, for as long as it would" {
  tab = open_plan(picnic_and_lunch(), rain_starts: at(17, 0))
  expect suggestions(tab) == ["Shelter the 25th in the Commons", "Strands the 10th in another rain"]
  for button in ["10th Lunch", "Playhouse (shelter)", "Save"] { tab.click(button) }
  expect suggestions(tab) == ["Shelter the 25th in the Commons"]

  // It can be taken all the same.
  tab.click("Undo")
  expect suggestions(tab).size == 2
  tab.click("Shelter the 25th in the Commons")
  expect tab.attribute(css(".risks i:last-of-type"), "data-tip")
    == "Rain at 3:25 PM strands 10th, 25th"
}

test "neither of the sample's suggestions strands anyone in another rain" {
  expect suggestions(open_tab("/"))
    == ["Shelter the 60th in the Boathouse", "Shelter the 10th in the Playhouse"]
}

// Few halls seat the 25th, and one that's free for its evening is often wanted in the afternoon.
fn with_long_picnic(plan: Plan) -> Plan {
  picnic = to_the_minute(:twenty_fifth, "Picnic", at(12, 0), at(22, 0), :lakeside)
  with_sample_numbers(plan.gatherings.filter(it => it.class != picnic.class) + [picnic])
}

// What has to be said of a change to the plan, found by playing every rain before and after it.
fn cautions(before: Plan, after: Plan) -> List<Text> {
  var harmed = Set<Class>()
  for start in at(9, 0)..=at(23, 0) by 5 {
    rain = Rain { start, warning: 30 }
    for class in Day(after, rain).stranded() {
      if not Day(before, rain).stranded().has(class) { harmed.add(class) }
    }
  }

  var names = Class.all.filter(it => harmed.has(it)).map(it => it.label())
  last = names.pop() else return []
  others = if names.is_empty() { "" } else { "{names.join(", ")} and " }
  ["Strands the {others}{last} in another rain"]
}

test "every suggestion names just the classes that it would strand at a start that doesn't now" {
  set_time_limit(2m)
  (tab, rain) = (open_tab("/"), Rain { start: at(each(17, 21), 0), warning: 30 })
  tab.type("Rain starts", "{rain.start}")
  var cautioned = 0
  for seed in 0..24 {
    plan = with_long_picnic(seeded_plan(seed))
    tab.store(:unsent, "plan", json.encode(plan))
    (day, shown) = (Day(plan, rain), suggestions(tab))
    var expected = List<Text>()
    for one in plan.gatherings.sorted_by(it => it.start) {
      if not day.stays.any(it => it.gathering == one and day.strands(it)) { continue }
      hall = advice.suggestion(plan, one.id, rain) else continue
      var advised = copy plan
      advised.choose(one.id, :shelter(hall))
      expected.push("Shelter the {one.class.label()} in {wording.place(hall)}")
      expected += cautions(plan, advised)
    }

    expect shown == expected
    cautioned += shown.count(it => it.starts_with("Strands"))
  }

  expect cautioned > 0
}

// With 10 minutes' warning, the Commons is too far for a late rain, and the Gym is wanted earlier.
fn far_shelter() -> Plan {
  with_sample_numbers([
    to_the_minute(:twenty_fifth, "Picnic", at(15, 0), at(18, 0), :green, :commons),
    to_the_minute(:fifth, "Games", at(13, 0), at(16, 0), :field, :gym),
  ])
}

test "a suggestion names the gathering's own class too, online or off" {
  tab = open_plan(far_shelter())
  if each(false, true) { tab.set_network(:offline) }
  tab.type("Radar warning", "10")
  tab.type("Rain starts", "{at(17, 0)}")
  expect suggestions(tab)
    == ["Shelter the 25th in the Gym", "Strands the 5th and 25th in another rain"]
}

type Change = warning | other_tab | hall

test "what's said of other rains is withdrawn as soon as it may be out of date, and only then" {
  set_time_limit(2m)
  var plan = picnic_and_lunch()
  plan.put(to_the_minute(:fifth, "Games", at(14, 0), at(17, 0), :gym))
  tab = open_plan(plan, rain_starts: at(16, 0))
  expect suggestions(tab) == ["Shelter the 25th in the Commons", "Strands the 10th in another rain"]
  tab.type("Rain starts", "{at(16, 5)}")
  expect tab.texts(css(".other-rains")) == ["Strands the 10th in another rain"]

  plan.choose(plan.gatherings[2].id, :shelter(:playhouse))
  change = each(Change.all)
  match change {
    :warning => tab.type("Radar warning", "45")
    :other_tab => tab.store(:unsent, "plan", json.encode(plan))
    :hall => tab.type("Rain starts", "{at(17, 30)}")
  }

  expect tab.texts(css(".other-rains")) == ["Checking other rains…"]
  expect suggestions(tab) == match change {
    :warning => ["Shelter the 25th in the Commons", "Strands the 10th in another rain"]
    :other_tab => ["Shelter the 25th in the Commons"]
    :hall => ["Shelter the 25th in the Gym"]
  }
}

test "a shelter is suggested if the class can be there by the time its gathering begins" {
  lecture = to_the_minute(:fiftieth, "Lecture", at(13, 0), at(14, 15), :gym)
  party = to_the_minute(:fiftieth, "Party", at(15, 0), at(17, 0), :green)
  others = [
    to_the_minute(:fifth, "Games", at(14, 15), at(17, 0), :gym),
    to_the_minute(:tenth, "Tasting", at(14, 15), at(17, 0), :commons),
    to_the_minute(:fortieth, "Reading", at(14, 15), at(17, 0), :library),
  ]

  tab = open_plan(with_sample_numbers(others + [lecture, party]), rain_starts: at(14, 50))
  tab.click("Shelter the 50th in the Playhouse")
  expect tab.texts(css("aside h2")) == ["Nobody is stranded"]
  expect tab.texts(css("#place-green .call")) == ["50th: call by 2:37"]

  // The class now leaves at 2:40, and is in at 3:03.
  tab.type("Radar warning", "10")
  expect tab.texts(css(".troubles li"))
    == ["The 1000 m from the Green take 23 min, so they reach the Playhouse 3 min late."]
}

test "a hall that works is named, even if it would make the next gathering late" {
  reception = to_the_minute(:twenty_fifth, "Reception", at(17, 0), at(18, 0), :green, :boathouse)
  dinner = to_the_minute(:twenty_fifth, "Dinner", at(18, 0), at(21, 0), :green, :boathouse)
  tab = open_plan(with_sample_numbers([reception, dinner]), rain_starts: at(16, 0))
  expect tab.texts(css(".troubles article p")) == [
    "It could shelter in the Gym or the Commons, but that would add to other trouble.",
    "No other hall will do as things stand.",
  ]
}

test "the panel says that no hall will do exactly when the form finds each one at fault" {
  set_time_limit(2m)
  tea = to_the_minute(:sixtieth, "Tea", at(15, 0), at(17, 0), :lakeside)
  supper = to_the_minute(:sixtieth, "Supper", at(17, each(0, 45)), at(19, 0), :lakeside)
  tab = open_plan(with_sample_numbers([tea, supper]), rain_starts: at(16, 0))
  tab.type("Radar warning", each("10", "30"))
  is_denied = tab.has_text(css(".troubles article:first-child"), "No other hall will do")
  tab.click("60th Tea")
  said = tab.texts(css("fieldset + fieldset small"))
  expect is_denied == not said.any(it => it.starts_with("Works") or it.ends_with("late for Supper"))
}
