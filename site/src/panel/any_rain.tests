import json
import test_tabs { BrowserTab, css, role }
import ../page_helpers { open_any_rain, strandings }
import ../rules/classes { Class }
import ../rules/clock { at }
import ../rules/day { Day }
import ../rules/examples { mended_sample, tea_and_talk, to_the_minute, with_sample_numbers }
import ../rules/generated { seeded_plan }
import ../rules/plan { Id }
import ../rules/sample
import ../rules/starts

with test_tabs

test "the tab names each class that any start would strand" {
  expect strandings(open_any_rain(sample.saturday()))
    == "10th 9:00 AM–8:55 PM 25th 9:00 AM–8:55 PM 40th 9:00 AM–1:25 PM 60th 9:00 AM–4:55 PM"
}

test "an empty day strands nobody" {
  expect open_any_rain(with_sample_numbers([])).is_visible("Nobody is stranded, whenever it rains")
}

test "a shorter warning opens gaps in a mended plan, and choosing one slides the rain there" {
  set_time_limit(2m)
  tab = open_any_rain(mended_sample())
  expect tab.is_visible("Nobody is stranded, whenever it rains")
  tab.type("Radar warning", "15")
  expect strandings(tab)
    == [
      "5th 3:00–3:10 PM",
      "10th 11:30–11:35 AM 6:00–8:55 PM",
      "25th 6:35 PM",
      "40th 12:10 PM 3:05–3:10 PM",
      "50th 2:35–2:40 PM",
      "60th 2:55–4:55 PM",
    ].join(" ")

  test_tabs.wait(1s)  // for the offers
  before = tab.texts(css(".any-rain"))
  tab.click("Fair")
  expect tab.texts(css(".any-rain")) == before
  run = css(".run", text: "6:35 PM")
  if each(false, true) { tab.click(run) } else { tab.press_in(run, "enter") }
  expect tab.attribute(role(:button, "Rain"), "aria-pressed") == "true"
  expect tab.value("Rain starts") == "{at(18, 35)}" and tab.texts(css(".any-rain")) == before
  expect tab.stored_keys(:unsent) == ["warning"] and tab.is_disabled("Undo")
}

fn rows(tab: BrowserTab, id: Int) -> List<Text> {
  tab.texts(css("article[data-id='{id}'] tr:has(.said)"))
}

test "each outdoor gathering has a row for each span of the starts that rain on it" {
  tab = open_any_rain(sample.saturday())
  expect tab.texts(css(".tent-calls h3 span")) == [
    "5th Lawn games", "10th Family picnic", "40th Lunch", "50th Garden party", "5th Cider social",
    "40th Jazz", "60th Tea", "10th Dinner", "25th Dinner",
  ]
  expect rows(tab, 9) == ["9:00 AM–1:25 PM — No shelter"]
  expect rows(tab, 10) == [
    "9:00 AM–3:00 PM 2:45 PM From the College Inn straight to the Library, 15 min",
    "3:05–3:10 PM 2:49 PM From the College Inn straight to the Library, 15 min",
    "3:15–4:55 PM Rain − 11 To the Library, 11 min",
  ]
  expect rows(tab, 16) == [
    "9:00 AM–2:55 PM 2:27 PM From the Alumni Lodge straight to the Old Chapel, 33 min 64 steps",
    "3:00–3:15 PM Rain − 33 From the Alumni Lodge straight to the Old Chapel, 33 min 64 steps, 3 min late",
    "3:20 PM 2:46 PM To the Old Chapel, 38 min 64 steps, 18 min late",
    "3:25 PM 2:46 PM To the Old Chapel, 38 min 64 steps, 13 min late",
    "3:30–3:35 PM 2:46 PM To the Old Chapel, 38 min 64 steps, 8 min late",
    "3:40–4:55 PM Rain − 38 To the Old Chapel, 38 min 64 steps, 8 min late",
  ]
  expect tab.texts(css("article:is([data-id='9'], [data-id='10']) .trouble")) == ["—", "No shelter"]
}

test "a row ends where its call stops cutting a gathering short" {
  reception = to_the_minute(:twenty_fifth, "Reception", at(17, 0), at(18, 0), :green, :gym)
  dinner = to_the_minute(:twenty_fifth, "Dinner", at(18, 0), at(21, 0), :green, :gym)
  expect rows(open_any_rain(with_sample_numbers([reception, dinner])), dinner.id) == [
    "9:00 AM–5:55 PM 6:00 PM Stay in the Gym",
    "6:00–6:05 PM Rain − 7 To the Gym, 7 min Cuts short: Reception",
    "6:10–8:55 PM Rain − 7 To the Gym, 7 min",
  ]
}

test "choosing a row selects Rain, and slides it to the row's first start" {
  set_time_limit(2m)
  tab = open_any_rain(sample.saturday())
  tab.click("Fair")
  row = css("article[data-id='16'] button", text: "3:30–3:35 PM")
  if each(false, true) {
    tab.press_in(row, "space")
  } else {
    // Any part of the row will do.
    tab.point_at(css("article[data-id='16'] tr", showing: "3:30–3:35 PM"), 280.0, 20.0)
    tab.pointer_down()
    tab.pointer_up()
  }

  expect tab.attribute(role(:button, "Rain"), "aria-pressed") == "true"
  expect tab.value("Rain starts") == "{at(15, 30)}" and tab.is_focused(row)
}

fn other_trouble(tab: BrowserTab, within: Str = "aside") -> Text {
  tab.texts(css("{within} .other-trouble :is(b, .run)")).join(" ")
}

test "two classes in one hall are other trouble, until both can share it" {
  set_time_limit(2m)
  tab = open_any_rain(with_sample_numbers([
    to_the_minute(:tenth, "Talk", at(15, 0), at(17, 0), :gym),
    to_the_minute(:fifth, "Games", at(14, 0), at(16, 0), :gym),
  ]))
  expect tab.is_visible("Nobody is stranded, whenever it rains") and tab.is_visible("Other trouble")
  expect other_trouble(tab) == "5th Games 9:00 AM–11:00 PM 10th Talk 9:00 AM–11:00 PM"
  for button in ["5th Games", "Can share a hall", "Save", "10th Talk", "Can share a hall", "Save"] {
    tab.click(button)
  }

  expect not tab.is_visible("Other trouble")
}

test "a clash in a tent is other trouble, and choosing its run slides the rain there" {
  set_time_limit(2m)
  tab = open_any_rain(with_sample_numbers([
    to_the_minute(:fiftieth, "Lunch", at(12, 0), at(13, 30), :field, :gym),
    to_the_minute(:fortieth, "Lunch", at(12, 0), at(13, 30), :field, :library),
  ]))
  expect strandings(tab) == "50th 12:10 PM"
  expect other_trouble(tab) == "40th Lunch 12:15–11:00 PM 50th Lunch 12:15–11:00 PM"
  tab.click("Fair")
  tab.click(css(".other-trouble li:first-child .run"))
  expect tab.has_text(css("aside header"), "If it rains at 12:15 PM")
  expect tab.value("Rain starts") == "{at(12, 15)}" and tab.is_disabled("Undo")
}

test "a shelter that makes its class late indoors is other trouble, in the tab and in print" {
  set_time_limit(2m)
  tab = open_any_rain(tea_and_talk())
  expect other_trouble(tab) == "60th Talk 9:00 AM–3:55 PM"
  tab.click("Print the moves")
  tab.set_printing(true)
  expect other_trouble(tab, within: "dialog") == "60th Talk 9:00 AM–3:55 PM"
  expect tab.is_visible("Other trouble") and tab.count(css("dialog .other-trouble button")) == 0
  tab.set_printing(false)
  for button in ["Close", "60th Tea", "Commons (shelter)", "Save"] { tab.click(button) }
  expect not tab.is_visible("Other trouble")
}

test "the sample has no other trouble, whether or not it's mended" {
  tab = open_any_rain(each(sample.saturday(), mended_sample()))
  expect tab.count(css(".tent-calls")) == 9 and not tab.is_visible("Other trouble")
}

// The unbroken runs of the starts that pass a test, as the tab writes them.
fn runs_where(passes: fn(Int) -> Bool) -> List<Text> {
  var runs = List<Text>(), first = at(9, 0)
  for start in at(9, 0)..=at(23, 0) by 5 {
    if not passes(start) {
      first = start + 5
    } else if start == at(23, 0) or not passes(start + 5) {
      runs.push(if first == start { clock.text(start) } else { clock.span_text(first, start) })
    }
  }

  runs
}

// Only the lack of a shelter, or a trouble in one, strands a class.
fn has_other_trouble(day: Day, id: Id) -> Bool {
  in_shelter = day.stays
    .filter(it => it.gathering.id == id and it.role is :shelter(_))
    .sum(it => it.troubles(day.stays).size)
  day.troubles(id).count(it => it != :no_shelter) > in_shelter
}

test "the tab shows every trouble of every start, as a stranding or as other trouble" {
  set_time_limit(2m)
  (tab, batch) = (open_any_rain(with_sample_numbers([])), each(0..3))
  for seed in batch * 8..batch * 8 + 8 {
    plan = seeded_plan(seed)
    tab.store(:unsent, "plan", json.encode(plan))
    days = Map.of(starts.every_rain(30), rain => (Int(rain.start), Day(plan, rain)))
    var stranded = List<Text>(), others = List<Text>()
    for class in Class.all {
      runs = runs_where(start => days[start].stranded().has(class))
      if not runs.is_empty() { stranded += [class.label()] + runs }
    }

    for one in plan.gatherings.sorted_by(it => (it.start, Int(it.class))) {
      runs = runs_where(start => has_other_trouble(days[start], one.id))
      if not runs.is_empty() { others += [one.name()] + runs }
    }

    expect strandings(tab) == stranded.join(" ") and other_trouble(tab) == others.join(" ")
  }
}

test "a tent's clash is other trouble even at the starts that strand it for lack of a shelter" {
  tab = open_any_rain(with_sample_numbers([
    to_the_minute(:fiftieth, "Lunch", at(12, 0), at(13, 30), :field),
    to_the_minute(:fortieth, "Lunch", at(12, 0), at(13, 30), :field),
    to_the_minute(:fifth, "Games", at(12, 0), at(13, 0), :green),
  ]))
  expect strandings(tab) == "5th 9:00 AM–12:55 PM 40th 9:00 AM–1:25 PM 50th 9:00 AM–1:25 PM"
  expect other_trouble(tab) == "40th Lunch 9:00 AM–11:00 PM 50th Lunch 9:00 AM–11:00 PM"
}
