import test_tabs { css, open_tab }
import ../page_helpers { open_any_rain, open_plan }
import ../rules/classes { Party }
import ../rules/clock { at }
import ../rules/examples { mended_sample, to_the_minute, with_sample_numbers }
import ../rules/sample

with test_tabs

test "a crew's sheet has every move of the day, with a seat for each rider" {
  tab = open_tab("/")
  tab.click("Print the moves")
  expect tab.texts(css("#crew-fiftieth > p")) == [
    "Rain at 4:00 PM. 2 carts for 18 riders, and 82 on foot.",
    "This sheet assumes a radar warning of 30 minutes.",
  ]
  expect tab.texts(css("#crew-fiftieth td b")) == [
    "College Inn → Library",
    "Library → College Inn",
    "College Inn → Rose Garden",
    "Rose Garden → Playhouse",
    "Playhouse → College Inn",
  ]
  expect tab.texts(css("#crew-fiftieth .cell-start"))
    == ["9:41 AM", "11:30 AM", "2:17 PM", "3:47 PM", "5:00 PM"]
  expect tab.texts(css("#crew-fiftieth .cell-end"))
    == ["10:00 AM", "11:49 AM", "2:30 PM", "4:00 PM", "5:13 PM"]
  expect tab.texts(css("#crew-fiftieth tr:has(.for-rain) .cell-runs")) == ["10 at 3:50, 8 at 3:56"]
  expect tab.attribute(css("#crew-fiftieth figure polyline"), "points")
    == "985,345 925,340 950,450 905,555"
}

test "one cart makes a run for each five riders, even past midnight" {
  var plan =
    with_sample_numbers([to_the_minute(:sixtieth, "Dinner", at(21, 0), at(23, 0), :library)])
  plan.set_party(:sixtieth, Party { ..plan.party(:sixtieth), riders: 45, carts: 1 })
  tab = open_plan(plan)
  tab.click("Fair")
  tab.click("Print the moves")
  expect tab.texts(css("#crew-sixtieth > p"))
    == ["Fair weather. 1 cart for 45 riders, and 0 on foot."]
  runs = ["11:03", "11:15", "11:27", "11:39", "11:51", "12:03", "12:15", "12:27", "12:39"]
  expect tab.texts(css("#crew-sixtieth :is(.cell-start, .cell-runs, .cell-end)"))[3..]
    == ["11:00 PM", runs.map(it => "5 at {it}").join(", "), "12:46 AM"]
}

test "the sketch only has a thick line, and explains it, if there's a rain move" {
  tea = to_the_minute(:sixtieth, "Tea", at(15, 0), at(17, 0), :lakeside, :boathouse)
  tab = open_plan(with_sample_numbers([tea]))
  hour = each<Int?>(16, 17, none)
  if hour is some(wet) { tab.type("Rain starts", "{at(wet, 0)}") } else { tab.click("Fair") }
  tab.click("Print the moves")
  sketch = (tab.count(css("figure polyline")), tab.texts(css("figcaption")))
  if hour == 16 {
    expect sketch == (1, ["Thick lines are your rain moves. Striped paths have stairs."])
  } else {
    expect sketch == (0, ["Striped paths have stairs."])
  }
}

test "every sheet for one rain gives its radar warning, and none for fair weather does" {
  tab = open_any_rain(mended_sample())
  tab.type("Radar warning", "15")
  tab.click("Trouble")
  is_wet = each(true, false)
  if not is_wet { tab.click("Fair") }
  tab.click("Print the moves")
  warning = "This sheet assumes a radar warning of 15 minutes."
  expect tab.count(css("dialog section")) == 4
  expect tab.count(css("dialog > p"), showing: warning) == if is_wet { 1 } else { 0 }
  expect tab.count(css("dialog section"), showing: warning) == if is_wet { 4 } else { 0 }
}

test "the sheets own up to what's unfinished" {
  tab = open_tab("/")
  tab.click("Print the moves")
  expect tab.is_visible("Still in trouble: 10th Dinner, 25th Dinner, 60th Tea.")
  expect tab.is_visible("Not placed, and so left out: 50th Supper.")
  expect tab.is_visible("All on foot, with no drivers needed: 5th, 10th.")

  // The 60th has to come down from the chapel too.
  expect tab.texts(css("#crew-sixtieth .warning"))
    == ["Trouble: 64 steps, 8 min late", "Trouble: 64 steps"]
}

test "fair weather's sheets have no rain moves" {
  tab = open_tab("/")
  tab.click("Fair")
  tab.press("ctrl+p")
  expect tab.is_visible("Rose Garden → College Inn") and tab.count(css(".for-rain")) == 0
}

test "only the sheets go on paper" {
  tab = open_tab("/")
  tab.click("Print the moves")
  expect tab.is_visible(css("dialog button.primary"))
  tab.set_printing(true)
  expect tab.count(css("#crew-sixtieth td b")) == 7
  expect not tab.is_visible(css("dialog button.primary")) and not tab.is_visible(css("#map"))
}

test "the sheets open on Any rain only if that tab is showing, and either kind can be chosen" {
  set_time_limit(2m)
  tab = open_tab("/")
  shown = css("dialog :is(h2, [aria-pressed=true])")
  this_weather: List<Text> = ["Reunion Saturday: Rain at 4:00 PM", "This weather"]
  any_rain: List<Text> = ["Reunion Saturday: Any rain", "Any rain"]
  tab.click("Print the moves")
  expect tab.texts(shown) == this_weather
  tab.click(css("dialog button", text: "Any rain"))
  expect tab.texts(shown) == any_rain and tab.count(css("dialog .tent-calls")) == 9
  tab.click("Close")

  tab.click("Any rain")
  if each(false, true) { tab.click("Print the moves") } else { tab.press("ctrl+p") }
  expect tab.texts(shown) == any_rain
  tab.click("This weather")
  expect tab.texts(shown) == this_weather and tab.count(css("dialog .tent-calls")) == 0
}

test "the officer's pages have what the tab has, with loose ends and without offers" {
  tab = open_any_rain(sample.saturday())
  tab.click("Fair")
  contents = ":is(.strandings :is(.tag, .run), .tent-calls :is(h3, tr))"
  in_tab = tab.texts(css("aside {contents}"))
  tab.click("Print the moves")
  tab.set_printing(true)
  expect in_tab.size > 40 and tab.texts(css("dialog {contents}")) == in_tab
  expect tab.texts(css("dialog .alert")) == [
    "In trouble for some start of the rain: 10th Dinner, 25th Dinner, 40th Lunch, 60th Tea.",
    "Not placed, and so left out: 50th Supper.",
  ]
  expect tab.texts(css("button, .offer")) == []
}

test "the officer's pages name an indoor gathering that a shelter makes late" {
  tab = open_any_rain(with_sample_numbers([
    to_the_minute(:fiftieth, "Party", at(15, 0), at(16, 0), :garden, :library),
    to_the_minute(:fiftieth, "Talk", at(16, 15), at(17, 0), :commons),
  ]))
  tab.click("Print the moves")
  expect tab.texts(css("dialog :is(.alert, .all-clear)")) == [
    "In trouble for some start of the rain: 50th Talk.",
    "Nobody is stranded, whenever it rains",
  ]
}

test "the drivers of a class that skips home go straight to its shelter" {
  luncheon = to_the_minute(:sixtieth, "Luncheon", at(12, 0), at(14, 15), :commons)
  tea = to_the_minute(:sixtieth, "Tea", at(15, 0), at(17, 0), :lakeside, :library)
  tab = open_plan(with_sample_numbers([luncheon, tea]), rain_starts: at(9, 0))
  expect tab.texts(css("aside h2")) == ["Nobody is stranded"]
  tab.click("Print the moves")
  expect tab.texts(css(".calls .time")) == ["2:15 PM"]
  expect tab.texts(css("#crew-sixtieth td b"))
    == ["Alumni Lodge → Commons", "Commons → Library", "Library → Alumni Lodge"]
  expect tab.texts(css("tr:has(.for-rain) .cell-end")) == ["2:45 PM"]
}

test "a class that waits at home is there on the map, and its drivers come later" {
  lunch = to_the_minute(:fortieth, "Lunch", at(13, 0), at(15, 0), :playhouse)
  party = to_the_minute(:fiftieth, "Party", at(15, 0), at(17, 0), :green, :playhouse)
  tab = open_plan(with_sample_numbers([lunch, party]), rain_starts: each(at(14, 0), at(15, 5)))
  expect tab.texts(css("aside h2")) == ["Nobody is stranded"]
  tab.type("Map time", "{at(14, 40)}")
  expect tab.texts(css("#place-inn .resident")) == ["50th"]
  tab.click("Print the moves")
  expect tab.texts(css(".calls .time")) == ["2:35 PM"]
  expect tab.texts(css("tr:has(.for-rain) :is(b, .cell-start, .cell-runs, .cell-end)"))
    == ["2:47 PM", "College Inn → Playhouse", "10 at 2:50, 8 at 2:56", "3:00 PM"]
}
