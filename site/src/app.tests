import test_tabs { css, open_tab }
import ./page_helpers { open_plan }
import ./rules/classes
import ./rules/clock { at }
import ./rules/examples { reunion_of, ticked, timed }

with test_tabs

test "the page and its dialogs fit a phone, a tablet and a laptop" {
  tab = open_tab("/")
  tab.resize(each(360, 820, 1280), 720)
  expect not tab.overflows_horizontally(css("html"))
  for button in ["Add a gathering", "Print the moves"] {
    tab.click(button)
    expect not tab.overflows_horizontally(css("dialog"))
    tab.press("escape")
  }
}

test "the Any rain tab and its sheets fit a phone, even with a long name" {
  set_time_limit(2m)
  tab = open_plan(
    reunion_of([timed(:sixtieth, "W".repeat(40), at(10, 30), at(13, 0), :lakeside, :chapel)]),
    rain_starts: at(16, 0),
  )
  tab.resize(each(320, 360, 1280), 720)
  tab.click("Any rain")
  test_tabs.wait(1s)
  expect tab.is_visible("Shelter the 60th in the Boathouse")
  expect not tab.overflows_horizontally(css("html, .topics, .details, .tent-calls :is(div, td)"))
  tab.click("Print the moves")
  expect not tab.overflows_horizontally(css("dialog, dialog :is(p, h4, li, .data-table, td)"))
}

test "nothing that someone clicks or types breaks the page" {
  set_time_limit(2m)
  tab = open_tab("/")
  tab.set_frame_rate(4)
  tab.run_random_steps(80)
}

test "a call that cuts a reception short shows on the map, in the panel and on the sheets" {
  reception = timed(:twenty_fifth, "Reception", at(17, 0), at(18, 0), :green, :gym)
  dinner = timed(:twenty_fifth, "Dinner", at(18, 0), at(21, 0), :green, :gym)
  tab = open_plan(reunion_of([reception, dinner]), rain_starts: at(18, 0))
  expect tab.is_visible("Nobody is stranded, wherever you slide the rain.")
  expect tab.texts(css("#place-green .call")) == ["25th: call by 5:53"]
  expect tab.texts(css(".procession .banner")) == ["25th · 250"]
  tab.click("When to call")
  expect tab.texts(css(".calls .time")) == ["5:53 PM"] and tab.is_visible("To the Gym, 7 min")
  expect tab.is_visible("Cuts short: Reception") and tab.count(css(".calls .trouble")) == 0
  tab.click("Print the moves")
  expect tab.texts(css(".for-rain b")) == ["The Green → Gym"]
  expect tab.texts(css("tr:has(.for-rain) .cell-start")) == ["5:53 PM"]
  expect tab.texts(css("tr:has(.for-rain) .cell-end")) == ["6:00 PM"]
  tab.set_printing(true)
  expect tab.texts(css(".cuts")) == ["Cuts short: Reception"]
}

test "a call names each gathering that it cuts short, and none that has ended" {
  reception = timed(:twenty_fifth, "Reception", at(17, 0), at(17, 58), :green, :gym)
  toast = timed(:twenty_fifth, "Toast", at(17, 58), at(18, 0), :green, :gym)
  dinner = timed(:twenty_fifth, "Dinner", at(18, 0), at(21, 0), :green, :gym)
  tab = open_plan(reunion_of([dinner, toast, reception]), rain_starts: at(18, 0))
  tab.click("When to call")
  expect tab.texts(css(".cuts")) == ["Cuts short: Reception, Toast"]
  tab.type("Rain starts", "{at(18, 5)}")
  expect tab.texts(css(".cuts")) == ["Cuts short: Toast"]
  tab.type("Rain starts", "{at(18, 10)}")
  expect tab.texts(css(".cuts")) == []
}

test "the drivers of a class that skips home go straight to its shelter" {
  luncheon = timed(:sixtieth, "Luncheon", at(12, 0), at(14, 15), :commons)
  tea = timed(:sixtieth, "Tea", at(15, 0), at(17, 0), :lakeside, :library)
  tab = open_plan(reunion_of([luncheon, tea]), rain_starts: at(9, 0))
  expect tab.texts(css("aside h2")) == ["Nobody is stranded"]
  tab.click("Print the moves")
  expect tab.texts(css(".calls .time")) == ["2:15 PM"]
  expect tab.texts(css("#crew-sixtieth td b"))
    == ["Alumni Lodge → Commons", "Commons → Library", "Library → Alumni Lodge"]
  expect tab.texts(css("tr:has(.for-rain) .cell-end")) == ["2:45 PM"]
}

test "the call for a class that's in its shelter already is to stay there" {
  talk = timed(:sixtieth, "Talk", at(13, 0), at(14, 0), :library)
  tea = timed(:sixtieth, "Tea", at(15, 15), at(17, 0), :lakeside, :library)
  tab = open_plan(reunion_of([talk, tea]), rain_starts: at(9, 0))
  tab.click("When to call")
  expect tab.texts(css(".calls .time, .calls small")) == ["2:00 PM", "Stay in the Library"]
}

test "a shelter is suggested if the class can be there by the time its gathering begins" {
  lecture = timed(:fiftieth, "Lecture", at(13, 0), at(14, 15), :gym)
  party = timed(:fiftieth, "Party", at(15, 0), at(17, 0), :green)
  others = [
    timed(:fifth, "Games", at(14, 15), at(17, 0), :gym),
    timed(:tenth, "Tasting", at(14, 15), at(17, 0), :commons),
    timed(:fortieth, "Reading", at(14, 15), at(17, 0), :library),
  ]

  tab = open_plan(reunion_of(others + [lecture, party]), rain_starts: at(14, 50))
  tab.click("Shelter the 50th in the Playhouse")
  expect tab.texts(css("aside h2")) == ["Nobody is stranded"]
  expect tab.texts(css("#place-green .call")) == ["50th: call by 2:37"]

  // The class now leaves at 2:40, and is in at 3:03.
  tab.type("Radar warning", "10")
  expect tab.texts(css(".troubles li"))
    == ["The 1000 m from the Green take 23 min, so they reach the Playhouse 3 min late."]
}

test "the trail from a tent is bright from the warning until the class is in, even if that's early" {
  lecture = timed(:fiftieth, "Lecture", at(13, 0), at(14, 0), :gym)
  party = timed(:fiftieth, "Party", at(15, 0), at(17, 0), :green, :playhouse)
  tab = open_plan(reunion_of([lecture, party]), rain_starts: at(14, 35))
  for (minute, lit) in [(4, 0), (5, 1), (58, 1), (59, 0)] {
    tab.type("Map time", "{at(14, minute)}")
    expect tab.count(css(".trail.lit")) == lit
  }
}

test "a hall that works is named, even if it would make the next gathering late" {
  reception = timed(:twenty_fifth, "Reception", at(17, 0), at(18, 0), :green, :boathouse)
  dinner = timed(:twenty_fifth, "Dinner", at(18, 0), at(21, 0), :green, :boathouse)
  tab = open_plan(reunion_of([reception, dinner]), rain_starts: at(16, 0))
  expect tab.texts(css(".troubles article p")) == [
    "It could shelter in the Gym or the Commons, but that would add to other trouble.",
    "No other hall will do as things stand.",
  ]
}

test "the panel says that no hall will do exactly when the form finds each one at fault" {
  set_time_limit(2m)
  tea = timed(:sixtieth, "Tea", at(15, 0), at(17, 0), :lakeside)
  supper = timed(:sixtieth, "Supper", at(17, each(0, 45)), at(19, 0), :lakeside)
  tab = open_plan(reunion_of([tea, supper]), rain_starts: at(16, 0))
  tab.type("Radar warning", each("10", "30"))
  is_denied = tab.has_text(css(".troubles article:first-child"), "No other hall will do")
  tab.click("60th Tea")
  said = tab.texts(css("fieldset + fieldset small"))
  expect is_denied == not said.any(it => it.starts_with("Works") or it.ends_with("late for Supper"))
}

test "a tent flies its next gathering's call before the one that's on is over" {
  games = timed(:fifth, "Games", at(15, 0), at(18, 0), :green, :commons)
  dinner = timed(:twenty_fifth, "Dinner", at(18, 0), at(21, 0), :green, :gym)
  tab = open_plan(reunion_of([games, dinner]), rain_starts: at(16, 0))
  tab.type("Map time", "{at(17, 45)}")
  expect tab.texts(css("#place-green .call")) == ["5th: call by 3:48", "25th: call by 5:46"]
  tab.type("Map time", "{at(18, 0)}")
  expect tab.texts(css("#place-green .call")) == ["25th: call by 5:46"]
}

test "a class that waits at home is there on the map, and its drivers come later" {
  lunch = timed(:fortieth, "Lunch", at(13, 0), at(15, 0), :playhouse)
  party = timed(:fiftieth, "Party", at(15, 0), at(17, 0), :green, :playhouse)
  tab = open_plan(reunion_of([lunch, party]), rain_starts: each(at(14, 0), at(15, 5)))
  expect tab.texts(css("aside h2")) == ["Nobody is stranded"]
  tab.type("Map time", "{at(14, 40)}")
  expect tab.texts(css("#place-inn .resident")) == ["50th"]
  tab.click("Print the moves")
  expect tab.texts(css(".calls .time")) == ["2:35 PM"]
  expect tab.texts(css("tr:has(.for-rain) :is(b, .cell-start, .cell-runs, .cell-end)"))
    == ["2:47 PM", "College Inn → Playhouse", "10 at 2:50, 8 at 2:56", "3:00 PM"]
}

test "the call that a class missed by going home shows as other missed calls do" {
  luncheon = timed(:sixtieth, "Luncheon", at(12, 0), at(14, 15), :commons)
  tea = timed(:sixtieth, "Tea", at(15, 0), at(17, 0), :lakeside, :library)
  tab = open_plan(reunion_of([luncheon, tea]), rain_starts: at(15, 0))
  expect tab.texts(css("#place-lakeside .call.hopeless")) == ["60th: call by 2:15"]
  tab.click("When to call")
  expect tab.texts(css(".calls .trouble")) == ["2:15 PM", "6 min late"]
  tab.click("Print the moves")
  expect tab.texts(css("#crew-sixtieth .cell-start"))[1..3] == ["2:15 PM", "2:30 PM"]
}

test "a hall names every class that it would strand, and has room for them" {
  set_time_limit(2m)
  (count, lines) = each<(Int, List<Text>)>(
    (1, ["Strands the 5th"]),
    (2, ["Strands the 5th", "and 10th"]),
    (3, ["Strands the 5th,", "10th and 25th"]),
    (4, ["Strands the 5th,", "10th, 25th and 40th"]),
    (5, ["Strands the 5th, 10th,", "25th, 40th and 50th"]),
  )
  picnics = List.filled_by(
    count,
    i => timed(classes.Class.all[i], "Picnic", at(12 + i, 0), at(13 + i, 0), :green, :commons),
  )
  tab = open_plan(
    reunion_of(picnics + [timed(:sixtieth, "Bridge", at(12, 0), at(18, 0), :boathouse)]),
    rain_starts: at(9, 0),
  )
  tab.hover("60th Bridge")
  tab.pointer_down()
  tab.point_at(css("#place-gym"), 60.0, 40.0)
  expect tab.texts(css("#place-commons .prospect text")) == lines
  room = tab.bounding_box(css("#place-library .prospect rect")).width
  expect tab.bounding_boxes(css("#place-commons .prospect text")).all(it => it.width <= room)
}

test "classes that share a hall are stranded if it can't seat them all, and Trouble says why" {
  tab = open_plan(
    reunion_of([
      ticked(timed(:fiftieth, "Talk", at(15, 0), at(17, 0), :commons)),
      ticked(timed(:sixtieth, "Bridge", at(15, 0), at(17, 0), :commons)),
      ticked(timed(:tenth, "Picnic", at(14, 0), at(17, 0), :orchard, :commons)),
    ]),
    rain_starts: at(16, 0),
  )
  expect tab.texts(css("#stranded span")) == ["10th", "170 people"]
  expect tab.texts(css(".troubles li")) == [
    "There are 315 people with the 50th and 60th, and the Commons seats 260.",
    "There are 315 people with the 10th and 60th, and the Commons seats 260.",
    "There are 315 people with the 10th and 50th, and the Commons seats 260.",
  ]
  tab.type("Map time", "{at(16, 0)}")
  expect tab.texts(css(".site.troubled :is(.name, .count.over)")) == ["Commons", "315/260"]
  tab.click("Fair")
  expect tab.is_visible("No trouble in sight")
}

test "a class that's too big for a hall by itself is the only one counted" {
  tab = open_plan(
    reunion_of([ticked(timed(:tenth, "Talk", at(15, 0), at(17, 0), :library))]),
    rain_starts: at(16, 0),
  )
  expect tab.texts(css(".troubles li")) == ["There are 170 people, and the Library seats 120."]
}

test "a place's verdict has room for a next gathering with a long name" {
  set_time_limit(2m)
  name = each<Text>("W".repeat(40), "Welcome talk and questions with the Dean")
  lunch = timed(:sixtieth, "Lunch", at(12, 0), at(13, 30), :boathouse)
  tab = open_plan(
    reunion_of([lunch, timed(:sixtieth, name, at(14, 0), at(15, 0), :gym)]),
    rain_starts: at(14, 0),
  )
  tab.hover("60th Lunch")
  tab.pointer_down()
  tab.point_at(css("#place-gym"), 60.0, 40.0)
  expect tab.texts(css("#place-playhouse .prospect")) == ["7 min late for {name}"]
  (room, words) = (
    tab.bounding_box(css("#place-playhouse .prospect rect")),
    tab.bounding_box(css("#place-playhouse .prospect p")),
  )
  expect words.width <= room.width and words.height <= room.height
  tab.press("escape")
  tab.pointer_up()
  tab.resize(360, 720)
  tab.press_in("60th Lunch", "enter")
  expect not tab.overflows_horizontally(css("dialog, dialog fieldset label"))
}
