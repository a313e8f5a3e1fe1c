// Sharing a hall, from the box in the form to all that follows it.
import json
import test_tabs { BrowserTab, css, open_tab, role }
import ./page_helpers { offers, open_any_rain, open_plan, strandings, verdicts }
import ./rules/clock { at }
import ./rules/examples { ticked, to_the_minute, with_sample_numbers }
import ./rules/sample

with test_tabs

const box = "Can share a hall"
const all_clear = "Nobody is stranded, whenever it rains"

fn toggle(tab: BrowserTab, name: Str) {
  tab.click(name)
  tab.click(box)
  tab.click("Save")
}

fn is_ticked(tab: BrowserTab, name: Str) -> Bool {
  tab.click(name)
  found = tab.is_checked(box)
  tab.click("Cancel")
  found
}

fn stranded(tab: BrowserTab) -> List<Text> { tab.texts(css("#stranded .tag")) }

test "the box is unticked in the sample and in a new gathering" {
  expect not sample.saturday().gatherings.any(it => it.can_share)
  tab = open_tab("/")
  expect stranded(tab) == ["10th", "25th", "60th"]
  toggle(tab, "60th Tea")
  expect not is_ticked(tab, "Add a gathering")
}

fn calls(tab: BrowserTab) -> List<Text> {
  tab.click(role(:tab, "When to call"))
  tab.texts(css(".calls tr:has(.time)"))
}

fn troubles(tab: BrowserTab) -> List<Text> {
  tab.click(role(:tab, "Trouble"))
  tab.texts(css(".troubles :is(h3, li)"))
}

const jazz = to_the_minute(:fortieth, "Jazz", at(15, 0), at(17, 0), :orchard, :commons)
const party = to_the_minute(:fiftieth, "Party", at(14, 30), at(17, 0), :garden, :commons)

test "it takes both boxes to share, and a tick is undone, redone and saved" {
  set_time_limit(2m)
  tab = open_any_rain(with_sample_numbers([ticked(jazz), party]))
  expect stranded(tab) == ["40th", "50th"]
  toggle(tab, "50th Party")
  expect tab.is_visible(all_clear) and stranded(tab) == []
  tab.click("Undo")
  expect stranded(tab) == ["40th", "50th"] and not is_ticked(tab, "50th Party")
  tab.click("Redo")
  tab.reload()
  expect is_ticked(tab, "40th Jazz") and is_ticked(tab, "50th Party") and stranded(tab) == []
}

test "two calls are taken by each other until both are ticked, and then say that they share" {
  set_time_limit(2m)
  tab = open_any_rain(with_sample_numbers([ticked(jazz), party]))
  expect calls(tab) == [
    "3:47 PM Orchard: 40th Jazz To the Commons, 13 min Taken by the 50th",
    "3:47 PM Rose Garden: 50th Party To the Commons, 13 min Taken by the 40th",
  ]
  toggle(tab, "50th Party")
  expect calls(tab) == [
    "3:47 PM Orchard: 40th Jazz To the Commons, 13 min Shared with the 50th",
    "3:47 PM Rose Garden: 50th Party To the Commons, 13 min Shared with the 40th",
  ]
  expect tab.count(css(".trouble, .troubled, .hopeless")) == 0
}

test "both kinds of the officer's pages say who shares, and no drivers' sheet does" {
  set_time_limit(2m)
  tab = open_any_rain(with_sample_numbers([ticked(jazz), ticked(party)]))
  tab.click("Print the moves")
  tab.click(css("dialog button", text: each("Any rain", "This weather")))
  tab.set_printing(true)
  expect tab.has_text(css("dialog"), "Shared with the 40th")
  expect tab.has_text(css("dialog"), "Shared with the 50th")
  expect tab.count(css("dialog section")) == 2
  expect tab.count(css("dialog section"), showing: "Shared") == 0
  expect tab.count(css("dialog :is(.trouble, .warning)")) == 0
}

test "a row ends where its call stops sharing" {
  set_time_limit(2m)
  tab = open_any_rain(with_sample_numbers([
    ticked(to_the_minute(:twenty_fifth, "Panel", at(14, 30), at(16, 30), :gym)),
    ticked(to_the_minute(:fiftieth, "Picnic", at(15, 0), at(18, 0), :field, :gym)),
  ]))
  expect strandings(tab) == "50th 3:10 PM"
  expect tab.texts(css(".tent-calls tr:has(.said)")) == [
    "9:00 AM–3:00 PM 2:35 PM From the College Inn straight to the Gym, 25 min Shared with the 25th",
    "3:05 PM 2:37 PM From the College Inn straight to the Gym, 25 min Shared with the 25th",
    "3:10 PM 2:37 PM To the Gym, 13 min Shared with the 25th 3 min late",
    "3:15–4:25 PM Rain − 13 To the Gym, 13 min Shared with the 25th",
    "4:30–5:55 PM Rain − 13 To the Gym, 13 min",
  ]
  expect tab.texts(css(".tent-calls .trouble")) == ["2:37 PM", "3 min late"]
}

test "a call names each class that it shares with once, youngest first" {
  in_gym = [
    to_the_minute(:sixtieth, "Bridge", at(16, 0), at(16, 15), :gym),
    to_the_minute(:sixtieth, "Tea", at(16, 15), at(17, 0), :gym),
    to_the_minute(:fifth, "Games", at(16, 45), at(18, 0), :gym),
    to_the_minute(:tenth, "Lunch", at(13, 0), at(16, 0), :gym),
    jazz.given(:shelter(:gym)),
  ]

  tab = open_any_rain(with_sample_numbers(in_gym.map(ticked)))
  expect calls(tab)
    == ["3:44 PM Orchard: 40th Jazz To the Gym, 16 min Shared with the 5th and 60th"]
}

test "three share a hall, until one is unticked and clashes with the other two" {
  set_time_limit(2m)
  in_gym = [
    to_the_minute(:fiftieth, "Talk", at(15, 0), at(17, 0), :gym),
    to_the_minute(:sixtieth, "Bridge", at(15, 0), at(17, 0), :gym),
    jazz.given(:shelter(:gym)),
  ]

  tab = open_any_rain(with_sample_numbers(in_gym.map(ticked)))
  tab.click("Fair")
  expect troubles(tab) == []
  tab.click(role(:button, "Rain"))
  expect troubles(tab) == []
  expect calls(tab)
    == ["3:44 PM Orchard: 40th Jazz To the Gym, 16 min Shared with the 50th and 60th"]

  toggle(tab, "60th Bridge")
  expect stranded(tab) == ["40th"]
  expect calls(tab)
    == ["3:44 PM Orchard: 40th Jazz To the Gym, 16 min Shared with the 50th Taken by the 60th"]
  expect troubles(tab) == [
    "50th Talk 3:00–5:00 PM",
    "The 60th Bridge also needs the Gym, 3:00–5:00 PM.",
    "60th Bridge 3:00–5:00 PM",
    "The 40th Jazz also needs the Gym, 4:00–5:00 PM.",
    "The 50th Talk also needs the Gym, 3:00–5:00 PM.",
    "40th Jazz 3:00–5:00 PM",
    "The 60th Bridge also needs the Gym, 4:00–5:00 PM.",
  ]
}

test "a tent is never shared, though a row doesn't show its clash" {
  set_time_limit(2m)
  tab = open_any_rain(with_sample_numbers([
    ticked(to_the_minute(:fortieth, "Lunch", at(12, 0), at(13, 30), :field, :gym)),
    ticked(to_the_minute(:fiftieth, "Lunch", at(12, 0), at(13, 30), :field, :gym)),
  ]))
  expect tab.count(css(".tent-calls")) == 2
  expect tab.count(css(".tent-calls tr"), showing: "Taken by") == 0
  tab.click("Fair")
  expect troubles(tab) == [
    "40th Lunch 12:00–1:30 PM",
    "The 50th Lunch also needs the Playing Field, 12:00–1:30 PM.",
    "50th Lunch 12:00–1:30 PM",
    "The 40th Lunch also needs the Playing Field, 12:00–1:30 PM.",
  ]
  tab.type("Rain starts", "{at(9, 0)}")
  expect troubles(tab) == []
  expect calls(tab) == [
    "11:35 AM Playing Field: 50th Lunch From the College Inn straight to the Gym, 25 min Shared with the 40th",
    "11:40 AM Playing Field: 40th Lunch From the College Inn straight to the Gym, 20 min Shared with the 50th",
  ]
}

test "the browser asks before a reload would drop a tick" {
  set_time_limit(2m)
  tab = open_tab("/")
  tab.click("60th Tea")
  tab.click(box)
  tab.reload()
  expect tab.browser_messages().has("Leave site?")
}

test "a drag follows the boxes, and the box stays with its gathering" {
  set_time_limit(2m)
  tab = open_any_rain(with_sample_numbers([
    ticked(jazz.given(:shelter(:chapel))),
    ticked(party),
    to_the_minute(:fifth, "Games", at(15, 0), at(17, 0), :gym),
    ticked(to_the_minute(:sixtieth, "Bridge", at(15, 0), at(17, 0), :library)),
  ]))
  tab.hover("Shelter for 40th Jazz")
  tab.pointer_down()
  tab.point_at(css("#place-commons"), 60.0, 40.0)
  expect tab.texts(css(":is(#place-gym, #place-commons, #place-library) .prospect text"))
    == ["Taken by the 5th", "Works, 13 min away", "40 seats short"]
  tab.pointer_up()
  expect tab.is_visible(all_clear) and is_ticked(tab, "40th Jazz")
}

const picnic = to_the_minute(:twenty_fifth, "Picnic", at(15, 0), at(18, 0), :green)
const bridge = ticked(to_the_minute(:sixtieth, "Bridge", at(14, 0), at(16, 0), :gym))
const lunch = to_the_minute(:tenth, "Lunch", at(13, 0), at(15, 30), :commons)

test "the halls in the form follow its box at once, and Cancel drops the tick" {
  set_time_limit(2m)
  tab = open_any_rain(with_sample_numbers([picnic, bridge, lunch]))
  tab.type("Rain starts", "{at(15, 30)}")
  tab.click("25th Picnic")
  expect verdicts(tab, "shelter", ["Gym"]) == ["Taken by the 60th"]
  tab.click(box)
  expect verdicts(tab, "shelter", ["Gym"]) == ["Works, 7 min away"]
  tab.click("Cancel")
  expect offers(tab) == ["No hall is safe in every rain"]
  expect tab.is_disabled("Undo") and not is_ticked(tab, "25th Picnic")
}

test "a ticked gathering is offered a hall to share, and the offer ticks no box" {
  set_time_limit(2m)
  tab = open_any_rain(with_sample_numbers([picnic, bridge, lunch]))
  toggle(tab, "25th Picnic")
  expect offers(tab) == ["Shelter the 25th in the Gym"]
  tab.click("Shelter the 25th in the Gym")
  expect tab.is_visible(all_clear) and not is_ticked(tab, "10th Lunch")
  expect tab.stored(:unsent, "plan")
    == json.encode(with_sample_numbers([ticked(picnic).given(:shelter(:gym)), bridge, lunch]))
}

test "classes that share a hall are stranded if it can't seat them all, and Trouble says why" {
  tab = open_plan(
    with_sample_numbers([
      ticked(to_the_minute(:fiftieth, "Talk", at(15, 0), at(17, 0), :commons)),
      ticked(to_the_minute(:sixtieth, "Bridge", at(15, 0), at(17, 0), :commons)),
      ticked(to_the_minute(:tenth, "Picnic", at(14, 0), at(17, 0), :orchard, :commons)),
    ]),
    rain_starts: at(16, 0),
  )
  expect tab.texts(css("#stranded span")) == ["10th", "170 people"]
  expect tab.texts(css(".troubles li")) == [
    "There are 315 people with the 50th and 60th, and the Commons seats 260.",
    "There are 315 people with the 10th and 60th, and the Commons seats 260.",
    "There are 315 people with the 10th and 50th, and the Commons seats 260.",
  ]
  tab.type("Map time", "{at(16, 0)}")
  expect tab.texts(css(".site.troubled :is(.name, .count.over)")) == ["Commons", "315/260"]
  tab.click("Fair")
  expect tab.is_visible("No trouble in sight")
}

test "a class that's too big for a hall by itself is the only one counted" {
  tab = open_plan(
    with_sample_numbers([ticked(to_the_minute(:tenth, "Talk", at(15, 0), at(17, 0), :library))]),
    rain_starts: at(16, 0),
  )
  expect tab.texts(css(".troubles li")) == ["There are 170 people, and the Library seats 120."]
}
