// Sharing a hall, from the box in the form to all that follows it.
import json
import test_tabs { BrowserTab, becomes_true, css, open_tab, role }
import ./panel/any_rain { open_any_rain, strandings }
import ./rules/clock { at }
import ./rules/examples { reunion_of, ticked, timed }
import ./rules/plan { Gathering }
import ./rules/sample

with test_tabs

const box = "Can share a hall"
const all_clear = "Nobody is stranded, whenever it rains"

fn open_day(gatherings: [Gathering]) -> BrowserTab { open_any_rain(reunion_of(gatherings)) }

fn toggle(tab: BrowserTab, name: Str) {
  tab.click(name)
  tab.click(box)
  tab.click("Save")
}

fn is_ticked(tab: BrowserTab, name: Str) -> Bool {
  tab.click(name)
  found = tab.is_checked(box)
  tab.click("Cancel")
  found
}

fn stranded(tab: BrowserTab) -> List<Text> { tab.texts(css("#stranded .tag")) }

fn verdict_on(tab: BrowserTab, choice: Str) -> List<Text> {
  tab.texts(css("label:has([aria-label='{choice}']) small"))
}

fn offers(tab: BrowserTab) -> List<Text> {
  expect becomes_true(10s, () => tab.count(css(".offer[aria-busy=true]")) == 0)
  tab.texts(css(".offer"))
}

test "the box is unticked in the sample and in a new gathering" {
  expect not sample.saturday().gatherings.any(it => it.can_share)
  tab = open_tab("/")
  expect stranded(tab) == ["10th", "25th", "60th"]
  toggle(tab, "60th Tea")
  expect not is_ticked(tab, "Add a gathering")
}

const jazz = timed(:fortieth, "Jazz", at(15, 0), at(17, 0), :orchard, :commons)
const party = timed(:fiftieth, "Party", at(14, 30), at(17, 0), :garden, :commons)

test "it takes both boxes to share, and a tick is undone, redone and saved" {
  set_time_limit(2m)
  tab = open_day([ticked(jazz), party])
  expect stranded(tab) == ["40th", "50th"]
  toggle(tab, "50th Party")
  expect tab.is_visible(all_clear) and stranded(tab) == []
  tab.click("Undo")
  expect stranded(tab) == ["40th", "50th"] and not is_ticked(tab, "50th Party")
  tab.click("Redo")
  tab.reload()
  expect is_ticked(tab, "40th Jazz") and is_ticked(tab, "50th Party") and stranded(tab) == []
}

test "the browser asks before a reload would drop a tick" {
  set_time_limit(2m)
  tab = open_tab("/")
  tab.click("60th Tea")
  tab.click(box)
  tab.reload()
  expect tab.browser_messages().has("Leave site?")
}

test "a drag follows the boxes, and the box stays with its gathering" {
  set_time_limit(2m)
  tab = open_day([
    ticked(jazz.given(:shelter(:chapel))),
    ticked(party),
    timed(:fifth, "Games", at(15, 0), at(17, 0), :gym),
    ticked(timed(:sixtieth, "Bridge", at(15, 0), at(17, 0), :library)),
  ])
  tab.hover("Shelter for 40th Jazz")
  tab.pointer_down()
  tab.point_at(css("#place-commons"), 60.0, 40.0)
  expect tab.texts(css(":is(#place-gym, #place-commons, #place-library) .prospect text"))
    == ["Taken by the 5th", "Works, 13 min away", "40 seats short"]
  tab.pointer_up()
  expect tab.is_visible(all_clear) and is_ticked(tab, "40th Jazz")
}

const picnic = timed(:twenty_fifth, "Picnic", at(15, 0), at(18, 0), :green)
const bridge = ticked(timed(:sixtieth, "Bridge", at(14, 0), at(16, 0), :gym))
const lunch = timed(:tenth, "Lunch", at(13, 0), at(15, 30), :commons)

test "the halls in the form follow its box at once, and Cancel drops the tick" {
  set_time_limit(2m)
  tab = open_day([picnic, bridge, lunch])
  tab.type("Rain starts", "{at(15, 30)}")
  tab.click("25th Picnic")
  expect verdict_on(tab, "Gym (shelter)") == ["Taken by the 60th"]
  tab.click(box)
  expect verdict_on(tab, "Gym (shelter)") == ["Works, 7 min away"]
  tab.click("Cancel")
  expect offers(tab) == ["No hall is safe in every rain"]
  expect tab.is_disabled("Undo") and not is_ticked(tab, "25th Picnic")
}

test "a ticked gathering is offered a hall to share, and the offer ticks no box" {
  set_time_limit(2m)
  tab = open_day([picnic, bridge, lunch])
  toggle(tab, "25th Picnic")
  expect offers(tab) == ["Shelter the 25th in the Gym"]
  tab.click("Shelter the 25th in the Gym")
  expect tab.is_visible(all_clear) and not is_ticked(tab, "10th Lunch")
  expect tab.stored(:unsent, "plan")
    == json.encode(reunion_of([ticked(picnic).given(:shelter(:gym)), bridge, lunch]))
}
