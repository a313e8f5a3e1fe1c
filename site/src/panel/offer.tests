import json
import test_tabs { BrowserTab, css }
import ../rules/clock { at }
import ../rules/examples { mended_sample, reunion_of, timed }
import ../rules/sample
import ./any_rain { open_any_rain, strandings }

with test_tabs

fn offers(tab: BrowserTab) -> List<Text> { tab.texts(css(".offer")) }

test "three offers mend the sample, and change only their shelters" {
  tab = open_any_rain(sample.saturday())
  offered = offers(tab)
  expect offered == [
    "Shelter the 40th in the Library",
    "Shelter the 60th in the Boathouse",
    "Shelter the 10th in the Playhouse",
    "No hall is safe in every rain",
  ]
  expect tab.stored_keys(:unsent) == []
  for offer in offered[..3] { tab.click(offer) }
  expect tab.is_visible("Nobody is stranded, whenever it rains") and offers(tab) == []
  expect tab.stored(:unsent, "plan") == json.encode(mended_sample())

  tab.click("Undo")
  expect offers(tab) == offered[2..]
    and strandings(tab) == "10th 9:00 AM–8:55 PM 25th 9:00 AM–8:55 PM"
}

test "the offers follow the radar's warning" {
  tab = open_any_rain(mended_sample())
  tab.type("Radar warning", "15")
  expect offers(tab).count(it => it != "No hall is safe in every rain") == 1
  expect tab.texts(css("#offer-9")) == ["Shelter the 40th in the Playhouse"]
}

test "a hall that's suggested for late rain isn't offered if it's taken earlier" {
  tab = open_any_rain(reunion_of([
    timed(:twenty_fifth, "Picnic", at(15, 0), at(18, 0), :green),
    timed(:fifth, "Games", at(14, 0), at(16, 0), :gym),
    timed(:tenth, "Lunch", at(13, 0), at(15, 30), :commons),
  ]))
  tab.type("Rain starts", "{at(17, 0)}")
  expect offers(tab) == ["No hall is safe in every rain"]
  tab.click("Trouble")
  tab.click("Shelter the 25th in the Commons")
  tab.click("Any rain")
  expect strandings(tab) == "25th 9:00 AM–3:25 PM"
}

test "a smaller hall isn't offered if it would make the class late for what's next" {
  tab = open_any_rain(reunion_of([
    timed(:fiftieth, "Party", at(15, 0), at(16, 0), :garden),
    timed(:fiftieth, "Talk", at(16, 15), at(17, 0), :commons),
  ]))
  expect offers(tab) == ["Shelter the 50th in the Playhouse"]
}
