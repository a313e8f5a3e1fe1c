import json
import test_tabs { css }
import ../page_helpers { offers, open_any_rain, strandings }
import ../rules/clock { at }
import ../rules/examples { mended_sample, to_the_minute, with_sample_numbers }
import ../rules/sample

with test_tabs

test "three offers mend the sample, and change only their shelters" {
  set_time_limit(2m)
  tab = open_any_rain(sample.saturday())
  offered = offers(tab)
  expect offered == [
    "Shelter the 40th in the Library",
    "Shelter the 60th in the Boathouse",
    "Shelter the 10th in the Playhouse",
    "No hall is safe in every rain",
  ]
  expect tab.stored_keys(:unsent) == []
  for offer in offered[..3] {
    expect offers(tab).has(offer)
    tab.click(offer)
  }

  expect tab.is_visible("Nobody is stranded, whenever it rains") and offers(tab) == []
  expect tab.stored(:unsent, "plan") == json.encode(mended_sample())

  tab.click("Undo")
  expect offers(tab) == offered[2..]
    and strandings(tab) == "10th 9:00 AM–8:55 PM 25th 9:00 AM–8:55 PM"
}

test "a first visit goes from three stranded classes to the drivers' sheets, as README.md shows" {
  set_time_limit(2m)
  tab = test_tabs.open_tab("/")
  expect tab.is_visible("3 classes are stranded")
  expect tab.texts(css(".timeline .caption b"))[0] == "4:00 PM"
  expect tab.texts(css("#stranded span")) == ["10th", "25th", "60th", "465 people"]
  tab.click("Any rain")
  for hall in ["40th in the Library", "60th in the Boathouse", "10th in the Playhouse"] {
    top = offers(tab)[0]
    expect top == "Shelter the {hall}"
    tab.click(top)
  }

  expect tab.is_visible("Nobody is stranded, whenever it rains") and offers(tab) == []
  tab.click("Print the moves")
  expect tab.texts(css("dialog section h3"))
    == ["25th", "40th", "50th", "60th"].map(it => "Drivers for the {it}")
}

test "the offers follow the radar's warning" {
  tab = open_any_rain(mended_sample())
  tab.type("Radar warning", "15")
  expect offers(tab).count(it => it != "No hall is safe in every rain") == 1
  expect tab.texts(css("#offer-9")) == ["Shelter the 40th in the Playhouse"]
}

test "a hall that's suggested for late rain isn't offered if it's taken earlier" {
  tab = open_any_rain(with_sample_numbers([
    to_the_minute(:twenty_fifth, "Picnic", at(15, 0), at(18, 0), :green),
    to_the_minute(:fifth, "Games", at(14, 0), at(16, 0), :gym),
    to_the_minute(:tenth, "Lunch", at(13, 0), at(15, 30), :commons),
  ]))
  tab.type("Rain starts", "{at(17, 0)}")
  expect offers(tab) == ["No hall is safe in every rain"]
  tab.click("Trouble")
  tab.click("Shelter the 25th in the Commons")
  tab.click("Any rain")
  expect strandings(tab) == "25th 9:00 AM–3:25 PM"
}

test "a smaller hall isn't offered if it would make the class late for what's next" {
  tab = open_any_rain(with_sample_numbers([
    to_the_minute(:fiftieth, "Party", at(15, 0), at(16, 0), :garden),
    to_the_minute(:fiftieth, "Talk", at(16, 15), at(17, 0), :commons),
  ]))
  expect offers(tab) == ["Shelter the 50th in the Playhouse"]
}

type Change = take_offer | warning | other_tab

test "an offer is withdrawn as soon as the plan or the warning changes" {
  set_time_limit(2m)
  tab = open_any_rain(sample.saturday())
  expect offers(tab).size == 4 and tab.count(css(".offer button")) == 3
  var theirs = sample.saturday()
  theirs.choose(6, :venue(:library))
  match each(Change.all) {
    :take_offer => tab.click("Shelter the 60th in the Boathouse")
    :warning => tab.type("Radar warning", "10")
    :other_tab => tab.store(:unsent, "plan", json.encode(theirs))
  }

  expect tab.count(css(".offer button")) == 0
}

test "the offers aren't looked for again as the sliders move" {
  tab = open_any_rain(sample.saturday())
  offered = offers(tab)
  tab.type("Rain starts", "{at(22, 0)}")
  tab.type("Map time", "{at(10, 0)}")
  tab.click("Fair")
  expect tab.texts(css(".offer")) == offered
}

test "the keyboard keeps its place when an offer is taken" {
  tab = open_any_rain(sample.saturday())
  tab.press_in(offers(tab)[1], "enter")
  tab.press("tab")
  expect tab.texts(css("article:focus-within h3 span")) == ["60th Tea"]
}
