import json
import test_tabs { BrowserTab, css, open_blank_tab, role }
import ../rules/clock { at }
import ../rules/examples { mended_sample, reunion_of }
import ../rules/plan { Plan }
import ../rules/sample

with test_tabs

pub fn open_any_rain(plan: Plan) -> BrowserTab {
  tab = open_blank_tab()
  tab.store(:local, "plan", json.encode(plan))
  tab.visit("/")
  tab.click(role(:tab, "Any rain"))
  tab
}

pub fn strandings(tab: BrowserTab) -> Text {
  tab.texts(css(".strandings :is(.tag, .run)")).join(" ")
}

test "the tab names each class that any start would strand" {
  expect strandings(open_any_rain(sample.saturday()))
    == "10th 9:00 AM–8:55 PM 25th 9:00 AM–8:55 PM 40th 9:00 AM–1:25 PM 60th 9:00 AM–4:55 PM"
}

test "an empty day strands nobody" {
  expect open_any_rain(reunion_of([])).is_visible("Nobody is stranded, whenever it rains")
}

test "a shorter warning opens gaps in a mended plan, and choosing one slides the rain there" {
  tab = open_any_rain(mended_sample())
  expect tab.is_visible("Nobody is stranded, whenever it rains")
  tab.type("Radar warning", "15")
  expect strandings(tab)
    == [
      "5th 3:00–3:10 PM",
      "10th 11:30–11:35 AM 6:00–8:55 PM",
      "25th 6:35 PM",
      "40th 12:10 PM 3:05–3:10 PM",
      "50th 2:35–2:40 PM",
      "60th 2:55–4:55 PM",
    ].join(" ")

  before = tab.texts(css(".any-rain"))
  tab.click("Fair")
  expect tab.texts(css(".any-rain")) == before
  run = css(".run", text: "6:35 PM")
  if each(false, true) { tab.click(run) } else { tab.press_in(run, "enter") }
  expect tab.attribute(role(:button, "Rain"), "aria-pressed") == "true"
  expect tab.value("Rain starts") == "{at(18, 35)}" and tab.texts(css(".any-rain")) == before
  expect tab.stored_keys(:unsent) == [] and tab.is_disabled("Undo")
}
