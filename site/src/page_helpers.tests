// What the page's tests share: ways to open it on a plan, to work it, and to read it back.
import json
import test_tabs { BrowserTab, becomes_true, css, open_blank_tab, role }
import ./rules/plan { Plan }

// The rain is where a first visit has it, at 4:00 PM, unless a start is given.
pub fn open_plan(plan: Plan, rain_starts: Int? = none) -> BrowserTab {
  tab = open_blank_tab()
  tab.store(:local, "plan", json.encode(plan))
  tab.visit("/")
  if rain_starts is some(start) { tab.type("Rain starts", "{start}") }
  tab
}

pub fn open_any_rain(plan: Plan) -> BrowserTab {
  tab = open_plan(plan)
  tab.click(role(:tab, "Any rain"))
  tab
}

pub fn start_over(tab: BrowserTab, how: Str) {
  tab.click("Start over")
  tab.click(how)
  tab.click("Replace the plan")
}

// The classes that Any rain lists as stranded, each with its runs.
pub fn strandings(tab: BrowserTab) -> Text {
  tab.texts(css(".strandings :is(.tag, .run)")).join(" ")
}

// What Any rain offers, once it has finished looking.
pub fn offers(tab: BrowserTab) -> List<Text> {
  expect becomes_true(10s, () => tab.count(css(".offer[aria-busy=true]")) == 0)
  tab.texts(css(".offer"))
}

// What the form says of these places. `group` is "venue" or "shelter".
pub fn verdicts(tab: BrowserTab, group: Str, places: [Str]) -> List<Text> {
  places.flat_map(it => tab.texts(css("label:has([aria-label='{it} ({group})']) small")))
}
