import json
import test_tabs { css, open_tab, wait }
import ../page_helpers { start_over }
import ../rules/examples { with_sample_numbers }

with test_tabs

test "a change outlasts a reload" {
  tab = open_tab("/")
  start_over(tab, "With no gatherings")
  tab.reload()
  expect tab.count(css(".bar")) == 0
  expect tab.is_visible("Nobody is stranded, wherever you slide the rain.")
}

// A test can't kill the browser, so this looks in the one area that outlasts that.
test "a change is kept where a crash can't take it" {
  tab = open_tab("/")
  start_over(tab, "With no gatherings")
  expect tab.stored(:unsent, "plan") == json.encode(with_sample_numbers([]))
}

test "a plan that an earlier version saved is carried on from, and left as it was" {
  set_time_limit(2m)
  tab = test_tabs.open_blank_tab()
  tab.store(:local, "plan", json.encode(their_plan()))
  tab.visit("/")
  tab.click("Shelter the 10th in the Playhouse")
  tab.reload()
  expect tab.count(css(".bar", text: "Theirs")) == 17 and tab.is_visible("Nobody is stranded")
  expect tab.stored(:local, "plan") == json.encode(their_plan())
}

test "a change that's made twice is one step, which can be undone and redone" {
  tab = open_tab("/")
  for _ in 0..2 { start_over(tab, "With no gatherings") }
  tab.press("ctrl+z")
  expect tab.count(css(".bar")) == 17 and tab.is_disabled("Undo")
  tab.click("Redo")
  expect tab.count(css(".bar")) == 0 and tab.is_disabled("Redo")
}

test "two tabs share the plan, and neither can undo the other's work" {
  (first, second) = (open_tab("/"), open_tab("/"))
  start_over(first, "With no gatherings")
  expect second.count(css(".bar")) == 0
  start_over(second, "With the sample Saturday")
  expect first.count(css(".bar")) == 17 and first.is_disabled("Undo")
}

type Edit = save | delete | suggestion | pace | clear | restore | undo

// Another tab has put a different gathering under each id, and changed a class's numbers.
fn their_plan() -> Plan {
  var theirs =
    with_sample_numbers(sample.saturday().gatherings.map(it => Gathering { ..it, title: "Theirs" }))
  theirs.set_party(:sixtieth, Party { headcount: 77, pace: 40 })
  theirs
}

// A tab that was frozen, or left and come back to, misses the other tabs' writes.
test "no edit loses another tab's work, even if this tab hasn't heard of it" {
  set_time_limit(3m)
  (attempt, theirs) = (each(Edit.all), json.encode(their_plan()))
  tab = open_tab("/")
  tab.click("Shelter the 60th in the Boathouse")
  if attempt is :save | :delete { tab.click("60th Tea") }
  tab.store(:unsent, "plan", theirs, is_heard: false)
  match attempt {
    :save => tab.click("Save")
    :delete => tab.click("Delete")
    :suggestion => tab.click("Shelter the 10th in the Playhouse")
    :pace => {
      tab.click(css("[role=tab]", text: "Classes"))
      tab.type("Pace of the 60th", "40")
      tab.press("enter")
    }
    :clear => start_over(tab, "With no gatherings")
    :restore => start_over(tab, "With the sample Saturday")
    :undo => tab.click("Undo")
  }

  expect tab.stored(:unsent, "plan") == theirs and tab.count(css(".bar", text: "Theirs")) == 17
  expect attempt == :undo or tab.has_text(css("body"), "changed in another tab")
}

test "sliding the rain never alters the fair-weather plan" {
  tab = open_tab("/")
  tab.click("Fair")
  before = tab.texts(css("#map, .program"))
  for hour in 9..=23 { tab.type("Rain starts", "{hour * 60}") }
  tab.type("Radar warning", "10")
  tab.click("Fair")
  tab.type("Map time", "{15 * 60 + 55}")
  expect tab.texts(css("#map, .program")) == before
  expect tab.stored_keys(:local) + tab.stored_keys(:unsent) == ["warning"]
    and tab.is_disabled("Undo")
}

test "trying the weather leaves a saved plan as it was, and adds nothing to undo" {
  tab = open_tab("/")
  tab.click("Shelter the 60th in the Boathouse")
  before = tab.stored(:unsent, "plan")
  for hour in [9, 16, 23] {
    tab.type("Rain starts", "{hour * 60}")
    wait(2s)
  }

  tab.type("Radar warning", "10")
  tab.click("Fair")
  expect before is not none and tab.stored(:unsent, "plan") == before
  tab.click("Undo")
  expect tab.is_disabled("Undo") and tab.stored(:unsent, "plan") != before
}
