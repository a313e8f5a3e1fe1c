import test_tabs { BrowserTab, css, open_tab }
import ../page_helpers { open_any_rain, start_over }
import ../rules/examples { mended_sample }

with test_tabs

test "the radar's warning outlasts a reload, Start over and Undo, though the rain's start doesn't" {
  set_time_limit(2m)
  tab = open_any_rain(mended_sample())
  expect tab.value("Radar warning") == "30" and tab.count(css(".bar")) == 17
  tab.type("Radar warning", "15")
  tab.type("Rain starts", "{clock.at(11, 0)}")
  tab.reload()
  expect tab.value("Radar warning") == "15" and tab.value("Rain starts") == "{clock.at(16, 0)}"
  tab.click("Any rain")
  expect tab.texts(css(".strandings .tag")) == ["5th", "10th", "25th", "40th", "50th", "60th"]

  start_over(tab, each("With no gatherings", "With the sample Saturday"))
  expect tab.value("Radar warning") == "15"
  tab.click("Undo")
  expect tab.value("Radar warning") == "15"
}

type Step = reload | new_tab | slide | fair | clear | restore | undo | redo

fn take_step(tab: BrowserTab, step: Step) -> BrowserTab {
  match step {
    :reload => tab.reload()
    :new_tab => return open_tab("/")
    :slide => tab.type("Rain starts", "{clock.at(11, 0)}")
    :fair => tab.click("Fair")
    :clear => start_over(tab, "With no gatherings")
    :restore => start_over(tab, "With the sample Saturday")
    :undo => tab.press("ctrl+z")
    :redo => tab.press("ctrl+shift+z")
  }

  tab
}

fn plan_and_history(tab: BrowserTab) -> (Text?, Bool, Bool) {
  (tab.stored(:unsent, "plan"), tab.is_enabled("Undo"), tab.is_enabled("Redo"))
}

test "the page goes by the warning that was last chosen, and choosing one leaves the plan alone" {
  set_time_limit(2m)
  first = each(Step.all)
  var tab = open_tab("/"), chosen = 30
  for i, second in Step.all {
    chosen = warnings[(Int(first) + i) % warnings.size]
    before = plan_and_history(tab)
    tab.type("Radar warning", "{chosen}")
    expect plan_and_history(tab) == before
    for step in [first, second] {
      tab = take_step(tab, step)
      expect tab.value("Radar warning") == "{chosen}"
    }
  }

  // The rules go by it too. The 60th needs 38 minutes to reach the Old Chapel.
  start_over(tab, "With the sample Saturday")
  tab.type("Rain starts", "{clock.at(16, 0)}")
  expect tab.has_text(css(".troubles"), "Old Chapel {38 - chosen} min late") == (chosen < 38)
}

test "a saved warning that can't be read gives 30 minutes, and another can be chosen" {
  tab = open_tab("/")
  tab.store(:unsent, "warning", each("", "soon", "null", "15.5", "-15", "7", "121"))
  tab.reload()
  expect tab.value("Radar warning") == "30" and tab.is_visible("3 classes are stranded")
  tab.type("Radar warning", "45")
  tab.reload()
  expect tab.value("Radar warning") == "45"
}

test "a warning can be tried even if it can't be saved" {
  tab = open_tab("/")
  tab.set_storage_full(true)
  tab.type("Radar warning", "45")
  expect tab.value("Radar warning") == "45" and not tab.has_text(css(".troubles"), "min late")
  expect tab.has_text(css("body"), "The radar warning couldn't be saved")
}

test "two tabs share the warning, and choosing it in one leaves the other's Undo alone" {
  (first, second) = (open_tab("/"), open_tab("/"))
  first.click("Shelter the 60th in the Boathouse")
  second.type("Radar warning", "15")
  expect first.value("Radar warning") == "15" and first.is_enabled("Undo")
}
