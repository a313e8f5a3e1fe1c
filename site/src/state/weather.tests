import test_tabs { css, open_tab }
import ../panel/any_rain { open_any_rain }
import ../rules/examples { mended_sample }
import ./planner { start_over }

with test_tabs

test "the radar's warning outlasts a reload, Start over and Undo, though the rain's start doesn't" {
  set_time_limit(2m)
  tab = open_any_rain(mended_sample())
  expect tab.value("Radar warning") == "30" and tab.count(css(".bar")) == 17
  tab.type("Radar warning", "15")
  tab.type("Rain starts", "{clock.at(11, 0)}")
  tab.reload()
  expect tab.value("Radar warning") == "15" and tab.value("Rain starts") == "{clock.at(16, 0)}"
  tab.click("Any rain")
  expect tab.texts(css(".strandings .tag")) == ["5th", "10th", "25th", "40th", "50th", "60th"]

  start_over(tab, each("With no gatherings", "With the sample Saturday"))
  expect tab.value("Radar warning") == "15"
  tab.click("Undo")
  expect tab.value("Radar warning") == "15"
}

type Offered = Int where it is 10 | 15 | 20 | 30 | 45 | 60 | 90
type Step = choose(Offered) | reload | new_tab | slide | fair | clear | restore | undo | redo
type Steps = List<Step> where it.size <= 6

test "the page goes by the warning that was last chosen, and choosing one leaves the plan alone" (
  first: Offered,
  steps: Steps,
) {
  set_time_limit(2m)
  var tab = open_tab("/"), chosen = 30
  for step in [Step.choose(first)] + steps {
    match step {
      :choose(minutes) => {
        before = (tab.stored(:unsent, "plan"), tab.is_enabled("Undo"), tab.is_enabled("Redo"))
        tab.type("Radar warning", "{minutes}")
        chosen = minutes
        expect (tab.stored(:unsent, "plan"), tab.is_enabled("Undo"), tab.is_enabled("Redo"))
          == before
      }
      :reload => tab.reload()
      :new_tab => tab = open_tab("/")
      :slide => tab.type("Rain starts", "{clock.at(11, 0)}")
      :fair => tab.click("Fair")
      :clear => start_over(tab, "With no gatherings")
      :restore => start_over(tab, "With the sample Saturday")
      :undo => tab.press("ctrl+z")
      :redo => tab.press("ctrl+shift+z")
    }

    expect tab.value("Radar warning") == "{chosen}"
  }

  // The rules go by it too.
  tab.type("Rain starts", "{clock.at(23, 0)}")
  tab.click("When to call")
  expect tab.texts(css("#seen-at")) == [clock.text(clock.at(23, 0) - chosen)]
}
