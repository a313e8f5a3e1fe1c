import test_tabs { css, open_tab }
import ../panel/any_rain { open_any_rain }
import ../rules/examples { mended_sample }
import ./planner { start_over }

with test_tabs

test "the radar's warning outlasts a reload, Start over and Undo, though the rain's start doesn't" {
  set_time_limit(2m)
  tab = open_any_rain(mended_sample())
  expect tab.value("Radar warning") == "30" and tab.count(css(".bar")) == 17
  tab.type("Radar warning", "15")
  tab.type("Rain starts", "{clock.at(11, 0)}")
  tab.reload()
  expect tab.value("Radar warning") == "15" and tab.value("Rain starts") == "{clock.at(16, 0)}"
  tab.click("Any rain")
  expect tab.texts(css(".strandings .tag")) == ["5th", "10th", "25th", "40th", "50th", "60th"]

  start_over(tab, each("With no gatherings", "With the sample Saturday"))
  expect tab.value("Radar warning") == "15"
  tab.click("Undo")
  expect tab.value("Radar warning") == "15"
}
