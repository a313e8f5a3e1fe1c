import test_tabs { css, open_tab }

with test_tabs

test "Start over asks first, and Cancel, Enter and Escape change nothing" {
  set_time_limit(2m)
  tab = open_tab("/")
  tab.click("Shelter the 60th in the Boathouse")
  before = tab.stored(:unsent, "plan")
  tab.click("Start over")
  tab.click(each("With no gatherings", "With the sample Saturday"))
  expect tab.stored(:unsent, "plan") == before and tab.is_focused("Cancel")
  if each<Str?>(none, "enter", "escape") is some(key) {
    tab.press(key)
  } else {
    tab.click("Cancel")
  }

  expect tab.count(css("dialog")) == 0 and tab.is_focused("Start over")
  tab.reload()
  expect tab.stored(:unsent, "plan") == before and tab.count(css(".bar")) == 17
}
