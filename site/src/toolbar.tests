import test_tabs { css, open_tab }

with test_tabs

test "Start over asks first, and Cancel, Enter and Escape change nothing" {
  set_time_limit(2m)
  tab = open_tab("/")
  tab.click("Shelter the 60th in the Boathouse")
  before = tab.stored(:unsent, "plan")
  tab.click("Start over")
  tab.click(each("With no gatherings", "With the sample Saturday"))
  expect tab.stored(:unsent, "plan") == before and tab.is_focused("Cancel")
  if each<Str?>(none, "enter", "escape") is some(key) {
    tab.press(key)
  } else {
    tab.click("Cancel")
  }

  expect tab.count(css("dialog")) == 0 and tab.is_focused("Start over")
  tab.reload()
  expect tab.stored(:unsent, "plan") == before and tab.count(css(".bar")) == 17
}

test "each choice says what it will replace, and can be undone once it's confirmed" {
  tab = open_tab("/")
  tab.click("60th Tea")
  tab.click("Delete")
  (choice, detail, left) = each<(Str, Str, Int)>(
    ("With no gatherings", "your 16 gatherings with an empty day", 0),
    ("With the sample Saturday", "your 16 gatherings, and the classes' numbers,", 17),
  )
  tab.click("Start over")
  tab.click(choice)
  expect tab.has_text(css("dialog"), detail)
  tab.click("Replace the plan")
  expect tab.count(css(".bar")) == left
  tab.click("Undo")
  expect tab.count(css(".bar")) == 16
}

test "a yes doesn't replace what another tab changed while the question was open" {
  (first, second) = (open_tab("/"), open_tab("/"))
  first.click("Start over")
  first.click(each("With no gatherings", "With the sample Saturday"))
  second.click("Shelter the 60th in the Boathouse")
  first.click("Replace the plan")
  expect first.has_text(css("body"), "changed in another tab")
  expect second.is_visible("2 classes are stranded")
}
