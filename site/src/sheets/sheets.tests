import test_tabs { css, open_tab }

with test_tabs

test "a crew's sheet has every move of the day, with a seat for each rider" {
  tab = open_tab("/")
  tab.click("Print the moves")
  expect tab.texts(css("#crew-fiftieth > p"))
    == ["Rain at 4:00 PM. 2 carts for 18 riders, and 82 on foot."]
  expect tab.texts(css("#crew-fiftieth td b")) == [
    "College Inn → Library",
    "Library → College Inn",
    "College Inn → Rose Garden",
    "Rose Garden → Playhouse",
    "Playhouse → College Inn",
  ]
  expect tab.texts(css("#crew-fiftieth .cell-start"))
    == ["9:41 AM", "11:30 AM", "2:17 PM", "3:47 PM", "5:00 PM"]
  expect tab.texts(css("#crew-fiftieth .cell-end"))
    == ["10:00 AM", "11:49 AM", "2:30 PM", "4:00 PM", "5:13 PM"]
  expect tab.texts(css("#crew-fiftieth tr:has(.for-rain) .cell-runs")) == ["10 at 3:50, 8 at 3:56"]
  expect tab.attribute(css("#crew-fiftieth figure polyline"), "points")
    == "985,345 925,340 950,450 905,555"
}

test "the sheets own up to what's unfinished" {
  tab = open_tab("/")
  tab.click("Print the moves")
  expect tab.is_visible("Still in trouble: 10th Dinner, 25th Dinner, 60th Tea.")
  expect tab.is_visible("Not placed, and so left out: 50th Supper.")
  expect tab.is_visible("All on foot, with no drivers needed: 5th, 10th.")

  // The 60th has to come down from the chapel too.
  expect tab.texts(css("#crew-sixtieth .warning"))
    == ["Trouble: 64 steps, 8 min late", "Trouble: 64 steps"]
}

test "fair weather's sheets have no rain moves" {
  tab = open_tab("/")
  tab.click("Fair")
  tab.press("ctrl+p")
  expect tab.is_visible("Rose Garden → College Inn") and tab.count(css(".for-rain")) == 0
}

test "only the sheets go on paper" {
  tab = open_tab("/")
  tab.click("Print the moves")
  expect tab.is_visible(css("dialog button.primary"))
  tab.set_printing(true)
  expect tab.count(css("#crew-sixtieth td b")) == 7
  expect not tab.is_visible(css("dialog button.primary")) and not tab.is_visible(css("#map"))
}
