import test_tabs { css, open_tab }

with test_tabs

test "each tent's call is the rain's start less its move, or else when its class sets off" {
  tab = open_tab("/")
  tab.click("When to call")
  expect tab.texts(css("#seen-at")) == ["3:30 PM"]
  expect tab.texts(css(".calls .time"))
    == ["3:22 PM", "3:47 PM", "3:48 PM", "3:49 PM", "5:51 PM", "6:16 PM"]
  expect tab.texts(css(".calls .tent")) == [
    "Lakeside: 60th Tea", "Rose Garden: 50th Garden party", "The Green: 5th Cider social",
    "Orchard: 40th Jazz", "Playing Field: 10th Dinner", "The Green: 25th Dinner",
  ]
  expect tab.is_visible("64 steps, 8 min late") and tab.is_visible("To the Playhouse, 13 min")
  expect tab.is_visible("From the North Dorms straight to the Gym, 8 min")
}

test "a tent on the map shows its next call" {
  tab = open_tab("/")
  expect tab.texts(css("#place-green .call")) == ["5th: call by 3:48"]
  tab.type("Map time", "{clock.at(17, 30)}")
  expect tab.texts(css("#place-green .call")) == ["25th: call by 6:16"]
  tab.type("Rain starts", "{clock.at(12, 30)}")
  expect tab.texts(css("#place-garden .call")) == ["40th: stranded"]
}

test "there are no calls for late rain, or in fair weather" {
  tab = open_tab("/")
  tab.click("When to call")
  tab.type("Rain starts", "{clock.at(21, 30)}")
  expect tab.is_visible("This rain misses every tent.")
  tab.click("Fair")
  expect tab.has_text(css("aside"), "no call to make") and tab.count(css(".call")) == 0
}
