import test_tabs { css, open_tab }
import ../page_helpers { open_plan }
import ../rules/clock { at }
import ../rules/examples { to_the_minute, with_sample_numbers }

with test_tabs

test "each tent's call is the rain's start less its move, or else when its class sets off" {
  tab = open_tab("/")
  tab.click("When to call")
  expect tab.texts(css("#seen-at")) == ["3:30 PM"]
  expect tab.texts(css(".calls .time"))
    == ["3:22 PM", "3:47 PM", "3:48 PM", "3:49 PM", "5:51 PM", "6:16 PM"]
  expect tab.texts(css(".calls .tent")) == [
    "Lakeside: 60th Tea", "Rose Garden: 50th Garden party", "The Green: 5th Cider social",
    "Orchard: 40th Jazz", "Playing Field: 10th Dinner", "The Green: 25th Dinner",
  ]
  expect tab.is_visible("64 steps, 8 min late") and tab.is_visible("To the Playhouse, 13 min")
  expect tab.is_visible("From the North Dorms straight to the Gym, 8 min")
}

test "a tent on the map shows its next call" {
  tab = open_tab("/")
  expect tab.texts(css("#place-green .call")) == ["5th: call by 3:48"]
  tab.type("Map time", "{at(17, 30)}")
  expect tab.texts(css("#place-green .call")) == ["25th: call by 6:16"]
  tab.type("Rain starts", "{at(12, 30)}")
  expect tab.texts(css("#place-garden .call")) == ["40th: stranded"]
}

test "there are no calls for late rain, or in fair weather" {
  tab = open_tab("/")
  tab.click("When to call")
  tab.type("Rain starts", "{at(21, 30)}")
  expect tab.is_visible("This rain misses every tent.")
  tab.click("Fair")
  expect tab.has_text(css("aside"), "no call to make") and tab.count(css(".call")) == 0
}

test "a call that cuts a reception short shows on the map, in the panel and on the sheets" {
  reception = to_the_minute(:twenty_fifth, "Reception", at(17, 0), at(18, 0), :green, :gym)
  dinner = to_the_minute(:twenty_fifth, "Dinner", at(18, 0), at(21, 0), :green, :gym)
  tab = open_plan(with_sample_numbers([reception, dinner]), rain_starts: at(18, 0))
  expect tab.is_visible("Nobody is stranded, wherever you slide the rain.")
  expect tab.texts(css("#place-green .call")) == ["25th: call by 5:53"]
  expect tab.texts(css(".procession .banner")) == ["25th · 250"]
  tab.click("When to call")
  expect tab.texts(css(".calls .time")) == ["5:53 PM"] and tab.is_visible("To the Gym, 7 min")
  expect tab.is_visible("Cuts short: Reception") and tab.count(css(".calls .trouble")) == 0
  tab.click("Print the moves")
  expect tab.texts(css(".for-rain b")) == ["The Green → Gym"]
  expect tab.texts(css("tr:has(.for-rain) .cell-start")) == ["5:53 PM"]
  expect tab.texts(css("tr:has(.for-rain) .cell-end")) == ["6:00 PM"]
  tab.set_printing(true)
  expect tab.texts(css(".cuts")) == ["Cuts short: Reception"]
}

test "a call names each gathering that it cuts short, and none that has ended" {
  reception = to_the_minute(:twenty_fifth, "Reception", at(17, 0), at(17, 58), :green, :gym)
  toast = to_the_minute(:twenty_fifth, "Toast", at(17, 58), at(18, 0), :green, :gym)
  dinner = to_the_minute(:twenty_fifth, "Dinner", at(18, 0), at(21, 0), :green, :gym)
  tab = open_plan(with_sample_numbers([dinner, toast, reception]), rain_starts: at(18, 0))
  tab.click("When to call")
  expect tab.texts(css(".cuts")) == ["Cuts short: Reception, Toast"]
  tab.type("Rain starts", "{at(18, 5)}")
  expect tab.texts(css(".cuts")) == ["Cuts short: Toast"]
  tab.type("Rain starts", "{at(18, 10)}")
  expect tab.texts(css(".cuts")) == []
}

test "the call for a class that's in its shelter already is to stay there" {
  talk = to_the_minute(:sixtieth, "Talk", at(13, 0), at(14, 0), :library)
  tea = to_the_minute(:sixtieth, "Tea", at(15, 15), at(17, 0), :lakeside, :library)
  tab = open_plan(with_sample_numbers([talk, tea]), rain_starts: at(9, 0))
  tab.click("When to call")
  expect tab.texts(css(".calls .time, .calls small")) == ["2:00 PM", "Stay in the Library"]
}

test "a tent flies its next gathering's call before the one that's on is over" {
  games = to_the_minute(:fifth, "Games", at(15, 0), at(18, 0), :green, :commons)
  dinner = to_the_minute(:twenty_fifth, "Dinner", at(18, 0), at(21, 0), :green, :gym)
  tab = open_plan(with_sample_numbers([games, dinner]), rain_starts: at(16, 0))
  tab.type("Map time", "{at(17, 45)}")
  expect tab.texts(css("#place-green .call")) == ["5th: call by 3:48", "25th: call by 5:46"]
  tab.type("Map time", "{at(18, 0)}")
  expect tab.texts(css("#place-green .call")) == ["25th: call by 5:46"]
}

test "the call that a class missed by going home shows as other missed calls do" {
  luncheon = to_the_minute(:sixtieth, "Luncheon", at(12, 0), at(14, 15), :commons)
  tea = to_the_minute(:sixtieth, "Tea", at(15, 0), at(17, 0), :lakeside, :library)
  tab = open_plan(with_sample_numbers([luncheon, tea]), rain_starts: at(15, 0))
  expect tab.texts(css("#place-lakeside .call.hopeless")) == ["60th: call by 2:15"]
  tab.click("When to call")
  expect tab.texts(css(".calls .trouble")) == ["2:15 PM", "6 min late"]
  tab.click("Print the moves")
  expect tab.texts(css("#crew-sixtieth .cell-start"))[1..3] == ["2:15 PM", "2:30 PM"]
}
