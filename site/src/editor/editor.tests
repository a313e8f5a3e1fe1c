import test_tabs { css, open_tab }
import ../page_helpers { open_plan, verdicts }
import ../rules/examples { lunch_and_talk, tea_and_talk }

with test_tabs

test "a gathering is added, placed and sheltered without dragging" {
  tab = open_tab("/")
  tab.click("Add a gathering")
  tab.type("Name", "  Tacos ")
  expect not tab.is_visible("Old Chapel (shelter)")
  tab.click("Lakeside (venue)")

  // The 5th's 210 people are sheltering in the Commons, 640 m and 64 steps from the chapel.
  expect tab.texts(css("fieldset + fieldset small")) == [
    "Taken by the 10th, Taken by the 25th",
    "Works, 0 min away",
    "Works, 13 min away",
    "30 seats short",
    "Taken by the 40th, 90 seats short",
    "Taken by the 60th, 130 seats short",
    "No shelter",
  ]
  tab.click("Old Chapel (shelter)")
  tab.click("Save")
  expect tab.is_visible(css("#place-lakeside [aria-label='Venue of 5th Tacos']"))
  expect tab.is_visible(css("#place-chapel [aria-label='Shelter for 5th Tacos']"))
}

test "each mistake is explained, and the form stays open until it's mended" {
  tab = open_tab("/")
  tab.click("Add a gathering")
  tab.click("Save")
  expect tab.is_visible("Give the gathering a name.")
  tab.type("Name", "Tacos")
  tab.type("Ends", "{18 * 60}")
  tab.click("Save")
  expect tab.is_visible("It has to end after it starts.")
  tab.type("Ends", "{21 * 60}")
  tab.click("Save")
  expect tab.is_visible("The 5th Dance is already on, 8:30–11:00 PM.")
  tab.type("Ends", "{19 * 60}")
  tab.click("Save")
  expect tab.is_visible("Still to place: 5th Tacos")
}

test "a half-filled form is dropped, and doesn't leak into the next" {
  tab = open_tab("/")
  tab.press_in("Venue of 60th Tea", "enter")
  tab.type("Name", "Coffee")
  tab.click("Gym (venue)")
  tab.press("escape")
  expect tab.is_visible("60th Tea") and tab.is_disabled("Undo")
  tab.click("40th Jazz")
  expect tab.value("Name") == "Jazz" and tab.is_checked("Orchard (venue)")
}

test "a click that misses the form doesn't throw it away" {
  set_time_limit(2m)
  tab = open_tab("/")
  tab.click("Add a gathering")
  tab.type("Name", "Tacos")
  tab.point_at(css("dialog"), -50.0, 50.0)
  tab.pointer_down()
  tab.pointer_up()
  expect tab.count(css("dialog")) == 1 and tab.value("Name") == "Tacos"
}

test "the browser asks before leaving a form that's been changed, and only then" {
  set_time_limit(2m)
  (field, entry) = each<(Str, Str)>(("Name", "Tea"), ("Name", "Coffee"), ("Ends", "540"))
  tab = open_tab("/")
  tab.click("60th Tea")
  tab.type(field, entry)
  tab.reload()
  expect tab.browser_messages().has("Leave site?") == (entry != "Tea")
}

test "a double booking shows in fair weather too" {
  tab = open_tab("/")
  tab.click("Fair")
  tab.click("50th Supper")
  tab.click("Library (venue)")
  tab.click("Save")
  expect tab.is_visible("2 gatherings in trouble")
  expect tab.is_visible("The 40th Dinner also needs the Library, 6:30–8:00 PM.")
}

test "a deleted gathering frees its room, and Undo brings it back" {
  tab = open_tab("/")
  tab.click("10th Dinner")
  tab.click("Delete")
  expect tab.is_visible("1 class is stranded")
  tab.click("Undo")
  expect tab.is_visible("3 classes are stranded")
}

test "a form doesn't overwrite what another tab changed meanwhile" {
  (first, second) = (open_tab("/"), open_tab("/"))
  first.click("60th Tea")
  second.click("Shelter the 60th in the Boathouse")
  first.click("Save")
  expect first.has_text(css("dialog"), "changed in another tab")
  expect second.is_visible("2 classes are stranded")
}

test "a form doesn't delete a gathering that another tab added meanwhile" {
  set_time_limit(2m)
  (first, second) = (open_tab("/"), open_tab("/"))
  first.click("60th Supper")
  for button in ["60th Supper", "Delete", "Add a gathering"] { second.click(button) }
  second.type("Name", "Tacos")
  second.click("Save")
  first.click("Delete")
  expect second.is_visible("5th Tacos") and first.has_text(css("dialog"), "changed in another tab")
}

test "a double click on a bar or a pin just opens its form" {
  tab = open_tab("/")

  // Measuring moves the test to Chromium, where the second click lands on whatever has opened.
  _ = tab.bounding_box(css("#map"))
  tab.double_click(each("5th Dance", "Venue of 5th Dance"))
  expect tab.value("Name") == "Dance" and tab.is_checked("Commons (venue)")
}

test "a shelter that the rain would miss is judged for rain halfway through" {
  tab = open_tab("/")
  tab.click("40th Lunch")
  expect tab.is_visible("Its shelter, judged for rain at 12:45 PM")

  // The Playhouse is 280 m from the Rose Garden.
  expect verdicts(tab, "shelter", ["Playhouse"]) == ["Works, 8 min away"]
}

test "the form says whom a hall would strand, before and after it's chosen" {
  set_time_limit(2m)
  tab = open_tab("/")
  tab.click("Shelter the 10th in the Playhouse")
  tab.click(each("Rain", "Fair"))
  for _ in 0..2 {
    tab.click("50th Supper")
    expect tab.texts(css("fieldset small:not(.works)")) == [
      "Taken by the 10th",
      "Taken by the 25th",
      "Strands the 25th",
      "64 steps",
      "Strands the 10th",
      "Taken by the 40th",
      "Taken by the 60th, 20 seats short",
    ]
    tab.click("Playhouse (venue)")
    tab.click("Save")
  }

  // As a shelter, it has a trouble of its own.
  tab.click("50th Supper")
  tab.click("Orchard (venue)")
  expect tab.texts(css("label:has([aria-label='Playhouse (shelter)']) small:not(.works)"))
    == ["Taken by the 10th"]
}

test "a hall for a gathering that the rain would miss is judged for rain halfway through" {
  tab = open_tab("/")
  tab.click("40th Lunch")
  expect verdicts(tab, "venue", ["Gym"]) == ["Strands the 5th"]
}

test "a shelter says if it would make the class late for its next gathering" {
  tab = open_plan(tea_and_talk(), rain_starts: clock.at(15, 30))
  tab.click("60th Tea")
  expect verdicts(tab, "shelter", ["Boathouse", "Gym", "Commons"])
    == ["3 min late for Talk", "7 min late for Talk", "Works, 18 min away"]
}

test "so does a venue, unless it has a trouble of its own, and it can still be chosen" {
  tab = open_plan(lunch_and_talk(:gym), rain_starts: clock.at(14, 0))
  tab.click("60th Lunch")
  expect verdicts(tab, "venue", ["Playhouse", "Rose Garden", "Commons", "Old Chapel", "Library"])
    == [
      "7 min late for Talk",
      "2 min late for Talk",
      "1 min late for Talk",
      "64 steps",
      "Works, 36 min away",
    ]
  tab.click("Playhouse (venue)")
  tab.click("Save")
  expect tab.has_text(css(".troubles"), "they reach the Gym 7 min late")
}

test "a venue gives the larger of its figures for the rain and fair weather, unless it strands" {
  tab = open_plan(lunch_and_talk(:green), rain_starts: clock.at(14, 0))
  tab.click("60th Lunch")
  expect verdicts(tab, "venue", ["Commons", "Playhouse", "Rose Garden"])
    == ["Strands the 60th", "Strands the 60th", "6 min late for Talk"]
}
