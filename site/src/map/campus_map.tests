import test_tabs { css, open_tab }
import ../page_helpers { open_plan }
import ../rules/classes
import ../rules/clock { at }
import ../rules/examples { to_the_minute, with_sample_numbers }

with test_tabs

test "the map has every lawn and hall" {
  tab = open_tab("/")
  expect tab.texts(css("[data-kind=lawn] .name"))
    == ["Playing Field", "The Green", "Orchard", "Rose Garden", "Lakeside"]
  expect tab.texts(css("[data-kind=hall] .name"))
    == ["Gym", "Commons", "Old Chapel", "Playhouse", "Library", "Boathouse"]
}

test "rooms fill as the tents empty" {
  tab = open_tab("/")
  tab.type("Map time", "{at(15, 20)}")
  expect tab.texts(css("[data-kind=lawn] .count"))
    == ["0/400", "210/320", "115/200", "100/140", "45/240"]
  expect tab.texts(css(".roll-call span")) == ["420 indoors", "470 on lawns", "0 on the move"]
  expect tab.count(css(".rainfall.falling")) == 0

  tab.type("Map time", "{at(16, 0)}")
  expect tab.texts(css("[data-kind=hall] .count"))
    == ["250/400", "210/260", "0/240", "100/180", "115/120", "0/80"]
  expect tab.count(css("#place-library .seat[data-class=fortieth]")) == 23
  expect tab.count(css("#place-library .seat")) == 24
  expect tab.texts(css(".roll-call span")) == ["845 indoors", "0 on lawns", "45 on the move"]
  expect tab.texts(css(".stranded .banner")) == ["60th · 45"]
  expect tab.count(css(".rainfall.falling")) == 1
}

test "the gym and the chapel glow in the rain, and nothing does in fair weather" {
  tab = open_tab("/")
  expect tab.texts(css(".site.troubled .name")) == ["Gym", "Old Chapel"]
  expect (tab.count(css(".trail")), tab.count(css(".trail.stranded"))) == (6, 3)
  tab.click("Fair")
  expect tab.count(css(".site.troubled, .trail")) == 0
}

test "a trail and its class follow the paths" {
  tab = open_tab("/")

  // The Orchard's door, the foot of the hill, the library's corner and its door, one lane over.
  expect tab.attribute(css(".trail[data-class=fortieth]"), "points")
    == "843,163 916,226 626,211 606,161"
  tab.type("Map time", "{at(15, 49)}")
  expect tab.attribute(css("[data-class=fortieth] .banner"), "transform")
    == "translate(842.0 162.0)"
}

test "each class is drawn in exactly one place, all day" {
  set_time_limit(2m)
  tab = open_tab("/")
  for time in clock.opening..=clock.closing by 19 {
    tab.type("Map time", "{time}")
    for class in classes.Class.all {
      ours = "[data-class={class.name}]"
      expect tab.count(css(".procession{ours}, .resident{ours}, .site:has(.seat{ours})")) == 1
    }
  }
}

test "only those on foot are dots on the path, and only a class with riders has a cart" {
  tab = open_tab("/")
  expect tab.count(css("[data-class=sixtieth] .walker")) == 5
  expect tab.texts(css(".procession:not(:has(.cart)) .banner")) == ["5th · 210"]
}

test "the trail from a tent is bright from the warning until the class is in, even if that's early" {
  lecture = to_the_minute(:fiftieth, "Lecture", at(13, 0), at(14, 0), :gym)
  party = to_the_minute(:fiftieth, "Party", at(15, 0), at(17, 0), :green, :playhouse)
  tab = open_plan(with_sample_numbers([lecture, party]), rain_starts: at(14, 35))
  for (minute, lit) in [(4, 0), (5, 1), (58, 1), (59, 0)] {
    tab.type("Map time", "{at(14, minute)}")
    expect tab.count(css(".trail.lit")) == lit
  }
}
