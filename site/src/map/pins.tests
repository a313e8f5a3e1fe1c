import json
import test_tabs { BrowserTab, css, open_blank_tab, open_tab }
import ../page_helpers { open_plan }
import ../rules/classes { Class }
import ../rules/clock { at }
import ../rules/examples {
  lunch_and_talk, on_the_hour, to_the_minute, with_equal_numbers, with_sample_numbers,
}
import ../rules/plan { Plan }
import ../rules/sample

with test_tabs

fn carry(tab: BrowserTab, pin: Str, place: Place) {
  tab.hover(pin)
  tab.pointer_down()
  tab.point_at(css("#place-{place.name}"), 60.0, 40.0)
}

fn drop(tab: BrowserTab, pin: Str, place: Place) {
  carry(tab, pin, place)
  tab.pointer_up()
}

fn is_at(tab: BrowserTab, pin: Str, place: Place) -> Bool {
  tab.count(css("#place-{place.name} [aria-label='{pin}']")) == 1
}

test "each hall says how it would do as a shelter, and a drop mends the trouble" {
  tab = open_tab("/")
  carry(tab, "Shelter for 60th Tea", :boathouse)
  expect tab.texts(css(".prospect text")) == [
    "Taken by the 25th",
    "Taken by the 5th",
    "64 steps", "8 min late",
    "Taken by the 50th",
    "Taken by the 40th", "4 min late",
    "Works, 18 min away",
  ]
  expect tab.is_visible("Shelter in the Boathouse")
  tab.pointer_up()
  expect is_at(tab, "Shelter for 60th Tea", :boathouse)
    and is_at(tab, "Venue of 60th Tea", :lakeside)
  expect tab.texts(css(".site.troubled .name")) == ["Gym"]
  expect tab.texts(css(".pin.troubled")) == ["10", "25"]
  expect tab.count(css(".prospect, .carried, dialog")) == 0
}

test "an umbrella with no hall asks for one, and says which rain it's judged for as it's carried" {
  tab = open_tab("/")
  expect tab.attribute("Shelter for 40th Lunch", "data-tip")
    == "Shelter for 40th Lunch: drag it to a hall"
  carry(tab, "Shelter for 40th Lunch", :library)
  expect tab.texts(css(".carried small"))
    == ["Shelter in the Library", "Judged for rain at 12:45 PM"]
  expect tab.texts(css("#place-library .prospect.works")) == ["Works, 12 min away"]
}

test "a gathering that's dragged onto a lawn asks for a shelter, and one in a hall doesn't" {
  tab = open_tab("/")
  drop(tab, "50th Supper", :garden)
  tab.click("+2 more at the Rose Garden")
  expect tab.texts("Shelter for 50th Supper") == ["? 50th Supper 6:00–8:00 PM"]
  drop(tab, "Shelter for 50th Supper", :playhouse)
  expect is_at(tab, "Shelter for 50th Supper", :playhouse)
  drop(tab, "Venue of 50th Supper", :commons)
  tab.click("+2 more at the Commons")
  expect is_at(tab, "Venue of 50th Supper", :commons)
    and not tab.is_visible("Shelter for 50th Supper")
}

test "a drop on the wrong kind of place is explained, and changes nothing" {
  tab = open_tab("/")
  drop(tab, "Shelter for 60th Tea", :green)
  drop(tab, "Venue of 60th Tea", :inn)
  expect tab.is_visible("A shelter has to be a hall.")
  expect tab.is_visible("A gathering goes on a lawn or in a hall.")
  expect is_at(tab, "Shelter for 60th Tea", :chapel) and is_at(tab, "Venue of 60th Tea", :lakeside)
}

test "Escape, or letting go off the map, gives a drag up" {
  tab = open_tab("/")
  carry(tab, "Shelter for 60th Tea", :boathouse)
  if each(true, false) { tab.press("escape") } else { tab.hover(css("h1")) }
  tab.pointer_up()
  expect is_at(tab, "Shelter for 60th Tea", :chapel) and tab.count(css(".carried, dialog")) == 0
}

test "a finger can drag, unless the browser takes the touch away" {
  is_interrupted = each(true, false)
  tab = open_blank_tab()
  tab.add_touch_screen()
  tab.visit("/")
  tab.finger_down("Shelter for 60th Tea", 8.0, 8.0)
  tab.finger_move(css("#place-boathouse"), 60.0, 40.0)
  if is_interrupted { tab.cancel_touch() } else { tab.finger_up() }
  expect is_at(tab, "Shelter for 60th Tea", if is_interrupted { :chapel } else { :boathouse })
  expect tab.count(css(".carried")) == 0
}

test "a pin can be dragged on a map that's zoomed in" {
  tab = open_tab("/")
  tab.click("Zoom in")
  test_tabs.wait(1s)
  drop(tab, "Venue of 25th Dinner", :commons)
  tab.click("+2 more at the Commons")
  expect is_at(tab, "Venue of 25th Dinner", :commons)
}

test "a click on a pin opens it, even just after a drag" {
  tab = open_tab("/")
  drop(tab, "Shelter for 60th Tea", :boathouse)
  tab.click("Venue of 60th Tea")
  expect tab.value("Name") == "Tea"
}

test "a hall that's another class's shelter says whom it would strand, and can still be chosen" {
  set_time_limit(2m)
  tab = open_tab("/")
  tab.click("Shelter the 10th in the Playhouse")
  tab.click(each("Rain", "Fair"))
  carry(tab, "50th Supper", :playhouse)
  expect tab.texts(css("[data-kind=hall] .prospect:not(.works) text")) == [
    "Strands the 25th",
    "64 steps",
    "Strands the 10th",
    "Taken by the 40th",
    "Taken by the 60th", "20 seats short",
  ]
  expect tab.texts(css(":is(#place-orchard, #place-commons) .prospect.works"))
    == ["Works, 16 min away", "Works, 13 min away"]
  tab.pointer_up()
  expect is_at(tab, "Venue of 50th Supper", :playhouse)
}

// The sample, with eight pins in the Gym.
fn crowded_gym() -> Plan {
  var plan = sample.saturday()
  for one in sample.saturday().gatherings {
    if one.title is "Cider social" | "Family picnic" | "Lunch" | "Garden party" {
      plan.choose(one.id, :shelter(:gym))
    }
  }

  plan
}

fn expect_nothing_covered(tab: BrowserTab) {
  pins = tab.bounding_boxes(css(".pin, .more"))
  labels = tab.bounding_boxes(css(".site .name, .site .count"))
  for i, pin in pins {
    expect not pins[..i].any(it => it.overlaps(pin)) and not labels.any(it => it.overlaps(pin))
  }
}

test "eight pins in the Gym don't cover one another" {
  set_time_limit(2m)
  expect_nothing_covered(open_plan(crowded_gym()))
}

test "however many pins a place has, they cover nothing, stay inside it, and can all be found" {
  set_time_limit(3m)
  count = each(3, 4, 5, 13)
  var gatherings = List<Gathering>()
  for i, hall in campus.halls {
    venue = campus.venues.filter(it => it.kind == :lawn).get(i) else hall
    for hour in 9..9 + count {
      gatherings.push(on_the_hour(Class.all[i], hour, hour + 1, venue, hall))
    }
  }

  tab = open_plan(with_equal_numbers(gatherings))
  expect_nothing_covered(tab)
  for place in campus.venues {
    site = "#place-{place.name}"
    floor = tab.bounding_box(css("{site} .floor"))
    expect tab.bounding_boxes(css("{site} :is(.pin, .more)"))
      .all(it => floor.x <= it.x and it.x + it.width <= floor.x + floor.width)

    rest = count - tab.count(css("{site} .pin"))
    if rest == 0 { continue }
    tab.click(css("{site} .more", text: "+{rest}"))
    expect tab.count(css(".extra-pin")) == rest
    tab.press("escape")
  }
}

const gym_overflow = "+5 more at the Gym"

test "the pins that don't fit are listed, and their button glows if one is in trouble" {
  tab = open_plan(crowded_gym())
  expect tab.texts(css("#place-gym :is(.pin, .more.troubled)")) == ["5", "10", "40", "+5"]
  tab.click(gym_overflow)
  expect tab.texts(css(".extra-pin span"))
    == ["25th Class panel", "50th Garden party", "5th Cider social", "10th Dinner", "25th Dinner"]
  tab.click("Fair")
  expect tab.count(css(".more.troubled, .extra-pin")) == 0
}

test "a listed pin can be dragged to another place, or its drag given up" {
  set_time_limit(3m)
  tab = open_plan(crowded_gym())
  tab.click(gym_overflow)

  // The list opens over the Green.
  carry(tab, "Venue of 25th Class panel", :green)
  expect tab.is_visible("Hold it at the Green")
  gives_up = each(false, true)
  if gives_up { tab.press("escape") }
  tab.pointer_up()
  expect is_at(tab, "Venue of 25th Class panel", :green) != gives_up
  expect tab.count(css(".extra-pin, .carried, dialog")) == 0
}

test "a listed pin opens its form, by keys or by a click that slips a little" {
  set_time_limit(2m)
  tab = open_plan(crowded_gym())
  _ = tab.bounding_box(css("#map"))
  if each(true, false) {
    tab.click(gym_overflow)
    tab.point_at("Shelter for 50th Garden party", 60.0, 12.0)
    tab.pointer_down()
    tab.point_at("Shelter for 50th Garden party", 70.0, 12.0)
    tab.pointer_up()
  } else {
    tab.focus("Shelter for 40th Lunch")
    for key in ["tab", "enter", "tab", "tab", "enter"] { tab.press(key) }
  }

  expect tab.value("Name") == "Garden party"
  tab.press("escape")
  expect tab.is_focused(gym_overflow)
}

test "a finger can drag a listed pin on a map that's zoomed in" {
  set_time_limit(2m)
  tab = open_blank_tab()
  tab.add_touch_screen()
  tab.store(
    :local,
    "plan",
    json.encode(
      with_equal_numbers(List.filled_by(5, i => on_the_hour(Class.all[i], 9 + i, 10 + i, :commons)))
    ),
  )
  tab.visit("/")
  tab.click("Zoom in")
  test_tabs.wait(1s)
  tab.tap("+3 more at the Commons")
  tab.finger_down("Venue of 50th Party", 20.0, 12.0)
  tab.finger_move(css("#place-green"), 60.0, 40.0)
  tab.finger_up()
  expect is_at(tab, "Venue of 50th Party", :green) and tab.count(css(".extra-pin")) == 0
}

test "a list that's too long for the window scrolls, by a wheel or by a finger on its words" {
  set_time_limit(2m)
  tab = open_plan(
    with_equal_numbers(
      List.filled_by(30, i => on_the_hour(Class.all[i % 6], 9 + i / 6, 10 + i / 6, :gym))
    )
  )
  tab.click("+27 more at the Gym")
  row = css(".extra-pin:nth-of-type(10)")
  before = tab.bounding_box(row)
  if each(true, false) {
    tab.scroll_by(row, 0.0, 200.0)
  } else {
    tab.finger_down(row, 100.0, 12.0)
    tab.finger_move(row, 100.0, -188.0)
    tab.finger_up()
  }

  expect tab.bounding_box(row).y < before.y - 100.0 and tab.is_disabled("Undo")
}

test "a place says if it would make the class late for what's next, and can still be chosen" {
  set_time_limit(2m)
  tab = open_plan(lunch_and_talk(:gym), rain_starts: at(14, 0))
  carry(tab, "Venue of 60th Lunch", :playhouse)
  expect tab.texts(
    css(":is(#place-garden, #place-commons, #place-playhouse) .prospect:not(.works)")
  ) == ["2 min late for Talk", "1 min late for Talk", "7 min late for Talk"]
  expect tab.texts(css("#place-library .prospect.works")) == ["Works, 36 min away"]
  tab.pointer_up()
  expect is_at(tab, "Venue of 60th Lunch", :playhouse)
}

test "a hall names every class that it would strand, and has room for them" {
  set_time_limit(2m)
  (count, lines) = each<(Int, List<Text>)>(
    (1, ["Strands the 5th"]),
    (2, ["Strands the 5th", "and 10th"]),
    (3, ["Strands the 5th,", "10th and 25th"]),
    (4, ["Strands the 5th,", "10th, 25th and 40th"]),
    (5, ["Strands the 5th, 10th,", "25th, 40th and 50th"]),
  )
  picnics = List.filled_by(
    count,
    i => to_the_minute(Class.all[i], "Picnic", at(12 + i, 0), at(13 + i, 0), :green, :commons),
  )
  tab = open_plan(
    with_sample_numbers(
      picnics + [to_the_minute(:sixtieth, "Bridge", at(12, 0), at(18, 0), :boathouse)]
    ),
    rain_starts: at(9, 0),
  )
  carry(tab, "60th Bridge", :gym)
  expect tab.texts(css("#place-commons .prospect text")) == lines
  room = tab.bounding_box(css("#place-library .prospect rect")).width
  expect tab.bounding_boxes(css("#place-commons .prospect text")).all(it => it.width <= room)
}

test "a place's verdict has room for a next gathering with a long name" {
  set_time_limit(2m)
  name = each<Text>("W".repeat(40), "Welcome talk and questions with the Dean")
  lunch = to_the_minute(:sixtieth, "Lunch", at(12, 0), at(13, 30), :boathouse)
  tab = open_plan(
    with_sample_numbers([lunch, to_the_minute(:sixtieth, name, at(14, 0), at(15, 0), :gym)]),
    rain_starts: at(14, 0),
  )
  carry(tab, "60th Lunch", :gym)
  expect tab.texts(css("#place-playhouse .prospect")) == ["7 min late for {name}"]
  (room, words) = (
    tab.bounding_box(css("#place-playhouse .prospect rect")),
    tab.bounding_box(css("#place-playhouse .prospect p")),
  )
  expect words.width <= room.width and words.height <= room.height
  tab.press("escape")
  tab.pointer_up()
  tab.resize(360, 720)
  tab.press_in("60th Lunch", "enter")
  expect not tab.overflows_horizontally(css("dialog, dialog fieldset label"))
}
