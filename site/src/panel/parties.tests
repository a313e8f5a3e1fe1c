import test_tabs { BrowserTab, css, open_tab }

with test_tabs

fn enter(tab: BrowserTab, field: Str, text: Str) {
  tab.click(css("[role=tab]", text: "Classes"))
  tab.type(field, text)
  tab.press("enter")
}

test "a class's carts, riders and pace each move its call" {
  // The 50th has 280 m to go, which is 2 minutes by cart, and a run takes 6 there and back.
  tab = open_tab("/")
  enter(tab, "Carts for the 50th", "1")
  expect tab.texts(css("#place-garden .call")) == ["50th: call by 3:35"]
  enter(tab, "Riders in the 50th", "5")
  expect tab.texts(css("#place-garden .call")) == ["50th: call by 3:51"]
  enter(tab, "Pace of the 50th", "20")
  expect tab.texts(css("#place-garden .call")) == ["50th: call by 3:43"]
}

test "a class that outgrows its shelter is stranded, and spills out of the seats" {
  tab = open_tab("/")
  enter(tab, "People in the 40th", "130")
  tab.type("Map time", "{16 * 60}")
  expect tab.texts(css(".count.over")) == ["130/120"] and tab.count(css(".seat.over")) == 2
  tab.click("Trouble")
  expect tab.is_visible("There are 130 people, and the Library seats 120.")
  expect tab.is_visible("4 classes are stranded")
}

test "numbers that make no sense are turned down" {
  tab = open_tab("/")
  enter(tab, "People in the 60th", each("21", "0", "501", "many", ""))
  tab.focus("Pace of the 60th")
  expect tab.value("People in the 60th") == "45" and tab.is_disabled("Undo")
}

test "a pace that's out of range is turned down with its range" {
  tab = open_tab("/")
  enter(tab, "Pace of the 60th", "10")
  expect tab.has_text(css(".toasts"), "from 20 to 120")
  expect tab.value("Pace of the 60th") == "30" and tab.is_disabled("Undo")
}

test "each of a class's numbers gives just the range that the plan allows" {
  set_time_limit(2m)
  numbers = List.filled_by(1000, i => i)
  (field, allowed) = each<(Str, List<Int>)>(
    ("People in the 60th", numbers.filter(it => Headcount.of(it) is not none)),
    ("Pace of the 60th", numbers.filter(it => classes.Pace.of(it) is not none)),
    ("Riders in the 60th", numbers.filter(it => Riders.of(it) is not none)),
    ("Carts for the 60th", numbers.filter(it => classes.Carts.of(it) is not none)),
  )
  (least, most) = (allowed[0], allowed[allowed.size - 1])
  tab = open_tab("/")
  enter(tab, field, "{each(least - 1, most + 1)}")
  expect tab.has_text(css(".toasts"), "from {least} to {most} ") and tab.is_disabled("Undo")
}

test "too many riders are turned down with a reason" {
  tab = open_tab("/")
  enter(tab, "Riders in the 60th", "46")
  expect tab.is_visible("The 60th can't have more riders than people.")
  expect tab.value("Riders in the 60th") == "22"
}

test "Tab goes from a class's first riders to its carts" {
  set_time_limit(2m)
  tab = open_tab("/")

  // Measuring moves the test to Chromium, which picks the next field before the entry is taken.
  _ = tab.bounding_box(css("#map"))
  tab.click(css("[role=tab]", text: "Classes"))
  tab.type("Riders in the 5th", "10")
  tab.press("tab")
  expect tab.is_focused("Carts for the 5th")
}

test "a row can be typed straight through, whether its class gains, keeps or loses its riders" {
  set_time_limit(3m)
  (class, riders) = (each("5th", "60th"), each("0", "10"))
  tab = open_tab("/")
  _ = tab.bounding_box(css("#map"))
  tab.click(css("[role=tab]", text: "Classes"))
  tab.focus("People in the {class}")
  entries: List<Text> = ["90", "55", riders, "2"]
  for entry in entries {
    tab.type(css("input:focus"), entry)
    tab.press("tab")
  }

  fields = ["People in", "Pace of", "Riders in", "Carts for"]
  expect fields.map(field => tab.value("{field} the {class}")) == entries
}
