import test_tabs { css, open_tab, wait }

with test_tabs

test "the map's time follows the rain, but the rain doesn't follow the map" {
  tab = open_tab("/")
  tab.type("Rain starts", "{clock.at(11, 35)}")
  expect tab.texts(css(".timeline .caption b")) == ["11:35 AM", "11:30 AM"]
  wait(2s)
  expect tab.texts(css(".timeline .caption b")) == ["11:35 AM", "11:35 AM"]
  tab.type("Map time", "{clock.at(19, 1)}")
  expect tab.texts(css(".timeline .caption b")) == ["11:35 AM", "7:01 PM"]
}

test "a bar glows only while the rain troubles its gathering" {
  tab = open_tab("/")
  expect tab.texts(css(".bar.troubled")) == ["Dinner", "Dinner", "Tea"]
  tab.click("Fair")
  expect tab.count(css(".bar.troubled")) == 0
  tab.type("Rain starts", "{clock.at(17, 0)}")
  expect tab.texts(css(".bar.troubled")) == ["Dinner", "Dinner"]
}

test "a bar spans its gathering's hours" {
  // The day has 14 hours, and the tea takes the seventh and the eighth.
  style = open_tab("/").attribute("60th Tea", "style") else ""
  expect style.contains("left: 42.85") and style.contains("width: 14.28")
}

test "the strip has a bar for each start of the rain until the first dinner is over" {
  tab = open_tab("/")
  expect tab.count(css(".risks i")) == 12 * 12
  expect tab.attribute(css(".risks i:first-of-type"), "data-tip")
    == "Rain at 9:00 AM strands 10th, 25th, 40th, 60th"
  expect tab.attribute(css(".risks i:last-of-type"), "data-tip")
    == "Rain at 8:55 PM strands 10th, 25th"
  expect (tab.attribute(css(".risks i:last-of-type"), "style") else "").contains("height: 50%")
}

test "playing stops at the end of the day, starts over, and gives way to a slider" {
  tab = open_tab("/")
  tab.type("Map time", "{clock.at(22, 50)}")
  tab.click("Play the day")
  wait(2s)
  expect tab.texts(css("#map-time")) == ["11:00 PM"]
  tab.click("Play the day")
  wait(550ms)
  expect tab.texts(css("#map-time")) == ["9:05 AM"] and tab.is_visible("Pause")
  tab.type("Rain starts", "{clock.at(12, 0)}")
  wait(3s)
  expect tab.texts(css("#map-time")) == ["12:00 PM"] and not tab.is_visible("Pause")
}

test "the shading starts with the rain, and the white line is the map's time" {
  tab = open_tab("/")
  tab.type("Map time", "{clock.at(12, 30)}")
  expect (tab.attribute(css(".shower"), "style") else "").contains("left: 50%")
  expect (tab.attribute(css(".now"), "style") else "").contains("left: 25%")
}

test "less warning strands every class whose move takes longer" {
  tab = open_tab("/")
  tab.type("Radar warning", "10")
  tip = "Rain at 4:00 PM strands 5th, 10th, 25th, 40th, 50th, 60th"
  expect tab.count(css(".risks [data-tip='{tip}']")) == 1
}
