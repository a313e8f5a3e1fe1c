import test_tabs { css, open_tab }

with test_tabs

test "the map has every lawn and hall" {
  tab = open_tab("/")
  expect tab.texts(css("[data-kind=lawn] .name"))
    == ["Playing Field", "The Green", "Orchard", "Rose Garden", "Lakeside"]
  expect tab.texts(css("[data-kind=hall] .name"))
    == ["Gym", "Commons", "Old Chapel", "Playhouse", "Library", "Boathouse"]
}
