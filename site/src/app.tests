// The page as a whole. Each part of it has its own tests beside it.
import test_tabs { css, open_tab }
import ./page_helpers { open_plan }
import ./rules/clock { at }
import ./rules/examples { to_the_minute, with_sample_numbers }

with test_tabs

test "the page and its dialogs fit a phone, a tablet and a laptop" {
  tab = open_tab("/")
  tab.resize(each(360, 820, 1280), 720)
  expect not tab.overflows_horizontally(css("html"))
  for button in ["Add a gathering", "Print the moves"] {
    tab.click(button)
    expect not tab.overflows_horizontally(css("dialog"))
    tab.press("escape")
  }
}

test "the Any rain tab and its sheets fit a phone, even with a long name" {
  set_time_limit(2m)
  tab = open_plan(
    with_sample_numbers([
      to_the_minute(:sixtieth, "W".repeat(40), at(10, 30), at(13, 0), :lakeside, :chapel),
    ]),
    rain_starts: at(16, 0),
  )
  tab.resize(each(320, 360, 1280), 720)
  tab.click("Any rain")
  test_tabs.wait(1s)
  expect tab.is_visible("Shelter the 60th in the Boathouse")
  expect not tab.overflows_horizontally(css("html, .topics, .details, .tent-calls :is(div, td)"))
  tab.click("Print the moves")
  expect not tab.overflows_horizontally(css("dialog, dialog :is(p, h4, li, .data-table, td)"))
}

test "nothing that someone clicks or types breaks the page" {
  set_time_limit(2m)
  tab = open_tab("/")
  tab.set_frame_rate(4)
  tab.run_random_steps(80)
}
