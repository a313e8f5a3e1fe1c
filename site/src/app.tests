import test_tabs { css, open_tab }

with test_tabs

test "the page and its dialogs fit a phone, a tablet and a laptop" {
  tab = open_tab("/")
  tab.resize(each(360, 820, 1280), 720)
  expect not tab.overflows_horizontally(css("html"))
  for button in ["Add a gathering", "Print the moves"] {
    tab.click(button)
    expect not tab.overflows_horizontally(css("dialog"))
    tab.press("escape")
  }
}

test "nothing that someone clicks or types breaks the page" {
  set_time_limit(2m)
  tab = open_tab("/")
  tab.set_frame_rate(4)
  tab.run_random_steps(80)
}
