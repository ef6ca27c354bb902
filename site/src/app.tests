import test_tabs { css, open_blank_tab, open_tab }

with test_tabs

test "the page fits a phone" {
  tab = open_blank_tab()
  tab.resize(360, 740)
  tab.visit("/?type=File")
  tab.click("Url, Caption → Poster")
  expect not tab.overflows_horizontally(css("html"))
  tab.click("Edit signatures")
  expect not tab.overflows_horizontally(css("dialog"))
}

test "nothing that's clicked or typed at random makes the page panic" {
  set_time_limit(120s)
  open_tab("/").run_random_steps(120)
}
