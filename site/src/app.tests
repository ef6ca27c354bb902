import test_tabs { css, open_blank_tab, open_tab }

with test_tabs

test "the page fits a phone" {
  tab = open_blank_tab()
  tab.resize(360, 740)
  tab.visit("/?type=File")
  tab.click("Url, Caption → Poster")
  expect not tab.overflows_horizontally(css("html"))
  tab.click("Edit signatures")
  expect not tab.overflows_horizontally(css("dialog"))
}

test "the keys undo, redo and search, and typing replaces the goal" {
  tab = open_tab("/")
  tab.click("Follow all")
  tab.press("ctrl+z")
  expect tab.is_visible("6 calls to Thumbnail")
  tab.press("ctrl+shift+z")
  expect tab.is_visible("You've reached Thumbnail")
  tab.press("/")
  expect tab.is_focused("Search") and tab.value("Search") == ""
  tab.click("I need")
  tab.press("p")
  expect tab.value("I need") == "p"
}

test "nothing that's clicked or typed at random makes the page panic" {
  set_time_limit(120s)
  open_tab("/").run_random_steps(120)
}
