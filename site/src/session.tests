import test_tabs { css, open_tab }
import ./page_helpers { open_saved }

with test_tabs

test "each library keeps its own tray, and Undo doesn't cross between them" {
  tab = open_tab("/")
  tab.click("Follow open")
  tab.type("Library", "Kitchen")
  expect tab.is_visible("7 calls to Pizza") and tab.is_disabled("Undo")
  expect tab.texts(css(".reference h2")) == ["Possible now"]
  tab.reload()
  expect tab.is_visible("7 calls to Pizza")
  tab.type("Library", "Imaging")
  expect tab.is_visible("5 calls to Thumbnail")
}

// The goal is saved, so an answer that crashed the page would do it again at every visit.
test "the page opens on a goal that's thousands of calls away" {
  set_time_limit(240s)
  chain = List.filled_by(4000, n => "f(T{n}) -> T{n + 1}").join(`\n`)
  tab = open_saved(`{"imaging":{"source":"` + chain + `","trail":{"have":["T0"]},"goal":"T4000"}}`)
  expect tab.texts(css(".suggestion h2")) == ["4,000 calls to T4000"]
}
