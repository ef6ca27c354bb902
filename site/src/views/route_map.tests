import test_tabs { css, open_tab }
import ../page_helpers { pick }

with test_tabs

test "the map shows which things are in the tray, which are suggested, and which is the goal" {
  tab = open_tab("/")
  tab.click("Follow the next call")
  expect tab.texts(css(".stop.held text")) == ["given", "FileName", "open", "File"]
  expect tab.texts(css(".stop.reachable .label"))
    == ["Format", "Decoder", "Bitmap", "Size", "Thumbnail"]
  expect tab.texts(css(".stop.goal .label")) == ["Thumbnail"]
  expect tab.count(css(".line.held")) == 1 and tab.count(css(".line.reachable")) == 6
}

test "for an unreachable goal it shows where each missing input would go, and suggests nothing" {
  tab = open_tab("/")
  tab.click("FileName → ShareLink")
  expect tab.texts(css(".stop.unreachable text")) == ["missing", "Credentials"]
  expect tab.texts(css(".key")) == ["In your tray", "Missing", "Would follow"]
  tab.click("Show another way")
  expect tab.texts(css(".stop.unreachable .label")) == ["ApiKey"]

  // This goal has only one way, so the second can't stay chosen.
  pick(tab, "I need", "Poster")
  expect tab.texts(css(".stop.unreachable .label")) == ["Caption"]
}

test "a box opens its type" {
  tab = open_tab("/")
  tab.click(css(".stop.goal"))
  expect tab.texts(css(".reference h2")) == ["Thumbnail"]
}
