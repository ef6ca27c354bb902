import test_tabs { css, open_tab }
import ../page_helpers { tray_calls }

with test_tabs

test "a type's entry lists what accepts it, with inherited functions under their ancestors" {
  tab = open_tab("/?type=File")
  expect tab.texts(css(".relatives")) == ["Stands in for InputStream OutputStream"]
  expect tab.texts(css(".makers .signature")) == ["open(name: FileName) → File"]
  expect tab.texts(css(".users h4, .users b")) == [
    "Inherited from InputStream",
    "sniff",
    "decode",
    "Inherited from OutputStream",
    "close",
    "write",
  ]
}

test "a parent is made by what makes its subtypes, but doesn't inherit from them" {
  tab = open_tab("/?type=Region")
  expect tab.texts(css(".relatives")) == ["Subtypes Face"]
  expect tab.texts(css(".makers h4, .makers b")) == ["As the subtype Face", "find_face"]
  expect tab.texts(css(".users .signature")) == ["Bitmap.crop(to: Region) → Bitmap"]
}

test "links and the index lead from type to type, and Back retraces them" {
  tab = open_tab("/?type=Quality")
  expect tab.is_visible("No function returns one.")
  expect tab.texts(css(".signature")) == ["Format.encoder(quality?: Quality) → Encoder"]
  tab.click(css(".reference a", text: "Encoder"))
  tab.click(css(".entry", text: "Album"))
  tab.click(css(".reference a", text: "List<FileName>"))
  expect tab.texts(css(".reference h2")) == ["List<FileName>"]
  tab.back()
  tab.back()
  expect tab.texts(css(".reference h2")) == ["Encoder"]
}

test "a search finds types by name, and functions by name or note" {
  tab = open_tab("/")
  tab.type("Search", "color")
  expect tab.is_visible("1 type and 2 functions")
  expect tab.texts(css(".signature b")) == ["palette", "accent"]
  tab.click(css(".relatives a"))
  expect tab.texts(css(".reference h2")) == ["Color"] and tab.value("Search") == ""
}

test "an entry marks what leads to the goal, and begins with its uses once the type is held" {
  tab = open_tab("/?type=File")
  expect tab.texts(css(".reference h3, .suggested b"))
    == ["Made by", "open", "Accepted by", "sniff", "decode"]
  tab.click("Follow open")
  expect tab.texts(css(".reference h3, .suggested b"))
    == ["Accepted by", "sniff", "decode", "Made by"]
}

test "a double click follows one function" {
  tab = open_tab("/?type=Font")
  tab.click("Follow Font.system")
  tab.double_click(css(".users .follow"))
  expect tray_calls(tab) == ["Font.system()", "font.bold()"]
}
