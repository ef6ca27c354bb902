import test_tabs { css, open_blank_tab, open_tab }
import ./page_helpers { missing, pasted, pick, suggested }

with test_tabs

const readme: Str = embed "../../README.md"

// The indented blocks under "An example", which are its listing and the code that comes out.
fn example_blocks() -> List<Text> {
  section = (readme.cut_text("## An example").1 else "").cut_text("\n## ").0
  blocks = section.split_text("\n\n").list().filter(block => block.starts_with("    "))
  blocks.map(block => block.lines().map(line => line.trim()).join("\n"))
}

test "the example in README.md runs as it's shown" {
  set_time_limit(120s)
  [listing, code] = example_blocks() else panic("the example has a listing and its code")
  tab = pasted(listing)
  pick(tab, "I have", "FileName")
  pick(tab, "I need", "Thumbnail")
  expect tab.is_visible("Thumbnail is out of reach")
  expect missing(tab) == ["Missing Size", "for Image.shrink"]
  tab.click("Supply Size")
  expect suggested(tab).size == 3
  for label in ["As code", "Copy code"] { tab.click(label) }

  expect tab.copied() == code
}

test "the page fits a phone" {
  tab = open_blank_tab()
  tab.resize(360, 740)
  tab.visit("/?type=File")
  tab.click("Url, Caption → Poster")
  expect not tab.overflows_horizontally(css("html"))
  tab.click("Edit signatures")
  expect not tab.overflows_horizontally(css("dialog"))
}

test "the keys undo, redo and search, and typing replaces the goal" {
  tab = open_tab("/")
  tab.click("Follow all")
  tab.press("ctrl+z")
  expect tab.is_visible("6 calls to Thumbnail")
  tab.press("ctrl+shift+z")
  expect tab.is_visible("You've reached Thumbnail")
  tab.press("/")
  expect tab.is_focused("Search") and tab.value("Search") == ""
  tab.click("I need")
  tab.press("p")
  expect tab.value("I need") == "p"
}

test "a double click makes one change, whatever its first half brings under the pointer" {
  set_time_limit(240s)
  tab = open_tab("/")

  // Asking for the layout moves the test to Chromium, where a click lands on whatever is there.
  _ = tab.bounding_box(css(".side-panel"))
  for label in [
    "Avoid Size.preview",
    "Avoid Image.size",
    "Supply Size",
    "Allow Size.preview",
    "Avoid Image.thumbnail",
    "Allow Image.thumbnail",
    "Avoid open",
    "Supply Image",
    "Follow all",
    "Remove file_name",
    "Remove thumbnail",
    "Remove size",
    "Follow Font.system",
    "Folder → Pdf",
  ] {
    before = tab.texts(css(".side-panel"))
    tab.double_click(label)
    tab.click("Undo")
    expect (label, tab.texts(css(".side-panel"))) == (label, before)
    tab.click("Redo")
  }
}

test "nothing that's clicked or typed at random makes the page panic" {
  set_time_limit(120s)
  open_tab("/").run_random_steps(120)
}
