import test_tabs { BrowserTab, css, open_tab }
import ../page_helpers { pasted, revise, suggested }

with test_tabs

const pets =
  "type Cat extends Animal\nadopt(Shelter) -> Cat\nAnimal.feed() -> Friend\ntry Shelter -> Friend"

fn draft_own(tab: BrowserTab, source: Str) {
  tab.click("Paste your own")
  tab.type("Signatures", source)
}

test "every sample in the guide can be read" {
  expect read_listing(notation.map(((sample, _)) => sample).join("\n")).problems.is_empty()
}

test "pasted signatures are used and kept, and the example is left as it was" {
  tab = open_tab("/")
  draft_own(tab, pets)
  expect tab.texts(css(".tally")) == ["2 functions and 4 types."]
  tab.click("Use these signatures")
  tab.reload()
  expect suggested(tab) == ["adopt(shelter)", "cat.feed()"]
  tab.type("Library", "Imaging")
  expect tab.is_visible("6 calls to Thumbnail")
  tab.click("Paste your own")
  expect tab.value("Signatures") == pets
}

test "a bad line is explained, and the rest can still be used" {
  tab = open_tab("/")
  draft_own(tab, "{pets}\ngroom(Cat -> Cat")
  expect tab.texts(css(".problems li")) == ["Line 5: A “)” is missing."]
  tab.click("Line 5")
  expect tab.is_focused("Signatures")
  tab.click("Use these signatures")
  expect tab.is_visible("1 line skipped") and tab.is_visible("2 calls to Friend")
}

test "every skipped line is counted, and the first 50 are explained" {
  tab = open_tab("/")
  draft_own(tab, "what?\n".repeat(52) + "f(A) -> B")
  expect tab.texts(css(".tally")) == ["1 function and 2 types. 52 lines will be skipped."]
  reason = "Write a function like open(FileName) -> File, or begin with “type”."
  expect tab.texts(css(".problems li")) == List.filled_by(50, at => "Line {at + 1}: {reason}")
}

test "an edit takes out of the tray just what it makes impossible, and can be undone" {
  tab = pasted(pets)
  tab.click("Follow all")
  revise(tab, pets.replace("Cat extends Animal", "Animal extends Cat"))
  expect tab.is_visible("The change took 1 thing out of your tray.")
  expect tab.texts(css(".tray .call, .gap .missing")) == ["adopt(shelter)", "Missing Animal"]
  tab.click("Undo")
  expect tab.is_visible("You've reached Friend")
}

test "a draft isn't thrown away without asking" {
  tab = open_tab("/")
  draft_own(tab, pets)
  tab.click("Cancel")
  tab.click("Keep editing")
  expect tab.value("Signatures") == pets
  tab.click("Cancel")
  tab.click("Discard")
  expect tab.is_visible("6 calls to Thumbnail")
}

fn drafting(browser: Str) -> BrowserTab {
  tab = open_tab("/", browser: browser)
  tab.click("Edit signatures")
  tab.type("Signatures", "f() -> A")
  tab
}

test "restoring the example asks before it throws a draft away" {
  tab = drafting("only")
  tab.click("Restore the example")
  expect tab.is_visible("Discard your changes?")
  tab.click("Discard")
  expect tab.value("Signatures") == Shelf.imaging.original()
}

test "whichever of the editor's buttons is pressed, a draft is kept unless it's given up" {
  set_time_limit(120s)
  first = drafting("first")
  for label in first.texts(css(".editor button")) {
    tab = drafting(label)
    tab.click(label)
    if tab.is_visible("Keep editing") { tab.click("Keep editing") }
    if tab.count(css(".editor")) == 0 { tab.click("Edit signatures") }
    expect (label, tab.value("Signatures")) == (label, "f() -> A")
  }
}

test "a listing that another tab has saved meanwhile isn't replaced without asking" {
  set_time_limit(120s)
  first = open_tab("/")
  second = open_tab("/")
  draft_own(first, "f() -> A")
  draft_own(second, pets)
  second.click("Use these signatures")
  first.click("Use these signatures")
  expect second.is_visible("2 calls to Friend")
  first.click("Keep editing")
  expect first.value("Signatures") == "f() -> A"
  first.click("Use these signatures")
  first.click("Replace")
  expect second.texts(css(".entry")) == ["A"]
}

test "an example that was emptied can be restored" {
  tab = open_tab("/?type=File")
  revise(tab, "")
  tab.click("Paste signatures")
  tab.click("Restore the example")
  tab.click("Use these signatures")
  expect tab.is_visible("6 calls to Thumbnail")
}

test "a file is added to the draft, unless it isn't text" {
  tab = open_tab("/")
  draft_own(tab, "f() -> A")
  tab.add_file("pets.txt", "text/plain", pets.bytes)
  tab.add_file("cat.jpg", "image/jpeg", [0xff, 0xd8, 0xff])
  tab.type(css("input[type=file]"), "pets.txt")
  tab.type(css("input[type=file]"), "cat.jpg")
  expect tab.is_visible("That file isn't UTF-8 text.")
  expect tab.value("Signatures") == "f() -> A\n{pets}"
}

test "Escape leaves the field, and then Tab leads to the buttons, or Escape cancels" {
  tab = open_tab("/")
  draft_own(tab, pets)
  for key in ["escape", "tab", "tab", "tab"] { tab.press(key) }

  expect tab.texts(css("button:focus")) == ["Use these signatures"]
  expect tab.value("Signatures") == pets
  tab.press_in("Signatures", "escape")
  tab.press("escape")
  expect tab.is_visible("Discard your changes?")
}

test "the guide shows generic types, and leaves the buttons in sight" {
  set_time_limit(120s)
  tab = open_tab("/")
  tab.click("Edit signatures")
  expect tab.texts(css(".guide dt")).has("List<T>.first() -> T")
  for width in [1280, 1000] {
    tab.resize(width, 720)
    button = tab.bounding_box("Use these signatures")
    expect button.y + button.height < 720.0
  }
}
