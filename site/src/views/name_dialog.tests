import test_tabs { BrowserTab, css, open_tab }

with test_tabs

const listing = """
  type Key
  open(FileName) -> File
  decode(File) -> Image
  Image.shrink(Size) -> Thumbnail
  try FileName, Size, Key -> Thumbnail
  """

fn rename(tab: BrowserTab, shown: Str, typed: Str) {
  tab.click("Rename {shown}")
  tab.type("Name", typed)
  tab.click("Use this name")
}

// The listing above, with its three starting things named.
fn named() -> BrowserTab {
  tab = open_tab("/")
  tab.click("Paste your own")
  tab.type("Signatures", listing)
  tab.click("Use these signatures")
  for (shown, typed) in [("file_name", "path"), ("size", "box"), ("key", "token")] {
    rename(tab, shown, typed)
  }

  tab
}

fn revise(tab: BrowserTab, source: Str) {
  tab.click("Edit signatures")
  tab.type("Signatures", source)
  tab.click("Use these signatures")
}

fn tray(tab: BrowserTab) -> List<Text> {
  tab.texts(css(".tray .variable")).map(line => Text(line.cut(':').0))
}

fn followed(tab: BrowserTab) -> List<Text> { tab.texts(css(".tray .call")) }
fn suggested(tab: BrowserTab) -> List<Text> { tab.texts(css(".suggestion .call")) }
fn clashes(tab: BrowserTab) -> List<Text> { tab.texts(css(".clash")) }

test "my names are in the tray, the suggestion and the code, after a reload and in one library" {
  set_time_limit(180s)
  tab = named()
  for _ in 0..2 {
    expect tray(tab) == ["path", "box", "token"] and tab.is_visible("Doesn't use token.")
    expect suggested(tab) == ["open(path)", "decode(file)", "image.shrink(box)"]
    for label in ["As code", "Copy code", "Close"] { tab.click(label) }

    expect tab.copied() == """
      # Given path: FileName
      # Given box: Size
      # Given token: Key
      file = open(path)
      image = decode(file)
      thumbnail = image.shrink(box)
      """
    tab.reload()
  }

  tab.type("Library", "Imaging")
  expect tray(tab) == ["file_name"]
}

test "naming is one step of Undo, and changes no call" {
  set_time_limit(180s)
  tab = named()
  tab.click("Follow the next call")
  rename(tab, "path", "srcPath")
  rest: List<Text> = ["decode(file)", "image.shrink(box)"]
  expect followed(tab) == ["open(srcPath)"] and suggested(tab) == rest
  tab.click("Undo")
  expect followed(tab) == ["open(path)"] and suggested(tab) == rest
  tab.click("Redo")
  expect followed(tab) == ["open(srcPath)"] and suggested(tab) == rest
}

test "a name is refused with a reason, is trimmed, or is taken back by a blank" {
  set_time_limit(180s)
  tab = named()
  for (typed, reason) in [
    ("2nd", "A name can't begin with a digit."),
    ("my path", "A name can only have the letters A to Z and a to z, digits and underscores."),
    ("a".repeat(41)[..], "A name can't be longer than 40 characters."),
    ("box", "You've already given that name to your Size."),
  ] {
    rename(tab, "path", typed)
    expect tab.texts(css(".refusal")) == [Text(reason)] and tab.is_focused("Name")
    tab.click("Cancel")
    expect tray(tab) == ["path", "box", "token"]
  }

  rename(tab, "path", " _src2 ")
  expect tray(tab)[0] == "_src2"
  rename(tab, "_src2", "")
  expect tray(tab) == ["file_name", "box", "token"]
}

test "a name outlasts an edit, but not its thing's removal or a question" {
  set_time_limit(180s)
  tab = named()
  revise(tab, "{listing}\nImage.flip() -> Image")
  expect tray(tab) == ["path", "box", "token"]
  tab.click(each("Remove box", "Remove: Size"))
  tab.type("I have", "Size")
  tab.press("enter")
  tab.press("escape")
  expect tray(tab) == ["path", "token", "size"]
  tab.click("FileName, Size, Key → Thumbnail")
  expect tray(tab) == ["file_name", "size", "key"]
  tab.click("Undo")
  expect tray(tab) == ["path", "token", "size"]
}

test "the tray says why a name has a number, for as long as it has" {
  set_time_limit(180s)
  tab = named()
  rename(tab, "token", "class")
  revise(tab, "{listing}\npath.join(FileName) -> Folder")
  tab.reload()
  expect tray(tab) == ["path_2", "box", "class_2"] and suggested(tab)[0] == "open(path_2)"
  expect clashes(tab) == [
    "“path” would hide a function of this library, so this is path_2.",
    "“class” is a reserved word, so this is class_2.",
  ]
  revise(tab, listing)
  tab.click("Rename class_2")
  expect tab.value("Name") == "class"
  tab.type("Name", "file")
  tab.press("enter")
  expect tray(tab) == ["path", "box", "file"] and clashes(tab).is_empty()
  expect suggested(tab) == ["open(path)", "decode(file_2)", "image.shrink(box)"]
}

test "the keyboard is enough, and the focus comes back" {
  tab = open_tab("/")
  tab.focus("As code")
  tab.press("tab")
  tab.press("tab")
  for letter in ["p", "q"] {
    tab.press("enter")
    tab.press(letter)
    tab.press("enter")
    expect tray(tab) == [Text(letter)] and tab.is_focused("Rename {letter}")
  }

  for key in ["enter", "r", "escape"] { tab.press(key) }

  expect tray(tab) == ["q"] and tab.is_focused("Rename q")
  tab.press("ctrl+z")
  expect tray(tab) == ["p"]
}
