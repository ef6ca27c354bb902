import test_tabs { BrowserTab, css, open_blank_tab, open_tab }
import ../page_helpers { pasted, pick, rename, revise, suggested, tray_calls, tray_names }

with test_tabs

const listing = """
  type Key
  open(FileName) -> File
  decode(File) -> Image
  Image.shrink(Size) -> Thumbnail
  try FileName, Size, Key -> Thumbnail
  """

// The listing above, with its three starting things named.
fn named() -> BrowserTab {
  tab = pasted(listing)
  for (shown, typed) in [("file_name", "path"), ("size", "box"), ("key", "token")] {
    rename(tab, shown, typed)
  }

  tab
}

fn clashes(tab: BrowserTab) -> List<Text> { tab.texts(css(".clash")) }

test "my names are in the tray, the suggestion and the code, after a reload and in one library" {
  set_time_limit(180s)
  tab = named()
  for _ in 0..2 {
    expect tray_names(tab) == ["path", "box", "token"] and tab.is_visible("Doesn't use token.")
    expect suggested(tab) == ["open(path)", "decode(file)", "image.shrink(box)"]
    for label in ["As code", "Copy code", "Close"] { tab.click(label) }

    expect tab.copied() == """
      # Given path: FileName
      # Given box: Size
      # Given token: Key
      file = open(path)
      image = decode(file)
      thumbnail = image.shrink(box)
      """
    tab.reload()
  }

  tab.type("Library", "Imaging")
  expect tray_names(tab) == ["file_name"]
}

test "naming is one step of Undo, and changes no call" {
  set_time_limit(180s)
  tab = named()
  tab.click("Follow the next call")
  rename(tab, "path", "srcPath")
  rest: List<Text> = ["decode(file)", "image.shrink(box)"]
  expect tray_calls(tab) == ["open(srcPath)"] and suggested(tab) == rest
  tab.click("Undo")
  expect tray_calls(tab) == ["open(path)"] and suggested(tab) == rest
  tab.click("Redo")
  expect tray_calls(tab) == ["open(srcPath)"] and suggested(tab) == rest
}

test "a name is refused with a reason, is trimmed, or is taken back by a blank" {
  set_time_limit(180s)
  tab = named()
  for (typed, reason) in [
    ("2nd", "A name can't begin with a digit."),
    ("my path", "A name can only have the letters A to Z and a to z, digits and underscores."),
    ("a".repeat(41)[..], "A name can't be longer than 40 characters."),
    ("box", "You've already given that name to your Size."),
  ] {
    rename(tab, "path", typed)
    expect tab.texts(css(".refusal")) == [Text(reason)] and tab.is_focused("Name")
    tab.click("Cancel")
    expect tray_names(tab) == ["path", "box", "token"]
  }

  rename(tab, "path", " _src2 ")
  expect tray_names(tab)[0] == "_src2"
  rename(tab, "_src2", "")
  expect tray_names(tab) == ["file_name", "box", "token"]
}

test "a name outlasts an edit, but not its thing's removal or a question" {
  set_time_limit(180s)
  tab = named()
  revise(tab, "{listing}\nImage.flip() -> Image")
  expect tray_names(tab) == ["path", "box", "token"]
  tab.click(each("Remove box", "Remove: Size"))
  pick(tab, "I have", "Size")
  tab.press("escape")
  expect tray_names(tab) == ["path", "token", "size"]
  tab.click("FileName, Size, Key → Thumbnail")
  expect tray_names(tab) == ["file_name", "size", "key"]
  tab.click("Undo")
  expect tray_names(tab) == ["path", "token", "size"]
}

test "the tray says why a name has a number, for as long as it has" {
  set_time_limit(180s)
  tab = named()
  rename(tab, "token", "class")
  revise(tab, "{listing}\npath.join(FileName) -> Folder")
  tab.reload()
  expect tray_names(tab) == ["path_2", "box", "class_2"] and suggested(tab)[0] == "open(path_2)"
  expect clashes(tab) == [
    "“path” would hide a function of this library, so this is path_2.",
    "“class” is a reserved word, so this is class_2.",
  ]
  revise(tab, listing)
  tab.click("Rename class_2")
  expect tab.value("Name") == "class"
  tab.type("Name", "file")
  tab.press("enter")
  expect tray_names(tab) == ["path", "box", "file"] and clashes(tab).is_empty()
  expect suggested(tab) == ["open(path)", "decode(file_2)", "image.shrink(box)"]
}

test "a name mustn't hide the class of a generic constructor" {
  set_time_limit(120s)
  tab = pasted("new Box<T>(T)\npack(Box<Image>) -> Parcel\ntry Image -> Parcel")
  expect suggested(tab) == ["new Box<Image>(image)", "pack(box_image)"]
  rename(tab, "image", "Box")
  expect clashes(tab) == ["“Box” would hide a function of this library, so this is Box_2."]
  expect suggested(tab) == ["new Box<Image>(Box_2)", "pack(box_image)"]
}

test "the keyboard is enough, and the focus comes back" {
  tab = open_tab("/")
  tab.focus("As code")
  tab.press("tab")
  tab.press("tab")
  for letter in ["p", "q"] {
    tab.press("enter")
    tab.press(letter)
    tab.press("enter")
    expect tray_names(tab) == [Text(letter)] and tab.is_focused("Rename {letter}")
  }

  for key in ["enter", "r", "escape"] { tab.press(key) }

  expect tray_names(tab) == ["q"] and tab.is_focused("Rename q")
  tab.press("ctrl+z")
  expect tray_names(tab) == ["p"]
}

test "my name is among the choices of argument, and in the goal that's reached" {
  set_time_limit(120s)
  tab = open_tab("/?type=Download")
  for label in ["I have this", "I need this"] { tab.click(label) }

  rename(tab, "download", "body")
  expect tab.texts(css(".outcome")) == ["body is what you need."]
  tab.click("Possible now")
  for label in ["Follow open", "Follow sniff"] { tab.click(label) }

  expect tab.texts(css(".tray option")) == ["body", "file"]
  tab.type("source for format", "body")
  rename(tab, "body", "reply")
  expect tray_calls(tab) == ["open(file_name)", "sniff(reply)"]
}

test "two tabs share names, and a draft never goes to a thing that has taken another's place" {
  set_time_limit(120s)
  first = open_tab("/")
  second = open_tab("/")
  first.click("Url, Caption → Poster")
  first.click("Rename url")
  first.type("Name", "link")
  rename(second, "caption", "link")
  first.press("enter")
  expect first.texts(css(".refusal")) == ["You've already given that name to your Caption."]
  second.click("Remove url")
  expect first.count(css(".naming")) == 0 and tray_names(first) == ["link"]
}

test "naming doesn't erase work that this tab hasn't heard of, and keeps the draft" {
  tab = open_tab("/")
  tab.click("Rename file_name")
  tab.type("Name", "path")
  theirs = `{"imaging":{"source":"theirs(FileName)","trail":{"have":["FileName"]}}}`
  tab.store(:local, "workspaces", theirs, is_heard: false)
  tab.press("enter")
  expect tab.stored(:local, "workspaces") == theirs and tab.value("Name") == "path"
  tab.press("enter")
  expect tray_names(tab) == ["path"] and tab.texts(css(".function b")) == ["theirs"]
}

test "the longest name stays inside the tray as a choice of argument" {
  set_time_limit(120s)
  tab = open_blank_tab()
  tab.resize(each(360, 1024), 740)
  tab.visit("/?type=Download")
  for label in ["I have this", "Possible now", "Follow open", "Follow sniff"] { tab.click(label) }

  rename(tab, "download", "W".repeat(40))
  (choice, button) = (tab.bounding_box(css(".tray select")), tab.bounding_box("Remove format"))
  expect choice.x + choice.width <= button.x
}

test "the longest name fits a phone, and a double click leaves its dialog open" {
  set_time_limit(120s)
  tab = open_blank_tab()
  tab.resize(360, 740)
  tab.visit("/")
  _ = tab.bounding_box(css(".side-panel"))
  tab.double_click("Rename file_name")
  expect not tab.overflows_horizontally(css("dialog"))
  tab.type("Name", "W".repeat(40))
  tab.double_click("Use this name")
  expect tray_names(tab) == ["W".repeat(40)] and not tab.overflows_horizontally(css("html"))
}
