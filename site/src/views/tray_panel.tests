import test_tabs { BrowserTab, css, open_tab }
import ../page_helpers { pick, tray_calls, tray_things }

with test_tabs

fn decode_a_file(tab: BrowserTab) {
  for name in ["open", "sniff", "Format.decoder", "Decoder.decode"] { tab.click("Follow {name}") }
}

test "following a function adds its result, opens that type, and makes more calls possible" {
  tab = open_tab("/")
  expect tab.texts(css(".function.possible b"))
    == ["open", "parent", "Size.preview", "Font.system", "Paper.a4"]
  tab.click("Follow open")
  expect tray_things(tab) == ["file_name: FileName", "file: File"]
  expect tab.texts(css(".reference h2, .standing")) == ["File", "In your tray."]
  expect tab.texts(css(".users .possible b")) == ["sniff", "close"]
  expect tab.texts(css(".verdict"))
    == ["Needs Decoder", "Possible, but returns nothing", "Needs Encoder, Bitmap"]
  expect tab.texts(css(".dot.held + .entry")) == ["FileName", "InputStream", "File", "OutputStream"]
  tab.click("Possible now")
  expect tab.is_visible(
    "Your tray is enough to call 7 of 37 functions. Follow one to add its result."
  )
}

test "having a parent doesn't make a subtype's functions possible" {
  tab = open_tab("/?type=Image")
  tab.click("I have this")
  expect tab.is_disabled("I have this")
  tab.click(css(".relatives a", text: "Drawing"))
  expect tab.texts(css(".users .possible b")) == ["size", "blend"]
  expect tab.is_visible("Needs Drawing, Size")
}

test "removing a thing removes what was made from it, and Undo brings it all back" {
  tab = open_tab("/")
  decode_a_file(tab)
  tab.click("Possible now")
  tab.click("Follow Size.preview")
  tab.click("Remove format")
  expect tray_things(tab) == ["file_name: FileName", "file: File", "size: Size"]
  tab.click("Undo")
  expect tray_calls(tab) == [
    "open(file_name)", "sniff(file)", "format.decoder()", "decoder.decode(file)", "Size.preview()",
  ]
  tab.click("Redo")
  tab.click("Remove file_name")
  expect tray_things(tab) == ["size: Size"] and tab.is_disabled("Redo")
}

test "a double click removes one thing" {
  tab = open_tab("/")
  tab.click("Url, Caption → Poster")
  tab.double_click("Remove url")
  expect tray_things(tab) == ["caption: Caption"]
}

test "a starting thing can be added late, and passed to a call that was made before" {
  tab = open_tab("/")
  decode_a_file(tab)
  expect tab.count(css(".tray select")) == 0
  pick(tab, "I have", "down")
  expect tray_things(tab)[..3] == ["file_name: FileName", "download: Download", "file: File"]
  tab.type("source for bitmap", "download")
  expect tray_calls(tab)
    == ["open(file_name)", "sniff(file)", "format.decoder()", "decoder.decode(download)"]
  tab.type("source for bitmap", "file")
  tab.type(css(".tray li:nth-child(4) select"), "download")
  expect tray_calls(tab)
    == ["open(file_name)", "sniff(download)", "format.decoder()", "decoder.decode(file)"]
}

test "a type is out of reach until the tray has what leads to it" {
  tab = open_tab("/?type=Session")
  expect tab.texts(css(".standing")) == ["Out of reach."]
  pick(tab, "I have", "ApiKey")
  expect tab.texts(css(".standing")) == ["Within reach."]
  tab.click("Remove: ApiKey")
  expect tab.texts(css(".standing")) == ["Out of reach."]
}
