// What the page's tests do to it, and read back from it.
import test_tabs { BrowserTab, css, open_blank_tab, open_tab }

// What the page suggests when it first opens.
pub const to_thumbnail: List<Text> = [
  "open(file_name)", "sniff(file)", "format.decoder()", "decoder.decode(file)", "Size.preview()",
  "bitmap.thumbnail(size)",
]

// Opens the page with a listing of one's own.
pub fn pasted(source: Str) -> BrowserTab {
  tab = open_tab("/")
  tab.click("Paste your own")
  tab.paste("Signatures", source)
  tab.click("Use these signatures")
  tab
}

// Opens the page in a browser that has this text as its saved work.
pub fn open_saved(text: Str) -> BrowserTab {
  tab = open_blank_tab()
  tab.store(:local, "workspaces", text)
  tab.visit("/")
  tab
}

// Replaces the listing of the library that's open.
pub fn revise(tab: BrowserTab, source: Str) {
  tab.click("Edit signatures")
  tab.type("Signatures", source)
  tab.click("Use these signatures")
}

// Chooses the first option under "I have" or "I need".
pub fn pick(tab: BrowserTab, field: Str, typed: Str) {
  tab.type(field, typed)
  tab.press("enter")
}

pub fn follow_by_hand(tab: BrowserTab, title: Str) {
  tab.click(css("button", text: "Possible now"))
  tab.click("Follow {title}")
}

pub fn rename(tab: BrowserTab, shown: Str, typed: Str) {
  tab.click("Rename {shown}")
  tab.type("Name", typed)
  tab.click("Use this name")
}

// Each thing in the tray, as in "file: File".
pub fn tray_things(tab: BrowserTab) -> List<Text> { tab.texts(css(".tray .variable")) }

pub fn tray_names(tab: BrowserTab) -> List<Text> {
  tray_things(tab).map(thing => Text(thing.cut(':').0))
}

pub fn tray_calls(tab: BrowserTab) -> List<Text> { tab.texts(css(".tray .call")) }
pub fn suggested(tab: BrowserTab) -> List<Text> { tab.texts(css(".suggestion .call")) }
pub fn unused(tab: BrowserTab) -> List<Text> { tab.texts(css(".suggestion .unused")) }
pub fn avoided(tab: BrowserTab) -> List<Text> { tab.texts(css(".avoided code")) }

// Each missing input, and then the function that it's for.
pub fn missing(tab: BrowserTab) -> List<Text> { tab.texts(css(".gap .missing, .gap .wanted")) }
