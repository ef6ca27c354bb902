import test_tabs { css, open_tab }
import ./page_helpers { tray_calls }

with test_tabs

test "the tray, the goal and what's avoided outlast a reload" {
  tab = open_tab("/")
  tab.click("Avoid Size.preview")
  tab.click("Follow the next call")
  tab.reload()
  expect tray_calls(tab) == ["open(file_name)"]
  expect tab.is_visible("5 calls to Thumbnail") and tab.is_visible("Allow Size.preview")
}

// A tab that's frozen, or in the back/forward cache, doesn't hear what the others save.
test "no change erases another tab's work that this one hasn't heard of" {
  set_time_limit(180s)
  tab = open_tab("/")
  for label in ["Follow the next call", "Follow the next call", "Undo"] { tab.click(label) }

  tab.store(:local, "workspaces", `{"imaging":{"source":"theirs() -> A"}}`, is_heard: false)
  tab.click(
    each(
      "Follow all",
      "Follow Paper.a4",
      "Remove file",
      "Avoid sniff",
      "Folder → Pdf",
      "Undo",
      "Redo",
    )
  )
  expect tab.stored(:local, "workspaces")?.contains("theirs") == true
  expect tab.texts(css(".entry")) == ["A"] and tab.is_disabled("Undo") and tab.is_disabled("Redo")
}

test "nor does a new listing, whose draft is kept" {
  tab = open_tab("/")
  tab.click("Paste your own")
  tab.type("Signatures", "mine() -> B")
  tab.store(:local, "workspaces", `{"own":{"source":"theirs() -> A"}}`, is_heard: false)
  tab.click("Use these signatures")
  expect tab.stored(:local, "workspaces")?.contains("theirs") == true
  expect tab.value("Signatures") == "mine() -> B"
}

test "unheard work on another library is kept, and doesn't hold up a change" {
  tab = open_tab("/")
  tab.click("Follow the next call")
  both = tab.stored(:local, "workspaces")
    ?.replace(`{"imaging"`, `{"own":{"source":"f() -> A"},"imaging"`)
  tab.store(:local, "workspaces", both, is_heard: false)
  tab.click("Follow all")
  expect tab.is_visible("You've reached Thumbnail")
  tab.type("Library", "Your own")
  expect tab.texts(css(".entry")) == ["A"]
}

test "the page goes on working when nothing more can be saved" {
  tab = open_tab("/")
  tab.set_storage_full(true)
  tab.click("Follow the next call")
  tab.click("Follow the next call")
  expect tab.is_visible("4 calls to Thumbnail")
}
