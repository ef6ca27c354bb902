import test_tabs { BrowserTab, open_tab }
import ./page_helpers { open_saved, tray_calls }

with test_tabs

const apology = "Your saved work couldn't be read."
const cut_short = `{"own":{"source":"f() -> A"},"imaging":{"sour`

fn rescued(tab: BrowserTab) -> Text? {
  if not tab.is_visible(apology) { return none }
  tab.click("Copy the old text")
  expect tab.is_visible("Copied.")
  tab.copied()
}

test "saved work that's damaged is reported, and can be copied even after a change" {
  expect not open_tab("/", browser: "new").is_visible(apology)
  tab = open_saved(cut_short)
  expect tab.is_visible("6 calls to Thumbnail") and tab.is_visible(apology)
  tab.click("Follow the next call")
  expect tab.is_visible("5 calls to Thumbnail") and rescued(tab) == cut_short
}

test "whatever the damage, the old text is offered until that's dismissed, and isn't erased" {
  set_time_limit(240s)
  text = each("", " né\r\n", "[]", `{"own":{"source":7}}`, `{"own":{"source":"f()"},"kitchen":{}}`)
  tab = open_saved(text)
  if each(false, true) { tab.click("Follow the next call") }
  followed = tray_calls(tab)
  tab.reload()
  expect rescued(tab) == text
  tab.click("Dismiss")
  expect not tab.is_visible(apology)
  tab.reload()
  expect not tab.is_visible(apology) and tray_calls(tab) == followed
  expect tab.stored(:local, "workspaces.old") == text

  // The same damage is news again.
  tab.store(:local, "workspaces", text)
  expect rescued(tab) == text
}

test "damage is reported in an empty library, and when nothing more can be saved" {
  tab = open_saved(cut_short)
  tab.set_storage_full(true)
  tab.click("Follow the next call")
  tab.type("Library", "Your own")
  expect tab.is_visible("Bring your own library") and rescued(tab) == cut_short
}

test "damage that a tab didn't hear of is reported at its next change" {
  tab = open_tab("/")
  if each(false, true) { tab.click("Follow the next call") }
  tab.store(:local, "workspaces", cut_short, is_heard: false)
  tab.click("Follow the next call")
  expect rescued(tab) == cut_short
}

test "dismissing the damage doesn't erase what another tab has saved since" {
  tab = open_saved(cut_short)
  theirs = `{"imaging":{"source":"theirs() -> A"}}`
  tab.store(:local, "workspaces", theirs, is_heard: false)
  tab.click("Dismiss")
  expect tab.stored(:local, "workspaces") == theirs
}
