import random
import test_tabs { BrowserTab, css, open_tab }
import ./page_helpers { open_saved, pasted, revise, tray_calls }

with test_tabs

test "the tray, the goal and what's avoided outlast a reload" {
  tab = open_tab("/")
  tab.click("Avoid Size.preview")
  tab.click("Follow the next call")
  tab.reload()
  expect tray_calls(tab) == ["open(file_name)"]
  expect tab.is_visible("5 calls to Thumbnail") and tab.is_visible("Allow Size.preview")
}

test "each library keeps its own tray, and Undo doesn't cross between them" {
  tab = open_tab("/")
  tab.click("Follow open")
  tab.type("Library", "Kitchen")
  expect tab.is_visible("7 calls to Pizza") and tab.is_disabled("Undo")
  expect tab.texts(css(".reference h2")) == ["Possible now"]
  tab.reload()
  expect tab.is_visible("7 calls to Pizza")
  tab.type("Library", "Imaging")
  expect tab.is_visible("5 calls to Thumbnail")
}

test "two tabs build on each other's work, and neither can undo the other's" {
  first = open_tab("/")
  second = open_tab("/")
  first.click("Follow the next call")
  second.click("Follow the next call")
  expect tray_calls(first) == ["open(file_name)", "sniff(file)"]
  expect first.is_disabled("Undo")
  second.type("Library", "Kitchen")
  expect first.is_visible("4 calls to Thumbnail")
}

test "a listing that was replaced can be brought back after a look at another library" {
  set_time_limit(120s)
  tab = pasted("f() -> A")
  revise(tab, "g() -> B")
  tab.type("Library", "Imaging")
  tab.click("Follow the next call")
  tab.type("Library", "Your own")
  expect not tab.is_disabled("Undo")
  tab.click("Undo")
  expect tab.texts(css(".signature")) == ["f() → A"]
  tab.type("Library", "Imaging")
  expect tray_calls(tab) == ["open(file_name)"]
  tab.click("Undo")
  expect tray_calls(tab).is_empty()
  tab.type("Library", "Your own")
  tab.click("Redo")
  expect tab.texts(css(".signature")) == ["g() → B"]
}

test "another tab's work ends Undo and Redo for just the library that it changed" {
  set_time_limit(120s)
  first = open_tab("/")
  second = open_tab("/")
  first.click("Follow the next call")
  first.type("Library", "Kitchen")
  first.click("Follow the next call")
  second.click("Follow the next call")
  expect tray_calls(first).size == 1 and not first.is_disabled("Undo")
  first.click("Undo")
  expect tray_calls(first).is_empty()
  first.type("Library", "Imaging")
  expect tray_calls(first) == ["open(file_name)", "sniff(file)"]
  expect first.is_disabled("Undo") and first.is_disabled("Redo")
}

// What Undo and Redo would bring back in one tab and library, as numbers of calls in the tray.
data Stacks { back: List<Int> = [], forward: List<Int> = [] }

test "whatever two tabs do, each library has its own Undo and Redo in each tab" {
  set_time_limit(240s)
  titles: List<Text> = ["Imaging", "Kitchen"]
  tabs: List<BrowserTab> = [open_tab("/"), open_tab("/")]
  var rng = random.new(each(1, 2)), at = 0, last_chosen = 0
  var shelves = [0, 0], counts = [0, 0], stacks = Map<(Int, Int), Stacks>()
  for _ in 0..60 {
    if rng.below(4) == 0 { at = 1 - at }
    tab = tabs[at]
    here = copy shelves[at]
    before = copy counts[here]
    edit own = stacks.get_or_insert((at, here), Stacks {})
    match rng.below(16) {
      0..=3 if before < 6 => {
        tab.click("Follow the next call")
        own = Stacks { back: own.back + [before] }
        counts[here] += 1
      }
      4..=7 => {
        tab.press("ctrl+z")
        if own.back.pop() is some(count) {
          own.forward.push(before)
          counts[here] = count
        }
      }
      8..=10 => {
        tab.press("ctrl+shift+z")
        if own.forward.pop() is some(count) {
          own.back.push(before)
          counts[here] = count
        }
      }
      11 => {
        tab.reload()
        stacks.retain((key, _) => key.0 != at)
        shelves[at] = last_chosen
      }
      else => {
        last_chosen = 1 - here
        shelves[at] = last_chosen
        tab.type("Library", titles[last_chosen])
      }
    }

    if counts[here] != before { _ = stacks.swap_remove((1 - at, here)) }
    for index, shown in tabs {
      expected = stacks.get((index, shelves[index])) else Stacks {}
      expect shown.value("Library") == titles[shelves[index]].lower_ascii()
      expect tray_calls(shown).size == counts[shelves[index]]
      expect shown.is_disabled("Undo") == expected.back.is_empty()
      expect shown.is_disabled("Redo") == expected.forward.is_empty()
    }
  }
}

// A tab that's frozen, or in the back/forward cache, doesn't hear what the others save.
test "no change erases another tab's work that this one hasn't heard of" {
  set_time_limit(180s)
  tab = open_tab("/")
  for label in ["Follow the next call", "Follow the next call", "Undo"] { tab.click(label) }

  tab.store(:local, "workspaces", `{"imaging":{"source":"theirs() -> A"}}`, is_heard: false)
  tab.click(
    each(
      "Follow all",
      "Follow Paper.a4",
      "Remove file",
      "Avoid sniff",
      "Folder → Pdf",
      "Undo",
      "Redo",
    )
  )
  expect tab.stored(:local, "workspaces")?.contains("theirs") == true
  expect tab.texts(css(".entry")) == ["A"] and tab.is_disabled("Undo") and tab.is_disabled("Redo")
}

test "nor does a new listing, whose draft is kept" {
  tab = open_tab("/")
  tab.click("Paste your own")
  tab.type("Signatures", "mine() -> B")
  tab.store(:local, "workspaces", `{"own":{"source":"theirs() -> A"}}`, is_heard: false)
  tab.click("Use these signatures")
  expect tab.stored(:local, "workspaces")?.contains("theirs") == true
  expect tab.value("Signatures") == "mine() -> B"
}

test "unheard work on another library is kept, and doesn't hold up a change" {
  tab = open_tab("/")
  tab.click("Follow the next call")
  both = tab.stored(:local, "workspaces")
    ?.replace(`{"imaging"`, `{"own":{"source":"f() -> A"},"imaging"`)
  tab.store(:local, "workspaces", both, is_heard: false)
  tab.click("Follow all")
  expect tab.is_visible("You've reached Thumbnail")
  tab.type("Library", "Your own")
  expect tab.texts(css(".entry")) == ["A"]
}

test "unheard work ends Undo for just its own library, whichever one the next change is to" {
  tab = open_tab("/")
  tab.click("Follow the next call")
  tab.type("Library", "Kitchen")
  tab.click("Follow the next call")
  theirs = tab.stored(:local, "workspaces")?.replace(`"goal":"Thumbnail"`, `"goal":"File"`)
  tab.store(:local, "workspaces", theirs, is_heard: false)
  if each(false, true) {
    tab.type("Library", "Imaging")
    tab.click("Undo")
    tab.type("Library", "Kitchen")
  }

  expect not tab.is_disabled("Undo")
  tab.click("Undo")
  expect tray_calls(tab).is_empty() and not tab.is_disabled("Redo")
  tab.type("Library", "Imaging")
  expect tab.value("I need") == "File" and tray_calls(tab) == ["open(file_name)"]
  expect tab.is_disabled("Undo") and tab.is_disabled("Redo")
}

test "the page goes on working when nothing more can be saved" {
  tab = open_tab("/")
  tab.set_storage_full(true)
  tab.click("Follow the next call")
  tab.click("Follow the next call")
  expect tab.is_visible("4 calls to Thumbnail")
}

const apology = "Your saved work couldn't be read."
const cut_short = `{"own":{"source":"f() -> A"},"imaging":{"sour`

fn rescued(tab: BrowserTab) -> Text? {
  if not tab.is_visible(apology) { return none }
  tab.click("Copy the old text")
  expect tab.is_visible("Copied.")
  tab.copied()
}

test "saved work that's damaged is reported, and can be copied even after a change" {
  expect not open_tab("/", browser: "new").is_visible(apology)
  tab = open_saved(cut_short)
  expect tab.is_visible("6 calls to Thumbnail") and tab.is_visible(apology)
  tab.click("Follow the next call")
  expect tab.is_visible("5 calls to Thumbnail") and rescued(tab) == cut_short
}

test "whatever the damage, the old text is offered until that's dismissed, and isn't erased" {
  set_time_limit(240s)
  text = each("", " né\r\n", "[]", `{"own":{"source":7}}`, `{"own":{"source":"f()"},"kitchen":{}}`)
  tab = open_saved(text)
  if each(false, true) { tab.click("Follow the next call") }
  followed = tray_calls(tab)
  tab.reload()
  expect rescued(tab) == text
  tab.click("Dismiss")
  expect not tab.is_visible(apology)
  tab.reload()
  expect not tab.is_visible(apology) and tray_calls(tab) == followed
  expect tab.stored(:local, "workspaces.old") == text

  // The same damage is news again.
  tab.store(:local, "workspaces", text)
  expect rescued(tab) == text
}

test "damage is reported in an empty library, and when nothing more can be saved" {
  tab = open_saved(cut_short)
  tab.set_storage_full(true)
  tab.click("Follow the next call")
  tab.type("Library", "Your own")
  expect tab.is_visible("Bring your own library") and rescued(tab) == cut_short
}

test "damage that a tab didn't hear of is reported at its next change" {
  tab = open_tab("/")
  if each(false, true) { tab.click("Follow the next call") }
  tab.store(:local, "workspaces", cut_short, is_heard: false)
  tab.click("Follow the next call")
  expect rescued(tab) == cut_short
}

test "dismissing the damage doesn't erase what another tab has saved since" {
  tab = open_saved(cut_short)
  theirs = `{"imaging":{"source":"theirs() -> A"}}`
  tab.store(:local, "workspaces", theirs, is_heard: false)
  tab.click("Dismiss")
  expect tab.stored(:local, "workspaces") == theirs
}

// The goal is saved, so an answer that crashed the page would do it again at every visit.
test "the page opens on a goal that's thousands of calls away" {
  set_time_limit(240s)
  chain = List.filled_by(4000, n => "f(T{n}) -> T{n + 1}").join(`\n`)
  tab = open_saved(`{"imaging":{"source":"` + chain + `","trail":{"have":["T0"]},"goal":"T4000"}}`)
  expect tab.texts(css(".suggestion h2")) == ["4,000 calls to T4000"]
}
