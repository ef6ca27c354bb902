import random
import test_tabs { BrowserTab, css, open_tab }
import ./page_helpers { pasted, revise, tray_calls }

with test_tabs

test "two tabs build on each other's work, and neither can undo the other's" {
  first = open_tab("/")
  second = open_tab("/")
  first.click("Follow the next call")
  second.click("Follow the next call")
  expect tray_calls(first) == ["open(file_name)", "sniff(file)"]
  expect first.is_disabled("Undo")
  second.type("Library", "Kitchen")
  expect first.is_visible("4 calls to Thumbnail")
}

test "a listing that was replaced can be brought back after a look at another library" {
  set_time_limit(120s)
  tab = pasted("f() -> A")
  revise(tab, "g() -> B")
  tab.type("Library", "Imaging")
  tab.click("Follow the next call")
  tab.type("Library", "Your own")
  expect not tab.is_disabled("Undo")
  tab.click("Undo")
  expect tab.texts(css(".signature")) == ["f() → A"]
  tab.type("Library", "Imaging")
  expect tray_calls(tab) == ["open(file_name)"]
  tab.click("Undo")
  expect tray_calls(tab).is_empty()
  tab.type("Library", "Your own")
  tab.click("Redo")
  expect tab.texts(css(".signature")) == ["g() → B"]
}

test "another tab's work ends Undo and Redo for just the library that it changed" {
  set_time_limit(120s)
  first = open_tab("/")
  second = open_tab("/")
  first.click("Follow the next call")
  first.type("Library", "Kitchen")
  first.click("Follow the next call")
  second.click("Follow the next call")
  expect tray_calls(first).size == 1 and not first.is_disabled("Undo")
  first.click("Undo")
  expect tray_calls(first).is_empty()
  first.type("Library", "Imaging")
  expect tray_calls(first) == ["open(file_name)", "sniff(file)"]
  expect first.is_disabled("Undo") and first.is_disabled("Redo")
}

// What Undo and Redo would bring back in one tab and library, as numbers of calls in the tray.
data Stacks { back: List<Int> = [], forward: List<Int> = [] }

test "whatever two tabs do, each library has its own Undo and Redo in each tab" {
  set_time_limit(240s)
  titles: List<Text> = ["Imaging", "Kitchen"]
  tabs: List<BrowserTab> = [open_tab("/"), open_tab("/")]
  var rng = random.new(each(1, 2)), at = 0, last_chosen = 0
  var shelves = [0, 0], counts = [0, 0], stacks = Map<(Int, Int), Stacks>()
  for _ in 0..60 {
    if rng.below(4) == 0 { at = 1 - at }
    tab = tabs[at]
    here = copy shelves[at]
    before = copy counts[here]
    edit own = stacks.get_or_insert((at, here), Stacks {})
    match rng.below(16) {
      0..=3 if before < 6 => {
        tab.click("Follow the next call")
        own = Stacks { back: own.back + [before] }
        counts[here] += 1
      }
      4..=7 => {
        tab.press("ctrl+z")
        if own.back.pop() is some(count) {
          own.forward.push(before)
          counts[here] = count
        }
      }
      8..=10 => {
        tab.press("ctrl+shift+z")
        if own.forward.pop() is some(count) {
          own.back.push(before)
          counts[here] = count
        }
      }
      11 => {
        tab.reload()
        stacks.retain((key, _) => key.0 != at)
        shelves[at] = last_chosen
      }
      else => {
        last_chosen = 1 - here
        shelves[at] = last_chosen
        tab.type("Library", titles[last_chosen])
      }
    }

    if counts[here] != before { _ = stacks.swap_remove((1 - at, here)) }
    for index, shown in tabs {
      expected = stacks.get((index, shelves[index])) else Stacks {}
      expect shown.value("Library") == titles[shelves[index]].lower_ascii()
      expect tray_calls(shown).size == counts[shelves[index]]
      expect shown.is_disabled("Undo") == expected.back.is_empty()
      expect shown.is_disabled("Redo") == expected.forward.is_empty()
    }
  }
}

test "unheard work ends Undo for just its own library, whichever one the next change is to" {
  tab = open_tab("/")
  tab.click("Follow the next call")
  tab.type("Library", "Kitchen")
  tab.click("Follow the next call")
  theirs = tab.stored(:local, "workspaces")?.replace(`"goal":"Thumbnail"`, `"goal":"File"`)
  tab.store(:local, "workspaces", theirs, is_heard: false)
  if each(false, true) {
    tab.type("Library", "Imaging")
    tab.click("Undo")
    tab.type("Library", "Kitchen")
  }

  expect not tab.is_disabled("Undo")
  tab.click("Undo")
  expect tray_calls(tab).is_empty() and not tab.is_disabled("Redo")
  tab.type("Library", "Imaging")
  expect tab.value("I need") == "File" and tray_calls(tab) == ["open(file_name)"]
  expect tab.is_disabled("Undo") and tab.is_disabled("Redo")
}
