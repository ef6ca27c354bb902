import test_tabs { css, open_tab }
import ../page_helpers { pasted, pick, suggested, tray_things }

with test_tabs

test "a goal is chosen by typing, kept if that's abandoned, and dropped if it's erased" {
  tab = open_tab("/")
  pick(tab, "I need", "file")
  expect tab.is_visible("1 call to File")
  tab.type("I need", "Pos")
  tab.focus("Search")
  expect tab.value("I need") == "File"
  tab.type("I need", "")
  tab.focus("Search")
  expect tab.is_visible("No goal yet")
}

const lookalikes = """
  String.length() -> Count
  parse(text: string) -> Config
  write(Résumé) -> Resume
  """

test "Enter adds the type that was typed exactly, and otherwise the first that matches" {
  set_time_limit(120s)
  tab = pasted(lookalikes)
  pick(tab, "I have", "string")
  pick(tab, "I need", "Config")
  expect suggested(tab) == ["parse(string)"]
  for typed in ["String", "str"] {
    tab.click(css(".tray [aria-label='Remove string']"))
    pick(tab, "I have", typed)
    expect tray_things(tab) == ["string: String"]
  }
}

test "Enter chooses the goal that was typed exactly, whatever its accents" {
  set_time_limit(120s)
  tab = pasted(lookalikes)
  for typed in ["Resume", "Résumé"] {
    pick(tab, "I need", typed)
    expect tab.value("I need") == typed and tab.is_visible("{typed} is out of reach")
  }
}
