// Generic types as the page shows them.
import test_tabs { BrowserTab, css, open_tab }

with test_tabs

fn pasted(source: Str) -> BrowserTab {
  tab = open_tab("/")
  tab.click("Paste your own")
  tab.type("Signatures", source)
  tab.click("Use these signatures")
  tab
}

fn revise(tab: BrowserTab, source: Str) {
  tab.click("Edit signatures")
  tab.type("Signatures", source)
  tab.click("Use these signatures")
}

fn aim_at(tab: BrowserTab, name: Str) {
  tab.click(css(".entry", text: name))
  tab.click("I need this")
}

fn suggested(tab: BrowserTab) -> List<Text> { tab.texts(css(".suggestion .call")) }
fn avoided(tab: BrowserTab) -> List<Text> { tab.texts(css(".avoided code")) }

const python = """
  Folder.list() -> list[FileName]
  def first[Item](items: list[Item]) -> Item:
  find(name: FileName | None) -> Image | None
  try Folder -> Image
  """

test "avoiding a generic function avoids the uses that an edit gives it, whatever its variable" {
  tab = pasted(python)
  expect suggested(tab)
    == ["folder.list()", "first(list_file_name)", "find(file_name)", "unwrap(optional_image)"]
  tab.click("Avoid first")
  source = "{python}\nFolder.links() -> list[Url]"
  revise(tab, source)
  aim_at(tab, "Url")
  expect tab.is_visible("Url is out of reach") and avoided(tab) == ["first"]
  revise(tab, source.replace("Item", "Thing"))
  tab.reload()
  expect tab.is_visible("Url is out of reach") and avoided(tab) == ["first"]
  tab.click("Allow first")
  expect suggested(tab) == ["folder.links()", "first(list_url)"] and avoided(tab).is_empty()
}

test "await is avoided for a Future too, even after an edit that left it no use" {
  tab = pasted("f(Url) -> Promise<Page>\ntry Url -> Page")
  tab.click("Avoid await")
  revise(tab, "f(Url) -> Page")
  revise(tab, "f(Url) -> Future[Page]")
  expect tab.is_visible("Page is out of reach") and avoided(tab) == ["await"]
  tab.click("Allow await")
  expect suggested(tab) == ["f(url)", "await(future_page)"]
}

test "a plain function stays avoided when it becomes a use, and is allowed with the other uses" {
  base = "rows(Db) -> List<Row>\nkeys(Db) -> List<Key>\ntry Db -> Row"
  tab = pasted("{base}\nList<Row>.first() -> Row")
  tab.click("Avoid List<Row>.first")
  revise(tab, "{base}\nList<T>.first() -> T")
  expect tab.is_visible("Row is out of reach") and avoided(tab) == ["List<Row>.first"]
  aim_at(tab, "Key")
  tab.click("Avoid List<Key>.first")
  expect tab.is_visible("Key is out of reach") and avoided(tab) == ["List<T>.first"]
  tab.click("Allow List<T>.first")
  aim_at(tab, "Row")
  expect suggested(tab) == ["rows(db)", "list_row.first()"] and avoided(tab).is_empty()
}
