// What the page answers for lines that are pasted from real Python, Rust and TypeScript.
import test_tabs { BrowserTab, css, open_tab }

with test_tabs

fn pasted(source: Str) -> BrowserTab {
  tab = open_tab("/")
  tab.click("Paste your own")
  tab.type("Signatures", source)
  tab.click("Use these signatures")
  tab
}

fn suggested(tab: BrowserTab) -> List<Text> { tab.texts(css(".suggestion .call")) }

test "an async function is awaited once, unless it has no result" {
  set_time_limit(120s)
  tab = pasted("""
    async def fetch(url: Url) -> Response
    Response.json() -> Data
    async function load(url: Url): Promise<Font>
    async def close(response: Response) -> None
    try Url -> Data
    try Url -> Font
    """)
  expect suggested(tab) == ["fetch(url)", "await(future_response)", "response.json()"]
  tab.click("Url → Font")
  expect suggested(tab) == ["load(url)", "await(promise_font)"]
  tab.type("Search", "close")
  expect tab.texts(css(".signature")) == ["close(response: Response)"]
}

test "so is one that's generic, or whose result may be None" {
  set_time_limit(120s)
  tab = pasted("""
    async def scan(folder: Folder) -> list[Image] | None
    async def last[T](items: list[T]) -> T
    show(Image) -> Window
    try Folder -> Window
    """)
  expect suggested(tab) == [
    "scan(folder)", "await(future_optional_list_image)", "unwrap(optional_list_image)",
    "last(list_image)", "await(future_image)", "show(image)",
  ]
}
