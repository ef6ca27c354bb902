// What the page says of a goal that's out of reach.
import test_tabs { css, open_tab }
import ./page_helpers { missing, pasted, pick, suggested, tray_calls }

with test_tabs

test "an unreachable goal names what's missing, and supplying that opens a way" {
  tab = open_tab("/")
  tab.click("FileName → ShareLink")
  expect tab.is_visible("ShareLink is out of reach") and suggested(tab).is_empty()
  expect tab.texts(css(".gap .missing")) == ["Missing Credentials", "Missing ApiKey"]
  expect tab.texts(css(".wanted")) == ["for sign_in", "for ApiKey.exchange"]
  tab.click("Supply ApiKey")
  expect tab.is_visible("7 calls to ShareLink")
  expect suggested(tab)[..2] == ["api_key.exchange()", "resume(token)"]
}

test "a set of two inputs is supplied whole, and what's followed and avoided stays" {
  tab = pasted("""
    open(Name) -> File
    quick(File) -> Link
    send(File, Key, Pin) -> Link
    try Name -> Link
    """)
  for label in ["Follow the next call", "Avoid quick", "Supply Key and Pin"] { tab.click(label) }

  expect tray_calls(tab) == ["open(name)"]
  expect suggested(tab) == ["send(file, key, pin)"]
}

const resizing = """
  fn resize(image: Image, size: Size) -> Thumbnail
  fn render(doc: Doc, size: Option<Size>) -> Page
  try Image -> Thumbnail
  try Doc -> Page
  """

test "a Size is what's missing, and its wrapper only where a function takes that" {
  set_time_limit(120s)
  wrapper = each("Option<Size>", "Promise<Size?>")
  tab = pasted(resizing.replace("Option<Size>", wrapper))
  expect missing(tab) == ["Missing Size", "for resize"]
  tab.click("Supply Size")
  expect suggested(tab) == ["resize(image, size)"]
  tab.click("Doc → Page")
  expect missing(tab) == ["Missing {wrapper.replace("Size?", "Optional<Size>")}", "for render"]
}

test "what makes the wrapper has its input named, until that function is avoided" {
  set_time_limit(120s)
  tab = pasted("{resizing}\nfn measure(screen: Screen) -> Option<Size>")
  expect missing(tab) == ["Missing Screen", "for measure"]
  for label in ["Supply Screen", "Avoid measure"] { tab.click(label) }

  expect missing(tab) == ["Missing Size", "for resize"]
}

test "a wrapper that's taken on the way is missing for that function, and gives the Size too" {
  set_time_limit(120s)
  tab = pasted("""
    fit(Size, Option<Size>) -> Frame
    draw(Image, Frame) -> Thumbnail
    try Image -> Thumbnail
    """)
  expect missing(tab) == ["Missing Option<Size>", "for fit"]
}

test "the goal itself is missing once the step that opens its wrapper is avoided" {
  set_time_limit(120s)
  tab = pasted("async def str.load(self, size: Optional[Size]) -> Image | None")
  pick(tab, "I have", "str")
  pick(tab, "I need", "Image")
  expect missing(tab) == ["Missing Size", "for str.load"]
  tab.click("Supply Size")
  expect suggested(tab)
    == ["str.load(size)", "await(future_optional_image)", "unwrap(optional_image)"]
  tab.click("Avoid await")
  expect missing(tab) == ["Missing Image"]
}

test "just three sets are named, and one whose result has to be opened comes after the others" {
  set_time_limit(120s)
  tab = pasted("async a(Key) -> Door\nb(Pin) -> Door?\nc(Card) -> Door\nd(Face) -> Door")
  pick(tab, "I need", "Door")
  expect missing(tab) == ["Missing Card", "for c", "Missing Face", "for d", "Missing Key", "for a"]
}
