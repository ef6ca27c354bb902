// What the page answers for lines that are pasted from real Python, Rust and TypeScript.
import test_tabs { css }
import ./page_helpers { missing, pasted, pick, revise, suggested, tray_calls, tray_things, unused }

with test_tabs

test "an async function is awaited once, unless it has no result" {
  set_time_limit(120s)
  tab = pasted("""
    async def fetch(url: Url) -> Response
    Response.json() -> Data
    async function load(url: Url): Promise<Font>
    async def close(response: Response) -> None
    try Url -> Data
    try Url -> Font
    """)
  expect suggested(tab) == ["fetch(url)", "await(future_response)", "response.json()"]
  tab.click("Url → Font")
  expect suggested(tab) == ["load(url)", "await(promise_font)"]
  tab.type("Search", "close")
  expect tab.texts(css(".signature")) == ["close(response: Response)"]
}

test "so is one that's generic, or whose result may be None" {
  set_time_limit(120s)
  tab = pasted("""
    async def scan(folder: Folder) -> list[Image] | None
    async def last[T](items: list[T]) -> T
    show(Image) -> Window
    try Folder -> Window
    """)
  expect suggested(tab) == [
    "scan(folder)", "await(future_optional_list_image)", "unwrap(optional_list_image)",
    "last(list_image)", "await(future_image)", "show(image)",
  ]
}

const strings = """
  os.getcwd() -> Path
  read(Path) -> str
  static datetime.now() -> datetime
  socket.recv(self) -> Packet
  try Path -> bytes
  try Path -> Packet
  try Path -> datetime
  """

test "a method of str needs a string, whether or not it lists self, and wherever it stands" {
  set_time_limit(120s)
  line = each("str.encode() -> bytes", "str.encode(self) -> bytes")
  tab = pasted(each("{line}\n{strings}", "{strings}\n{line}"))
  expect suggested(tab) == ["read(path)", "str.encode()"] and tab.count(css(".unused")) == 0
}

test "a module and a static function need no receiver, and a method that lists self does" {
  set_time_limit(120s)
  tab = pasted("str.encode() -> bytes\n{strings}")
  expect tab.texts(css(".entry")) == ["bytes", "datetime", "Packet", "Path", "socket", "str"]
  tab.click("Path → Packet")
  expect missing(tab) == ["Missing socket", "for socket.recv"]
  tab.click("Remove path")
  expect tab.texts(css(".possible .signature"))
    == ["os.getcwd() → Path", "datetime.now() → datetime"]
}

test "a function that returns the type before its dot has to say static" {
  set_time_limit(120s)
  tab = pasted("str.encode() -> bytes\n{strings.replace("static ", "")}")
  tab.click("Path → datetime")
  expect tab.is_visible("datetime is out of reach")
}

const showing = """
  load(Path) -> Image | None
  show(image: Optional[Image]) -> Window
  try Path -> Window
  try Image -> Window
  """

test "a parameter that's written Optional[Image] takes an Image" {
  set_time_limit(120s)
  tab = pasted(showing)
  expect suggested(tab) == ["load(path)", "unwrap(optional_image)", "show(image)"]
  tab.click("Image → Window")
  expect suggested(tab) == ["show(image)"]
}

test "one that's written Optional<Image> takes the wrapper" {
  set_time_limit(120s)
  tab = pasted(showing.replace("[Image]", "<Image>"))
  expect suggested(tab) == ["load(path)", "show(optional_image)"]
}

test "Unit can be made just while a line declares it" {
  set_time_limit(120s)
  units = "unit_named(Name) -> Unit\nmeasure(Unit) -> Quantity\ntry Name -> Quantity"
  tab = pasted(units)
  expect tab.is_visible("Quantity is out of reach")
  expect tab.texts(css(".gap .missing")) == ["Missing Unit"]
  revise(tab, "{units}\n{each("type Unit", "type Meter extends Unit")}")
  expect suggested(tab) == ["unit_named(name)", "measure(unit)"]
  tab.click("Follow all")
  expect tray_calls(tab).size == 2
  revise(tab, units)
  expect tray_things(tab) == ["name: Name"]
}

const unit_and_os = """
  os.name() -> Text
  async tick(Clock) -> Unit
  try Clock -> Text
  """

test "lines that are skipped as circles make neither Unit a result nor os a receiver" {
  set_time_limit(120s)
  tab = pasted("type Unit extends Unit\ntype os extends os\n{unit_and_os}")
  expect tab.texts(css(".entry")) == ["Clock", "Text"]
  expect suggested(tab) == ["os.name()"] and unused(tab) == ["Doesn't use clock."]
  expect tab.texts(css(".signature, .verdict"))
    == ["tick(Clock)", "Possible, but returns nothing", "os.name() → Text"]
  tab.click("Edit signatures")
  expect tab.texts(css(".problems li")) == [
    "Line 1: Extending Unit would make Unit its own ancestor.",
    "Line 2: Extending os would make os its own ancestor.",
  ]
}

test "lines that are accepted do both" {
  set_time_limit(120s)
  tab = pasted("type Unit\ntype os\n{unit_and_os}")
  expect missing(tab) == ["Missing os", "for os.name"]
  pick(tab, "I need", "Unit")
  expect suggested(tab) == ["tick(clock)", "await(future_unit)"]
}
