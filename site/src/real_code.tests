// What the page answers for lines that are pasted from real Python, Rust and TypeScript.
import json
import test_tabs { BrowserTab, css }
import ./page_helpers { missing, open_saved, pasted, pick, suggested, tray_things }
import ./rules/trail { Step, Trail }
import ./workspace { Workspace }

with test_tabs

test "an async function is awaited once, unless it has no result" {
  set_time_limit(120s)
  tab = pasted("""
    async def fetch(url: Url) -> Response
    Response.json() -> Data
    async function load(url: Url): Promise<Font>
    async def close(response: Response) -> None
    try Url -> Data
    try Url -> Font
    """)
  expect suggested(tab) == ["fetch(url)", "await(future_response)", "response.json()"]
  tab.click("Url → Font")
  expect suggested(tab) == ["load(url)", "await(promise_font)"]
  tab.type("Search", "close")
  expect tab.texts(css(".signature")) == ["close(response: Response)"]
}

test "so is one that's generic, or whose result may be None" {
  set_time_limit(120s)
  tab = pasted("""
    async def scan(folder: Folder) -> list[Image] | None
    async def last[T](items: list[T]) -> T
    show(Image) -> Window
    try Folder -> Window
    """)
  expect suggested(tab) == [
    "scan(folder)", "await(future_optional_list_image)", "unwrap(optional_list_image)",
    "last(list_image)", "await(future_image)", "show(image)",
  ]
}

const strings = """
  os.getcwd() -> Path
  read(Path) -> str
  static datetime.now() -> datetime
  socket.recv(self) -> Packet
  try Path -> bytes
  try Path -> Packet
  try Path -> datetime
  """

test "a method of str needs a string, whether or not it lists self, and wherever it stands" {
  set_time_limit(120s)
  line = each("str.encode() -> bytes", "str.encode(self) -> bytes")
  tab = pasted(each("{line}\n{strings}", "{strings}\n{line}"))
  expect suggested(tab) == ["read(path)", "str.encode()"] and tab.count(css(".unused")) == 0
}

test "a module and a static function need no receiver, and a method that lists self does" {
  set_time_limit(120s)
  tab = pasted("str.encode() -> bytes\n{strings}")
  expect tab.texts(css(".entry")) == ["bytes", "datetime", "Packet", "Path", "socket", "str"]
  tab.click("Path → Packet")
  expect missing(tab) == ["Missing socket", "for socket.recv"]
  tab.click("Remove path")
  expect tab.texts(css(".possible .signature"))
    == ["os.getcwd() → Path", "datetime.now() → datetime"]
}

test "a function that returns the type before its dot has to say static" {
  set_time_limit(120s)
  tab = pasted("str.encode() -> bytes\n{strings.replace("static ", "")}")
  tab.click("Path → datetime")
  expect tab.is_visible("datetime is out of reach")
}

const showing = """
  load(Path) -> Image | None
  show(image: Optional[Image]) -> Window
  try Path -> Window
  try Image -> Window
  """

test "a parameter that's written Optional[Image] takes an Image" {
  set_time_limit(120s)
  tab = pasted(showing)
  expect suggested(tab) == ["load(path)", "unwrap(optional_image)", "show(image)"]
  tab.click("Image → Window")
  expect suggested(tab) == ["show(image)"]
}

test "one that's written Optional<Image> takes the wrapper" {
  set_time_limit(120s)
  tab = pasted(showing.replace("[Image]", "<Image>"))
  expect suggested(tab) == ["load(path)", "show(optional_image)"]
}

const resizing = """
  fn resize(image: Image, size: Size) -> Thumbnail
  fn render(doc: Doc, size: Option<Size>) -> Page
  try Image -> Thumbnail
  try Doc -> Page
  """

test "a Size is what's missing, and its wrapper only where a function takes that" {
  set_time_limit(120s)
  wrapper = each("Option<Size>", "Promise<Size?>")
  tab = pasted(resizing.replace("Option<Size>", wrapper))
  expect missing(tab) == ["Missing Size", "for resize"]
  tab.click("Supply Size")
  expect suggested(tab) == ["resize(image, size)"]
  tab.click("Doc → Page")
  expect missing(tab) == ["Missing {wrapper.replace("Size?", "Optional<Size>")}", "for render"]
}

test "what makes the wrapper has its input named, until that function is avoided" {
  set_time_limit(120s)
  tab = pasted("{resizing}\nfn measure(screen: Screen) -> Option<Size>")
  expect missing(tab) == ["Missing Screen", "for measure"]
  for label in ["Supply Screen", "Avoid measure"] { tab.click(label) }

  expect missing(tab) == ["Missing Size", "for resize"]
}

test "a wrapper that's taken on the way is missing for that function, and gives the Size too" {
  set_time_limit(120s)
  tab = pasted("""
    fit(Size, Option<Size>) -> Frame
    draw(Image, Frame) -> Thumbnail
    try Image -> Thumbnail
    """)
  expect missing(tab) == ["Missing Option<Size>", "for fit"]
}

const lookalikes = """
  String.length() -> Count
  parse(text: string) -> Config
  write(Résumé) -> Resume
  """

test "Enter adds the type that was typed exactly, and otherwise the first that matches" {
  set_time_limit(120s)
  tab = pasted(lookalikes)
  pick(tab, "I have", "string")
  pick(tab, "I need", "Config")
  expect suggested(tab) == ["parse(string)"]
  for typed in ["String", "str"] {
    tab.click(css(".tray [aria-label='Remove string']"))
    pick(tab, "I have", typed)
    expect tray_things(tab) == ["string: String"]
  }
}

test "Enter chooses the goal that was typed exactly, whatever its accents" {
  set_time_limit(120s)
  tab = pasted(lookalikes)
  for typed in ["Resume", "Résumé"] {
    pick(tab, "I need", typed)
    expect tab.value("I need") == typed and tab.is_visible("{typed} is out of reach")
  }
}

const old_listing = """
  async def fetch(url: Url) -> Response
  str.encode() -> bytes
  show(image: Optional[Image]) -> Window
  blank() -> Image
  read(Url) -> str
  Image.letter(str) -> Image
  """

// Opens work from when the first three lines were read differently.
fn old_work(trail: Trail, rest: [Step] = [], named: [(Text, Text)] = []) -> BrowserTab {
  var work = Workspace { source: old_listing, goal: "Image" }
  work.advance(Trail { have: trail.have, steps: trail.steps + rest }, trail.steps.size)
  for (type_name, name) in named { work.name(type_name, name) }

  open_saved(`{"imaging":` + json.encode(work) + "}")
}

const old_fetch = Step { signature: "fetch(Url) -> Response", arguments: [:given("Url")] }
const blank = Step { signature: "blank() -> Image", arguments: [] }

test "old work opens with its listing whole, and without just the calls that have changed" {
  set_time_limit(120s)
  steps: List<Step> = [
    old_fetch,
    Step { signature: "str.encode() -> bytes", arguments: [] },
    blank,
    Step { signature: "show(Optional[Image]) -> Window", arguments: [:given("Optional[Image]")] },
  ]

  tab = old_work(Trail { have: ["Url", "Optional[Image]"], steps }, named: [("Url", "link")])
  expect tray_things(tab) == ["link: Url", "image: Image"]
  expect tab.is_visible("You've reached Image")
  tab.click("Edit signatures")
  expect tab.value("Signatures") == old_listing
}

test "a thing that old work loses takes its name along" {
  set_time_limit(120s)
  trail = Trail { have: ["Url", "Optional[Image]"], steps: [blank] }
  tab = old_work(trail, named: [("Optional[Image]", "image")])
  expect tray_things(tab) == ["url: Url", "image: Image"]
  tab.click("Rename url")
  tab.type("Name", "image")
  tab.click("Use this name")
  expect tray_things(tab) == ["image: Url", "image_2: Image"]
}

test "a suggestion in old work outlasts a lost call that it doesn't use, and being set aside" {
  set_time_limit(120s)
  rest: List<Step> = [
    Step { signature: "read(Url) -> str", arguments: [:given("Url")] },
    Step { signature: "Image.letter(str) -> Image", arguments: [:step(1), :step(2)] },
  ]

  tab = old_work(Trail { have: ["Url"], steps: [old_fetch, blank] }, rest: rest)
  expect suggested(tab) == ["read(url)", "image.letter(str)"]
  pick(tab, "I have", "Window")
  expect tab.is_visible("You've reached Image")
  tab.click("Remove window")
  expect suggested(tab) == ["read(url)", "image.letter(str)"]
}
