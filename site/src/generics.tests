// Generic types as the page shows them.
import test_tabs { BrowserTab, css }
import ./page_helpers { avoided, pasted, pick, revise, suggested, tray_calls }

with test_tabs

fn aim_at(tab: BrowserTab, name: Str) {
  tab.click(css(".entry", text: name))
  tab.click("I need this")
}

const python = """
  Folder.list() -> list[FileName]
  def first[Item](items: list[Item]) -> Item:
  find(name: FileName | None) -> Image | None
  try Folder -> Image
  """

test "a way leads through promises, and its one missing input is at its start" {
  set_time_limit(120s)
  tab = pasted("""
    fetch(url: Url): Promise<Response>
    Response.blob(): Promise<Blob>
    async function createImageBitmap(image: Blob): Promise<ImageBitmap>
    try Url -> ImageBitmap
    """)
  expect tab.count(css(".suggestion .built-in")) == 3
  for label in ["As code", "Copy code", "Close", "Remove url"] { tab.click(label) }

  expect tab.copied() == """
    # Given url: Url
    promise_response = fetch(url)
    response = await(promise_response)
    promise_blob = response.blob()
    blob = await(promise_blob)
    promise_image_bitmap = createImageBitmap(blob)
    image_bitmap = await(promise_image_bitmap)
    """
  expect tab.texts(css(".gap .missing")) == ["Missing Url"]
}

test "await and unwrap open what a generic function returns, though no line has what's inside" {
  set_time_limit(120s)
  tab = pasted("""
    connect(DatabaseUrl) -> Repository<User>
    Repository<T>.findOne(id: Id): Promise<T | null>
    Repository<T>.all(): Promise<List<T>>
    List<T>.first() -> T
    try DatabaseUrl -> User
    """)
  expect suggested(tab) == [
    "connect(database_url)", "repository_user.all()", "await(promise_list_user)",
    "list_user.first()",
  ]
  expect tab.texts(css(".entry")).has("List<User>")
  tab.click("Avoid Repository<User>.all")
  tab.click(css(".entry", text: "Id"))
  tab.click("I have this")
  expect suggested(tab) == [
    "connect(database_url)", "repository_user.findOne(id)", "await(promise_optional_user)",
    "unwrap(optional_user)",
  ]
}

test "what await gives has its generic parents, and their functions" {
  set_time_limit(120s)
  tab = pasted("""
    scan(Paper) -> Feed<Page>
    Feed<T>.drain() -> Future<Stack<T>>
    type Stack<T> extends List<T>
    List<T>.first() -> T
    try Paper -> Page
    """)
  expect suggested(tab)
    == ["scan(paper)", "feed_page.drain()", "await(future_stack_page)", "stack_page.first()"]
}

const iterators = """
  Folder.list() -> List<FileName>
  List<T>.iter() -> Iterator<T>
  Iterator<T>.next() -> T?
  open(FileName) -> Result<Image, Error>
  try Folder -> Image
  """

const to_image: List<Text> = [
  "folder.list()", "list_file_name.iter()", "iterator_file_name.next()",
  "unwrap(optional_file_name)", "open(file_name)", "unwrap(result_image_error)",
]

test "the index and the entries have uses, and unwrap gives way to the listing's own function" {
  set_time_limit(120s)
  tab = pasted(iterators)
  expect suggested(tab) == to_image
  expect tab.texts(css(".entry")) == [
    "FileName",
    "Folder",
    "Image",
    "Iterator<FileName>",
    "List<FileName>",
    "Optional<FileName>",
    "Result<Image, Error>",
  ]
  tab.click(css(".entry", text: "FileName"))
  expect tab.texts(css(".makers .signature, .makers .note"))
    == ["unwrap(Optional<FileName>) → FileName", "On the way to your goal. Built in."]
  revise(tab, "{iterators}\nOptional<T>.get() -> T")
  expect tab.texts(css(".makers .signature, .makers .note"))
    == ["Optional<FileName>.get() → FileName", "On the way to your goal."]
  expect suggested(tab) == to_image[..3] + ["optional_file_name.get()"] + to_image[4..]
}

test "renaming a variable keeps the tray and the suggestion, as does writing a use out" {
  set_time_limit(120s)
  tab = pasted(iterators)
  for _ in 0..2 { tab.click("Follow the next call") }

  renamed = iterators.replace("T", "U")
  revise(tab, renamed)
  for _ in 0..2 {
    expect tray_calls(tab) == to_image[..2] and suggested(tab) == to_image[2..]
    tab.reload()
  }

  tab.click("Edit signatures")
  tab.type(
    "Signatures",
    "{renamed}\nList<X>.iter() -> Iterator<X>\nList<FileName>.iter() -> Iterator<FileName>",
  )
  expect tab.texts(css(".problems li")) == ["Line 6: This repeats line 2."]
  tab.click("Use these signatures")
  tab.click(css(".entry", text: "List<FileName>"))
  expect tab.texts(css(".users b")) == ["iter"] and tray_calls(tab) == to_image[..2]
  revise(tab, renamed.lines().filter(line => not line.contains("iter")).join("\n"))
  expect tray_calls(tab) == ["folder.list()"]
}

test "a Stack is a List of the same type, and a List of Bitmaps isn't one of Images" {
  set_time_limit(120s)
  source = """
    type Bitmap extends Image
    type Stack<T> extends List<T>
    scan(Paper) -> Stack<Bitmap>
    List<T>.first() -> T
    frame(Image) -> Picture
    collage(List<Image>) -> Poster
    type List<T> extends Stack<T>
    try Paper -> Picture
    """
  tab = pasted(source)
  expect suggested(tab) == ["scan(paper)", "stack_bitmap.first()", "frame(bitmap)"]
  aim_at(tab, "Poster")
  expect tab.is_visible("Poster is out of reach")
  expect tab.texts(css(".gap .missing")) == ["Missing List<Image>"]
  tab.click("Edit signatures")
  tab.type("Signatures", "{source}\nlistOf<T>(item: T) -> List<T>")
  expect tab.texts(css(".problems li"))
    == ["Line 7: Extending Stack<T> would make List<T> its own ancestor."]
  tab.click("Use these signatures")
  expect suggested(tab)
    == ["scan(paper)", "stack_bitmap.first()", "listOf(bitmap)", "collage(list_image)"]
}

test "“Possible now” lists just the uses that the tray allows" {
  tab = pasted("""
    type Bitmap extends Image
    type List<Bitmap>
    type List<Image>
    List<T>.plus(item: T) -> List<T>
    try List<Image>, Bitmap -> Image
    try List<Bitmap>, Image -> Image
    """)
  expect tab.texts(css(".signature")) == ["List<Image>.plus(item: Image) → List<Image>"]
  tab.click("List<Bitmap>, Image → Image")
  expect tab.count(css(".signature")) == 0
}

test "each line that might make anything is reported, and a generic function is counted once" {
  set_time_limit(120s)
  tab = pasted("type List<Row>\ntype List<Key>\nList<T>.first() -> T\nf() -> Promise<A>\ntype A")
  tab.click("Edit signatures")
  expect tab.texts(css(".tally")) == ["2 functions and 6 types."]
  lines = """
    parse<T>(Text) -> T
    empty() -> List<T>
    log<T>(T)
    mix(List<A>, Set<B>) -> Text
    top<T extends Image>(List<T>) -> T
    pick() -> Image | Text
    type Box<T> extends List<U>
    f() -> A
    """
  tab.type("Signatures", lines)
  expect tab.texts(css(".tally")) == ["1 function and 1 type. 7 lines will be skipped."]
  tab.type("Signatures", "empty() -> List<T>\ntype T")
  expect tab.texts(css(".tally")) == ["1 function and 2 types."]
}

test "nesting stops at what's written, and nothing is made of void" {
  tab = pasted("pages() -> List<Page>\nList<T>.chunks() -> List<List<T>>\nclose() -> Promise<void>")
  expect tab.texts(css(".entry"))
    == ["List<List<List<Page>>>", "List<List<Page>>", "List<Page>", "Promise<void>"]
  tab.click(css(".entry", text: "Promise<void>"))
  expect tab.is_visible("No function accepts one.")
  tab.type("Search", "chunks")
  expect tab.texts(css(".signature, .verdict"))
    == ["List<T>.chunks() → List<List<T>>", "Generic, with 2 uses"]
}

test "a search shows a generic function as it's written, even in a listing with no types" {
  tab = pasted("def first[Item](items: list[Item]) -> Item:  # The head.")
  tab.type("Search", "first")
  expect tab.is_visible("0 types and 1 function") and tab.count(css(".signature a")) == 0
  expect tab.texts(css(".signature, .note, .verdict"))
    == ["first[Item](items: list[Item]) → Item", "The head.", "Generic, with no use"]
  tab.type("Search", "await")
  expect tab.texts(css(".signature, .note")) == ["await(Promise<T> | Future<T>) → T", "Built in."]
}

test "avoiding a generic function avoids the uses that an edit gives it, whatever its variable" {
  set_time_limit(120s)
  tab = pasted(python)
  expect suggested(tab)
    == ["folder.list()", "first(list_file_name)", "find(file_name)", "unwrap(optional_image)"]
  tab.click("Avoid first")
  source = "{python}\nFolder.links() -> list[Url]"
  revise(tab, source)
  aim_at(tab, "Url")
  expect tab.is_visible("Url is out of reach") and avoided(tab) == ["first"]
  tab.type("Search", "first")
  expect tab.texts(css(".signature")) == ["first[Item](items: list[Item]) → Item"]
  revise(tab, source.replace("Item", "Thing"))
  tab.reload()
  expect tab.is_visible("Url is out of reach") and avoided(tab) == ["first"]
  tab.click("Allow first")
  expect suggested(tab) == ["folder.links()", "first(list_url)"] and avoided(tab).is_empty()
}

test "await is avoided for a Future too, even after an edit that left it no use" {
  set_time_limit(120s)
  tab = pasted("f(Url) -> Promise<Page>\ntry Url -> Page")
  tab.click("Avoid await")
  revise(tab, "f(Url) -> Page")
  revise(tab, "f(Url) -> Future[Page]")
  expect tab.is_visible("Page is out of reach") and avoided(tab) == ["await"]
  tab.click("Allow await")
  expect suggested(tab) == ["f(url)", "await(future_page)"]
}

test "a plain function stays avoided when it becomes a use, and is allowed with the other uses" {
  set_time_limit(120s)
  base = "rows(Db) -> List<Row>\nkeys(Db) -> List<Key>\ntry Db -> Row"
  tab = pasted("{base}\nList<Row>.first() -> Row")
  tab.click("Avoid List<Row>.first")
  revise(tab, "{base}\nList<T>.first() -> T")
  expect tab.is_visible("Row is out of reach") and avoided(tab) == ["List<Row>.first"]
  aim_at(tab, "Key")
  tab.click("Avoid List<Key>.first")
  expect tab.is_visible("Key is out of reach") and avoided(tab) == ["List<T>.first"]
  tab.click("Allow List<T>.first")
  aim_at(tab, "Row")
  expect suggested(tab) == ["rows(db)", "list_row.first()"] and avoided(tab).is_empty()
}
