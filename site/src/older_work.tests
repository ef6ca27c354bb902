// Work that an earlier version of the page saved. It's literal text, so that it doesn't change when
// today's types do.
import test_tabs { BrowserTab, css }
import ./page_helpers {
  avoided, open_saved, pick, rename, revise, suggested, tray_calls, tray_names, tray_things,
}

with test_tabs

test "a workspace that was saved without a plan still opens" {
  step = `{"signature":"f(A) -> B","arguments":[{"given":"A"}]}`
  tab = open_saved(
    `{"imaging":{"source":"f(A) -> B\ng(B) -> C","trail":{"have":["A"],"steps":[`
      + step
      + `]},"goal":"C","avoided":[]}}`
  )
  expect tab.texts(css(".call")) == ["f(a)", "g(b)"] and tab.is_visible("1 call to C")
}

// This was saved before things had names, halfway through a suggestion. The tray has an Image
// already, so a fresh answer would say that the goal is reached.
fn open_unnamed_work() -> BrowserTab {
  trail = `{"have":["Caption"],"steps":[{"signature":"blank() -> Image","arguments":[]}]}`
  open_saved(
    `{"imaging":{"source":"blank() -> Image\nImage.letter(Caption) -> Image","trail":`
      + trail
      + `,"goal":"Image","avoided":[],"plan":{"trail":`
      + trail
      + `,"goal":"Image","avoided":[],"steps":[{"signature":"Image.letter(Caption) -> Image",`
      + `"arguments":[{"step":0},{"given":"Caption"}]}]}}}`
  )
}

test "old work opens with the page's own names, and naming doesn't set its suggestion aside" {
  tab = open_unnamed_work()
  expect tray_names(tab) == ["caption", "image"] and suggested(tab) == ["image.letter(caption)"]
  expect tab.count(css("[aria-label^=Rename]")) == 1
  rename(tab, "caption", "image")
  expect tray_names(tab) == ["image", "image_2"] and suggested(tab) == ["image_2.letter(image)"]
  tab.click("Follow all")
  expect tray_calls(tab) == ["blank()", "image_2.letter(image)"]
  expect tab.texts(css(".outcome")) == ["image_3 is what you need."]
}

test "work that was saved when T was just a name opens without it" {
  tab = open_saved(
    `{"imaging":{"source":"List<T>.first() -> T\nf(Db) -> List<Row>","trail":{"have":`
      + `["Db","List<T>"],"steps":[{"signature":"List<T>.first() -> T","arguments":[{"given":`
      + `"List<T>"}]},{"signature":"f(Db) -> List<Row>","arguments":[{"given":"Db"}]}]},`
      + `"goal":"T","avoided":[]}}`
  )
  expect tray_things(tab) == ["db: Db", "list_row: List<Row>"]
  expect tab.is_visible("No goal yet")
}

// The first three lines were read differently when the work below was saved.
const old_listing = `async def fetch(url: Url) -> Response\nstr.encode() -> bytes\n`
  + `show(image: Optional[Image]) -> Window\nblank() -> Image\nread(Url) -> str\n`
  + `Image.letter(str) -> Image`

const old_fetch = `{"signature":"fetch(Url) -> Response","arguments":[{"given":"Url"}]}`
const blank = `{"signature":"blank() -> Image","arguments":[]}`

// Opens work on that listing, with the `rest` of a suggestion that leads to an Image.
fn open_old_work(trail: Str, rest: Str = "", names: Str = "") -> BrowserTab {
  choices = `"trail":` + trail + `,"goal":"Image","avoided":[]`
  plan = `"plan":{` + choices + `,"steps":[` + rest + `]}`
  named = `"names":{"by_type":{` + names + `}}`
  open_saved(`{"imaging":{"source":"` + old_listing + `",` + "{choices},{plan},{named}" + `}}`)
}

test "old work opens with its listing whole, and without just the calls that have changed" {
  set_time_limit(120s)
  encode = `{"signature":"str.encode() -> bytes","arguments":[]}`
  show = `{"signature":"show(Optional[Image]) -> Window","arguments":[{"given":"Optional[Image]"}]}`
  tab = open_old_work(
    `{"have":["Url","Optional[Image]"],"steps":[` + "{old_fetch},{encode},{blank},{show}" + `]}`,
    names: `"Url":"link"`,
  )
  expect tray_things(tab) == ["link: Url", "image: Image"]
  expect tab.is_visible("You've reached Image")
  tab.click("Edit signatures")
  expect tab.value("Signatures") == old_listing.replace(`\n`, "\n")
}

test "a thing that old work loses takes its name along" {
  set_time_limit(120s)
  trail = `{"have":["Url","Optional[Image]"],"steps":[` + blank + `]}`
  tab = open_old_work(trail, names: `"Optional[Image]":"image"`)
  expect tray_things(tab) == ["url: Url", "image: Image"]
  rename(tab, "url", "image")
  expect tray_things(tab) == ["image: Url", "image_2: Image"]
}

test "a suggestion in old work outlasts a lost call that it doesn't use, and being set aside" {
  set_time_limit(120s)
  tab = open_old_work(
    `{"have":["Url"],"steps":[` + "{old_fetch},{blank}" + `]}`,
    rest: `{"signature":"read(Url) -> str","arguments":[{"given":"Url"}]},`
      + `{"signature":"Image.letter(str) -> Image","arguments":[{"step":1},{"step":2}]}`,
  )
  expect suggested(tab) == ["read(url)", "image.letter(str)"]
  pick(tab, "I have", "Window")
  expect tab.is_visible("You've reached Image")
  tab.click("Remove window")
  expect suggested(tab) == ["read(url)", "image.letter(str)"]
}

const fetching = "async def fetch(url: Url) -> Response\nResponse.json() -> Data\nopen(Name) -> Url"

const opened_name = `"trail":{"have":["Name"],`
  + `"steps":[{"signature":"open(Name) -> Url","arguments":[{"given":"Name"}]}]}`

// Opens work from before `async` gave a Future. That change takes nothing out of its tray.
fn open_before_futures(choices: Str) -> BrowserTab {
  source = fetching.replace("\n", `\n`)
  open_saved(`{"imaging":{"source":"` + source + `",` + "{opened_name},{choices}" + `}}`)
}

const avoiding_old_fetch = `"goal":"Data","avoided":["fetch(Url) -> Response"]`

test "a function that now reads differently is neither kept to nor avoided" {
  set_time_limit(120s)
  following = `"goal":"Data","avoided":[],"plan":{`
    + opened_name
    + `,"goal":"Data","avoided":[],"steps":[`
    + `{"signature":"fetch(Url) -> Response","arguments":[{"step":0}]},`
    + `{"signature":"Response.json() -> Data","arguments":[{"step":1}]}]}`
  tab = open_before_futures(each(following, Text(avoiding_old_fetch)))
  expect tray_things(tab) == ["name: Name", "url: Url"] and tray_calls(tab) == ["open(name)"]
  expect suggested(tab) == ["fetch(url)", "await(future_response)", "response.json()"]
  expect avoided(tab).is_empty()
}

test "while its tray is whole, the next edit can bring back what old work avoided, or its goal" {
  set_time_limit(120s)
  tab = open_before_futures(avoiding_old_fetch.replace("Data", "Page"))
  expect tab.is_visible("No goal yet") and avoided(tab).is_empty()
  revise(tab, fetching.replace("async ", "").replace("Data", "Page"))
  expect tab.is_visible("Page is out of reach") and avoided(tab) == ["fetch"]
}
