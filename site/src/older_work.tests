// Work that an earlier version of the page saved.
import json
import test_tabs { BrowserTab, css }
import ./page_helpers { open_saved, pick, rename, suggested, tray_calls, tray_names, tray_things }
import ./rules/trail { Step, Trail }
import ./workspace { Workspace }

with test_tabs

test "a workspace that was saved without a plan still opens" {
  step = `{"signature":"f(A) -> B","arguments":[{"given":"A"}]}`
  tab = open_saved(
    `{"imaging":{"source":"f(A) -> B\ng(B) -> C","trail":{"have":["A"],"steps":[`
      + step
      + `]},"goal":"C","avoided":[]}}`
  )
  expect tab.texts(css(".call")) == ["f(a)", "g(b)"] and tab.is_visible("1 call to C")
}

// This was saved before things had names, halfway through a suggestion. The tray has an Image
// already, so a fresh answer would say that the goal is reached.
fn open_old_work() -> BrowserTab {
  trail = `{"have":["Caption"],"steps":[{"signature":"blank() -> Image","arguments":[]}]}`
  open_saved(
    `{"imaging":{"source":"blank() -> Image\nImage.letter(Caption) -> Image","trail":`
      + trail
      + `,"goal":"Image","avoided":[],"plan":{"trail":`
      + trail
      + `,"goal":"Image","avoided":[],"steps":[{"signature":"Image.letter(Caption) -> Image",`
      + `"arguments":[{"step":0},{"given":"Caption"}]}]}}}`
  )
}

test "old work opens with the page's own names, and naming doesn't set its suggestion aside" {
  tab = open_old_work()
  expect tray_names(tab) == ["caption", "image"] and suggested(tab) == ["image.letter(caption)"]
  expect tab.count(css("[aria-label^=Rename]")) == 1
  rename(tab, "caption", "image")
  expect tray_names(tab) == ["image", "image_2"] and suggested(tab) == ["image_2.letter(image)"]
  tab.click("Follow all")
  expect tray_calls(tab) == ["blank()", "image_2.letter(image)"]
  expect tab.texts(css(".outcome")) == ["image_3 is what you need."]
}

test "work that was saved when T was just a name opens without it" {
  tab = open_saved(
    `{"imaging":{"source":"List<T>.first() -> T\nf(Db) -> List<Row>","trail":{"have":`
      + `["Db","List<T>"],"steps":[{"signature":"List<T>.first() -> T","arguments":[{"given":`
      + `"List<T>"}]},{"signature":"f(Db) -> List<Row>","arguments":[{"given":"Db"}]}]},`
      + `"goal":"T","avoided":[]}}`
  )
  expect tray_things(tab) == ["db: Db", "list_row: List<Row>"]
  expect tab.is_visible("No goal yet")
}

const old_listing = """
  async def fetch(url: Url) -> Response
  str.encode() -> bytes
  show(image: Optional[Image]) -> Window
  blank() -> Image
  read(Url) -> str
  Image.letter(str) -> Image
  """

// Opens work from when the first three lines were read differently.
fn old_work(trail: Trail, rest: [Step] = [], named: [(Text, Text)] = []) -> BrowserTab {
  var work = Workspace { source: old_listing, goal: "Image" }
  work.advance(Trail { have: trail.have, steps: trail.steps + rest }, trail.steps.size)
  for (type_name, name) in named { work.name(type_name, name) }

  open_saved(`{"imaging":` + json.encode(work) + "}")
}

const old_fetch = Step { signature: "fetch(Url) -> Response", arguments: [:given("Url")] }
const blank = Step { signature: "blank() -> Image", arguments: [] }

test "old work opens with its listing whole, and without just the calls that have changed" {
  set_time_limit(120s)
  steps: List<Step> = [
    old_fetch,
    Step { signature: "str.encode() -> bytes", arguments: [] },
    blank,
    Step { signature: "show(Optional[Image]) -> Window", arguments: [:given("Optional[Image]")] },
  ]

  tab = old_work(Trail { have: ["Url", "Optional[Image]"], steps }, named: [("Url", "link")])
  expect tray_things(tab) == ["link: Url", "image: Image"]
  expect tab.is_visible("You've reached Image")
  tab.click("Edit signatures")
  expect tab.value("Signatures") == old_listing
}

test "a thing that old work loses takes its name along" {
  set_time_limit(120s)
  trail = Trail { have: ["Url", "Optional[Image]"], steps: [blank] }
  tab = old_work(trail, named: [("Optional[Image]", "image")])
  expect tray_things(tab) == ["url: Url", "image: Image"]
  tab.click("Rename url")
  tab.type("Name", "image")
  tab.click("Use this name")
  expect tray_things(tab) == ["image: Url", "image_2: Image"]
}

test "a suggestion in old work outlasts a lost call that it doesn't use, and being set aside" {
  set_time_limit(120s)
  rest: List<Step> = [
    Step { signature: "read(Url) -> str", arguments: [:given("Url")] },
    Step { signature: "Image.letter(str) -> Image", arguments: [:step(1), :step(2)] },
  ]

  tab = old_work(Trail { have: ["Url"], steps: [old_fetch, blank] }, rest: rest)
  expect suggested(tab) == ["read(url)", "image.letter(str)"]
  pick(tab, "I have", "Window")
  expect tab.is_visible("You've reached Image")
  tab.click("Remove window")
  expect suggested(tab) == ["read(url)", "image.letter(str)"]
}
