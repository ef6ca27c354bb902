// A suggestion that's followed a call at a time: when it's kept to, set aside or forgotten.
import test_tabs { BrowserTab, css, open_tab }
import ./page_helpers {
  follow_by_hand, pasted, pick, rename, revise, suggested, to_thumbnail, tray_calls, unused,
}

with test_tabs

// Once the thumbnail is made it's the newest Bitmap, so a fresh search would look for the face
// there.
test "following one call at a time makes the very calls that were first shown" {
  tab = open_tab("/?type=Avatar")
  tab.click("I need this")
  shown = suggested(tab)
  expect shown == to_thumbnail + ["bitmap.find_face()", "thumbnail.round(face)"]
  for _ in shown { tab.click("Follow the next call") }

  expect tray_calls(tab) == shown
}

const lettering = "blank() -> Image\nImage.letter(Caption) -> Image\ntry Caption -> Image"

fn halfway_through(source: Str) -> BrowserTab {
  tab = pasted(source)
  tab.click("Follow the next call")
  tab
}

test "a suggestion that's followed a call at a time runs to its end" {
  tab = pasted(lettering)
  expect suggested(tab) == ["blank()", "image.letter(caption)"]
  tab.click("Follow the next call")
  expect suggested(tab) == ["image.letter(caption)"] and tab.is_visible("1 call to Image")
  tab.click("Follow the next call")
  expect tab.is_visible("You've reached Image")
  expect tab.texts(css(".outcome")) == ["image_2 is what you need."]
}

test "Undo and a reload don't cut a suggestion short" {
  tab = pasted(lettering)
  tab.click("Follow the next call")
  tab.click("Follow the next call")
  tab.click("Undo")
  expect suggested(tab) == ["image.letter(caption)"]
  tab.reload()
  expect suggested(tab) == ["image.letter(caption)"]
}

test "a goal in the tray is reached if no suggestion is being followed" {
  tab = pasted(lettering)
  tab.click("Follow the next call")
  tab.click("Avoid Image.letter")
  expect tab.texts(css(".outcome")) == ["image is what you need."]
  tab.click("Allow Image.letter")
  expect suggested(tab) == ["image.letter(caption)"]

  tab.click("Caption → Image")
  follow_by_hand(tab, "blank")
  expect tab.texts(css(".outcome")) == ["image is what you need."]
}

test "a suggestion goes on if its next call is made by hand" {
  tab = pasted("{lettering.replace("(Caption)", "(Caption, Font)")}\nsystem() -> Font")
  tab.click("Follow the next call")
  follow_by_hand(tab, "system")
  expect suggested(tab) == ["image.letter(caption, font)"]
}

test "the next call is made by hand as it's shown, even if something newer would fit" {
  tab = open_tab("/?type=Avatar")
  tab.click("I need this")
  for _ in to_thumbnail { tab.click("Follow the next call") }

  tab.type("Search", "find_face")
  tab.click("Follow Bitmap.find_face")
  expect tray_calls(tab).last() == "bitmap.find_face()"
  expect suggested(tab) == ["thumbnail.round(face)"]
}

test "a suggestion is set aside for another goal, and returns with its own, even after a reload" {
  tab = halfway_through(lettering)
  pick(tab, "I need", "Caption")
  expect tab.texts(css(".outcome")) == ["caption is what you need."]
  if each(false, true) { tab.reload() }
  pick(tab, "I need", "Image")
  expect suggested(tab) == ["image.letter(caption)"] and tab.is_visible("1 call to Image")
}

test "another goal is answered afresh, even if the old suggestion would end in it too" {
  tab = halfway_through("{lettering}\ntype Image extends Picture")
  pick(tab, "I need", "Picture")
  expect tab.is_visible("You've reached Picture")
}

test "a suggestion is set aside while the tray differs, and returns when it's as it was" {
  tab = halfway_through("{lettering}\ntype Key")
  pick(tab, "I have", "Key")
  expect tab.texts(css(".outcome")) == ["image is what you need."]
  tab.click("Remove key")
  expect suggested(tab) == ["image.letter(caption)"]
  follow_by_hand(tab, "blank")
  expect tab.texts(css(".outcome")) == ["image_2 is what you need."]
  tab.click("Remove image_2")
  expect suggested(tab) == ["image.letter(caption)"]
}

test "it returns when the same functions are avoided again, in whatever order" {
  tab = pasted("print(Caption) -> Image\nstamp(Caption) -> Image\n{lettering}")
  for label in ["Avoid print", "Avoid stamp", "Follow the next call", "Allow print"] {
    tab.click(label)
  }

  expect tab.texts(css(".outcome")) == ["image is what you need."]
  tab.click("Remove image")
  tab.click("Avoid print")
  follow_by_hand(tab, "blank")
  expect suggested(tab) == ["image.letter(caption)"]
}

test "it's forgotten if an edit takes one of its calls, even if that's put back" {
  set_time_limit(120s)
  tab = halfway_through(lettering)
  for source in [lettering.replace("letter", "stamp"), lettering] {
    revise(tab, source)
    expect tab.texts(css(".outcome")) == ["image is what you need."]
  }

  tab.click("Undo")
  tab.click("Undo")
  expect suggested(tab) == ["image.letter(caption)"]
}

test "it outlasts a comment, a move and the loss of an avoided function, but not of its own" {
  set_time_limit(120s)
  (printing, letter) = ("print(Caption) -> Image\n", "Image.letter(Caption) -> Image\n")
  source = "type Caption\n{printing}{lettering}"
  tab = pasted(source)
  for label in ["Avoid print", "Follow the next call"] { tab.click(label) }

  expect tray_calls(tab) == ["blank()"]
  commented = source.replace("blank() -> Image", "blank() -> Image  # Empty.")
  moved = letter + commented.replace(letter, "")
  shortened = moved.replace(printing, "")
  for edited in [commented, moved, shortened] {
    revise(tab, edited)
    expect suggested(tab) == ["image.letter(caption)"]
    tab.reload()
    expect suggested(tab) == ["image.letter(caption)"]
  }

  for edited in [shortened.replace(letter, ""), shortened] {
    revise(tab, edited)
    expect tab.is_visible("You've reached Image")
  }

  for _ in 0..2 { tab.click("Undo") }

  expect suggested(tab) == ["image.letter(caption)"]
}

test "it outlasts an edit while it's set aside" {
  tab = halfway_through(lettering)
  pick(tab, "I need", "Caption")
  revise(tab, "{lettering}\ntype Key")
  pick(tab, "I need", "Image")
  expect suggested(tab) == ["image.letter(caption)"]
}

const posters =
  "type Photo\nblank() -> Image\nImage.letter(Caption) -> Poster\ntry Photo, Caption -> Poster"

fn halfway_with_a_new_scan() -> BrowserTab {
  tab = halfway_through(posters)
  expect tray_calls(tab) == ["blank()"]
  revise(tab, "{posters}\nscan(Photo) -> Image")
  tab
}

test "an edit that gives an earlier thing a way to the goal is answered afresh" {
  tab = halfway_with_a_new_scan()
  expect suggested(tab) == ["scan(photo)", "image_2.letter(caption)"] and unused(tab).is_empty()
}

test "Follow then calls the function that's pressed, though the old suggestion had it next" {
  tab = halfway_with_a_new_scan()
  follow_by_hand(tab, "Image.letter")
  expect tray_calls(tab) == ["blank()", "image.letter(caption)"]
}

test "it's forgotten once another suggestion is followed" {
  tab = halfway_through("{lettering}\ntranslate(Caption) -> French")
  pick(tab, "I need", "French")
  tab.click("Follow all")
  tab.click("Remove french")
  pick(tab, "I need", "Image")
  expect tab.texts(css(".outcome")) == ["image is what you need."]
}

test "it outlasts writing out the Future that async gave, and Undo brings it back once that goes" {
  set_time_limit(120s)
  others = "Response.json() -> Data\ntry Url -> Data"
  tab = halfway_through("async def fetch(url: Url) -> Response\n{others}")
  rename(tab, "url", "link")
  revise(tab, "def fetch(url: Url) -> Future<Response>\n{others}")
  rest: List<Text> = ["await(future_response)", "response.json()"]
  expect tray_calls(tab) == ["fetch(link)"] and suggested(tab) == rest
  revise(tab, "def fetch(url: Url) -> Response\n{others}")
  expect tab.is_visible("The change took 1 thing out of your tray.")
  expect suggested(tab) == ["fetch(link)", "response.json()"]
  tab.click("Undo")
  expect tray_calls(tab) == ["fetch(link)"] and suggested(tab) == rest
}
