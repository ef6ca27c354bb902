import test_tabs { BrowserTab, css, open_tab }
import ../page_helpers {
  follow_by_hand, pasted, pick, revise, suggested, tray_calls, tray_things, unused,
}

with test_tabs

const to_thumbnail: List<Text> = [
  "open(file_name)", "sniff(file)", "format.decoder()", "decoder.decode(file)", "Size.preview()",
  "bitmap.thumbnail(size)",
]

test "the page opens on a way from a file name to a thumbnail, which can be followed" {
  tab = open_tab("/")
  expect tab.is_visible("6 calls to Thumbnail") and suggested(tab) == to_thumbnail
  expect tab.texts(css(".stand-in")) == [
    "File stands in for InputStream",
    "File stands in for InputStream",
    "Bitmap stands in for Image",
  ]

  tab.click("Follow the next call")
  expect tab.is_visible("5 calls to Thumbnail") and suggested(tab) == to_thumbnail[1..]
  expect tab.texts(css(".suggestion .marker")) == ["1", "2", "3", "4", "5"]

  tab.click("Follow all")
  expect tray_calls(tab) == to_thumbnail
  expect tab.is_visible("You've reached Thumbnail") and suggested(tab).is_empty()
}

test "an avoided function is routed around, until that leaves no way" {
  tab = open_tab("/")
  tab.click("Avoid Size.preview")
  expect suggested(tab)[4..] == ["bitmap.size()", "bitmap.thumbnail(size)"]
  tab.click("Avoid Image.thumbnail")
  expect tab.is_visible("No function that you allow makes one without having one already.")
  tab.click("Allow Image.thumbnail")
  tab.click("Allow Size.preview")
  expect suggested(tab) == to_thumbnail
}

test "an unreachable goal names what's missing, and supplying that opens a way" {
  tab = open_tab("/")
  tab.click("FileName → ShareLink")
  expect tab.is_visible("ShareLink is out of reach") and suggested(tab).is_empty()
  expect tab.texts(css(".gap .missing")) == ["Missing Credentials", "Missing ApiKey"]
  expect tab.texts(css(".wanted")) == ["for sign_in", "for ApiKey.exchange"]
  tab.click("Supply ApiKey")
  expect tab.is_visible("7 calls to ShareLink")
  expect suggested(tab)[..2] == ["api_key.exchange()", "resume(token)"]
}

test "a subtype meets the goal, and a parent doesn't" {
  tab = open_tab("/?type=Bitmap")
  tab.click("I have this")
  expect suggested(tab) == to_thumbnail[..5] + ["bitmap_2.thumbnail(size)"]
  tab.click("Remove file_name")
  expect tab.is_visible("2 calls to Thumbnail")
  tab.click(css(".relatives a", text: "Image"))
  tab.click("I need this")
  expect tab.texts(css(".outcome"))
    == ["bitmap is what you need, since Bitmap stands in for Image."]
}

test "a goal is chosen by typing, kept if that's abandoned, and dropped if it's erased" {
  tab = open_tab("/")
  pick(tab, "I need", "file")
  expect tab.is_visible("1 call to File")
  tab.type("I need", "Pos")
  tab.focus("Search")
  expect tab.value("I need") == "File"
  tab.type("I need", "")
  tab.focus("Search")
  expect tab.is_visible("No goal yet")
}

// Once the thumbnail is made it's the newest Bitmap, so a fresh search would look for the face
// there.
test "following one call at a time makes the very calls that were first shown" {
  tab = open_tab("/?type=Avatar")
  tab.click("I need this")
  shown = suggested(tab)
  expect shown == to_thumbnail + ["bitmap.find_face()", "thumbnail.round(face)"]
  for _ in shown { tab.click("Follow the next call") }

  expect tray_calls(tab) == shown
}

test "a function can be avoided halfway along, and asking afresh allows it again" {
  tab = open_tab("/")
  tab.click("Follow the next call")
  tab.click("Avoid Size.preview")
  expect suggested(tab)[3..] == ["bitmap.size()", "bitmap.thumbnail(size)"]
  tab.click("FileName → Thumbnail")
  expect suggested(tab) == to_thumbnail
}

fn imaging_with_a_blank_bitmap() -> BrowserTab {
  tab = open_tab("/")
  tab.click("Edit signatures")
  tab.paste("Signatures", "\nnew Bitmap(Size)\n")
  tab.click("Use these signatures")
  tab
}

test "the thumbnail is of the file, though a blank bitmap would take fewer calls" {
  tab = imaging_with_a_blank_bitmap()
  expect suggested(tab) == to_thumbnail
}

test "the poster is made from the url, and takes no blank bitmap for its colors" {
  tab = imaging_with_a_blank_bitmap()
  tab.click("Url, Caption → Poster")
  expect suggested(tab).sorted() == [
    "Font.system()", "bitmap.palette()", "decoder.decode(download)", "fetch(url)",
    "format.decoder()", "headline.over(bitmap)", "palette.accent()", "response.body()",
    "sniff(download)", "typeset(caption, font, color)",
  ]
}

test "the link is to the file, both before and after a missing input is supplied" {
  tab = imaging_with_a_blank_bitmap()
  tab.click("FileName → ShareLink")
  expect tab.texts(css(".gap .missing")) == ["Missing Credentials", "Missing ApiKey"]
  expect tab.texts(css(".stop.supposed .maker"))
    == ["open", "sniff", "decoder", "decode", "sign_in", "upload"]
  tab.click("Supply Credentials")
  expect suggested(tab) == to_thumbnail[..4] + ["sign_in(credentials)", "session.upload(bitmap)"]
}

test "a set of two inputs is supplied whole, and what's followed and avoided stays" {
  tab = pasted("""
    open(Name) -> File
    quick(File) -> Link
    send(File, Key, Pin) -> Link
    try Name -> Link
    """)
  for label in ["Follow the next call", "Avoid quick", "Supply Key and Pin"] { tab.click(label) }

  expect tray_calls(tab) == ["open(name)"]
  expect suggested(tab) == ["send(file, key, pin)"]
}

fn thumbnail_from(have: Str) -> BrowserTab {
  pasted("""
    type Bitmap extends Image
    open(FileName) -> File
    decode(File) -> Bitmap
    blank() -> Image
    preview() -> Size
    shrink(Image, Size) -> Thumbnail
    sign_in(Key) -> Session
    try {have} -> Thumbnail
    """)
}

const from_file: List<Text> = [
  "open(file_name)",
  "decode(file)",
  "preview()",
  "shrink(bitmap, size)",
]

const from_blank: List<Text> = ["blank()", "preview()", "shrink(image, size)"]

test "the starting things that aren't used are named, in their order" {
  tab = thumbnail_from("Key, FileName, Bitmap")
  expect suggested(tab) == from_file[..3] + ["shrink(bitmap_2, size)"]
  expect unused(tab) == ["Doesn't use key, bitmap."]
  tab.click("Remove bitmap")
  expect suggested(tab) == from_file and unused(tab) == ["Doesn't use key."]
  tab.click("Remove file_name")
  expect suggested(tab) == from_blank and unused(tab) == ["Doesn't use key."]
  tab.click("Remove key")
  expect suggested(tab) == from_blank and unused(tab).is_empty()
}

test "the order of what I have decides which thing is used" {
  tab = thumbnail_from("Size, FileName")
  expect suggested(tab) == ["blank()", "shrink(image, size)"]
  expect unused(tab) == ["Doesn't use file_name."]
  tab.click("Remove size")
  pick(tab, "I have", "Size")
  expect suggested(tab) == ["open(file_name)", "decode(file)", "shrink(bitmap, size)"]
  expect unused(tab).is_empty()
}

test "avoiding the only way from my file leaves it unused, even once it has been opened" {
  tab = thumbnail_from("FileName")
  expect suggested(tab) == from_file and unused(tab).is_empty()
  tab.click("Avoid decode")
  expect suggested(tab) == from_blank and unused(tab) == ["Doesn't use file_name."]
  follow_by_hand(tab, "open")
  expect suggested(tab) == from_blank and unused(tab) == ["Doesn't use file_name."]
}

test "what I've made from my file is used, and not a newer blank" {
  tab = thumbnail_from("FileName")
  for name in ["open", "decode", "blank"] { follow_by_hand(tab, name) }

  expect suggested(tab) == from_file[2..] and unused(tab).is_empty()
}

const lettering = "blank() -> Image\nImage.letter(Caption) -> Image\ntry Caption -> Image"

test "a suggestion that's followed a call at a time runs to its end" {
  tab = pasted(lettering)
  expect suggested(tab) == ["blank()", "image.letter(caption)"]
  tab.click("Follow the next call")
  expect suggested(tab) == ["image.letter(caption)"] and tab.is_visible("1 call to Image")
  tab.click("Follow the next call")
  expect tab.is_visible("You've reached Image")
  expect tab.texts(css(".outcome")) == ["image_2 is what you need."]
}

test "Undo and a reload don't cut a suggestion short" {
  tab = pasted(lettering)
  tab.click("Follow the next call")
  tab.click("Follow the next call")
  tab.click("Undo")
  expect suggested(tab) == ["image.letter(caption)"]
  tab.reload()
  expect suggested(tab) == ["image.letter(caption)"]
}

test "a goal in the tray is reached if no suggestion is being followed" {
  tab = pasted(lettering)
  tab.click("Follow the next call")
  tab.click("Avoid Image.letter")
  expect tab.texts(css(".outcome")) == ["image is what you need."]
  tab.click("Allow Image.letter")
  expect suggested(tab) == ["image.letter(caption)"]

  tab.click("Caption → Image")
  follow_by_hand(tab, "blank")
  expect tab.texts(css(".outcome")) == ["image is what you need."]
}

test "a suggestion goes on if its next call is made by hand" {
  tab = pasted("{lettering.replace("(Caption)", "(Caption, Font)")}\nsystem() -> Font")
  tab.click("Follow the next call")
  follow_by_hand(tab, "system")
  expect suggested(tab) == ["image.letter(caption, font)"]
}

test "a function that's marked as on the way is followed with my file, and not a newer blank" {
  tab = thumbnail_from("FileName")
  for name in ["open", "decode", "blank", "preview", "shrink"] { follow_by_hand(tab, name) }

  expect tray_calls(tab).last() == "shrink(bitmap, size)"
}

test "the next call is made by hand as it's shown, even if something newer would fit" {
  tab = open_tab("/?type=Avatar")
  tab.click("I need this")
  for _ in to_thumbnail { tab.click("Follow the next call") }

  tab.type("Search", "find_face")
  tab.click("Follow Bitmap.find_face")
  expect tray_calls(tab).last() == "bitmap.find_face()"
  expect suggested(tab) == ["thumbnail.round(face)"]
}

fn halfway_through(source: Str) -> BrowserTab {
  tab = pasted(source)
  tab.click("Follow the next call")
  tab
}

test "a suggestion is set aside for another goal, and returns with its own, even after a reload" {
  tab = halfway_through(lettering)
  pick(tab, "I need", "Caption")
  expect tab.texts(css(".outcome")) == ["caption is what you need."]
  if each(false, true) { tab.reload() }
  pick(tab, "I need", "Image")
  expect suggested(tab) == ["image.letter(caption)"] and tab.is_visible("1 call to Image")
}

test "another goal is answered afresh, even if the old suggestion would end in it too" {
  tab = halfway_through("{lettering}\ntype Image extends Picture")
  pick(tab, "I need", "Picture")
  expect tab.is_visible("You've reached Picture")
}

test "a suggestion is set aside while the tray differs, and returns when it's as it was" {
  tab = halfway_through("{lettering}\ntype Key")
  pick(tab, "I have", "Key")
  expect tab.texts(css(".outcome")) == ["image is what you need."]
  tab.click("Remove key")
  expect suggested(tab) == ["image.letter(caption)"]
  follow_by_hand(tab, "blank")
  expect tab.texts(css(".outcome")) == ["image_2 is what you need."]
  tab.click("Remove image_2")
  expect suggested(tab) == ["image.letter(caption)"]
}

test "it returns when the same functions are avoided again, in whatever order" {
  tab = pasted("print(Caption) -> Image\nstamp(Caption) -> Image\n{lettering}")
  for label in ["Avoid print", "Avoid stamp", "Follow the next call", "Allow print"] {
    tab.click(label)
  }

  expect tab.texts(css(".outcome")) == ["image is what you need."]
  tab.click("Remove image")
  tab.click("Avoid print")
  follow_by_hand(tab, "blank")
  expect suggested(tab) == ["image.letter(caption)"]
}

test "it's forgotten if an edit takes one of its calls, even if that's put back" {
  set_time_limit(120s)
  tab = halfway_through(lettering)
  for source in [lettering.replace("letter", "stamp"), lettering] {
    revise(tab, source)
    expect tab.texts(css(".outcome")) == ["image is what you need."]
  }

  tab.click("Undo")
  tab.click("Undo")
  expect suggested(tab) == ["image.letter(caption)"]
}

test "it outlasts a comment, a move and the loss of an avoided function, but not of its own" {
  set_time_limit(120s)
  (printing, letter) = ("print(Caption) -> Image\n", "Image.letter(Caption) -> Image\n")
  source = "type Caption\n{printing}{lettering}"
  tab = pasted(source)
  for label in ["Avoid print", "Follow the next call"] { tab.click(label) }

  expect tray_calls(tab) == ["blank()"]
  commented = source.replace("blank() -> Image", "blank() -> Image  # Empty.")
  moved = letter + commented.replace(letter, "")
  shortened = moved.replace(printing, "")
  for edited in [commented, moved, shortened] {
    revise(tab, edited)
    expect suggested(tab) == ["image.letter(caption)"]
    tab.reload()
    expect suggested(tab) == ["image.letter(caption)"]
  }

  for edited in [shortened.replace(letter, ""), shortened] {
    revise(tab, edited)
    expect tab.is_visible("You've reached Image")
  }

  for _ in 0..2 { tab.click("Undo") }

  expect suggested(tab) == ["image.letter(caption)"]
}

test "it outlasts an edit while it's set aside" {
  tab = halfway_through(lettering)
  pick(tab, "I need", "Caption")
  revise(tab, "{lettering}\ntype Key")
  pick(tab, "I need", "Image")
  expect suggested(tab) == ["image.letter(caption)"]
}

const posters =
  "type Photo\nblank() -> Image\nImage.letter(Caption) -> Poster\ntry Photo, Caption -> Poster"

fn halfway_with_a_new_scan() -> BrowserTab {
  tab = halfway_through(posters)
  expect tray_calls(tab) == ["blank()"]
  revise(tab, "{posters}\nscan(Photo) -> Image")
  tab
}

test "an edit that gives an earlier thing a way to the goal is answered afresh" {
  tab = halfway_with_a_new_scan()
  expect suggested(tab) == ["scan(photo)", "image_2.letter(caption)"] and unused(tab).is_empty()
}

test "Follow then calls the function that's pressed, though the old suggestion had it next" {
  tab = halfway_with_a_new_scan()
  follow_by_hand(tab, "Image.letter")
  expect tray_calls(tab) == ["blank()", "image.letter(caption)"]
}

test "it's forgotten once another suggestion is followed" {
  tab = halfway_through("{lettering}\ntranslate(Caption) -> French")
  pick(tab, "I need", "French")
  tab.click("Follow all")
  tab.click("Remove french")
  pick(tab, "I need", "Image")
  expect tab.texts(css(".outcome")) == ["image is what you need."]
}

test "Unit can be made just while a line declares it" {
  set_time_limit(120s)
  units = "unit_named(Name) -> Unit\nmeasure(Unit) -> Quantity\ntry Name -> Quantity"
  tab = pasted(units)
  expect tab.is_visible("Quantity is out of reach")
  expect tab.texts(css(".gap .missing")) == ["Missing Unit"]
  revise(tab, "{units}\n{each("type Unit", "type Meter extends Unit")}")
  expect suggested(tab) == ["unit_named(name)", "measure(unit)"]
  tab.click("Follow all")
  expect tray_calls(tab).size == 2
  revise(tab, units)
  expect tray_things(tab) == ["name: Name"]
}
