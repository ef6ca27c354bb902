import test_tabs { BrowserTab, css, open_tab }
import ../page_helpers { follow_by_hand, pasted, pick, suggested, to_thumbnail, tray_calls, unused }

with test_tabs

test "the page opens on a way from a file name to a thumbnail, which can be followed" {
  tab = open_tab("/")
  expect tab.is_visible("6 calls to Thumbnail") and suggested(tab) == to_thumbnail
  expect tab.texts(css(".stand-in")) == [
    "File stands in for InputStream",
    "File stands in for InputStream",
    "Bitmap stands in for Image",
  ]

  tab.click("Follow the next call")
  expect tab.is_visible("5 calls to Thumbnail") and suggested(tab) == to_thumbnail[1..]
  expect tab.texts(css(".suggestion .marker")) == ["1", "2", "3", "4", "5"]

  tab.click("Follow all")
  expect tray_calls(tab) == to_thumbnail
  expect tab.is_visible("You've reached Thumbnail") and suggested(tab).is_empty()
}

test "an avoided function is routed around, until that leaves no way" {
  tab = open_tab("/")
  tab.click("Avoid Size.preview")
  expect suggested(tab)[4..] == ["bitmap.size()", "bitmap.thumbnail(size)"]
  tab.click("Avoid Image.thumbnail")
  expect tab.is_visible("No function that you allow makes one without having one already.")
  tab.click("Allow Image.thumbnail")
  tab.click("Allow Size.preview")
  expect suggested(tab) == to_thumbnail
}

test "a subtype meets the goal, and a parent doesn't" {
  tab = open_tab("/?type=Bitmap")
  tab.click("I have this")
  expect suggested(tab) == to_thumbnail[..5] + ["bitmap_2.thumbnail(size)"]
  tab.click("Remove file_name")
  expect tab.is_visible("2 calls to Thumbnail")
  tab.click(css(".relatives a", text: "Image"))
  tab.click("I need this")
  expect tab.texts(css(".outcome"))
    == ["bitmap is what you need, since Bitmap stands in for Image."]
}

test "a function can be avoided halfway along, and asking afresh allows it again" {
  tab = open_tab("/")
  tab.click("Follow the next call")
  tab.click("Avoid Size.preview")
  expect suggested(tab)[3..] == ["bitmap.size()", "bitmap.thumbnail(size)"]
  tab.click("FileName → Thumbnail")
  expect suggested(tab) == to_thumbnail
}

fn imaging_with_a_blank_bitmap() -> BrowserTab {
  tab = open_tab("/")
  tab.click("Edit signatures")
  tab.paste("Signatures", "\nnew Bitmap(Size)\n")
  tab.click("Use these signatures")
  tab
}

test "the thumbnail is of the file, though a blank bitmap would take fewer calls" {
  tab = imaging_with_a_blank_bitmap()
  expect suggested(tab) == to_thumbnail
}

test "the poster is made from the url, and takes no blank bitmap for its colors" {
  tab = imaging_with_a_blank_bitmap()
  tab.click("Url, Caption → Poster")
  expect suggested(tab).sorted() == [
    "Font.system()", "bitmap.palette()", "decoder.decode(download)", "fetch(url)",
    "format.decoder()", "headline.over(bitmap)", "palette.accent()", "response.body()",
    "sniff(download)", "typeset(caption, font, color)",
  ]
}

test "the link is to the file, both before and after a missing input is supplied" {
  tab = imaging_with_a_blank_bitmap()
  tab.click("FileName → ShareLink")
  expect tab.texts(css(".gap .missing")) == ["Missing Credentials", "Missing ApiKey"]
  expect tab.texts(css(".stop.supposed .maker"))
    == ["open", "sniff", "decoder", "decode", "sign_in", "upload"]
  tab.click("Supply Credentials")
  expect suggested(tab) == to_thumbnail[..4] + ["sign_in(credentials)", "session.upload(bitmap)"]
}

fn thumbnail_from(have: Str) -> BrowserTab {
  pasted("""
    type Bitmap extends Image
    open(FileName) -> File
    decode(File) -> Bitmap
    blank() -> Image
    preview() -> Size
    shrink(Image, Size) -> Thumbnail
    sign_in(Key) -> Session
    try {have} -> Thumbnail
    """)
}

const from_file: List<Text> = [
  "open(file_name)",
  "decode(file)",
  "preview()",
  "shrink(bitmap, size)",
]

const from_blank: List<Text> = ["blank()", "preview()", "shrink(image, size)"]

test "the starting things that aren't used are named, in their order" {
  tab = thumbnail_from("Key, FileName, Bitmap")
  expect suggested(tab) == from_file[..3] + ["shrink(bitmap_2, size)"]
  expect unused(tab) == ["Doesn't use key, bitmap."]
  tab.click("Remove bitmap")
  expect suggested(tab) == from_file and unused(tab) == ["Doesn't use key."]
  tab.click("Remove file_name")
  expect suggested(tab) == from_blank and unused(tab) == ["Doesn't use key."]
  tab.click("Remove key")
  expect suggested(tab) == from_blank and unused(tab).is_empty()
}

test "the order of what I have decides which thing is used" {
  tab = thumbnail_from("Size, FileName")
  expect suggested(tab) == ["blank()", "shrink(image, size)"]
  expect unused(tab) == ["Doesn't use file_name."]
  tab.click("Remove size")
  pick(tab, "I have", "Size")
  expect suggested(tab) == ["open(file_name)", "decode(file)", "shrink(bitmap, size)"]
  expect unused(tab).is_empty()
}

test "avoiding the only way from my file leaves it unused, even once it has been opened" {
  tab = thumbnail_from("FileName")
  expect suggested(tab) == from_file and unused(tab).is_empty()
  tab.click("Avoid decode")
  expect suggested(tab) == from_blank and unused(tab) == ["Doesn't use file_name."]
  follow_by_hand(tab, "open")
  expect suggested(tab) == from_blank and unused(tab) == ["Doesn't use file_name."]
}

test "what I've made from my file is used, and not a newer blank" {
  tab = thumbnail_from("FileName")
  for name in ["open", "decode", "blank"] { follow_by_hand(tab, name) }

  expect suggested(tab) == from_file[2..] and unused(tab).is_empty()
}

test "a function that's marked as on the way is followed with my file, and not a newer blank" {
  tab = thumbnail_from("FileName")
  for name in ["open", "decode", "blank", "preview", "shrink"] { follow_by_hand(tab, name) }

  expect tray_calls(tab).last() == "shrink(bitmap, size)"
}
