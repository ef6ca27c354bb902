import ./helpers { calls, tray_of }

const pictures = """
  type Thumbnail extends Image
  load(FileName) -> Image
  shrink(Image) -> Thumbnail
  blend(Image, Image) -> Image
  frame(Thumbnail) -> Card
  show(Image)
  """

test "following a function adds its result, once its inputs are there" {
  var tray = tray_of(pictures, ["FileName"])
  expect not tray.follow(1)
  expect tray.follow(0) and tray.follow(1)
  expect calls(tray) == ["load(0)", "shrink(1)"]
  expect tray.things.map(thing => thing.type_name) == ["FileName", "Image", "Thumbnail"]
  expect tray.given() == ["FileName"]
}

test "a subtype stands in for its parent, but not the reverse" {
  var small = tray_of(pictures, ["Thumbnail"]), large = tray_of(pictures, ["Image"])
  expect small.follow(1)
  expect not large.follow(3)
}

test "a function that returns nothing adds nothing" {
  var tray = tray_of(pictures, ["Image"])
  expect not tray.follow(4) and tray.things.size == 1
}

test "two parameters share one thing only if there's no other" {
  var tray = tray_of(pictures, ["Image"])
  expect tray.follow(2) and tray.follow(2)
  expect calls(tray) == ["blend(0, 0)", "blend(1, 0)"]
}

test "changing an argument leaves the other one alone, and the calls that use the result" {
  var tray = tray_of(pictures, ["Image", "Thumbnail"])
  expect tray.follow(2) and tray.follow(1)
  expect calls(tray) == ["blend(1, 0)", "shrink(2)"]
  expect tray.pass(2, 1, 1)
  expect calls(tray) == ["blend(1, 1)", "shrink(2)"]
}

test "an argument can be changed, but only to an earlier thing that fits" {
  var tray = tray_of(pictures, ["FileName", "Image"])
  expect tray.follow(0) and tray.follow(1) and tray.follow(0)
  expect tray.pass(3, 0, 1)
  expect not tray.pass(3, 0, each(-1, 0, 3, 4))
    and not tray.pass(3, 1, 1)
    and not tray.pass(1, 0, 0)
  expect calls(tray) == ["load(0)", "shrink(1)", "load(0)"]
}
