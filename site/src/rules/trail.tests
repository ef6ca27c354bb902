import ./helpers { Letter, Line, calls, generated_tray, tray_of }

const pictures = "load(Name) -> Image\nblank(Size) -> Canvas\nshrink(Image, Size) -> Thumbnail"

fn all_three() -> Trail {
  var tray = tray_of(pictures, ["Name", "Size"])
  for id in 0..3 { _ = tray.follow(id) }

  trail_of(tray)
}

fn replayed(trail: Trail, source: Str = pictures, skipped: Int? = none) -> List<Text> {
  calls(trail.replay(tray_of(source, []).library, skipped: skipped))
}

test "removing a step removes what was made from it, and nothing else" {
  expect replayed(all_three(), skipped: 0) == ["blank(1)"]
  expect replayed(all_three(), skipped: 1) == ["load(0)", "shrink(2, 1)"]
}

test "removing a starting thing does the same" {
  expect replayed(Trail { ..all_three(), have: ["Size"] }) == ["blank(0)"]
}

test "a starting type that's named twice is given once" {
  expect replayed(Trail { ..all_three(), have: ["Size", "Size"] }) == ["blank(0)"]
}

test "steps outlast an edit that moves their functions, but not one that changes their types" {
  moved = "shrink(big: Image, to: Size) -> Thumbnail\nother()\nload(Name) -> Image"
  expect replayed(all_three(), source: moved) == ["load(0)", "shrink(2, 1)"]
  expect replayed(all_three(), source: pictures.replace("Name", "Url")) == ["blank(0)"]
}

test "a step is dropped if its argument is no longer a subtype" {
  var tray = tray_of("type A extends B\nf(B) -> C", ["A"])
  expect tray.follow(0)
  expect replayed(trail_of(tray), source: "type B extends A\nf(B) -> C").is_empty()
}

// A method and a static function can share a signature, though one takes an argument more.
test "a step goes with its argument, even if its function could now do with those that are left" {
  var tray = tray_of("load() -> Image\nImage.scale(Size) -> Image", ["Size"])
  expect tray.follow(0) and tray.follow(1)
  expect replayed(trail_of(tray), source: "static Image.scale(Size) -> Image").is_empty()
}

test "a tray comes back from its trail" (lines: List<Line>, have: Letter, picks: List<u8>) {
  var tray = generated_tray(lines, [have])
  count = tray.library.functions.size
  if count == 0 or not tray.library.types.has(have.name) { return }
  for pick in picks { _ = tray.follow(Int(pick) % count) }

  expect trail_of(tray).replay(tray.library).things == tray.things
}
