import ./helpers { Letter, Line, Picks, calls, filled_tray, generated_tray, tray_of }

const pictures = "load(Name) -> Image\nblank(Size) -> Canvas\nshrink(Image, Size) -> Thumbnail"

fn all_three() -> Trail {
  var tray = tray_of(pictures, ["Name", "Size"])
  for id in 0..3 { _ = tray.follow(id) }

  trail_of(tray)
}

fn replayed(trail: Trail, source: Str = pictures, skipped: Int? = none) -> List<Text> {
  calls(trail.replay(tray_of(source, []).library, skipped: skipped))
}

test "removing a step removes what was made from it, and nothing else" {
  expect replayed(all_three(), skipped: 0) == ["blank(1)"]
  expect replayed(all_three(), skipped: 1) == ["load(0)", "shrink(2, 1)"]
}

test "removing a starting thing does the same" {
  expect replayed(Trail { ..all_three(), have: ["Size"] }) == ["blank(0)"]
}

test "a starting type that's named twice is given once" {
  expect replayed(Trail { ..all_three(), have: ["Size", "Size"] }) == ["blank(0)"]
}

test "steps outlast an edit that moves their functions, but not one that changes their types" {
  moved = "shrink(big: Image, to: Size) -> Thumbnail\nother()\nload(Name) -> Image"
  expect replayed(all_three(), source: moved) == ["load(0)", "shrink(2, 1)"]
  expect replayed(all_three(), source: pictures.replace("Name", "Url")) == ["blank(0)"]
}

test "a step is dropped if its argument is no longer a subtype" {
  var tray = tray_of("type A extends B\nf(B) -> C", ["A"])
  expect tray.follow(0)
  expect replayed(trail_of(tray), source: "type B extends A\nf(B) -> C").is_empty()
}

// A method and a static function can share a signature, though one takes an argument more.
test "a step goes with its argument, even if its function could now do with those that are left" {
  var tray = tray_of("load() -> Image\nImage.scale(Size) -> Image", ["Size"])
  expect tray.follow(0) and tray.follow(1)
  expect replayed(trail_of(tray), source: "static Image.scale(Size) -> Image").is_empty()
}

test "a tray comes back from its trail" (lines: List<Line>, have: Letter, picks: List<u8>) {
  var tray = generated_tray(lines, [have])
  count = tray.library.functions.size
  if count == 0 or not tray.library.types.has(have.name) { return }
  for pick in picks { _ = tray.follow(Int(pick) % count) }

  expect trail_of(tray).replay(tray.library).things == tray.things
}

// The things that aren't made from the one at `removed`, with their arguments numbered afresh.
fn survivors(tray: Tray, removed: Int) -> List<Thing> {
  is_lost = tray.offspring(removed)
  var things = List<Thing>()
  for at, thing in tray.things {
    if is_lost[at] { continue }
    call = thing.call.map(it => Call {
      function: it.function,
      arguments: it.arguments.map(source => source - is_lost[..source].count(lost => lost)),
    })

    things.push(Thing { type_name: thing.type_name, call })
  }

  things
}

test "removing any one thing takes just what's made from it" (
  lines: List<Line>,
  have: List<Letter>,
  picks: Picks,
) {
  tray = filled_tray(lines, have, picks)
  trail = trail_of(tray)
  for at, name in trail.have {
    less = Trail { ..trail, have: trail.have.filter(other => other != name) }
    expect less.replay(tray.library).things == survivors(tray, at)
  }

  for number in 0..trail.steps.size {
    expect trail.replay(tray.library, skipped: number).things
      == survivors(tray, trail.have.size + number)
  }
}
