import ./helpers { Letter, Line, calls, generated_tray, tray_of }

fn suggested(source: Str, have: [Text], avoided: [Int] = []) -> Text? {
  route = try route_to(Reach(tray_of(source, have), avoided: Set.of(avoided)), "Goal")
  calls(route).join(" ")
}

test "a result that two calls need is made once" {
  source = "decode(File, Format) -> Goal\nsniff(File) -> Format\nopen(Name) -> File"
  expect suggested(source, ["Name"]) == "open(0) sniff(1) decode(1, 2)"
}

test "the shorter way is taken, unless it's avoided" {
  source = "first(A) -> B\nsecond(B) -> Goal\ndirect(A) -> Goal"
  expect suggested(source, ["A"]) == "direct(0)"
  expect suggested(source, ["A"], avoided: [2]) == "first(0) second(1)"
  expect suggested(source, ["A"], avoided: [0, 2]) is none
}

test "a subtype of the goal will do, and its parent won't" {
  expect suggested("type Sub extends Goal\nf(A) -> Sub", ["A"]) == "f(0)"
  expect suggested("type Sub extends Goal\nf(A) -> Goal", ["A", "Sub"]) == ""
  expect suggested("type Goal extends Top\nf(A) -> Top", ["A"]) is none
}

test "a chain of a thousand calls is followed to its end" {
  links = List.filled_by(999, n => "f(T{n}) -> T{n + 1}").reversed().join("\n")
  route = route_to(Reach(tray_of("{links}\nf(T999) -> Goal", ["T0"])), "Goal")
  expect route?.things.size == 1001
}

test "a goal is reached just when calling everything reaches it, and no call is wasted" (
  lines: List<Line>,
  have: Letter,
  goal: Letter,
) {
  start = generated_tray(lines, [have])
  var everything = copy start
  for _ in Letter.all {
    for id in 0..start.library.functions.size { _ = everything.follow(id) }
  }

  found = route_to(Reach(start), goal.name)
  expect (found is not none) == everything.has(goal.name)

  route = found else return
  used = route.things.filter_map(thing => thing.call).flat_map(call => call.arguments)
  for at in 1..route.things.size - 1 { expect used.has(at) }
}

const pictures = """
  type Bitmap extends Image
  open(FileName) -> File
  decode(File) -> Bitmap
  blank() -> Image
  preview() -> Size
  shrink(Image, Size) -> Goal
  sign_in(Key) -> Session
  """

test "the goal is made from the first thing that leads to it, even if another way is shorter" {
  expect suggested(pictures, ["FileName"]) == "open(0) decode(1) preview() shrink(2, 3)"
  expect suggested(pictures, ["FileName", "Size"]) == "open(0) decode(2) shrink(3, 1)"
  expect suggested(pictures, ["Size", "FileName"]) == "blank() shrink(2, 0)"
  expect suggested(pictures, ["Key", "FileName"]) == "open(1) decode(2) preview() shrink(3, 4)"
  expect suggested(pictures, ["FileName", "Bitmap"]) == "open(0) decode(2) preview() shrink(3, 4)"
  expect suggested(pictures, ["Bitmap"]) == "preview() shrink(0, 1)"
}

test "if nothing that I have leads to the goal, the cheapest way is still suggested" {
  expect suggested(pictures, ["Key"]) == "blank() preview() shrink(1, 2)"
  expect suggested(pictures, []) == "blank() preview() shrink(0, 1)"
  expect suggested(pictures, ["FileName"], avoided: [1]) == "blank() preview() shrink(1, 2)"
  expect suggested("free() -> Goal\nlocked(A, Key) -> Goal", ["A"]) == "free()"
}

test "a thing leads on as its parent, and not as its subtype" {
  expect suggested("type Sub extends Top\nfree() -> Goal\nf(Top) -> Goal", ["Sub"]) == "f(0)"
  expect suggested("type Sub extends Top\nfree() -> Goal\nf(Sub) -> Goal", ["Top"]) == "free()"
}

test "the way from my thing is short, counting the calls that its other arguments take" {
  source = """
    free() -> Goal
    direct(A, Z) -> Goal
    x() -> X
    y(X) -> Y
    z(Y) -> Z
    b(A) -> B
    c(B) -> C
    finish(C) -> Goal
    """
  expect suggested(source, ["A"]) == "b(0) c(1) finish(2)"
  expect suggested(source, ["A", "Y"]) == "z(1) direct(0, 2)"
}

test "another argument is something that I have, or else a result that's there already" {
  source = "blank() -> Image\nload(Name) -> Image\nblend(Image, Image) -> Goal"
  expect suggested(source, ["Name", "Image"]) == "load(0) blend(2, 1)"
  expect suggested(source, ["Name"]) == "load(0) blend(1, 1)"
}

test "a function is called twice if my thing can only come in after the first call" {
  source = "blank() -> Draft\nprint(Draft) -> Goal\nmark(Goal, Pen) -> Draft"
  expect suggested(source, ["Pen"]) == "blank() print(1) mark(2, 0) print(3)"
}

test "a chain of a thousand calls from my thing is preferred to one call from nothing" {
  links = List.filled_by(999, n => "f(T{n}) -> T{n + 1}").reversed().join("\n")
  route = route_to(Reach(tray_of("free() -> Goal\n{links}\nf(T999) -> Goal", ["T0"])), "Goal")
  expect route?.things.size == 1001
}

// A slow model: calls every allowed function over and over, and notes what's made from `source`.
fn can_make_from(start: Tray, avoided: Set<Int>, source: Int, goal: Str) -> Bool {
  library = start.library
  var all = Set<Text>(), made_from = Set<Text>()
  for at, thing in start.things {
    all.add(thing.type_name)
    if ingredients(start, at).has(source) { made_from.add(thing.type_name) }
  }

  for _ in 0..2 * Letter.all.size {
    for id, function in library.functions {
      made = function.returns else continue
      needs = function.needs.map(need => need.type_name)
      if avoided.has(id) or not needs.all(need => all.any(it => library.fits(it, need))) {
        continue
      }

      all.add(made)
      if needs.any(need => made_from.any(it => library.fits(it, need))) { made_from.add(made) }
    }
  }

  made_from.any(name => library.fits(name, goal))
}

// A thing's position, and those of all that went into it.
fn ingredients(tray: Tray, made: Int) -> Set<Int> {
  var found = Set.of([made])
  for at in reverse 0..=made {
    if not found.has(at) { continue }
    for argument in tray.things[at].call?.arguments else [] { found.add(argument) }
  }

  found
}

test "the goal is made from the first thing that it can be, and no call is wasted" (
  lines: List<Line>,
  have: (Letter, Letter, Letter),
  picks: List<u8>,
  shunned: u8,
) {
  var start = generated_tray(lines, [have.0, have.1, have.2])
  count = start.library.functions.size
  if count == 0 { return }
  for pick in picks[..min(picks.size, 3)] { _ = start.follow(Int(pick) % count) }

  avoided = Set.of([Int(shunned) % (count + 1)])
  reach = Reach(start, avoided: avoided)
  for goal in Letter.all {
    if start.has(goal.name) { continue }
    route = route_to(reach, goal.name) else continue
    used = ingredients(route, route.things.size - 1)
    expect [0, 1, 2].find_where(source => used.has(source))
      == [0, 1, 2].find_where(source => can_make_from(start, avoided, source, goal.name))
    for at in start.things.size..route.things.size { expect used.has(at) }
  }
}
