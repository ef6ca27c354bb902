import ./helpers { Letter, Line, calls, generated_tray, tray_of }

fn suggested(source: Str, have: [Text], avoided: [Int] = []) -> Text? {
  route = try route_to(Reach(tray_of(source, have), avoided: Set.of(avoided)), "Goal")
  calls(route).join(" ")
}

test "a result that two calls need is made once" {
  source = "decode(File, Format) -> Goal\nsniff(File) -> Format\nopen(Name) -> File"
  expect suggested(source, ["Name"]) == "open(0) sniff(1) decode(1, 2)"
}

test "the shorter way is taken, unless it's avoided" {
  source = "first(A) -> B\nsecond(B) -> Goal\ndirect(A) -> Goal"
  expect suggested(source, ["A"]) == "direct(0)"
  expect suggested(source, ["A"], avoided: [2]) == "first(0) second(1)"
  expect suggested(source, ["A"], avoided: [0, 2]) is none
}

test "a subtype of the goal will do, and its parent won't" {
  expect suggested("type Sub extends Goal\nf(A) -> Sub", ["A"]) == "f(0)"
  expect suggested("type Sub extends Goal\nf(A) -> Goal", ["A", "Sub"]) == ""
  expect suggested("type Goal extends Top\nf(A) -> Top", ["A"]) is none
}

test "a chain of a thousand calls is followed to its end" {
  links = List.filled_by(999, n => "f(T{n}) -> T{n + 1}").reversed().join("\n")
  route = route_to(Reach(tray_of("{links}\nf(T999) -> Goal", ["T0"])), "Goal")
  expect route?.things.size == 1001
}

test "a goal is reached just when calling everything reaches it, and no call is wasted" (
  lines: List<Line>,
  have: Letter,
  goal: Letter,
) {
  start = generated_tray(lines, [have])
  var everything = copy start
  for _ in Letter.all {
    for id in 0..start.library.functions.size { _ = everything.follow(id) }
  }

  found = route_to(Reach(start), goal.name)
  expect (found is not none) == everything.has(goal.name)

  route = found else return
  used = route.things.filter_map(thing => thing.call).flat_map(call => call.arguments)
  for at in 1..route.things.size - 1 { expect used.has(at) }
}

// A slow model: calls every allowed function over and over, and notes what's made from `source`.
fn can_make_from(start: Tray, avoided: Set<Int>, source: Int, goal: Str) -> Bool {
  library = start.library
  var all = Set<Text>(), made_from = Set<Text>()
  for at, thing in start.things {
    all.add(thing.type_name)
    if ingredients(start, at).has(source) { made_from.add(thing.type_name) }
  }

  for _ in 0..2 * Letter.all.size {
    for id, function in library.functions {
      made = function.returns else continue
      needs = function.needs.map(need => need.type_name)
      if avoided.has(id) or not needs.all(need => all.any(it => library.fits(it, need))) {
        continue
      }

      all.add(made)
      if needs.any(need => made_from.any(it => library.fits(it, need))) { made_from.add(made) }
    }
  }

  made_from.any(name => library.fits(name, goal))
}

// A thing's position, and those of all that went into it.
fn ingredients(tray: Tray, made: Int) -> Set<Int> {
  var found = Set.of([made])
  for at in reverse 0..=made {
    if not found.has(at) { continue }
    for argument in tray.things[at].call?.arguments else [] { found.add(argument) }
  }

  found
}

test "the goal is made from the first thing that it can be, and no call is wasted" (
  lines: List<Line>,
  have: (Letter, Letter, Letter),
  picks: List<u8>,
  shunned: u8,
) {
  var start = generated_tray(lines, [have.0, have.1, have.2])
  count = start.library.functions.size
  if count == 0 { return }
  for pick in picks[..min(picks.size, 3)] { _ = start.follow(Int(pick) % count) }

  avoided = Set.of([Int(shunned) % (count + 1)])
  reach = Reach(start, avoided: avoided)
  for goal in Letter.all {
    if start.has(goal.name) { continue }
    route = route_to(reach, goal.name) else continue
    used = ingredients(route, route.things.size - 1)
    expect [0, 1, 2].find_where(source => used.has(source))
      == [0, 1, 2].find_where(source => can_make_from(start, avoided, source, goal.name))
    for at in start.things.size..route.things.size { expect used.has(at) }
  }
}
