import ./helpers { Letter, Line, calls, generated_tray, tray_of }

fn suggested(source: Str, have: [Text], avoided: [Int] = []) -> Text? {
  route = try route_to(Reach(tray_of(source, have), avoided: Set.of(avoided)), "Goal")
  calls(route).join(" ")
}

test "a result that two calls need is made once" {
  source = "decode(File, Format) -> Goal\nsniff(File) -> Format\nopen(Name) -> File"
  expect suggested(source, ["Name"]) == "open(0) sniff(1) decode(1, 2)"
}

test "the shorter way is taken, unless it's avoided" {
  source = "first(A) -> B\nsecond(B) -> Goal\ndirect(A) -> Goal"
  expect suggested(source, ["A"]) == "direct(0)"
  expect suggested(source, ["A"], avoided: [2]) == "first(0) second(1)"
  expect suggested(source, ["A"], avoided: [0, 2]) is none
}

test "a subtype of the goal will do, and its parent won't" {
  expect suggested("type Sub extends Goal\nf(A) -> Sub", ["A"]) == "f(0)"
  expect suggested("type Sub extends Goal\nf(A) -> Goal", ["A", "Sub"]) == ""
  expect suggested("type Goal extends Top\nf(A) -> Top", ["A"]) is none
}

test "a chain of a thousand calls is followed to its end" {
  links = List.filled_by(999, n => "f(T{n}) -> T{n + 1}").reversed().join("\n")
  route = route_to(Reach(tray_of("{links}\nf(T999) -> Goal", ["T0"])), "Goal")
  expect route?.things.size == 1001
}

test "a goal is reached just when calling everything reaches it, and no call is wasted" (
  lines: List<Line>,
  have: Letter,
  goal: Letter,
) {
  start = generated_tray(lines, [have])
  var everything = copy start
  for _ in Letter.all {
    for id in 0..start.library.functions.size { _ = everything.follow(id) }
  }

  found = route_to(Reach(start), goal.name)
  expect (found is not none) == everything.has(goal.name)

  route = found else return
  used = route.things.filter_map(thing => thing.call).flat_map(call => call.arguments)
  for at in 1..route.things.size - 1 { expect used.has(at) }
}
