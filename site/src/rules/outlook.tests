import ./helpers { Letter, Line, generated_tray, tray_of }

test "any suggestion that's followed a call at a time is kept to, and then the goal is reached" (
  lines: List<Line>,
  have: (Letter, Letter),
) {
  start = generated_tray(lines, [have.0, have.1])
  reach = Reach(start)
  for goal in Letter.all {
    :route(route) = outlook_for(reach, goal.name, []) else continue
    calls = route.things.filter_map(thing => thing.call)
    var followed = copy start
    for done, call in calls {
      expect outlook_for(Reach(copy followed), goal.name, calls[done..]) is :route(rest)
        and rest.things == route.things
      expect followed.add(call)
    }

    expect outlook_for(Reach(followed), goal.name, []) is :arrived
  }
}

test "a plan isn't kept if it would leave out what I have" {
  start = tray_of("blank() -> Goal\nload(Name) -> Goal", ["Name"])
  expect outlook_for(Reach(start), "Goal", [Call { function: 0, arguments: [] }]) is :route(route)
    and helpers.calls(route) == ["load(0)"]
}

test "a plan isn't kept if it would call a function that's avoided" {
  start = tray_of("open(Name) -> File\nread(File) -> Goal\nscan(File) -> Goal", ["Name"])
  planned = [Call { function: 0, arguments: [0] }, Call { function: 1, arguments: [1] }]
  expect outlook_for(Reach(start, avoided: Set.of([1])), "Goal", planned) is :route(route)
    and helpers.calls(route) == ["open(0)", "scan(1)"]
  expect outlook_for(Reach(start, avoided: Set.of([0])), "Goal", planned) is :blocked([gap])
    and gap.missing == ["File"]
}

test "a plan is kept if the avoided call has been made already" {
  var start = tray_of("open(Name) -> File\nread(File) -> Goal\nscan(File) -> Goal", ["Name"])
  expect start.follow(0)
  planned = [Call { function: 2, arguments: [1] }]
  expect outlook_for(Reach(start, avoided: Set.of([0])), "Goal", planned) is :route(route)
    and helpers.calls(route) == ["open(0)", "scan(1)"]
}

test "the way that's drawn for missing inputs goes around a function that's avoided" {
  start = tray_of("direct(Key) -> Goal\nfirst(Key) -> Token\nsecond(Token) -> Goal", [])
  expect outlook_for(Reach(start, avoided: Set.of([0])), "Goal", []) is :blocked([gap])
    and helpers.calls(gap.route) == ["first(0)", "second(1)"]
}
