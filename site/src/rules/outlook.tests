import ./helpers { Letter, Line, generated_tray, tray_of }

test "any suggestion that's followed a call at a time is kept to, and then the goal is reached" (
  lines: List<Line>,
  have: (Letter, Letter),
) {
  start = generated_tray(lines, [have.0, have.1])
  reach = Reach(start)
  for goal in Letter.all {
    :route(route) = outlook_for(reach, goal.name, []) else continue
    calls = route.things.filter_map(thing => thing.call)
    var followed = copy start
    for done, call in calls {
      expect outlook_for(Reach(copy followed), goal.name, calls[done..]) is :route(rest)
        and rest.things == route.things
      expect followed.add(call)
    }

    expect outlook_for(Reach(followed), goal.name, []) is :arrived
  }
}

test "a promise isn't kept if it would leave out what I have" {
  start = tray_of("blank() -> Goal\nload(Name) -> Goal", ["Name"])
  expect outlook_for(Reach(start), "Goal", [Call { function: 0, arguments: [] }]) is :route(route)
    and helpers.calls(route) == ["load(0)"]
}
