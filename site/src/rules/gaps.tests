import ./helpers { Letter, Line, calls, generated_tray, tray_of }

fn missing(source: Str, have: [Text], avoided: [Int] = []) -> List<Text> {
  reach = Reach(tray_of(source, have), avoided: Set.of(avoided))
  find_gaps(reach, "Goal").map(gap => gap.missing.join(" + "))
}

fn ways(source: Str, have: [Text]) -> List<Text> {
  find_gaps(Reach(tray_of(source, have)), "Goal").map(gap => calls(gap.route).join(" "))
}

test "the root of the trouble is named, and not what could be made from it" {
  source =
    "upload(Session, Image) -> Goal\nsign_in(User, Password) -> Session\nUser.renamed() -> User"
  expect missing(source, ["Image"]) == ["Password + User"]
  expect missing(source, ["Image", "User"]) == ["Password"]
  expect missing(source, ["Image", "Session"]).is_empty()
}

test "alternatives are offered, beginning with the fewest inputs" {
  source = "f(A, B, Shared) -> Goal\ng(Token, Shared) -> Goal\nh(Key) -> Token"
  expect missing(source, []) == ["Key + Shared", "A + B + Shared"]
  expect missing(source, [], avoided: [1]) == ["A + B + Shared"]
}

test "having the parent doesn't make up for a missing subtype" {
  expect missing("type Sub extends Top\nf(Sub) -> Goal", ["Top"]) == ["Sub"]
}

test "a subtype isn't asked for where its parent would do" {
  expect missing("type Sub extends Top\nother(Sub)\nf(Top) -> Goal", []) == ["Top"]
}

test "one input that serves two parameters is named once" {
  expect missing("type Sub extends Top\nf(Top, Sub) -> Goal", []) == ["Sub"]
}

test "inputs that are only made from each other are named" {
  expect missing("f(Egg) -> Hen\ng(Hen) -> Egg\nh(Egg) -> Goal", []) == ["Egg", "Hen"]
}

test "a goal that nothing else makes is itself what's missing" {
  expect missing(each("f(Goal) -> A", "f(Goal, B) -> Goal"), ["A"]) == ["Goal"]
}

test "the way is from what I have if it can be, and otherwise from a missing input" {
  source = "blank() -> Image\nload(Name) -> Image\nupload(Key, Image) -> Goal"
  expect ways(source, ["Name"]) == ["load(0) upload(1, 2)"]
  expect ways(source, ["Other"]) == ["blank() upload(1, 2)"]
}

test "every input that's named is needed" (lines: List<Line>, have: Letter, goal: Letter) {
  start = generated_tray(lines, [have])
  gaps = find_gaps(Reach(start), goal.name)
  for gap in gaps {
    expect gaps.count(other => other.missing == gap.missing) == 1
    for input in gap.missing {
      expect not Reach(start.supplied(gap.missing.filter(name => name != input))).has(goal.name)
    }
  }
}
