import ./helpers { Letter, Line, Picks, calls, filled_tray, generated_tray, source_of, tray_of }
import ./lookup { ids_where }
import ./tray { Thing }

fn missing(source: Str, have: [Text], avoided: [Int] = []) -> List<Text> {
  reach = Reach(tray_of(source, have), avoided: Set.of(avoided))
  find_gaps(reach, "Goal").map(gap => gap.missing.join(" + "))
}

fn ways(source: Str, have: [Text]) -> List<Text> {
  find_gaps(Reach(tray_of(source, have)), "Goal").map(gap => calls(gap.route).join(" "))
}

test "the root of the trouble is named, and not what could be made from it" {
  source =
    "upload(Session, Image) -> Goal\nsign_in(User, Password) -> Session\nUser.renamed() -> User"
  expect missing(source, ["Image"]) == ["Password + User"]
  expect missing(source, ["Image", "User"]) == ["Password"]
  expect missing(source, ["Image", "Session"]).is_empty()
}

test "alternatives are offered, beginning with the fewest inputs" {
  source = "f(A, B, Shared) -> Goal\ng(Token, Shared) -> Goal\nh(Key) -> Token"
  expect missing(source, []) == ["Key + Shared", "A + B + Shared"]
  expect missing(source, [], avoided: [1]) == ["A + B + Shared"]
}

test "having the parent doesn't make up for a missing subtype" {
  expect missing("type Sub extends Top\nf(Sub) -> Goal", ["Top"]) == ["Sub"]
}

test "a subtype isn't asked for where its parent would do" {
  expect missing("type Sub extends Top\nother(Sub)\nf(Top) -> Goal", []) == ["Top"]
}

test "one input that serves two parameters is named once" {
  expect missing("type Sub extends Top\nf(Top, Sub) -> Goal", []) == ["Sub"]
}

test "inputs that are only made from each other are named" {
  expect missing("f(Egg) -> Hen\ng(Hen) -> Egg\nh(Egg) -> Goal", []) == ["Egg", "Hen"]
}

test "a root is still named when another input can only be made in a circle" {
  source = "sign_in(Key) -> Session\nf(Egg) -> Hen\ng(Hen) -> Egg\nsell(Session, Egg) -> Goal"
  expect missing(source, []) == ["Egg + Key", "Hen + Key"]
}

test "what only an avoided function makes is a root" {
  source =
    "open(Name) -> File\ndecode(File) -> Image\nsign_in(Key) -> Session\nf(Session, Image) -> Goal"
  expect missing(source, ["Name"], avoided: [0]) == ["File + Key"]
}

test "a goal that nothing else makes is itself what's missing" {
  expect missing(each("f(Goal) -> A", "f(Goal, B) -> Goal"), ["A"]) == ["Goal"]
}

test "the way is from what I have if it can be, and otherwise from a missing input" {
  source = "blank() -> Image\nload(Name) -> Image\nupload(Key, Image) -> Goal"
  expect ways(source, ["Name"]) == ["load(0) upload(1, 2)"]
  expect ways(source, ["Other"]) == ["blank() upload(1, 2)"]
}

// The tests below don't cover this one, which has listings of any length, and a starting thing or a
// goal that the library may not know.
test "every input that's named is needed" (lines: List<Line>, have: Letter, goal: Letter) {
  start = generated_tray(lines, [have])
  gaps = find_gaps(Reach(start), goal.name)
  for gap in gaps {
    expect gaps.count(other => other.missing == gap.missing) == 1
    for input in gap.missing {
      expect not Reach(start.supplied(gap.missing.filter(name => name != input))).has(goal.name)
    }
  }
}

// A slow model: calls every allowed function until that makes nothing new.
fn would_reach(start: Tray, avoided: Set<Int>, inputs: [Text], goal: Str) -> Bool {
  library = start.library
  var held = Set.of(start.things.map(thing => thing.type_name) + inputs)
  loop {
    count = held.size
    for id, function in library.functions {
      made = function.returns else continue
      is_possible = function.needs.all(need => held.any(it => library.fits(it, need.type_name)))
      if is_possible and not avoided.has(id) { held.add(made) }
    }

    if held.size == count { return held.any(it => library.fits(it, goal)) }
  }
}

// In a longer listing, nearly everything is within reach.
type FewLines = List<Line> where 3 <= it.size <= 12

test "each set is enough and has nothing needless, whatever is held, followed and avoided" (
  lines: FewLines,
  have: (Letter?, Letter?, Letter?),
  picks: Picks,
  shunned: (u8, u8),
) {
  start = filled_tray(lines, [have.0, have.1, have.2].filter_map(it => it), picks)
  avoided = Set.of([Int(shunned.0) % lines.size, Int(shunned.1) % lines.size])
  reach = Reach(start, avoided: avoided)
  for goal in start.library.types.keys() {
    sets = find_gaps(reach, goal).map(gap => gap.missing)
    expect sets.is_empty() == would_reach(start, avoided, [], goal)
    for inputs in sets {
      expect sets.count(other => other == inputs) == 1
      expect would_reach(start, avoided, inputs, goal)
      for input in inputs {
        expect not would_reach(start, avoided, inputs.filter(name => name != input), goal)
      }

      // The goal itself is named only when nothing else would help.
      others = start.library.types.keys().filter(name => not start.library.fits(name, goal))
      expect if would_reach(start, avoided, others, goal) {
        inputs.all(name => others.has(name))
      } else {
        inputs == [goal]
      }
    }
  }
}

// Whether some function needs this type, and no allowed one makes it without taking one.
fn is_root(library: Library, avoided: Set<Int>, name: Str) -> Bool {
  for id, function in library.functions {
    makes = function.returns is some(made) and library.fits(made, name)
    takes = function.needs.any(need => library.fits(need.type_name, name))
    if makes and not takes and not avoided.has(id) { return false }
  }

  library.functions.any(function => function.needs.any(need => need.type_name == name))
}

test "nothing is named that a root cause would make" (
  lines: FewLines,
  have: Letter?,
  shunned: (u8, u8),
) {
  start = filled_tray(lines, [have].filter_map(it => it), [])
  library = start.library
  avoided = Set.of([Int(shunned.0) % lines.size, Int(shunned.1) % lines.size])
  reach = Reach(start, avoided: avoided)
  for goal in library.types.keys() {
    roots = library.types.keys()
      .filter(name => is_root(library, avoided, name) and not library.fits(name, goal))
    for input in find_gaps(reach, goal).flat_map(gap => gap.missing) {
      expect roots.has(input) or not would_reach(start, avoided, roots, input)
    }
  }
}

test "avoiding an id that no function has changes nothing" {
  expect missing("f(A, B) -> Goal", [], avoided: [1]) == ["A + B"]
}

test "what I've made isn't missing, and nor is what an allowed call would make from it" {
  var start = tray_of("open(Name) -> File\nunlock(File, Key) -> Pin\nf(Key, Pin) -> Goal", ["Name"])
  expect start.follow(0)
  expect find_gaps(Reach(start, avoided: Set.of([0])), "Goal").map(gap => gap.missing.join(" + "))
    == ["Key"]
  expect find_gaps(Reach(start, avoided: Set.of([1])), "Goal").map(gap => gap.missing.join(" + "))
    == ["Key + Pin"]
}

table Wrapping | form: Str {
  bare         | "_"
  also_bare    | "_"
  option       | "Option<_>"
  promise      | "Promise<_>"
  both         | "Promise<Option<_>>"
}

type Item = row | key | url | doc

data Wrapped { wrapping: Wrapping, item: Item }

fn Wrapped.text(self) -> Text { @wrapping.form.replace("_", @item.name) }

type WrappedLine = link(Wrapped, Wrapped) | one(Wrapped, Wrapped) | two(Wrapped, Wrapped, Wrapped)
type WrappedLines = List<WrappedLine> where 2 <= it.size <= 8

fn wrapped_source(lines: [WrappedLine]) -> Text {
  written = lines.map(line => match line {
    :link(child, parent) => "type {child.text()} extends {parent.text()}"
    :one(need, made) => "one({need.text()}) -> {made.text()}"
    :two(first, second, made) => "two({first.text()}, {second.text()}) -> {made.text()}"
  })

  written.join("\n")
}

// Whether the listing's own function takes the input itself, in a call that the goal is made from.
fn is_passed_on_the_way(route: Tray, input: Str) -> Bool {
  source = route.things.find(Thing { type_name: input }) else return false
  for at, thing in route.things {
    call = thing.call else continue
    is_own = route.library.functions[call.function].name is "one" | "two"
    if is_own and call.arguments.has(source) and route.last_comes_from(at) { return true }
  }

  false
}

test "with wrappers too, each set is enough, and has nothing that's needless or only opened" (
  lines: WrappedLines,
  have: Wrapped?,
  shunned: u8,
) {
  start = tray_of(wrapped_source(lines), [have].filter_map(it => it?.text()))
  library = start.library
  avoided = Set.of([Int(shunned) % 16])
  own = Set.of(ids_where(library, function => not function.is_built_in))
  reach = Reach(start, avoided: avoided)
  for goal in library.types.keys() {
    gaps = find_gaps(reach, goal)
    expect gaps.is_empty() == would_reach(start, avoided, [], goal)

    // The goal itself is named only when all that would help has the goal inside it.
    others = library.types.keys().filter(name => not would_reach(start, own, [name], goal))
    for gap in gaps {
      inputs = gap.missing
      expect gaps.count(other => other.missing == inputs) == 1
      expect would_reach(start, avoided, inputs, goal)
      if inputs == [goal] {
        expect not would_reach(start, avoided, others, goal)
        continue
      }

      for input in inputs {
        expect not would_reach(start, avoided, inputs.filter(name => name != input), goal)
        expect is_passed_on_the_way(gap.route, input)
      }
    }
  }
}

test "a function that has nothing to do with the goal hides no input, whatever wrapper it takes" (
  lines: FewLines,
  inside: Letter,
  wrapping: Wrapping,
) {
  source = "{source_of(lines)}\nother({inside.name})"
  before = Reach(tray_of(source, []))
  after = Reach(tray_of("{source}\nrender({wrapping.form.replace("_", inside.name)}) -> Page", []))
  for goal in before.start.library.types.keys() {
    expect find_gaps(after, goal).map(gap => gap.missing)
      == find_gaps(before, goal).map(gap => gap.missing)
  }
}

test "a function that gives back what it takes doesn't hide that input, even by way of a wrapper" {
  line =
    each("async grow(Size) -> Size", "Option<Size>.expect(Text) -> Size", "grow(Size) -> Size?")
  expect missing("f(Size) -> Goal\ng(Key, Pin) -> Goal\n{line}", []) == ["Size", "Key + Pin"]
}

test "a wrapper isn't named for a function that the way would leave out" {
  source = "first(Option<Goal>) -> Draft\nsecond(Draft) -> Goal"
  expect missing(source, []) == ["Draft"]
  expect missing(source.replace(">)", ">, Name)"), ["Name"]) == ["Option<Goal>"]
}

test "a goal that only a wrapper would give is itself what's missing" {
  expect missing("f({each("Option<Goal>", "Task")})\ntype Task extends Promise<Goal>", [])
    == ["Goal"]
}

test "an input that's made in a circle is named, though a wrapper would give it" {
  expect missing("f(Egg) -> Hen?\ng(Hen) -> Egg\nh(Egg) -> Goal\nk(Option<Egg>)", [])
    == ["Egg", "Hen"]
}
