import ./rules/helpers { Letter, Line, filled_tray, source_of }
import ./rules/library { Library }
import ./rules/reach { Reach }
import ./rules/route { route_to }

type Lines = List<Line> where it.size <= 14

// A thing with all that it's made from, in words that don't depend on any position.
fn term(tray: Tray, at: Int) -> Text {
  call = tray.things[at].call else return tray.things[at].type_name
  arguments = call.arguments.map(argument => term(tray, argument))
  "{tray.library.functions[call.function].signature()} [{arguments.join(", ")}]"
}

fn terms(tray: Tray, from: Size) -> List<Text> {
  List.filled_by(tray.things.size - from, offset => term(tray, from + offset))
}

// Whether this thing could still be made in the same way with another library.
fn can_be_made(tray: Tray, at: Int, other: Library) -> Bool {
  call = tray.things[at].call else return other.types.has(tray.things[at].type_name)
  function = tray.library.functions[call.function]
  if not other.functions.any(it => it.signature() == function.signature()) { return false }
  for slot, argument in call.arguments {
    if not can_be_made(tray, argument, other) { return false }
    if not other.fits(tray.things[argument].type_name, function.needs[slot].type_name) {
      return false
    }
  }

  true
}

// The listing with a comment, with more lines, upside down, and without each of its lines.
fn edits_of(lines: [Line], added: [Line]) -> List<Text> {
  ["{source_of(lines)}\n# Note", source_of(added + lines), source_of(lines.reversed())]
    + lines.map(gone => source_of(lines.filter(line => line != gone)))
}

test "a suggestion outlasts just the edits that leave its goal, starting things and calls" (
  lines: Lines,
  added: (Line, Line),
  have: (Letter, Letter),
  by_hand: u8?,
  shunned: u8,
) {
  start = filled_tray(lines, [have.0, have.1], if by_hand is some(pick) { [pick] } else { [] })
  functions = start.library.functions
  if functions.is_empty() { return }
  id = Int(shunned) % functions.size
  reach = Reach(copy start, avoided: Set.of([id]))
  for goal in Letter.all {
    route = route_to(reach, goal.name) else continue
    for end in start.things.size + 1..route.things.size {
      var begun = Workspace {
        source: source_of(lines),
        goal: goal.name,
        avoided: [functions[id].signature()],
      }

      begun.advance(trail_of(route), end - start.given().size)
      for source in edits_of(lines, [added.0, added.1]) {
        known = Frozen.of(read_listing(source).library)
        is_intact = known.types.has(goal.name)
          and start.given().all(name => known.types.has(name))
          and every at in start.things.size..route.things.size { can_be_made(route, at, known) }

        revised = begun.revised(source)
        expect (revised.plan is not none) == is_intact
        expect Workspace { ..begun, trail: Trail {}, goal: none }.revised(source).plan
          == revised.plan
        if not is_intact { continue }

        whole = revised.planned_trail() else panic("the suggestion was set aside")
        expect terms(whole.replay(known), from: revised.trail.replay(known).things.size)
          == terms(route, from: end)
      }
    }
  }
}

test "an edit that leaves no tray and no goal starts at the first question, and keeps a plan" {
  source = "f() -> A\ng(A) -> B\ntry A -> B"
  steps: List<Step> = [
    Step { signature: "f() -> A", arguments: [] },
    Step { signature: "g(A) -> B", arguments: [:step(0)] },
  ]

  var begun = Workspace { source, goal: "B" }
  begun.advance(Trail { steps }, 1)
  revised = Workspace { source, plan: begun.plan }.revised("{source}\n# Note")
  expect revised.trail.have == ["A"] and revised.goal == "B"
  expect revised.plan == begun.plan
}

// A workspace at its first question, whose A is `first` and whose B is `second`.
fn named() -> Workspace {
  var workspace = Workspace("f(A) -> C\ng(B) -> C\ntry A, B -> C")
  workspace.name("A", "first")
  workspace.name("B", "second")
  workspace
}

test "a name outlasts an edit unless its thing doesn't, and then it's gone for good" {
  before = named()
  expect before.revised("{before.source}\nfirst() -> A").names == before.names
  after = before.revised("g(B) -> C").revised(before.source)
  expect after.with_trail(before.trail).names.by_type.values() == ["second"]
  expect before.revised("try X -> X\ntype X").names == Names()
}

test "a name is forgotten when its thing is removed, and all are when a question is tried" {
  var workspace = named()
  again = workspace.with_trail(Trail { have: ["B"] }).with_trail(workspace.trail)
  expect again.names.by_type.values() == ["second"]
  workspace.ask(Question { line: 3, have: ["A", "B"], goal: "C" })
  expect workspace == Workspace(workspace.source)
}
