// A slow model of the rules under "Generic types" in README.md. It tries every written type for
// every variable, and shares no code with the real thing.
import ./notation/listing { read_listing }
import ./rules/reach { Reach }
import ./rules/tray { Tray }

data Term { head: Text, inside: List<Term> = [] }

fn Term.text(self) -> Text {
  if @inside.is_empty() { return @head }
  inside = @inside.map(it => it.text()).join(", ")
  if @head == "[]" { "{inside}[]" } else { "{@head}<{inside}>" }
}

fn Term.parts(self) -> List<Term> { [self] + @inside.flat_map(it => it.parts()) }
fn Term.is_variable(self) -> Bool { @head is "T" | "U" }
fn Term.is_plain(self) -> Bool { not @parts().any(it => it.is_variable()) }

fn Term.filled(self, t: Term, u: Term) -> Term {
  if @is_variable() {
    return if @head == "T" { t } else { u }
  }

  Term { head: @head, inside: @inside.map(it => it.filled(t, u)) }
}

// A function's needs and then its result, or else a child and then its parent, as they're written.
data Rule { line: Int, name: Text?, terms: List<Term>, is_async: Bool = false }

fn Rule.inputs(self) -> [Term] { @terms[..@terms.size - 1] }
fn Rule.output(self) -> Term { @terms[@terms.size - 1] }

fn Rule.variables(self) -> List<Term> {
  @terms.flat_map(it => it.parts()).filter(it => it.is_variable())
}

fn Rule.filled(self, t: Term, u: Term) -> Rule {
  Rule { ..self, terms: @terms.map(it => it.filled(t, u)) }
}

// What a call really gives. It's asked of the line as it's written, before any variable is filled.
fn Rule.called(self) -> Rule {
  if not @is_async or @output().head is "Promise" | "Future" { return self }
  Rule { ..self, terms: @inputs() + [Term { head: "Future", inside: [@output()] }] }
}

fn Rule.text(self, listed: Str = "") -> Text {
  inputs = @inputs().map(it => it.text()).join(", ")
  name = @name else return "type {inputs} extends {@output().text()}"
  "{name}{listed}({inputs}) -> {@output().text()}"
}

fn Rule.source(self) -> Text {
  listed = Set.of(@variables().map(it => it.head)).keys().join(", ")
  text = @text(listed: if listed.is_empty() { "" } else { "<{listed}>" })
  if @is_async { "async {text}" } else { text }
}

fn Rule.has_all(self, term: Term) -> Bool {
  @variables().all(variable => term.parts()[1..].has(variable))
}

fn Rule.is_readable(self) -> Bool {
  if @name is none { return @has_all(@terms[0]) and not @output().is_variable() }
  needed = @inputs().flat_map(it => it.parts())
  @variables().all(it => needed.has(it)) and @terms.any(it => @has_all(it))
}

// Every rule with its variables filled in, and then the built-in steps that none of those repeats.
fn written_out(rules: [Rule]) -> List<Rule> {
  called = rules.map(it => it.called())
  written =
    distinct(called.flat_map(it => it.terms).flat_map(it => it.parts()).filter(it => it.is_plain()))
  fillers = written.filter(it => it.head != "void")
  var known = Set.of(written.map(it => it.text()))
  var found = Map.of(called.filter(it => it.variables().is_empty()), it => (it.text(), it))
  var steps = List<Rule>()
  loop {
    before = (found.size, steps.size)
    for rule in rules.filter(it => not it.variables().is_empty()) {
      for t in fillers {
        for u in fillers {
          use = rule.called().filled(t, u)
          anchors = rule.inputs().filter(it => rule.has_all(it))
          is_use = if anchors.is_empty() {
            written.has(rule.output().filled(t, u))
          } else {
            anchors.any(it => known.has(it.filled(t, u).text()))
          }

          if not is_use { continue }
          found[use.text()] = use
          known.extend(use.terms.map(it => it.text()))
        }
      }
    }

    mentioned = (found.values() + steps).flat_map(it => it.terms)
    steps = distinct(written + mentioned).filter_map(built_in_step)
    known.extend(steps.map(it => it.output().text()))
    if (found.size, steps.size) == before { break }
  }

  own = found.values()
  own + steps.filter(step => not own.any(it => it.name is not none and it.terms == step.terms))
}

// What's inside needn't be written.
fn built_in_step(wrapper: Term) -> Rule? {
  [item] = wrapper.inside else return none
  name = match wrapper.head {
    "Promise" | "Future" => "await"
    "Optional" => "unwrap"
    else => return none
  }

  if item.head == "void" { none } else { Rule { line: 0, name, terms: [wrapper, item] } }
}

fn distinct(terms: [Term]) -> List<Term> { Map.of(terms, it => (it.text(), it)).values() }

// All that these rules lead to from one type. A parent is a step like any other.
fn reached(rules: [Rule], start: Term) -> Set<Text> {
  var names = Set.of([start.text()])
  loop {
    before = names.size
    for rule in rules {
      if rule.inputs().all(it => names.has(it.text())) { names.add(rule.output().text()) }
    }

    if names.size == before { return names }
  }
}

fn has_circle(links: [Rule]) -> Bool {
  links.any(link => reached(links, link.output()).has(link.terms[0].text()))
}

// There are few names and shapes, so that lines often meet.
table Leaf | head: Str {
  t        | "T"
  u        | "U"
  row      | "Row"
  key      | "Key"
}

table Wrapper | head: Str {
  list        | "List"
  array       | "[]"
  promise     | "Promise"
  future      | "Future"
  optional    | "Optional"
}

type Shape =
  | leaf(Leaf)
  | once(Wrapper, Leaf)
  | twice(Wrapper, Wrapper, Leaf)
  | pair(Leaf, Leaf)
  | empty(Wrapper)

fn term_of(shape: Shape, is_generic: Bool) -> Term {
  term = match shape {
    :leaf(leaf) => Term { head: leaf.head }
    :once(outer, leaf) => Term { head: outer.head, inside: [Term { head: leaf.head }] }
    :twice(outer, inner, leaf) => Term {
      head: outer.head,
      inside: [term_of(:once(inner, leaf), true)],
    }
    :pair(a, b) => Term { head: "Pair", inside: [Term { head: a.head }, Term { head: b.head }] }
    :empty(outer) => Term { head: outer.head, inside: [Term { head: "void" }] }
  }

  if is_generic { term } else { term.filled(Term { head: "Row" }, Term { head: "Key" }) }
}

type Line =
  | parent(Shape, Shape)
  | one(Shape, Shape)
  | two(Shape, Shape, Shape)
  | async_one(Shape, Shape)

type Lines = List<(Bool, Line)> where it.size <= 12

fn rules_of(lines: [(Bool, Line)]) -> List<Rule> {
  var rules = List<Rule>()
  for at, (is_generic, line) in lines {
    shapes: List<Shape> = match line {
      :parent(a, b) | :one(a, b) | :async_one(a, b) => [a, b]
      :two(a, b, c) => [a, b, c]
    }

    terms = shapes.map(shape => term_of(shape, is_generic))
    name: Text? = if line is :parent(_, _) { none } else { "f{at}" }

    // On a `type` line, a capital that's in no brackets would be a type.
    if name is none and terms.any(it => it.is_variable()) { continue }
    rules.push(Rule { line: rules.size + 1, name, terms, is_async: line is :async_one(_, _) })
  }

  rules
}

fn agrees(rules: [Rule]) {
  listing = read_listing(rules.map(it => it.source()).join("\n"))
  library = Frozen.of(listing.library)
  skipped = listing.problems.map(problem => problem.line)
  accepted = rules.filter(it => not skipped.has(it.line))
  expect accepted.all(it => it.is_readable())

  // A line that can be read is only skipped if, with those before it, some types make a circle.
  parts = distinct(rules.flat_map(it => it.terms).flat_map(it => it.parts()))
  for rule in rules.filter(it => skipped.has(it.line) and it.is_readable()) {
    earlier = accepted.filter(it => it.name is none and it.line < rule.line) + [rule]
    links = earlier.flat_map(it => parts.flat_map(t => parts.map(u => it.filled(t, u))))
    expect rule.name is none and has_circle(Map.of(links, it => (it.text(), it)).values())
  }

  all = written_out(accepted)
  links = all.filter(it => it.name is none)
  expect not has_circle(links)
  expect library.functions.map(it => it.signature()).sorted()
    == all.filter(it => it.name is not none).map(it => it.text()).sorted()

  mentioned = (all + accepted.map(it => it.called())).flat_map(it => it.terms)
  types = distinct(mentioned.filter(it => it.is_plain()))
  expect library.types.keys().sorted() == types.map(it => it.text()).sorted()
  for term in types {
    expect Set.of(library.hierarchy.lineage(term.text())) == reached(links, term)
    expect Set.of(Reach(Tray(library, [term.text()])).recipes.keys()) == reached(all, term)
  }
}

test "uses, parents, the index and what's within reach agree with the model" (lines: Lines) {
  set_time_limit(120s)
  agrees(rules_of(lines))
}

// Few generated listings have a wrapper whose contents aren't written, so each of these starts with
// lines that may bring one in.
test "so does all that follows from opening a wrapper that a use brings in" (
  outer: Wrapper,
  inner: Wrapper,
  lines: Lines,
) {
  set_time_limit(120s)
  start: List<(Bool, Line)> = [
    (false, :one(:leaf(:row), :pair(:row, :key))),
    (true, :one(:pair(:t, :u), :twice(outer, inner, :t))),
  ]

  agrees(rules_of(start + lines))
}

test "renaming the variables changes nothing that's saved, nor the order of the uses" (
  lines: Lines,
) {
  source = rules_of(lines).map(it => it.source()).join("\n")
  before = read_listing(source).library
  after = read_listing(source.replace("T", "V").replace("U", "T")).library
  expect after.functions == before.functions and after.types.keys() == before.types.keys()
  expect after.generics.keys() == before.generics.keys()
}
