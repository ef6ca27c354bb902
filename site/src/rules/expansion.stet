// Finds every way to fill in a listing's variables.
//
// Each type that's known is matched against the generic lines, and the types that those then
// mention become known too. That ends, since a variable stands only for a type that's written,
// and a built-in step only gives a part of a type that's known.
import ./built_ins { opening }
import ./function { Function }
import ./generic { Declaration, Statement, Statements }
import ./pattern { Pattern, has_any, holds_all, parts_of, words_in }
import ./scope { Scope }

// The generic function on this line, with `types` for its variables.
pub data Use { line: Size, types: List<Text>, function: Function }

pub type Expansion {
  // The written types, and then the ones that have been brought in.
  pub readonly known: Set<Text>,
  // By signature. One that a plain function has is left out.
  pub readonly uses: Map<Text, Use> = Map(),
  // Each generic `type` line as it reads for each type that it matches, by its line.
  pub readonly instances: Map<Size, List<Declaration>> = Map(),
}

pub fn Expansion.new(statements: Statements, scope: Scope) -> Expansion {
  claim every _, use in result.uses { is_filling(use, statements, scope) }

  var found = Expansion { known: scope.written }
  anchors = anchors_of(statements)
  if anchors.is_empty() { return found }

  by_word = index_by_word(anchors)
  plain =
    Set.of(statements.filter_map((_, it) => if it is :function(f) { f.signature() } else { none }))
  var done = 0, settled = 0
  while done < found.known.size {
    invariant every _, use in found.uses { is_filling(use, statements, scope) }

    name = copy found.known.key_at(done)
    if opening(name) is some((_, item)) { found.known.add(item) }
    for number in keys_of(name).flat_map(word => by_word.get(word) else []) {
      invariant every _, use in found.uses { is_filling(use, statements, scope) }

      anchor = anchors[number]
      if anchor.is_result and not scope.written.has(name) { continue }
      types = anchor.pattern.types_for(name) else continue
      if not types.all(it => scope.may_fill(it)) { continue }
      line = anchor.line
      match statements[line] {
        :generic(generic) =>
          found.add_use(Use { line, types, function: generic.use(types, scope) }, plain)
        :declaration(declaration) => found.add_instance(line, declaration.filled(types))
        :function(_) => panic("a plain function has no anchor")
      }
    }

    done += 1
    if done < found.known.size { continue }

    // Two lines that give the same use may have different options, so those wait for the winner.
    for at in settled..found.uses.size {
      found.known.extend(found.uses.value_at(at).function.options.map(option => option.type_name))
    }

    settled = found.uses.size
  }

  found
}

// The use is its line's function with one type for each variable. Each of those types is written,
// and none is void or None.
spec fn is_filling(use: Use, statements: Statements, scope: Scope) -> Bool {
  statements.get(use.line) is some(:generic(generic))
    and use.types.size == generic.variables.size
    and (every name in use.types {
      scope.written.has(name) and name != "void" and name != "None"
    })
    and use.function == generic.use(use.types, scope)
}

// A line without variables wins, and otherwise the earlier.
fn Expansion.add_use(edit self, take use: Use, plain: Set<Text>) {
  signature = use.function.signature()
  if plain.has(signature) { return }
  if @uses.get(signature) is some(rival) and rival.line <= use.line { return }
  @known.extend(use.function.main_types())
  @uses[signature] = use
}

fn Expansion.add_instance(edit self, line: Size, take instance: Declaration) {
  @known.extend(instance.parents)
  @instances.get_or_insert(line, []).push(instance)
}

// The types that these lines have with no variable, even inside brackets.
pub fn written_types(statements: Statements) -> Set<Text> {
  var written = Set<Text>()
  for _, statement in statements {
    for name in statement.types() {
      if written.has(name) { continue }
      written.extend(parts_of(name).filter(part => not has_any(part, statement.variables())))
    }
  }

  written
}

// A type with all of its line's variables inside it, so that a match fills them all in.
data Anchor { line: Size, pattern: Pattern, keys: List<Text>, is_result: Bool }

fn anchors_of(statements: Statements) -> List<Anchor> {
  claim every anchor in result {
    statements.get(anchor.line) is some(it) and anchor.pattern.count == it.variables().size
  }

  var anchors = List<Anchor>()
  for line, statement in statements {
    variables = statement.variables()
    if variables.is_empty() { continue }
    (names, is_result) = anchoring_types(statement)
    for name in names {
      keys = keys_of(name).filter(word => not variables.has(word))
      anchors.push(Anchor { line, pattern: Pattern(name, variables), keys, is_result })
    }
  }

  anchors
}

// The types to match a generic line by, and whether that's just a function's result.
fn anchoring_types(statement: Statement) -> (List<Text>, Bool) {
  if statement is :declaration(declaration) { return ([declaration.child], false) }
  :generic(generic) = statement else panic("a plain function has no variables")
  needs = generic.function.needs
    .map(need => need.type_name)
    .filter(name => holds_all(name, generic.variables))
  if not needs.is_empty() { return (needs, false) }
  ([generic.written_result else panic("a line with no anchor is refused")], true)
}

// A type only matches an anchor if it has all of that one's keys.
fn keys_of(name: Str) -> List<Text> {
  var keys = Set<Text>()
  for word in words_in(name) { keys.add(word) }

  if name.ends_with("[]") { keys.add("[]") }
  keys.into_list()
}

// Lists each anchor under its rarest key, so that few are tried in vain however many there are.
fn index_by_word(anchors: [Anchor]) -> Map<Text, List<Int>> {
  var counts = Map<Text, Int>()
  for anchor in anchors {
    for word in anchor.keys { counts.increment(word) }
  }

  var by_word = Map<Text, List<Int>>()
  for number, anchor in anchors {
    rarest = anchor.keys.min_by(word => counts[word]) else panic("a wrapper has a name or a []")
    by_word.get_or_insert(rarest, []).push(number)
  }

  by_word
}
