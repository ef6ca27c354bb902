// Finds every way to fill in a listing's variables.
//
// Each type that's known is matched against the generic lines, and the types that those then
// mention become known too. That ends, since a variable stands only for a type that's written.
import ./function { Function }
import ./generic { Generic, Statement }
import ./pattern { Pattern, has_any, holds_all, parts_of, words_in }

// The generic function of the statement at `owner`, with `types` for its variables.
pub data Use { owner: Size, types: List<Text>, function: Function }

pub type Expansion {
  // The types that the statements have with no variable, even inside brackets.
  pub readonly written: Set<Text>,
  // Those, and then the ones that have been brought in.
  pub readonly known: Set<Text>,
  // By signature. One that a plain function has is left out.
  pub readonly uses: Map<Text, Use> = Map(),
}

pub fn Expansion.new(statements: [Statement], is_unit_declared: Bool) -> Expansion {
  written = written_types(statements)
  var found = Expansion { written, known: written }
  anchors = anchors_of(statements)
  if anchors.is_empty() { return found }

  by_word = index_by_word(anchors)
  plain = Set.of(statements.filter_map(it => if it is :function(f) { f.signature() } else { none }))
  var done = 0, settled = 0
  while done < found.known.size {
    name = copy found.known.key_at(done)
    for number in keys_of(name).flat_map(word => by_word.get(word) else []) {
      anchor = anchors[number]
      if anchor.is_result and not found.written.has(name) { continue }
      types = anchor.pattern.types_for(name) else continue
      if not types.all(it => found.may_fill(it)) { continue }
      :generic(generic) = statements[anchor.owner] else panic("only a generic has an anchor")
      function = generic.use(types, is_unit_declared)
      found.add_use(Use { owner: anchor.owner, types, function }, plain)
    }

    done += 1
    if done < found.known.size { continue }

    // Two lines that give the same use may have different options, so those wait for the winner.
    for at in settled..found.uses.size {
      found.known.extend(found.uses.value_at(at).function.options.map(option => option.type_name))
    }

    settled = found.uses.size
  }

  found
}

// Whether a variable may stand for this type.
pub fn Expansion.may_fill(self, name: Str) -> Bool {
  @written.has(name) and name != "void" and name != "None"
}

// A line without variables wins, and otherwise the earlier.
fn Expansion.add_use(edit self, take use: Use, plain: Set<Text>) {
  signature = use.function.signature()
  if plain.has(signature) { return }
  if @uses.get(signature) is some(rival) and rival.owner <= use.owner { return }
  @known.extend(use.function.main_types())
  @uses[signature] = use
}

fn written_types(statements: [Statement]) -> Set<Text> {
  var written = Set<Text>()
  for statement in statements {
    for name in statement.types() {
      if written.has(name) { continue }
      written.extend(parts_of(name).filter(part => not has_any(part, statement.variables())))
    }
  }

  written
}

// A type with all of its line's variables inside it, so that a match fills them all in.
data Anchor { owner: Size, pattern: Pattern, keys: List<Text>, is_result: Bool }

fn anchors_of(statements: [Statement]) -> List<Anchor> {
  var anchors = List<Anchor>()
  for owner, statement in statements {
    :generic(generic) = statement else continue
    variables = generic.variables
    var names = generic.function.needs.map(need => need.type_name)
    names.retain(name => holds_all(name, variables))
    is_result = names.is_empty()
    if is_result {
      names.push(generic.function.returns else panic("it was checked when it was read"))
    }

    for name in names {
      keys = keys_of(name).filter(word => not variables.has(word))
      anchors.push(Anchor { owner, pattern: Pattern(name, variables), keys, is_result })
    }
  }

  anchors
}

// A type only matches an anchor if it has all of that one's keys.
fn keys_of(name: Str) -> List<Text> {
  var keys = Set<Text>()
  for word in words_in(name) { keys.add(word) }

  if name.ends_with("[]") { keys.add("[]") }
  keys.into_list()
}

// Lists each anchor under its rarest key, so that few are tried in vain however many there are.
fn index_by_word(anchors: [Anchor]) -> Map<Text, List<Int>> {
  var counts = Map<Text, Int>()
  for anchor in anchors {
    for word in anchor.keys { counts.increment(word) }
  }

  var by_word = Map<Text, List<Int>>()
  for number, anchor in anchors {
    rarest = anchor.keys.min_by(word => counts[word]) else panic("a wrapper has a name or a []")
    by_word.get_or_insert(rarest, []).push(number)
  }

  by_word
}
