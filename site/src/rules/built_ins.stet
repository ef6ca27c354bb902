// The two generic functions that every listing has.
import ./function { Function, Parameter }
import ./generic { Generic }
import ./pattern { contents, is_wrapper, words_in }
import ./scope { Scope, is_nothing }

pub table BuiltIn | accepted: Str {
  await           | "Promise<T> | Future<T>"
  unwrap          | "Optional<T> | Option<T> | Result<T, …>"
}

// The function as a search shows it. No line can have its signature, which is saved if it's
// avoided.
pub fn BuiltIn.generic(self) -> Generic {
  needs: List<Parameter> = [Parameter { type_name: @accepted }]
  Generic {
    function: Function { name: @name, needs, returns: "T", is_built_in: true },
    variables: ["T"],
    written_result: "T",
  }
}

table opener_named(wrapper: Str) -> BuiltIn? {
  "Promise" or "Future"              => :await
  "Optional" or "Option" or "Result" => :unwrap
  else                               => none
}

// The step that goes with this type, whatever is inside it. An array of wrappers is no wrapper.
fn opener_of(name: Str) -> BuiltIn? {
  if name.ends_with("[]") { none } else { opener_named(words_in(name)[0]) }
}

pub fn is_promise(name: Str) -> Bool { opener_of(name) == :await }

// The step that opens this type, and what it gives. That needn't be a written type.
pub fn opening(name: Str) -> (BuiltIn, Text)? {
  if not is_wrapper(name) { return none }
  step = try opener_of(name)
  [item, ..] = contents(name) else return none
  if is_nothing(item) { none } else { (step, item) }
}

// One use for each wrapper that's known, unless one of the listing's `functions` does the same.
pub fn BuiltIn.uses(self, known: Set<Text>, functions: [Function], scope: Scope) -> List<Function> {
  generic = @generic()
  var uses = Map<Text, Function>()
  for name in known {
    (step, item) = opening(name) else continue
    if step != self { continue }
    uses[name] = Function { ..generic.use([item], scope), needs: [Parameter { type_name: name }] }
  }

  var repeated = Set<Text>()
  for function in functions {
    [need] = function.needs else continue
    if uses.get(need.type_name) is some(use) and use.returns == function.returns {
      repeated.add(need.type_name)
    }
  }

  uses.filter((name, _) => not repeated.has(name)).values()
}
