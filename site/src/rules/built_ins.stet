// The two generic functions that every listing has.
import ./expansion { Expansion }
import ./function { Function, Parameter }
import ./generic { Generic }
import ./pattern { contents, words_in }

pub table BuiltIn | accepted: Str {
  await           | "Promise<T> | Future<T>"
  unwrap          | "Optional<T> | Option<T> | Result<T, …>"
}

// The function as a search shows it. No line can have its signature, which is saved if it's
// avoided.
pub fn BuiltIn.generic(self) -> Generic {
  needs: List<Parameter> = [Parameter { type_name: @accepted }]
  Generic {
    function: Function { name: @name, needs, returns: "T", is_built_in: true },
    variables: ["T"],
  }
}

table opener_of(wrapper: Str) -> BuiltIn? {
  "Promise" or "Future"              => :await
  "Optional" or "Option" or "Result" => :unwrap
  else                               => none
}

// One use for each wrapper that's known, unless one of the listing's `functions` does the same. A
// use brings in no type, since what it gives is written.
pub fn BuiltIn.uses(
  self,
  expansion: Expansion,
  functions: [Function],
  is_unit_declared: Bool,
) -> List<Function> {
  generic = @generic()
  var uses = Map<Text, Function>()
  for name in expansion.known {
    if name.ends_with("[]") or opener_of(words_in(name)[0]) != self { continue }
    [item, ..] = contents(name) else continue
    if not expansion.may_fill(item) { continue }
    uses[name] = Function {
      ..generic.use([item], is_unit_declared),
      needs: [Parameter { type_name: name }],
    }
  }

  var repeated = Set<Text>()
  for function in functions {
    [need] = function.needs else continue
    if uses.get(need.type_name) is some(use) and use.returns == function.returns {
      repeated.add(need.type_name)
    }
  }

  uses.filter((name, _) => not repeated.has(name)).values()
}
