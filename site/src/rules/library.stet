// A library's types and functions, and the links between them. A function's id is its position.
import ./function { Function }
import ./generic { Generic }
import ./hierarchy { Hierarchy }
import ./pattern { has_any }

pub data TypeInfo { parents: List<Text> = [], note: Text = "" }

pub type Library {
  pub readonly types: Map<Text, TypeInfo>,
  pub readonly functions: List<Function>,
  pub readonly hierarchy: Hierarchy,
  // The generic functions as they're written, by their signatures. Their uses are in `functions`.
  pub readonly generics: Map<Text, Generic>,
}
  // A type stands in for each of its declared parents, and never the reverse.
  claim every child: Text, parent: Text {
    if has_parent(@types, child, parent) {
      @hierarchy.fits(child, parent) and not @hierarchy.fits(parent, child)
    }
  }
  // It stands in for another type only by way of one of those.
  claim every low: Text, high: Text {
    if low != high and @hierarchy.fits(low, high) {
      any parent: Text {
        has_parent(@types, low, parent) and @hierarchy.fits(parent, high)
      }
    }
  }

spec fn has_parent(types: Map<Text, TypeInfo>, child: Str, parent: Str) -> Bool {
  types.get(child) is some(info) and info.parents.has(parent)
}

pub fn Library.new() -> Library {
  claim every given: Text, wanted: Text { result.fits(given, wanted) == (given == wanted) }

  Library { types: Map(), functions: [], hierarchy: Hierarchy(), generics: Map() }
}

// Adds a type, unless it's there already. An empty note doesn't replace an earlier one.
pub fn Library.add_type(edit self, name: Str, note: Str = "") {
  claim identical(@hierarchy, old @hierarchy) and identical(@functions, old @functions)
  claim every other: Text {
    @types.has(other) == (other == name or (old @types).has(other))
  }

  claim every low: Text, high: Text {
    has_parent(@types, low, high) == has_parent(old @types, low, high)
  }

  edit info = @types.get_or_insert(name, TypeInfo {})
  if not note.is_empty() { info.note = note }
}

// Returns false if the link would make a type its own ancestor.
pub fn Library.add_parent(edit self, child: Str, parent: Str) -> Bool {
  spec before = old self
  claim result == not before.fits(parent, child)
  claim if result {
    @fits(child, parent) and not @fits(parent, child)
  } else {
    identical(self, before)
  }

  claim identical(@functions, before.functions)

  // The only new fits are those that go up through the new link.
  claim if result {
    every low: Text, high: Text {
      @fits(low, high)
        == (before.fits(low, high) or (before.fits(low, child) and before.fits(parent, high)))
    }
  }

  claim if result {
    every low: Text, high: Text {
      has_parent(@types, low, high)
        == (has_parent(before.types, low, high) or (low == child and high == parent))
    }
  }

  if not @hierarchy.extend(child, parent) { return false }
  _ = @types.get_or_insert(parent, TypeInfo {})
  edit info = @types.get_or_insert(child, TypeInfo {})
  if not info.parents.has(parent) { info.parents.push(parent) }
  true
}

// Adds a function, and any type that it's the first to mention.
pub fn Library.add_function(edit self, take function: Function) {
  claim identical(@hierarchy, old @hierarchy) and @functions == old @functions + [function]
  claim every name: Text {
    @types.has(name)
      == ((old @types).has(name)
        or function.returns == name
        or any parameter in function.needs + function.options { parameter.type_name == name })
  }

  for parameter in function.needs + function.options { @add_type(parameter.type_name) }
  if function.returns is some(made) { @add_type(made) }
  @functions.push(function)
}

// Adds a generic function, the types that it mentions without a variable, and its uses.
pub fn Library.add_generic(edit self, take generic: Generic, uses: [Function]) {
  // Opening a wrapper takes a call, and never lets one type stand in for another.
  claim identical(@hierarchy, old @hierarchy)

  for name in generic.function.types() {
    if not has_any(name, generic.variables) { @add_type(name) }
  }

  signature = generic.signature()
  for use in uses { @add_function(Function { ..use, origin: signature }) }

  @generics[signature] = generic
}

// How many generic functions the listing itself has.
pub fn Library.own_generic_count(self) -> Int {
  @generics.count((_, generic) => not generic.function.is_built_in)
}

pub fn Library.fits(self, given: Str, wanted: Str) -> Bool { @hierarchy.fits(given, wanted) }

// The functions that return this type or one of its subtypes.
pub fn Library.makers(self, name: Str) -> List<Int> {
  claim every id: Int {
    result.has(id)
      == (0 <= id < @functions.size and @functions[id].returns is some(made) and @fits(made, name))
  }

  claim is_ascending(result)

  var ids = List<Int>()
  for id, function in @functions {
    if function.returns is some(made) and @fits(made, name) { ids.push(id) }
  }

  ids
}

// The functions that accept this type, including those that it inherits from its ancestors.
pub fn Library.users(self, name: Str) -> List<Int> {
  claim every id: Int {
    result.has(id) == (0 <= id < @functions.size and @accepts(@functions[id], name))
  }

  claim is_ascending(result)

  var ids = List<Int>()
  for id, function in @functions {
    if @accepts(function, name) { ids.push(id) }
  }

  ids
}

pub spec fn is_ascending(ids: [Int]) -> Bool {
  every later in 0..ids.size {
    every earlier in 0..later { ids[earlier] < ids[later] }
  }
}

fn Library.accepts(self, function: Function, name: Str) -> Bool {
  claim result
    == (any parameter in function.needs + function.options { @fits(name, parameter.type_name) })

  function.needs.any(need => @fits(name, need.type_name))
    or function.options.any(option => @fits(name, option.type_name))
}

// Each function's id, by its signature.
pub fn Library.ids(self) -> Map<Text, Int> {
  claim every signature: Text { result.get(signature) == @id_of(signature) }

  var ids = Map<Text, Int>()
  for id, function in @functions { ids[function.signature()] = id }

  ids
}

// Whether this is the signature of a function, of a use or of a generic function.
pub spec fn Library.knows(self, signature: Str) -> Bool {
  @id_of(signature) is not none or @generics.has(signature)
}

// A listing never repeats a signature, but a Library may, and then the last one counts.
pub spec fn Library.id_of(self, signature: Str) -> Int? {
  @functions.find_last_where(function => function.signature() == signature)
}
