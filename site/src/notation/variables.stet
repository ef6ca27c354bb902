// Finds a line's type variables, and refuses a line whose variables couldn't be filled in.
import unicode
import ../rules/function { Function }
import ../rules/generic { Declaration }
import ../rules/pattern { holds_all, is_wrapper, parts_of, words_in }
import ../rules/scope { Scope, unit }
import ./words { Unreadable, is_name, split_list }

// The names that mean something else unless they're declared, and that this line declares.
pub fn declared_by(declaration: Declaration) -> List<Text> {
  // The line `type Box<T> extends T` doesn't make a type of its own variable.
  inside = parts_of(declaration.child)[1..]
  ([declaration.child] + declaration.parents).filter(
    name => name == unit or (is_capital(name) and not inside.has(name))
  )
}

fn is_capital(name: Str) -> Bool { name.char_count() == 1 and name.chars.all(unicode.is_upper) }

// Returns no variables for a plain function. `future` is what `async` will make of its result.
pub fn function_variables(function: Function, future: read Text?, scope: Scope) -> List<Text> {
  found = variables_in(function.types(), listed_variables(function.listed), scope.declared)
  if found.is_empty() { return [] }
  if found.has("Future") and future is some(made) { fail part_of_name("Future", made) }

  needed = function.needs.flat_map(need => parts_of(need.type_name))
  if found.first_where(name => not needed.has(name)) is some(free) {
    fail Unreadable { reason: "Nothing that it needs has {free}, so it might make anything." }
  }

  variables = Set.of(needed).keys().filter(name => found.has(name))
  if not function.main_types().any(name => holds_all(name, variables)) {
    fail Unreadable {
      reason: "No type that it needs or returns has {found.join(" and ")} inside its brackets.",
    }
  }

  variables
}

// Returns no variables for a plain `type` line.
pub fn declaration_variables(declaration: Declaration, scope: Scope) -> List<Text> {
  found = variables_in([declaration.child] + declaration.parents, [], scope.declared)
  if found.first_where(name => not holds_all(declaration.child, [name])) is some(free) {
    fail Unreadable { reason: "A parent has the variable {free}, and {declaration.child} doesn't." }
  }

  if declaration.parents.first_where(parent => found.has(parent)) is some(bare) {
    fail Unreadable { reason: "A parent can only have the variable {bare} inside brackets." }
  }

  found
}

fn listed_variables(listed: Str) -> List<Text> {
  if listed.is_empty() { return [] }
  names = split_list(listed[1..listed.size - 1])
  if names.is_empty() or not names.all(name => is_name(name)) {
    fail Unreadable { reason: "List only the variables' names in “{listed}”, with no bounds." }
  }

  names
}

// The listed variables, and then the capitals that are inside these types.
fn variables_in(types: [Text], listed: [Text], declared: Set<Text>) -> List<Text> {
  inside = types.filter(name => is_wrapper(name)).flat_map(name => parts_of(name))
  found = Set.of(listed + inside.filter(name => is_capital(name) and not declared.has(name)))
  if found.is_empty() { return [] }

  // T::Item and T<Image> mean another type for each T, and no line could say which.
  for part in types + inside {
    first = words_in(part)[0].cut('.').0.cut(':').0
    if found.has(first) and part != first and not part.ends_with("[]") {
      fail part_of_name(first, part)
    }
  }

  found.into_list()
}

fn part_of_name(variable: Str, name: Str) -> Unreadable {
  Unreadable { reason: "The variable {variable} can't be part of the name “{name}”." }
}
