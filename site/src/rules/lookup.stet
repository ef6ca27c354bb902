// Arranges a library's functions for the reference.
import text_search
import ./function { Function }
import ./library { Library }

// The functions that are linked to a type through `via`, which is that type or a relative of it.
pub data Group { key via: Text, ids: List<Int> }

// What makes a type: first the type itself, and then each subtype.
pub fn maker_groups(library: Library, name: Str) -> List<Group> {
  group_by(
    library.makers(name),
    library.hierarchy.family(name),
    (id, via) => library.functions[id].returns == via,
  )
}

// What accepts a type: first the type itself, and then each ancestor that it inherits from.
pub fn user_groups(library: Library, name: Str) -> List<Group> {
  group_by(
    library.users(name),
    [name] + ancestors(library, name),
    (id, via) => mentions(library.functions[id], via),
  )
}

// A type's ancestors, with each one before its own parents.
pub fn ancestors(library: Library, name: Str) -> List<Text> {
  library.hierarchy.lineage(name)[1..]
    .sorted_by(ancestor => -library.hierarchy.lineage(ancestor).size)
}

fn mentions(function: Function, name: Str) -> Bool {
  (function.needs + function.options).any(parameter => parameter.type_name == name)
}

// Puts each function under the first relative that it belongs to.
fn group_by(take ids: List<Int>, relatives: [Text], belongs: fn(Int, Str) -> Bool) -> List<Group> {
  var groups = List<Group>()
  for via in relatives {
    members = ids.filter(id => belongs(id, via))
    ids.retain(id => not belongs(id, via))
    if not members.is_empty() { groups.push(Group { via, ids: members }) }
  }

  groups
}

// The types whose names have the query in them, with those that begin with it first.
pub fn search_types(library: Library, query: Str) -> List<Text> {
  wanted = text_search.fold(query.trim())
  library.types.keys().filter(name => text_search.contains(name, wanted)).sorted_by(name => {
    folded = text_search.fold(name)
    (not folded.starts_with(wanted), folded)
  })
}

pub fn search_functions(library: Library, query: Str) -> List<Int> {
  ids_where(
    library,
    function => text_search.contains("{function.title()} {function.note}", query.trim()),
  )
}

pub fn ids_where(library: Library, keep: fn(Function) -> Bool) -> List<Int> {
  var ids = List<Int>()
  for id, function in library.functions {
    if keep(function) { ids.push(id) }
  }

  ids
}
