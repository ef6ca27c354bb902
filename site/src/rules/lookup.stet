// Arranges a library's functions for the reference.
import text_search
import ./function { Function }
import ./generic { Generic }
import ./library { Library, is_ascending }

// The functions that are linked to a type through `via`, which is that type or a relative of it.
pub data Group { key via: Text, ids: List<Int> }

// What makes a type: first the type itself, and then each subtype.
pub fn maker_groups(library: Library, name: Str) -> List<Group> {
  claim every id: Int {
    is_maker = library.functions.get(id)?.returns is some(made) and library.fits(made, name)
    times_listed(result, id) == Int(is_maker)
  }

  claim every group in result {
    every id in group.ids { library.functions.get(id)?.returns == group.via }
  }

  claim has_plain_headings(result)

  group_by(
    library.makers(name),
    library.hierarchy.family(name),
    (id, via) => library.functions[id].returns == via,
  )
}

// What accepts a type: first the type itself, and then each ancestor that it inherits from.
pub fn user_groups(library: Library, name: Str) -> List<Group> {
  claim every id: Int {
    is_user = library.functions.get(id) is some(function)
      and any parameter in function.needs + function.options {
        library.fits(name, parameter.type_name)
      }

    times_listed(result, id) == Int(is_user)
  }

  claim every group in result {
    library.fits(name, group.via) and every id in group.ids {
      library.functions.get(id) is some(function)
        and any parameter in function.needs + function.options { parameter.type_name == group.via }
    }
  }

  claim has_plain_headings(result)

  group_by(
    library.users(name),
    [name] + ancestors(library, name),
    (id, via) => mentions(library.functions[id], via),
  )
}

spec fn times_listed(groups: [Group], id: Int) -> Int {
  groups.sum(group => group.ids.count_of(id))
}

// No heading is repeated, or has nothing under it.
spec fn has_plain_headings(groups: [Group]) -> Bool {
  groups.all_distinct(group => group.via) and every group in groups { not group.ids.is_empty() }
}

// A type's ancestors, with each one before its own parents.
pub fn ancestors(library: Library, name: Str) -> List<Text> {
  claim every other: Text {
    result.has(other) == (other != name and library.fits(name, other))
  }

  library.hierarchy.lineage(name)[1..]
    .sorted_by(ancestor => -library.hierarchy.lineage(ancestor).size)
}

fn mentions(function: Function, name: Str) -> Bool {
  function.needs.any(need => need.type_name == name)
    or function.options.any(option => option.type_name == name)
}

// Puts each function under the first relative that it belongs to.
fn group_by(take ids: List<Int>, relatives: [Text], belongs: fn(Int, Str) -> Bool) -> List<Group> {
  claim every id: Int {
    times_listed(result, id)
      == if (old ids).has(id) and any via in relatives { belongs(id, via) } {
        (old ids).count_of(id)
      } else {
        0
      }
  }

  claim every group in result {
    relatives.has(group.via)
      and every id in group.ids { (old ids).has(id) and belongs(id, group.via) }
  }

  claim has_plain_headings(result)

  var groups = List<Group>()
  for done, via in relatives {
    invariant every id: Int {
      times_listed(groups, id) + ids.count_of(id) == (old ids).count_of(id)
    }

    invariant every id: Int {
      ids.has(id) == ((old ids).has(id) and not any it in relatives[..done] { belongs(id, it) })
    }

    invariant every group in groups {
      relatives[..done].has(group.via)
        and every id in group.ids { (old ids).has(id) and belongs(id, group.via) }
    }

    invariant has_plain_headings(groups)

    members = ids.filter(id => belongs(id, via))
    ids.retain(id => not belongs(id, via))
    if not members.is_empty() { groups.push(Group { via, ids: members }) }
  }

  groups
}

// The types whose names have the query in them, with those that begin with it first.
pub fn search_types(library: Library, query: Str) -> List<Text> {
  wanted = text_search.fold(query.trim())
  library.types.keys().filter(name => text_search.contains(name, wanted)).sorted_by(name => {
    folded = text_search.fold(name)
    (not folded.starts_with(wanted), folded)
  })
}

// The types to choose from in a field, where Enter takes the first.
pub fn type_options(library: Library, typed: Str) -> List<Text> {
  claim if library.types.has(typed.trim()) { result.first() == typed.trim() }
  claim result.filter(name => name != typed.trim())
    == search_types(library, typed).filter(name => name != typed.trim())

  exact: Text = typed.trim()
  others = search_types(library, typed).filter(name => name != exact)
  if library.types.has(exact) { [exact] + others } else { others }
}

// A search finds a generic function once, and not each of its uses.
pub fn search_functions(library: Library, query: Str) -> List<Int> {
  ids_where(library, function => function.origin is none and is_found(function, query))
}

pub fn search_generics(library: Library, query: Str) -> List<Generic> {
  library.generics.values().filter(generic => is_found(generic.function, query))
}

fn is_found(function: Function, query: Str) -> Bool {
  text_search.contains("{function.title()} {function.note}", query.trim())
}

pub fn ids_where(library: Library, keep: fn(Function) -> Bool) -> List<Int> {
  var ids = List<Int>()
  for id, function in library.functions {
    if keep(function) { ids.push(id) }
  }

  ids
}
