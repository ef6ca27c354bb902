// What's avoided is saved as a list of signatures. A generic function's stands for all its uses.
//
// A use has its own signature there only if it was avoided as a plain function, before an edit.
import ./function { Function }
import ./library { Library }

// A line of the list that the page shows.
pub data Avoided { key signature: Text, title: Text }

// The signature to save, for this function to be avoided.
pub fn avoided_as(function: Function) -> Text { function.origin else function.signature() }

pub fn avoided_ids(library: Library, signatures: [Text]) -> Set<Int> {
  claim every id: Int {
    result.has(id)
      == (library.functions.get(id) is some(function)
        and any it in signatures { it == function.signature() or function.origin == it })
  }

  var ids = Set<Int>()
  if signatures.is_empty() { return ids }
  saved = Set.of(signatures)
  for id, function in library.functions {
    if saved.has(function.signature()) or saved.has(avoided_as(function)) { ids.add(id) }
  }

  ids
}

// Those of the signatures that this library still has, as a function, a use or a generic function.
pub fn still_known(library: Library, signatures: [Text]) -> List<Text> {
  claim every signature: Text {
    result.has(signature) == (signatures.has(signature) and library.knows(signature))
  }

  if signatures.is_empty() { return [] }
  ids = library.ids()
  signatures.filter(signature => ids.has(signature) or library.generics.has(signature))
}

// A use isn't listed beside its generic function.
pub fn list_avoided(library: Library, signatures: [Text]) -> List<Avoided> {
  if signatures.is_empty() { return [] }
  ids = library.ids()
  signatures.filter_map(signature => {
    if library.generics.get(signature) is some(generic) {
      return Avoided { signature, title: generic.function.title() }
    }

    function = library.functions[try ids.get(signature)]
    if function.origin is some(origin) and signatures.has(origin) { return none }
    Avoided { signature, title: function.title() }
  })
}

// What's left once this function is allowed, with all its uses.
pub fn allowing(library: Library, signatures: [Text], allowed: Str) -> List<Text> {
  uses = Set.of(library.functions.filter(it => it.origin == allowed).map(it => it.signature()))
  signatures.filter(other => other != allowed and not uses.has(other))
}

// Avoiding any use of a generic function avoids them all, in any library that an edit leads to.
pub proof fn avoids_every_use(library: Library, signatures: [Text], chosen: Function, id: Int) {
  require signatures.has(avoided_as(chosen)) and chosen.origin is not none
  claim if library.functions.get(id)?.origin == chosen.origin {
    avoided_ids(library, signatures).has(id)
  }
}
