// Puts a library together from the lines that could be read, as if each use were written out.
import ../rules/expansion { Expansion }
import ../rules/function { Function }
import ../rules/generic { Statement }
import ../rules/library { Library }
import ./words { Unreadable }

// `refused` has the reason for each line that would make a type its own ancestor.
pub data Assembly { library: Library, refused: Map<Size, Text> }

// The statements are keyed by their lines.
pub fn assemble(statements: Map<Size, Statement>, is_unit_declared: Bool) -> Assembly {
  expansion = Expansion(statements.values(), is_unit_declared)
  var uses: List<List<Function>> = List.filled(statements.size, [])
  for _, use in expansion.uses { uses[use.owner].push(use.function) }

  var library = Library(), refused = Map<Size, Text>()
  for at in 0..statements.size {
    match statements.value_at(at) {
      :function(function) => library.add_function(function)
      :generic(generic) => library.add_generic(generic, uses[at])
      :declaration(it) => declare(edit library, it.child, it.parents, it.note) catch e {
        refused[statements.key_at(at)] = e.reason
      }
    }
  }

  if refused.is_empty() or expansion.uses.is_empty() { return Assembly { library, refused } }

  // A refused line writes no type, so it mustn't lead to a use. Fewer lines close no new circle.
  rest = statements.filter((line, _) => not refused.has(line))
  Assembly { library: assemble(rest, is_unit_declared).library, refused }
}

fn declare(edit library: Library, child: Str, parents: [Text], note: Str) {
  spec before = old library
  claim fails == any parent in parents { before.fits(parent, child) }
  claim if fails { identical(library, before) }

  // The only new fits are those that go up from the child to one of its parents.
  claim if succeeds {
    every low: Text, high: Text {
      library.fits(low, high)
        == (before.fits(low, high)
          or (before.fits(low, child) and any parent in parents { before.fits(parent, high) }))
    }
  }

  // All the parents are checked first, so that a skipped line leaves nothing behind.
  if parents.first_where(parent => library.fits(parent, child)) is some(parent) {
    fail Unreadable { reason: "Extending {parent} would make {child} its own ancestor." }
  }

  library.add_type(child, note)
  for parent in parents { _ = library.add_parent(child, parent) }
}
