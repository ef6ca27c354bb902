// Puts a library together from the lines that could be read, as if each use were written out.
import ../rules/built_ins { BuiltIn }
import ../rules/circles { find_circle }
import ../rules/expansion { Expansion }
import ../rules/function { Function }
import ../rules/generic { Declaration, Statements }
import ../rules/hierarchy { Hierarchy }
import ../rules/library { Library }
import ../rules/pattern { has_any, parts_of }
import ../rules/scope { Scope }
import ./words { Unreadable }

pub data Assembly {
  library: Library,
  // The reason for each line that would make a type its own ancestor.
  refused: Map<Size, Text>,
  // Whether any type was given a use, a built-in step or a generic parent.
  has_matches: Bool,
}

pub fn assemble(take statements: Statements, scope: Scope) -> Assembly {
  expansion = Expansion(statements, scope)
  var uses = Map<Size, List<Function>>()
  for _, use in expansion.uses { uses.get_or_insert(use.line, []).push(use.function) }

  var library = Library(), sketch = Sketch(statements), refused = Map<Size, Text>()
  for line, statement in take statements {
    {
      match take statement {
        :function(function) => library.add_function(function)
        :generic(generic) => library.add_generic(generic, uses.get(line) else [])
        :declaration(it) if it.variables.is_empty() =>
          declare(edit library, it.child, it.parents, it.note)
        :declaration(it) => {
          instances = expansion.instances.get(line) else []
          refuse_circle(sketch.hierarchy, sketch.links[line])
          refuse_circle(library.hierarchy, instances)
          sketch.add(line)
          declare_all(edit library, it, instances)
        }
      }
    } catch e {
      refused[line] = e.reason
    }
  }

  for step in BuiltIn.all {
    opened = step.uses(expansion.known, library.functions, scope)
    library.add_generic(step.generic(), opened)
  }

  has_uses = library.functions.any(function => function.origin is not none)
  Assembly { library, refused, has_matches: has_uses or not expansion.instances.is_empty() }
}

// What the generic `type` lines would link if their variables were types. That shows a circle among
// them even if the listing has no type that they match.
type Sketch { links: Map<Size, List<Declaration>>, hierarchy: Hierarchy }

fn Sketch.new(statements: Statements) -> Sketch {
  lines = statements.filter((_, it) => it is :declaration(_) and not it.variables().is_empty())
  types = Set.of(lines.values().flat_map(it => it.types()).flat_map(name => parts_of(name)))
  Sketch { links: Expansion(lines, Scope { written: types }).instances, hierarchy: Hierarchy() }
}

fn Sketch.add(edit self, line: Size) {
  for link in @links[line] {
    for parent in link.parents { _ = @hierarchy.extend(link.child, parent) }
  }
}

fn refuse_circle(hierarchy: Hierarchy, links: [Declaration]) {
  if find_circle(hierarchy, links) is some((child, parent)) { fail circle(child, parent) }
}

fn circle(child: Str, parent: Str) -> Unreadable {
  Unreadable { reason: "Extending {parent} would make {child} its own ancestor." }
}

fn declare_all(edit library: Library, generic: Declaration, instances: [Declaration]) {
  for parent in generic.parents {
    if not has_any(parent, generic.variables) { library.add_type(parent) }
  }

  for it in instances {
    // A type's own note is better than the one that all its kind share.
    has_note = library.types.get(it.child) is some(info) and not info.note.is_empty()
    declare(edit library, it.child, it.parents, if has_note { "" } else { it.note }) catch _ {
      panic("the links have been checked for a circle")
    }
  }
}

fn declare(edit library: Library, child: Str, parents: [Text], note: Str) {
  spec before = old library
  claim fails == any parent in parents { before.fits(parent, child) }
  claim if fails { identical(library, before) }

  // The only new fits are those that go up from the child to one of its parents.
  claim if succeeds {
    every low: Text, high: Text {
      library.fits(low, high)
        == (before.fits(low, high)
          or (before.fits(low, child) and any parent in parents { before.fits(parent, high) }))
    }
  }

  // All the parents are checked first, so that a skipped line leaves nothing behind.
  if parents.first_where(parent => library.fits(parent, child)) is some(parent) {
    fail circle(child, parent)
  }

  library.add_type(child, note)
  for parent in parents { _ = library.add_parent(child, parent) }
}
