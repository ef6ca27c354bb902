// Which types may stand in for which. A type is known by its name.

// `above` has all of a type's ancestors and not just its parents, so that `fits` is one lookup.
pub type Hierarchy { above: Map<Text, Set<Text>> }
  // What stands in for a type also stands in for that type's parents.
  claim every low: Text, middle: Text, high: Text {
    if is_below(@above, low, middle) and is_below(@above, middle, high) {
      is_below(@above, low, high)
    }
  }
  // No type is its own ancestor.
  claim every name: Text { not is_below(@above, name, name) }

fn is_below(above: Map<Text, Set<Text>>, low: Str, high: Str) -> Bool {
  above.get(low) is some(ancestors) and ancestors.has(high)
}

pub fn Hierarchy.new() -> Hierarchy {
  claim every given: Text, wanted: Text { result.fits(given, wanted) == (given == wanted) }

  Hierarchy { above: Map() }
}

// Whether a value of the type `given` may be passed where `wanted` is asked for.
pub fn Hierarchy.fits(self, given: Str, wanted: Str) -> Bool {
  given == wanted or is_below(@above, given, wanted)
}

// The type itself, and then every type that it may stand in for.
pub fn Hierarchy.lineage(self, name: Str) -> List<Text> {
  claim every other: Text { result.has(other) == @fits(name, other) }
  claim result.first() == name and result.all_distinct(it => it)

  var lineage: List<Text> = [name]
  if @above.get(name) is some(ancestors) {
    for ancestor in ancestors { lineage.push(ancestor) }
  }

  lineage
}

// Makes `child` a subtype of `parent`. Returns false if that would close a circle.
pub fn Hierarchy.extend(edit self, child: Str, parent: Str) -> Bool {
  claim result == not (old self).fits(parent, child)
  claim if not result { identical(self, old self) }

  // The only new fits are those that go up through the new link.
  claim if result {
    every low: Text, high: Text {
      @fits(low, high)
        == ((old self).fits(low, high)
          or ((old self).fits(low, child) and (old self).fits(parent, high)))
    }
  }

  if @fits(parent, child) { return false }
  gained = @lineage(parent)
  heirs = @family(child)
  add_ancestors(edit @above, heirs, gained)
  true
}

// The type itself, and then every type that may stand in for it.
pub fn Hierarchy.family(self, name: Str) -> List<Text> {
  claim every other: Text { result.has(other) == @fits(other, name) }
  claim result.first() == name and result.all_distinct(it => it)

  var family: List<Text> = [name]
  for other, ancestors in @above {
    if ancestors.has(name) { family.push(other) }
  }

  family
}

fn add_ancestors(edit above: Map<Text, Set<Text>>, heirs: [Text], gained: [Text]) {
  claim every low: Text, high: Text {
    is_below(above, low, high)
      == (is_below(old above, low, high) or (heirs.has(low) and gained.has(high)))
  }

  for done, heir in heirs {
    invariant every low: Text, high: Text {
      is_below(above, low, high)
        == (is_below(old above, low, high) or (heirs[..done].has(low) and gained.has(high)))
    }

    add_all(edit above.get_or_insert(heir, Set()), gained)
  }
}

fn add_all(edit names: Set<Text>, added: [Text]) {
  claim every name: Text {
    names.has(name) == ((old names).has(name) or added.has(name))
  }

  for name in added { names.add(name) }
}

// A subtype may stand in for its parent, never the reverse.
pub proof fn never_the_reverse(hierarchy: Hierarchy, child: Text, parent: Text) {
  claim if child != parent and hierarchy.fits(child, parent) { not hierarchy.fits(parent, child) }
}
