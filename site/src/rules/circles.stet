// A generic `type` line links many types at once, and is skipped whole if that would close a
// circle.
import ./generic { Declaration }
import ./hierarchy { Hierarchy }

// A child and its parent that would be on a circle, if all these links were added. No two of them
// have the same child.
pub fn find_circle(hierarchy: Hierarchy, links: [Declaration]) -> (Text, Text)? {
  parents = Map.of(links, link => (link.child, link.parents))
  for link in links {
    if link.parents.first_where(it => leads_up(hierarchy, parents, it, link.child))
        is some(parent) {
      return (link.child, parent)
    }
  }

  none
}

// Whether `low` would stand in for `high`, with these further parents.
fn leads_up(hierarchy: Hierarchy, parents: Map<Text, List<Text>>, low: Str, high: Str) -> Bool {
  var reached = Set.of(hierarchy.lineage(low)), done = 0
  while done < reached.size {
    for parent in parents.get(reached.key_at(done)) else [] {
      reached.extend(hierarchy.lineage(parent))
    }

    done += 1
  }

  reached.has(high)
}
