// Explains a goal that's out of reach, by naming the inputs that are missing.
//
// To find them, pretend that the library has a costly function that makes each candidate from
// nothing, and see which of those the cheapest recipe for the goal calls.
import ./function { Function }
import ./library { Library }
import ./reach { Reach, stays_within }
import ./route { route_to, uses_first }
import ./tray { Thing, Tray }

const max_gaps = 3

// Inputs that are missing, and the calls that would reach the goal if they were supplied.
pub data Gap { missing: List<Text>, route: Tray }

// The title of the first function that this missing input would be passed to.
pub fn Gap.wanted_by(self, name: Str) -> Text? {
  calls = @route.things.filter_map(thing => thing.call)
  first =
    try calls.first_where(call => call.arguments.any(at => @route.things[at].type_name == name))
  @route.library.functions[first.function].title()
}

// Returns a few alternatives, any one of which would be enough.
pub fn find_gaps(reach: Reach, goal: Str) -> List<Gap> {
  claim result.is_empty() == reach.has(goal) and result.size <= 3
  claim every gap in result { is_real(gap, reach, goal) and is_lean(gap, reach, goal) }
  claim every gap in result { is_wanted(gap, goal) }

  if reach.has(goal) { return [] }

  // What no allowed function makes is the root of the trouble, and the most useful thing to name.
  candidates = unmet_needs(reach, goal)
  made = made_from_others(reach.start.library, reach.avoided)
  roots = candidates.filter(name => not made.has(name))
  gaps = gaps_among(reach, goal, roots)
  if not gaps.is_empty() { return gaps }

  // Inputs that can only be made from each other have no root, so they're named beside the roots.
  rooted = Reach(reach.start.supplied(roots), avoided: reach.avoided)
  others =
    gaps_among(reach, goal, candidates.filter(name => not (made.has(name) and rooted.has(name))))
  if not others.is_empty() { return others }

  // Nothing makes the goal from anything else, so the goal itself is what's missing.
  proof is_short(reach, reach, goal, [])
  [gap_of(reach, goal, [goal]) else never]
}

// None of the inputs can be made from the tray, and with them the goal is reached by allowed calls.
// Unless it's one of them, the way there is chosen as a suggestion is.
pub spec fn is_real(gap: Gap, reach: Reach, goal: Str) -> Bool {
  supplied = reach.start.supplied(gap.missing)
  not gap.missing.is_empty()
    and (every name in gap.missing { not reach.has(name) })
    and gap.route.continues(supplied)
    and gap.route.avoids(reach.avoided, reach.start.things.size)
    and gap.route.has(goal)
    and (supplied.has(goal) or uses_first(supplied, reach.avoided, goal, gap.route))
}

// None of the inputs could be left out.
pub spec fn is_lean(gap: Gap, reach: Reach, goal: Str) -> Bool {
  every input in gap.missing { is_needed(reach, goal, gap.missing, input) }
}

// No input is there only to be awaited or unwrapped. Each is the goal, or is itself passed to one
// of the listing's own functions.
pub spec fn is_wanted(gap: Gap, goal: Str) -> Bool {
  route = gap.route
  every input in gap.missing {
    input == goal or any thing in route.things {
      thing.call is some(call)
        and not route.library.functions[call.function].is_built_in
        and any at in call.arguments { route.things[at] == Thing { type_name: input } }
    }
  }
}

spec fn is_needed(reach: Reach, goal: Str, inputs: [Text], input: Str) -> Bool {
  falls_short(reach, goal, inputs.filter(name => name != input))
}

// No sequence of allowed calls gets to the goal from the tray and these inputs.
spec fn falls_short(reach: Reach, goal: Str, inputs: [Text]) -> Bool {
  every other: Tray {
    if draws_on(other, reach, inputs) { not other.has(goal) }
  }
}

spec fn draws_on(other: Tray, reach: Reach, inputs: [Text]) -> Bool {
  identical(other.library, reach.start.library) and every thing in other.things {
    reach.start.has(thing.type_name)
      or inputs.has(thing.type_name)
      or (thing.call is some(call) and not reach.avoided.has(call.function))
  }
}

// Returns none if these inputs wouldn't be enough.
fn gap_of(reach: Reach, goal: Str, missing: [Text]) -> Gap? {
  claim if result is some(gap) { gap.missing == missing and is_real(gap, reach, goal) }
  claim if missing.size == 1 and missing[0] == goal and not reach.has(goal) { result is not none }
  claim if result is none
      and not reach.has(goal)
      and (every name in missing { not reach.has(name) }) {
    falls_short(reach, goal, missing)
  }

  proof is_short(reach, reach, goal, [])
  if missing.is_empty() or missing.any(name => reach.has(name)) { return none }
  supplied = Reach(reach.start.supplied(missing), avoided: reach.avoided)
  proof is_short(reach, supplied, goal, missing)
  Gap { missing, route: try route_to(supplied, goal) }
}

// The types that functions need and the tray can't reach, with parents before their subtypes. To be
// told that a Thumbnail takes a Thumbnail is no help, so the goal and its subtypes are left out.
fn unmet_needs(reach: Reach, goal: Str) -> List<Text> {
  library = reach.start.library
  needed =
    Set.of(library.functions.flat_map(function => function.needs.map(need => need.type_name)))
  library.types.keys()
    .filter(name => needed.has(name) and not reach.has(name) and not library.fits(name, goal))
    .sorted_by(name => library.hierarchy.lineage(name).size)
}

// The types that an allowed function makes without needing one already. Font.bold() -> Font doesn't
// count.
fn made_from_others(library: Library, avoided: Set<Int>) -> Set<Text> {
  var names = Set<Text>()
  for id, function in library.functions {
    if avoided.has(id) { continue }
    made = function.returns else continue
    for name in library.hierarchy.lineage(made) {
      if not function.needs.any(need => library.fits(need.type_name, name)) { names.add(name) }
    }
  }

  names
}

// Each gap after the first does without one input of every gap before it.
fn gaps_among(reach: Reach, goal: Str, take candidates: List<Text>) -> List<Gap> {
  proved require not reach.has(goal)
  claim result.size <= max_gaps
  claim every gap in result { is_real(gap, reach, goal) and is_lean(gap, reach, goal) }

  var gaps: List<Gap> = [cheapest_gap(reach, goal, candidates) else return []]
  while gaps.size < max_gaps {
    other = alternative(reach, goal, edit candidates, gaps[gaps.size - 1].missing) else break
    gaps.push(other)
  }

  gaps
}

// Looks for a gap that does without one of these inputs, and strikes that one from the candidates.
fn alternative(reach: Reach, goal: Str, edit candidates: List<Text>, inputs: [Text]) -> Gap? {
  proved require not reach.has(goal)
  claim if result is some(gap) { is_real(gap, reach, goal) and is_lean(gap, reach, goal) }

  for input in inputs {
    rest = candidates.filter(name => not reach.start.library.fits(name, input))
    gap = cheapest_gap(reach, goal, rest) else continue
    candidates = rest
    return gap
  }

  none
}

fn cheapest_gap(reach: Reach, goal: Str, candidates: [Text]) -> Gap? {
  proved require not reach.has(goal)
  claim if result is some(gap) { is_real(gap, reach, goal) and is_lean(gap, reach, goal) }

  inputs = propose_inputs(reach, goal, candidates)
  var best = try gap_of(reach, goal, inputs)

  // Each need chose its recipe alone, so one input may turn out to do the work of two.
  for done, input in inputs {
    invariant is_real(best, reach, goal)
    invariant every name in best.missing {
      inputs[done..].has(name) or is_needed(reach, goal, best.missing, name)
    }

    less = gap_of(reach, goal, best.missing.filter(name => name != input)) else continue
    proof stays_needed(reach, goal, best.missing, less.missing)
    best = less
  }

  best
}

fn propose_inputs(reach: Reach, goal: Str, candidates: [Text]) -> List<Text> {
  var library: Library = reach.start.library
  first = library.functions.size
  for name in candidates {
    library.add_function(Function { name: "pretend", returns: name })
  }

  pretended = Set.of(List.filled_by(candidates.size, at => Int(first + at)))
  tray = Tray(Frozen.of(library), reach.start.things.map(thing => thing.type_name))

  // An avoided id that's no real function's mustn't rule out a pretended one.
  var avoided = reach.avoided
  avoided.retain(id => id < first)
  search = Reach(tray, avoided: avoided, costly: pretended)
  recipe = search.recipes.get(goal) else return []

  var inputs = List<Text>()
  for id in recipe.calls {
    if pretended.has(id) { inputs.push(candidates[id - first]) }
  }

  inputs.sorted()
}

// The inputs fall short if a search that has them, and all that's in the tray, misses the goal.
proof fn is_short(reach: Reach, search: Reach, goal: Str, inputs: [Text]) {
  require identical(search.start.library, reach.start.library)
    and identical(search.avoided, reach.avoided)
  require every thing in reach.start.things { search.has(thing.type_name) }
  require every name in inputs { search.has(name) }
  claim search.has(goal) or falls_short(reach, goal, inputs)

  prove every other: Tray {
    if draws_on(other, reach, inputs) and other.has(goal) { search.has(goal) }
  } by {
    stays_within(search, other, goal)
  }
}

// An input that's needed is still needed once others have been left out.
proof fn stays_needed(reach: Reach, goal: Str, inputs: [Text], fewer: [Text]) {
  require every name in fewer { inputs.has(name) }
  claim every input in fewer {
    if is_needed(reach, goal, inputs, input) { is_needed(reach, goal, fewer, input) }
  }
}
