// Explains a goal that's out of reach, by naming the inputs that are missing.
//
// To find them, pretend that the library has a costly function that makes each candidate from
// nothing, and see which of those the cheapest recipe for the goal calls. Each proposal is then
// checked by a real search, and rid of any input that it can do without.
//
// The first candidates are the roots, which no allowed function makes. If those don't do, the types
// that can only be made from each other join them, and the last resort is the goal itself.
//
// An input that would only be awaited or unwrapped is no answer. wrappers.stet has that rule, and
// if it rules out every set that's found, the search is made again without those inputs.
import ./function { Function }
import ./library { Library }
import ./reach { Reach, stays_within }
import ./route { route_to, uses_first }
import ./tray { Tray }
import ./wrappers { Wrappers, first_taker, is_passed, only_opened }

const max_gaps = 3

// Inputs that are missing, and the calls that would reach the goal if they were supplied.
pub data Gap { missing: List<Text>, route: Tray }

// The title of the first of the listing's own functions that this missing input would be passed to.
pub fn Gap.wanted_by(self, name: Str) -> Text? {
  claim (result is not none) == is_passed(@route, name)

  @route.library.functions[try first_taker(@route, name)].title()
}

// Returns a few alternatives, any one of which would be enough.
pub fn find_gaps(reach: Reach, goal: Str) -> List<Gap> {
  claim result.is_empty() == reach.has(goal) and result.size <= 3
  claim every gap in result { is_real(gap, reach, goal) and is_lean(gap, reach, goal) }
  claim every gap in result { is_wanted(gap, goal) }

  if reach.has(goal) { return [] }

  search = Search { reach, goal, wrappers: Wrappers(reach) }
  gaps = search.wanted_gaps(unmet_needs(reach, goal))
  if not gaps.is_empty() { return gaps }

  // Nothing makes the goal from anything else, so the goal itself is what's missing.
  proof is_short(reach, reach, goal, [])
  [gap_of(reach, goal, [goal]) else never]
}

// None of the inputs can be made from the tray, and with them the goal is reached by allowed calls.
// Unless it's one of them, the way there is chosen as a suggestion is.
pub spec fn is_real(gap: Gap, reach: Reach, goal: Str) -> Bool {
  supplied = reach.start.supplied(gap.missing)
  not gap.missing.is_empty()
    and (every name in gap.missing { not reach.has(name) })
    and gap.route.continues(supplied)
    and gap.route.avoids(reach.avoided, reach.start.things.size)
    and gap.route.has(goal)
    and (supplied.has(goal) or uses_first(supplied, reach.avoided, goal, gap.route))
}

// None of the inputs could be left out.
pub spec fn is_lean(gap: Gap, reach: Reach, goal: Str) -> Bool {
  every input in gap.missing { is_needed(reach, goal, gap.missing, input) }
}

// No input is there only to be awaited or unwrapped.
pub spec fn is_wanted(gap: Gap, goal: Str) -> Bool {
  every input in gap.missing { input == goal or is_passed(gap.route, input) }
}

spec fn is_needed(reach: Reach, goal: Str, inputs: [Text], input: Str) -> Bool {
  falls_short(reach, goal, inputs.filter(name => name != input))
}

// No sequence of allowed calls gets to the goal from the tray and these inputs.
spec fn falls_short(reach: Reach, goal: Str, inputs: [Text]) -> Bool {
  every other: Tray {
    if draws_on(other, reach, inputs) { not other.has(goal) }
  }
}

spec fn draws_on(other: Tray, reach: Reach, inputs: [Text]) -> Bool {
  identical(other.library, reach.start.library) and every thing in other.things {
    reach.start.has(thing.type_name)
      or inputs.has(thing.type_name)
      or (thing.call is some(call) and not reach.avoided.has(call.function))
  }
}

// Returns none if these inputs wouldn't be enough.
fn gap_of(reach: Reach, goal: Str, missing: [Text]) -> Gap? {
  claim if result is some(gap) { gap.missing == missing and is_real(gap, reach, goal) }
  claim if missing.size == 1 and missing[0] == goal and not reach.has(goal) { result is not none }
  claim if result is none
      and not reach.has(goal)
      and (every name in missing { not reach.has(name) }) {
    falls_short(reach, goal, missing)
  }

  proof is_short(reach, reach, goal, [])
  if missing.is_empty() or missing.any(name => reach.has(name)) { return none }
  supplied = Reach(reach.start.supplied(missing), avoided: reach.avoided)
  proof is_short(reach, supplied, goal, missing)
  Gap { missing, route: try route_to(supplied, goal) }
}

// The types that the listing's own functions need and the tray can't reach, with parents before
// their subtypes. To be told that a Thumbnail takes a Thumbnail is no help, so the goal and its
// subtypes are left out.
fn unmet_needs(reach: Reach, goal: Str) -> List<Text> {
  library = reach.start.library
  var needed = Set<Text>()
  for function in library.functions {
    if not function.is_built_in { needed.extend(function.needs.map(need => need.type_name)) }
  }

  library.types.keys()
    .filter(name => needed.has(name) and not reach.has(name) and not library.fits(name, goal))
    .sorted_by(name => library.hierarchy.lineage(name).size)
}

// All that stays the same while different candidates are tried.
type Search { reach: read Reach, goal: Str, wrappers: Wrappers }
  claim not @reach.has(@goal)

// The gaps that have no input that's only opened.
fn Search.wanted_gaps(self, take candidates: List<Text>) -> List<Gap> {
  claim result.size <= max_gaps
  claim every gap in result { is_real(gap, @reach, @goal) and is_lean(gap, @reach, @goal) }
  claim every gap in result { is_wanted(gap, @goal) }

  loop {
    gaps = @root_gaps(candidates)
    wanted = gaps.filter(gap => only_opened(gap.route, gap.missing).is_empty())
    if gaps.is_empty() or not wanted.is_empty() { return wanted }

    opened = gaps.flat_map(gap => only_opened(gap.route, gap.missing))
    candidates.retain(name => not opened.has(name))
  }
}

// What no allowed function makes is the root of the trouble, and the most useful thing to name.
fn Search.root_gaps(self, candidates: [Text]) -> List<Gap> {
  claim result.size <= max_gaps
  claim every gap in result { is_real(gap, @reach, @goal) and is_lean(gap, @reach, @goal) }

  made = @wrappers.made
  roots = candidates.filter(name => not made.has(name))
  gaps = @gaps_among(roots)
  if not gaps.is_empty() { return gaps }

  // Inputs that can only be made from each other have no root, so they're named beside the roots.
  rooted = Reach(@reach.start.supplied(roots), avoided: @wrappers.barred)
  @gaps_among(candidates.filter(name => not (made.has(name) and rooted.has(name))))
}

// Each gap after the first does without one input of every gap before it.
fn Search.gaps_among(self, take candidates: List<Text>) -> List<Gap> {
  claim result.size <= max_gaps
  claim every gap in result { is_real(gap, @reach, @goal) and is_lean(gap, @reach, @goal) }

  var gaps: List<Gap> = [@cheapest_gap(candidates) else return []]
  while gaps.size < max_gaps {
    other = @alternative(edit candidates, gaps[gaps.size - 1].missing) else break
    gaps.push(other)
  }

  gaps
}

// Looks for a gap that does without one of these inputs, and strikes that one from the candidates.
fn Search.alternative(self, edit candidates: List<Text>, inputs: [Text]) -> Gap? {
  claim if result is some(gap) { is_real(gap, @reach, @goal) and is_lean(gap, @reach, @goal) }

  for input in inputs {
    rest = candidates.filter(name => not @reach.start.library.fits(name, input))
    gap = @cheapest_gap(rest) else continue
    candidates = rest
    return gap
  }

  none
}

fn Search.cheapest_gap(self, candidates: [Text]) -> Gap? {
  claim if result is some(gap) { is_real(gap, @reach, @goal) and is_lean(gap, @reach, @goal) }

  inputs = @propose_inputs(candidates)
  var best = try gap_of(@reach, @goal, inputs)

  // Each need chose its recipe alone, so one input may turn out to do the work of two.
  for done, input in inputs {
    invariant is_real(best, @reach, @goal)
    invariant every name in best.missing {
      inputs[done..].has(name) or is_needed(@reach, @goal, best.missing, name)
    }

    less = gap_of(@reach, @goal, best.missing.filter(name => name != input)) else continue
    proof stays_needed(@reach, @goal, best.missing, less.missing)
    best = less
  }

  best
}

fn Search.propose_inputs(self, candidates: [Text]) -> List<Text> {
  var library: Library = @reach.start.library
  first = library.functions.size
  for name in candidates {
    library.add_function(Function { name: "pretend", returns: name })
  }

  pretended = Set.of(List.filled_by(candidates.size, at => Int(first + at)))
  tray = Tray(Frozen.of(library), @reach.start.things.map(thing => thing.type_name))

  // An avoided id that's no real function's mustn't rule out a pretended one.
  var avoided = @wrappers.barred
  avoided.retain(id => id < first)
  pretense = Reach(tray, avoided: avoided, costly: pretended)
  recipe = pretense.recipes.get(@goal) else return []

  var inputs = List<Text>()
  for id in recipe.calls {
    if pretended.has(id) { inputs.push(candidates[id - first]) }
  }

  inputs.sorted()
}

// The inputs fall short if a search that has them, and all that's in the tray, misses the goal.
proof fn is_short(reach: Reach, search: Reach, goal: Str, inputs: [Text]) {
  require identical(search.start.library, reach.start.library)
    and identical(search.avoided, reach.avoided)
  require every thing in reach.start.things { search.has(thing.type_name) }
  require every name in inputs { search.has(name) }
  claim search.has(goal) or falls_short(reach, goal, inputs)

  prove every other: Tray {
    if draws_on(other, reach, inputs) and other.has(goal) { search.has(goal) }
  } by {
    stays_within(search, other, goal)
  }
}

// An input that's needed is still needed once others have been left out.
proof fn stays_needed(reach: Reach, goal: Str, inputs: [Text], fewer: [Text]) {
  require every name in fewer { inputs.has(name) }
  claim every input in fewer {
    if is_needed(reach, goal, inputs, input) { is_needed(reach, goal, fewer, input) }
  }
}
