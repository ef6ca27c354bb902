// Explains a goal that's out of reach, by naming the inputs that are missing.
//
// To find them, pretend that the library has a costly function that makes each candidate from
// nothing, and see which of those the cheapest recipe for the goal calls.
import ./function { Function }
import ./library { Library }
import ./reach { Reach, stays_within }
import ./route { route_to, uses_first }
import ./tray { Thing, Tray }

const max_gaps = 3

// Inputs that are missing, and the calls that would reach the goal if they were supplied.
pub data Gap { missing: List<Text>, route: Tray }

// The title of the first of the listing's own functions that this missing input would be passed to.
pub fn Gap.wanted_by(self, name: Str) -> Text? {
  claim (result is not none) == is_taken(@route, name)

  input = Thing { type_name: name }
  for thing in @route.things {
    call = thing.call else continue
    function = @route.library.functions[call.function]
    if not function.is_built_in and call.arguments.any(at => @route.things[at] == input) {
      return function.title()
    }
  }

  none
}

// The inputs that would only be awaited or unwrapped.
fn Gap.only_opened(self) -> List<Text> {
  claim if result.is_empty() {
    every name in @missing { is_taken(@route, name) }
  }

  @missing.filter(name => @wanted_by(name) is none)
}

// Returns a few alternatives, any one of which would be enough.
pub fn find_gaps(reach: Reach, goal: Str) -> List<Gap> {
  claim result.is_empty() == reach.has(goal) and result.size <= 3
  claim every gap in result { is_real(gap, reach, goal) and is_lean(gap, reach, goal) }
  claim every gap in result { is_wanted(gap, goal) }

  if reach.has(goal) { return [] }

  made = made_from_others(reach.start.library, reach.avoided)
  var candidates = unmet_needs(reach, goal)
  loop {
    gaps = root_gaps(reach, goal, candidates, made)
    if gaps.is_empty() { break }

    // A wrapper is proposed for a function that takes it, but the way may open it as a short cut.
    wanted = gaps.filter(gap => gap.only_opened().is_empty())
    if not wanted.is_empty() { return wanted }
    opened = gaps.flat_map(gap => gap.only_opened())
    candidates.retain(name => not opened.has(name))
  }

  // Nothing makes the goal from anything else, so the goal itself is what's missing.
  proof is_short(reach, reach, goal, [])
  [gap_of(reach, goal, [goal]) else never]
}

// What no allowed function makes is the root of the trouble, and the most useful thing to name.
fn root_gaps(reach: Reach, goal: Str, candidates: [Text], made: Set<Text>) -> List<Gap> {
  proved require not reach.has(goal)
  claim result.size <= max_gaps
  claim every gap in result { is_real(gap, reach, goal) and is_lean(gap, reach, goal) }

  barred = barred_from_proposals(reach, made)
  roots = candidates.filter(name => not made.has(name))
  gaps = gaps_among(reach, goal, barred, roots)
  if not gaps.is_empty() { return gaps }

  // Inputs that can only be made from each other have no root, so they're named beside the roots.
  rooted = Reach(reach.start.supplied(roots), avoided: barred)
  others = candidates.filter(name => not (made.has(name) and rooted.has(name)))
  gaps_among(reach, goal, barred, others)
}

// None of the inputs can be made from the tray, and with them the goal is reached by allowed calls.
// Unless it's one of them, the way there is chosen as a suggestion is.
pub spec fn is_real(gap: Gap, reach: Reach, goal: Str) -> Bool {
  supplied = reach.start.supplied(gap.missing)
  not gap.missing.is_empty()
    and (every name in gap.missing { not reach.has(name) })
    and gap.route.continues(supplied)
    and gap.route.avoids(reach.avoided, reach.start.things.size)
    and gap.route.has(goal)
    and (supplied.has(goal) or uses_first(supplied, reach.avoided, goal, gap.route))
}

// None of the inputs could be left out.
pub spec fn is_lean(gap: Gap, reach: Reach, goal: Str) -> Bool {
  every input in gap.missing { is_needed(reach, goal, gap.missing, input) }
}

// No input is there only to be awaited or unwrapped.
pub spec fn is_wanted(gap: Gap, goal: Str) -> Bool {
  every input in gap.missing { input == goal or is_taken(gap.route, input) }
}

// The input itself is passed to one of the listing's own functions.
spec fn is_taken(route: Tray, input: Str) -> Bool {
  any thing in route.things {
    thing.call is some(call)
      and not route.library.functions[call.function].is_built_in
      and any at in call.arguments { route.things[at] == Thing { type_name: input } }
  }
}

spec fn is_needed(reach: Reach, goal: Str, inputs: [Text], input: Str) -> Bool {
  falls_short(reach, goal, inputs.filter(name => name != input))
}

// No sequence of allowed calls gets to the goal from the tray and these inputs.
spec fn falls_short(reach: Reach, goal: Str, inputs: [Text]) -> Bool {
  every other: Tray {
    if draws_on(other, reach, inputs) { not other.has(goal) }
  }
}

spec fn draws_on(other: Tray, reach: Reach, inputs: [Text]) -> Bool {
  identical(other.library, reach.start.library) and every thing in other.things {
    reach.start.has(thing.type_name)
      or inputs.has(thing.type_name)
      or (thing.call is some(call) and not reach.avoided.has(call.function))
  }
}

// Returns none if these inputs wouldn't be enough.
fn gap_of(reach: Reach, goal: Str, missing: [Text]) -> Gap? {
  claim if result is some(gap) { gap.missing == missing and is_real(gap, reach, goal) }
  claim if missing.size == 1 and missing[0] == goal and not reach.has(goal) { result is not none }
  claim if result is none
      and not reach.has(goal)
      and (every name in missing { not reach.has(name) }) {
    falls_short(reach, goal, missing)
  }

  proof is_short(reach, reach, goal, [])
  if missing.is_empty() or missing.any(name => reach.has(name)) { return none }
  supplied = Reach(reach.start.supplied(missing), avoided: reach.avoided)
  proof is_short(reach, supplied, goal, missing)
  Gap { missing, route: try route_to(supplied, goal) }
}

// The types that the listing's own functions need and the tray can't reach, with parents before
// their subtypes. To be told that a Thumbnail takes a Thumbnail is no help, so the goal and its
// subtypes are left out.
fn unmet_needs(reach: Reach, goal: Str) -> List<Text> {
  library = reach.start.library
  var needed = Set<Text>()
  for function in library.functions {
    if not function.is_built_in { needed.extend(function.needs.map(need => need.type_name)) }
  }

  library.types.keys()
    .filter(name => needed.has(name) and not reach.has(name) and not library.fits(name, goal))
    .sorted_by(name => library.hierarchy.lineage(name).size)
}

// The types that one of the listing's allowed functions makes without needing one already. What's
// in a wrapper counts on both sides, so neither Font.bold() -> Font? nor
// Option<Font>.or_fail(Text) -> Font makes a Font.
fn made_from_others(library: Library, avoided: Set<Int>) -> Set<Text> {
  var insides = Map<Text, Text>()
  for id, function in library.functions {
    if function.is_built_in and not avoided.has(id) and function.returns is some(item) {
      for need in function.needs { insides[need.type_name] = item }
    }
  }

  var names = Set<Text>()
  for id, function in library.functions {
    if function.is_built_in or avoided.has(id) { continue }
    made = function.returns else continue
    held = given_by(library, insides, function.needs.map(need => need.type_name))
    for name in given_by(library, insides, [made]) {
      if not held.has(name) { names.add(name) }
    }
  }

  names
}

// The types that these stand in for, as they are or once they've been opened.
fn given_by(library: Library, insides: Map<Text, Text>, types: [Text]) -> Set<Text> {
  var names = Set.of(types.flat_map(name => library.hierarchy.lineage(name))), done = 0
  while done < names.size {
    if insides.get(names.key_at(done)) is some(item) {
      names.extend(library.hierarchy.lineage(item))
    }

    done += 1
  }

  names
}

// The functions that are avoided, and the built-in steps that could only open a missing input.
fn barred_from_proposals(reach: Reach, made: Set<Text>) -> Set<Int> {
  var barred = reach.avoided
  for id, function in reach.start.library.functions {
    if function.is_built_in
        and not function.needs.all(need => made.has(need.type_name) or reach.has(need.type_name)) {
      barred.add(id)
    }
  }

  barred
}

// Each gap after the first does without one input of every gap before it.
fn gaps_among(reach: Reach, goal: Str, barred: Set<Int>, take candidates: List<Text>) -> List<Gap> {
  proved require not reach.has(goal)
  claim result.size <= max_gaps
  claim every gap in result { is_real(gap, reach, goal) and is_lean(gap, reach, goal) }

  var gaps: List<Gap> = [cheapest_gap(reach, goal, barred, candidates) else return []]
  while gaps.size < max_gaps {
    other =
      alternative(reach, goal, barred, edit candidates, gaps[gaps.size - 1].missing) else break
    gaps.push(other)
  }

  gaps
}

// Looks for a gap that does without one of these inputs, and strikes that one from the candidates.
fn alternative(
  reach: Reach,
  goal: Str,
  barred: Set<Int>,
  edit candidates: List<Text>,
  inputs: [Text],
) -> Gap? {
  proved require not reach.has(goal)
  claim if result is some(gap) { is_real(gap, reach, goal) and is_lean(gap, reach, goal) }

  for input in inputs {
    rest = candidates.filter(name => not reach.start.library.fits(name, input))
    gap = cheapest_gap(reach, goal, barred, rest) else continue
    candidates = rest
    return gap
  }

  none
}

fn cheapest_gap(reach: Reach, goal: Str, barred: Set<Int>, candidates: [Text]) -> Gap? {
  proved require not reach.has(goal)
  claim if result is some(gap) { is_real(gap, reach, goal) and is_lean(gap, reach, goal) }

  inputs = propose_inputs(reach, goal, barred, candidates)
  var best = try gap_of(reach, goal, inputs)

  // Each need chose its recipe alone, so one input may turn out to do the work of two.
  for done, input in inputs {
    invariant is_real(best, reach, goal)
    invariant every name in best.missing {
      inputs[done..].has(name) or is_needed(reach, goal, best.missing, name)
    }

    less = gap_of(reach, goal, best.missing.filter(name => name != input)) else continue
    proof stays_needed(reach, goal, best.missing, less.missing)
    best = less
  }

  best
}

fn propose_inputs(reach: Reach, goal: Str, barred: Set<Int>, candidates: [Text]) -> List<Text> {
  var library: Library = reach.start.library
  first = library.functions.size
  for name in candidates {
    library.add_function(Function { name: "pretend", returns: name })
  }

  pretended = Set.of(List.filled_by(candidates.size, at => Int(first + at)))
  tray = Tray(Frozen.of(library), reach.start.things.map(thing => thing.type_name))

  // An avoided id that's no real function's mustn't rule out a pretended one.
  var avoided = barred
  avoided.retain(id => id < first)
  search = Reach(tray, avoided: avoided, costly: pretended)
  recipe = search.recipes.get(goal) else return []

  var inputs = List<Text>()
  for id in recipe.calls {
    if pretended.has(id) { inputs.push(candidates[id - first]) }
  }

  inputs.sorted()
}

// The inputs fall short if a search that has them, and all that's in the tray, misses the goal.
proof fn is_short(reach: Reach, search: Reach, goal: Str, inputs: [Text]) {
  require identical(search.start.library, reach.start.library)
    and identical(search.avoided, reach.avoided)
  require every thing in reach.start.things { search.has(thing.type_name) }
  require every name in inputs { search.has(name) }
  claim search.has(goal) or falls_short(reach, goal, inputs)

  prove every other: Tray {
    if draws_on(other, reach, inputs) and other.has(goal) { search.has(goal) }
  } by {
    stays_within(search, other, goal)
  }
}

// An input that's needed is still needed once others have been left out.
proof fn stays_needed(reach: Reach, goal: Str, inputs: [Text], fewer: [Text]) {
  require every name in fewer { inputs.has(name) }
  claim every input in fewer {
    if is_needed(reach, goal, inputs, input) { is_needed(reach, goal, fewer, input) }
  }
}
