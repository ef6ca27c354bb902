// No input is named as missing just to be awaited or unwrapped. Otherwise any line that took an
// Option<Size> would have the page ask for one, where what's missing is a Size.
//
// The search in gaps.stet keeps to that in three ways:
// - A built-in step makes nothing, so it can't stop what's in a wrapper from being a root.
// - A step whose wrapper could only be a missing input is barred while inputs are proposed.
// - The way that's drawn may still open an input as a short cut, so `only_opened` checks it.
import ./library { Library }
import ./reach { Reach }
import ./tray { Thing, Tray }

// What a search for missing inputs has to know of the library, once wrappers are seen through.
pub type Wrappers {
  // The types that aren't roots.
  pub readonly made: Set<Text>,
  // The ids of the functions that no proposal may call.
  pub readonly barred: Set<Int>,
}

pub fn Wrappers.new(reach: Reach) -> Wrappers {
  made = made_from_others(reach.start.library, reach.avoided)
  Wrappers { barred: barred_from_proposals(reach, made), made }
}

// The types that one of the listing's allowed functions makes without needing one already. What's
// in a wrapper counts on both sides, so neither Font.bold() -> Font? nor
// Option<Font>.or_fail(Text) -> Font makes a Font.
fn made_from_others(library: Library, avoided: Set<Int>) -> Set<Text> {
  var insides = Map<Text, Text>()
  for id, function in library.functions {
    if function.is_built_in and not avoided.has(id) and function.returns is some(item) {
      for need in function.needs { insides[need.type_name] = item }
    }
  }

  var names = Set<Text>()
  for id, function in library.functions {
    if function.is_built_in or avoided.has(id) { continue }
    made = function.returns else continue
    held = given_by(library, insides, function.needs.map(need => need.type_name))
    for name in given_by(library, insides, [made]) {
      if not held.has(name) { names.add(name) }
    }
  }

  names
}

// The types that these stand in for, as they are or once they've been opened.
fn given_by(library: Library, insides: Map<Text, Text>, types: [Text]) -> Set<Text> {
  var names = Set.of(types.flat_map(name => library.hierarchy.lineage(name))), done = 0
  while done < names.size {
    if insides.get(names.key_at(done)) is some(item) {
      names.extend(library.hierarchy.lineage(item))
    }

    done += 1
  }

  names
}

// The functions that are avoided, and the built-in steps that could only open a missing input.
fn barred_from_proposals(reach: Reach, made: Set<Text>) -> Set<Int> {
  var barred = reach.avoided
  for id, function in reach.start.library.functions {
    if function.is_built_in
        and not function.needs.all(need => made.has(need.type_name) or reach.has(need.type_name)) {
      barred.add(id)
    }
  }

  barred
}

// Those of the inputs that this route would only await or unwrap.
pub fn only_opened(route: Tray, inputs: [Text]) -> List<Text> {
  claim if result.is_empty() {
    every input in inputs { is_passed(route, input) }
  }

  inputs.filter(input => first_taker(route, input) is none)
}

// The id of the first of the listing's own functions that the route passes this input to.
pub fn first_taker(route: Tray, input: Str) -> Int? {
  claim (result is not none) == is_passed(route, input)
  claim if result is some(id) { 0 <= id < route.library.functions.size }

  given = Thing { type_name: input }
  for thing in route.things {
    call = thing.call else continue
    if route.library.functions[call.function].is_built_in { continue }
    if call.arguments.any(at => route.things[at] == given) { return call.function }
  }

  none
}

// The input itself is passed to one of the listing's own functions.
pub spec fn is_passed(route: Tray, input: Str) -> Bool {
  any thing in route.things {
    thing.call is some(call)
      and not route.library.functions[call.function].is_built_in
      and any at in call.arguments { route.things[at] == Thing { type_name: input } }
  }
}
