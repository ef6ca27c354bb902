// Turns a reach's recipes into a sequence of calls that ends at a goal.
import ./reach { Reach }
import ./tray { Call, Tray }

// Returns the starting tray with the suggested calls added, or none if no calls reach the goal.
pub fn route_to(reach: Reach, goal: Str) -> Tray? {
  claim (result is none) == not reach.has(goal)
  claim if result is some(route) {
    route.continues(reach.start) and route.has(goal) and keeps_clear(reach, route)
  }

  claim if result is some(route) and not reach.start.has(goal) { uses_first(reach, goal, route) }

  // Nobody is sent off to make what they already have.
  claim if reach.start.has(goal) { result is some(route) and route.things == reach.start.things }

  if not reach.has(goal) { return none }
  var route = reach.start
  _ = obtain(reach, edit route, goal, taken: [])
  route
}

// The route's last result is the goal. If any allowed sequence makes the goal from a starting
// thing, then that result is made from the same thing, or from one that's listed before it.
pub spec fn uses_first(reach: Reach, goal: Str, route: Tray) -> Bool {
  last = route.things.size - 1
  route.offers(last, goal) and every other: Tray, at: Int, source: Int {
    if other.continues(reach.start)
        and keeps_clear(reach, other)
        and other.offers(at, goal)
        and reach.start.is_given(source)
        and other.comes_from(at, source) {
      any first in 0..=source { route.is_given(first) and route.comes_from(last, first) }
    }
  }
}

// None of the added calls is to a function that's avoided.
spec fn keeps_clear(reach: Reach, route: Tray) -> Bool {
  every at in reach.start.things.size..route.things.size {
    if route.things[at].call is some(call) { not reach.avoided.has(call.function) }
  }
}

// Returns the position of something that may stand in for `wanted`, after adding any calls that it
// takes. `taken` is what the same call is already being passed.
fn obtain(reach: Reach, edit route: Tray, wanted: Str, taken: [Int]) -> Int {
  proved require reach.has(wanted) and route.continues(reach.start) and keeps_clear(reach, route)
  claim route.offers(result, wanted) and route.continues(old route) and keeps_clear(reach, route)
  claim if reach.start.has(wanted) { identical(route, old route) }

  if reach.start.choose(wanted, taken) is some(source) { return source }
  id = reach.recipes.get(wanted)?.function else never
  if result_of(route, id, from: reach.start.things.size) is some(source) { return source }

  var arguments = List<Int>()
  needs = reach.start.library.functions[id].needs
  for done, need in needs {
    invariant route.continues(old route) and keeps_clear(reach, route) and arguments.size == done

    // The route only grows, so the arguments that were found earlier still fit.
    invariant every slot in 0..done { route.offers(arguments[slot], needs[slot].type_name) }

    argument = obtain(reach, edit route, need.type_name, arguments)
    arguments.push(argument)
  }

  _ = route.add(Call { function: id, arguments })
  route.things.size - 1
}

// Finds a call that has been suggested already, so that its result is used again.
fn result_of(route: Tray, id: Int, from: Size) -> Int? {
  claim if result is some(at) {
    0 <= at < route.things.size and route.things[at].call?.function == id
  }

  for at in from..route.things.size {
    if route.things[at].call?.function == id { return at }
  }

  none
}
