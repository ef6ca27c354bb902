// Turns a reach's recipes into a sequence of calls that ends at a goal.
import ./leads { Leads, Link, all_work, is_complete, leads_to, nearest, price_of }
import ./reach { Reach, misses_nothing }
import ./tray { Call, Tray }

// Returns the starting tray with the suggested calls added, or none if no calls reach the goal.
pub fn route_to(reach: Reach, goal: Str) -> Tray? {
  claim (result is none) == not reach.has(goal)
  claim if result is some(route) {
    route.continues(reach.start) and route.has(goal) and keeps_clear(reach, route)
  }

  claim if result is some(route) and not reach.start.has(goal) {
    uses_first(reach.start, reach.avoided, goal, route)
  }

  // Nobody is sent off to make what they already have.
  claim if reach.start.has(goal) { result is some(route) and route.things == reach.start.things }

  if not reach.has(goal) { return none }
  if reach.start.has(goal) { return reach.start }

  // The cheapest way stands, unless it overlooks a thing that the goal should be made from.
  var route = reach.start
  _ = obtain(reach, edit route, goal, taken: [], is_thrifty: false)
  if route.is_given(0) and route.last_comes_from(0) { return route }

  leads = leads_to(reach, goal)
  if overlooked(reach.start, leads, route) is some(held) { route = carry(reach, goal, leads, held) }
  proof is_first(reach, goal, leads, route)
  route
}

// Whether this route ends in the goal, and makes it from the first starting thing that it can.
pub fn is_faithful(reach: Reach, goal: Str, route: Tray) -> Bool {
  proved require route.continues(reach.start)
  claim if result { uses_first(reach.start, reach.avoided, goal, route) }

  if not route.offers(route.things.size - 1, goal) { return false }
  if route.is_given(0) and route.last_comes_from(0) { return true }

  leads = leads_to(reach, goal)
  proof is_first(reach, goal, leads, route)
  overlooked(reach.start, leads, route) is none
}

// The route's last result is the goal. If any allowed sequence makes the goal from a starting
// thing, then that result is made from the same thing, or from one that's listed before it.
pub spec fn uses_first(start: Tray, avoided: Set<Int>, goal: Str, route: Tray) -> Bool {
  last = route.things.size - 1
  route.offers(last, goal) and every other: Tray, at: Int, source: Int {
    if other.continues(start)
        and other.avoids(avoided, start.things.size)
        and other.offers(at, goal)
        and start.is_given(source)
        and other.comes_from(at, source) {
      any first in 0..=source { route.is_given(first) and route.comes_from(last, first) }
    }
  }
}

// None of the added calls is to a function that's avoided.
spec fn keeps_clear(reach: Reach, route: Tray) -> Bool {
  route.avoids(reach.avoided, reach.start.things.size)
}

// The thing at `at` comes from the starting thing at `source`, and leads to the goal as a `name`.
data Foothold { source: Int, at: Int, name: Text }

spec fn is_firm(start: Tray, leads: Leads, held: Foothold) -> Bool {
  start.comes_from(held.at, held.source)
    and start.offers(held.at, held.name)
    and leads.has(held.name)
}

// Nothing in the tray that comes from `source` leads to the goal.
spec fn is_dead_end(start: Tray, leads: Leads, source: Int) -> Bool {
  every at: Int, name: Text {
    if start.offers(at, name) and start.comes_from(at, source) { not leads.has(name) }
  }
}

// The same goes for every starting thing before `end`.
spec fn none_leads(start: Tray, leads: Leads, end: Int) -> Bool {
  every source in 0..end {
    if start.is_given(source) { is_dead_end(start, leads, source) }
  }
}

spec fn overlooks_nothing(start: Tray, leads: Leads, route: Tray) -> Bool {
  size = start.things.size
  none_leads(start, leads, size) or any first in 0..size {
    start.is_given(first) and route.last_comes_from(first) and none_leads(start, leads, first)
  }
}

// Finds the first starting thing that leads to the goal, unless the route uses that or an earlier
// one.
fn overlooked(start: Tray, leads: Leads, route: Tray) -> Foothold? {
  claim if result is some(held) {
    start.is_given(held.source)
      and is_firm(start, leads, held)
      and none_leads(start, leads, held.source)
  } else {
    overlooks_nothing(start, leads, route)
  }

  for source in 0..start.things.size {
    invariant none_leads(start, leads, source)

    if not start.is_given(source) { continue }
    if route.last_comes_from(source) { return none }
    if foothold(start, leads, source) is some(held) { return held }
  }

  none
}

// Of the things that come from `source`, the one that's nearest the goal, and of those the newest.
fn foothold(start: Tray, leads: Leads, source: Int) -> Foothold? {
  claim if result is some(held) {
    held.source == source and is_firm(start, leads, held)
  } else {
    is_dead_end(start, leads, source)
  }

  var found = List<Foothold>()
  for at, is_offspring in start.offspring(source) {
    invariant every held in found { held.source == source and is_firm(start, leads, held) }
    invariant if found.is_empty() {
      every earlier in 0..at {
        every name, _ in leads {
          not (start.offers(earlier, name) and start.comes_from(earlier, source))
        }
      }
    }

    if not is_offspring { continue }
    lineage = start.library.hierarchy.lineage(start.things[at].type_name)
    [name, ..] = nearest(leads, lineage.filter(it => leads.has(it))) else continue
    found.push(Foothold { source, at, name })
  }

  found.min_by(held => (price_of(leads, held.name), -held.at))
}

// Follows the leads to the goal, passing each result to the next call.
fn carry(reach: Reach, goal: Str, leads: Leads, held: Foothold) -> Tray {
  proved require all_work(reach, goal, leads) and is_firm(reach.start, leads, held)
  proved require not reach.start.has(goal)
  claim result.continues(reach.start) and keeps_clear(reach, result)
  claim result.offers(result.things.size - 1, goal) and result.last_comes_from(held.source)

  var route = reach.start, at = held.at, name = held.name
  while name != goal {
    invariant route.continues(reach.start) and keeps_clear(reach, route)
    invariant route.comes_from(at, held.source) and route.offers(at, name) and leads.has(name)
    invariant at < reach.start.things.size or at == route.things.size - 1

    link = leads.get(name)?.link else never
    spec before = route
    add_link(reach, edit route, link, carried: at)
    proof tray.keeps_origins(before, route, at, held.source)
    at = route.things.size - 1
    name = link.next
  }

  route
}

// Returns the position of something that may stand in for `wanted`, after adding any calls that it
// takes. `taken` is what the same call is already being passed. If `is_thrifty`, any result that
// has been suggested will do, even one that the recipe would have made another way.
fn obtain(reach: Reach, edit route: Tray, wanted: Str, taken: [Int], is_thrifty: Bool) -> Int {
  proved require reach.has(wanted) and route.continues(reach.start) and keeps_clear(reach, route)
  claim route.offers(result, wanted) and route.continues(old route) and keeps_clear(reach, route)
  claim if reach.start.has(wanted) { identical(route, old route) }
  claim (old route).has(wanted) or result == route.things.size - 1

  if at_hand(reach, route, wanted, taken, is_thrifty) is some(source) { return source }

  // Each of these calls is waiting for the next one's result. A recursion would run out of stack.
  id = maker_of(reach, wanted)
  var unfinished: List<Call> = [Call { function: id, arguments: [] }]
  while not unfinished.is_empty() {
    invariant route.continues(old route) and keeps_clear(reach, route)
    invariant every it in unfinished { is_begun(reach, route, it) }
    invariant if unfinished.is_empty() {
      route.offers(route.things.size - 1, wanted)
    } else {
      unfinished[0].function == id
    }

    last = unfinished.size - 1
    call = unfinished[last]
    need = reach.start.library.functions[call.function].needs.get(call.arguments.size) else {
      _ = route.add(unfinished.remove(last))
      continue
    }

    match at_hand(reach, route, need.type_name, call.arguments, is_thrifty) {
      some(source) => unfinished[last].arguments.push(source)
      none => unfinished.push(Call { function: maker_of(reach, need.type_name), arguments: [] })
    }
  }

  route.things.size - 1
}

// The call is an allowed one, and the arguments that it has so far are right.
spec fn is_begun(reach: Reach, route: Tray, call: Call) -> Bool {
  function = reach.start.library.functions.get(call.function) else return false
  reach.can_call(call.function)
    and call.arguments.size <= function.needs.size
    and every slot, source in call.arguments {
      route.offers(source, function.needs[slot].type_name)
    }
}

// Finds something to pass for `wanted` that takes no further call.
fn at_hand(reach: Reach, route: Tray, wanted: Str, taken: [Int], is_thrifty: Bool) -> Int? {
  proved require reach.has(wanted) and route.continues(reach.start)
  claim if result is some(source) {
    route.offers(source, wanted)
  } else {
    not reach.start.has(wanted)
  }

  if reach.start.choose(wanted, taken) is some(source) { return source }
  if is_thrifty and route.choose(wanted, taken) is some(source) { return source }
  result_of(route, maker_of(reach, wanted), from: reach.start.things.size)
}

fn maker_of(reach: Reach, wanted: Str) -> Int {
  proved require reach.has(wanted) and not reach.start.has(wanted)
  claim reach.can_make(result, wanted)

  reach.recipes.get(wanted)?.function else never
}

// Adds a link's call with the thing at `carried`, after any calls that its other arguments take.
fn add_link(reach: Reach, edit route: Tray, link: Link, carried: Int) {
  spec function = reach.start.library.functions[link.function]
  proved require route.continues(reach.start) and keeps_clear(reach, route)
  proved require reach.can_call(link.function)
  proved require function.needs.get(link.slot) is some(it) and route.offers(carried, it.type_name)
  claim route.continues(old route) and keeps_clear(reach, route)
  claim route.things.size > old route.things.size
  claim route.things[route.things.size - 1].call is some(call)
    and call.function == link.function
    and call.arguments[link.slot] == carried

  var arguments = List<Int>()
  var taken: List<Int> = [carried]
  needs = reach.start.library.functions[link.function].needs
  for done, need in needs {
    invariant route.continues(old route) and keeps_clear(reach, route) and arguments.size == done

    // The route only grows, so the arguments that were found earlier still fit.
    invariant every slot in 0..done { route.offers(arguments[slot], needs[slot].type_name) }
    invariant if link.slot < done { arguments[link.slot] == carried }

    argument = if done == link.slot {
      carried
    } else {
      obtain(reach, edit route, need.type_name, taken, is_thrifty: true)
    }

    arguments.push(argument)
    taken.push(argument)
  }

  _ = route.add(Call { function: link.function, arguments })
}

// Finds a call that has been suggested already, so that its result is used again.
fn result_of(route: Tray, id: Int, from: Size) -> Int? {
  claim if result is some(at) {
    0 <= at < route.things.size and route.things[at].call?.function == id
  }

  for at in from..route.things.size {
    if route.things[at].call?.function == id { return at }
  }

  none
}

proof fn is_first(reach: Reach, goal: Str, leads: Leads, route: Tray) {
  require is_complete(reach, goal, leads) and route.continues(reach.start)
  claim if route.offers(route.things.size - 1, goal)
      and overlooks_nothing(reach.start, leads, route) {
    uses_first(reach.start, reach.avoided, goal, route)
  }

  prove every other: Tray, at: Int, source: Int {
    if other.continues(reach.start)
        and keeps_clear(reach, other)
        and reach.start.is_given(source)
        and other.offers(at, goal)
        and other.comes_from(at, source) {
      not is_dead_end(reach.start, leads, source)
    }
  } by {
    stays_dead(reach, goal, leads, other, at, source, goal)
  }
}

// No allowed calls make anything that leads to the goal from a dead end.
proof fn stays_dead(
  reach: Reach,
  goal: Str,
  leads: Leads,
  other: Tray,
  at: Int,
  source: Int,
  name: Str,
) {
  require is_complete(reach, goal, leads)
    and other.continues(reach.start)
    and keeps_clear(reach, other)
  require reach.start.is_given(source) and other.offers(at, name) and leads.has(name)
  claim if is_dead_end(reach.start, leads, source) { not other.comes_from(at, source) }
  decreases at

  if at < reach.start.things.size {
    // What's in the tray already comes from the same things in any longer one.
    tray.keeps_origins(reach.start, other, at, source)
  } else if other.things[at].call is some(call) and is_dead_end(reach.start, leads, source) {
    needs = other.library.functions[call.function].needs
    prove every slot, need in needs { reach.has(need.type_name) } by {
      misses_nothing(reach, other, need.type_name)
    }

    prove reach.can_make(call.function, name)
    prove every slot, argument in call.arguments { not other.comes_from(argument, source) } by {
      stays_dead(reach, goal, leads, other, argument, source, needs[slot].type_name)
    }
  }
}
