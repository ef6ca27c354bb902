// The page's answer to "how do I get there from here?"
import ./gaps { Gap, find_gaps, is_lean, is_real, is_wanted }
import ./reach { Reach, misses_nothing }
import ./route { is_faithful, route_to, uses_first }
import ./tray { Call, Tray }

pub type Outlook = arrived | route(Tray) | blocked(List<Gap>)

// `planned` is what's left of a suggestion that's being followed. It's kept to if it still works
// and is still allowed, since a fresh search from the fuller tray might choose other arguments. It
// runs to its end even if an earlier result has the goal's type.
pub fn outlook_for(reach: Reach, goal: Str, planned: [Call]) -> Outlook {
  claim if result is :arrived { reach.start.has(goal) }
  claim if reach.start.has(goal) and result is not :arrived {
    not planned.is_empty() and result is :route(route) and adds_just(reach.start, planned, route)
  }

  claim if result is :route(route) { route.continues(reach.start) and route.has(goal) }
  claim if result is :route(route) { route.avoids(reach.avoided, reach.start.things.size) }
  claim if result is :route(route) { uses_first(reach.start, reach.avoided, goal, route) }
  claim (result is :blocked(_)) == not reach.has(goal)
  claim if result is :blocked(gaps) {
    not gaps.is_empty()
      and every gap in gaps { is_real(gap, reach, goal) and is_lean(gap, reach, goal) }
  }

  claim if result is :blocked(gaps) {
    every gap in gaps { is_wanted(gap, goal) }
  }

  // The goal is saved, so a panic would return at every visit. No answer runs out of stack, and
  // only these functions have checks that aren't proved to pass.
  claim never panics except [
    Reach.new,
    reach.calls_for,
    leads.Lead.price,
    leads.price_of,
    leads.lead_by,
    leads.trace_back,
    route.foothold,
    gaps.Search.propose_inputs,
  ]

  if not planned.is_empty()
      and not planned.any(call => reach.avoided.has(call.function))
      and after_calls(reach.start, planned) is some(route)
      and is_faithful(reach, goal, route) {
    proof misses_nothing(reach, route, goal)
    return :route(route)
  }

  if reach.start.has(goal) { return :arrived }
  if route_to(reach, goal) is some(route) { return :route(route) }
  :blocked(find_gaps(reach, goal))
}

spec fn adds_just(start: Tray, calls: [Call], route: Tray) -> Bool {
  route.things.size == start.things.size + calls.size
    and every at, call in calls { route.things[start.things.size + at].call == call }
}

fn after_calls(start: Tray, calls: [Call]) -> Tray? {
  claim if result is some(tray) { tray.continues(start) and adds_just(start, calls, tray) }

  var tray = start
  for call in calls {
    if not tray.add(call) { return none }
  }

  tray
}
