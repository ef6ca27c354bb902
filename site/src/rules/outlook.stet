// The page's answer to "how do I get there from here?"
import ./gaps { Gap, find_gaps, is_real }
import ./reach { Reach }
import ./route { is_faithful, route_to, uses_first }
import ./tray { Call, Tray }

pub type Outlook = arrived | route(Tray) | blocked(List<Gap>)

// `promised` is what's left of a suggestion that's being followed. It's kept to if it still works,
// since a fresh search from the fuller tray might choose other arguments.
pub fn outlook_for(reach: Reach, goal: Str, promised: [Call]) -> Outlook {
  claim (result is :arrived) == reach.start.has(goal)
  claim if result is :route(route) { route.continues(reach.start) and route.has(goal) }
  claim if result is :route(route) { uses_first(reach.start, reach.avoided, goal, route) }
  claim if result is :blocked(gaps) {
    not reach.has(goal) and not gaps.is_empty() and every gap in gaps { is_real(gap, reach, goal) }
  }

  if reach.start.has(goal) { return :arrived }
  if after_calls(reach.start, promised) is some(route) and is_faithful(reach, goal, route) {
    return :route(route)
  }

  if route_to(reach, goal) is some(route) { return :route(route) }
  :blocked(find_gaps(reach, goal))
}

fn after_calls(start: Tray, calls: [Call]) -> Tray? {
  claim if result is some(tray) { tray.continues(start) }

  var tray = start
  for call in calls {
    if not tray.add(call) { return none }
  }

  tray
}
