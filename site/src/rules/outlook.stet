// The page's answer to "how do I get there from here?"
import ./gaps { Gap, find_gaps, is_real }
import ./reach { Reach }
import ./route { route_to }
import ./tray { Tray }

pub type Outlook = arrived | route(Tray) | blocked(List<Gap>)

pub fn outlook_for(reach: Reach, goal: Str) -> Outlook {
  claim (result is :arrived) == reach.start.has(goal)
  claim if result is :route(route) { route.continues(reach.start) and route.has(goal) }
  claim if result is :blocked(gaps) {
    not reach.has(goal) and not gaps.is_empty() and every gap in gaps { is_real(gap, reach, goal) }
  }

  if reach.start.has(goal) { return :arrived }
  if route_to(reach, goal) is some(route) { return :route(route) }
  :blocked(find_gaps(reach, goal))
}
