// The calls that lead from the tray to the goal, or why there are none.
import icons { Icon }
import ../actions
import ../rules/gaps { Gap }
import ../rules/script { variable_names }
import ../rules/tray { Tray }
import ../session
import ./thing_summary { ThingSummary }
import ./type_link { TypeLink }

pub view Suggestion() {
  <section class="suggestion" aria-label="Suggestion" tabindex="-1">
    <h2 aria-live="polite">{headline()}</h2>
    goal = session.goal else ""
    match session.answer {
      none => <p class="muted">
        "Say what you need, and the calls that lead there will be listed here."
      </p>
      some(:arrived) => <Arrival goal={goal}/>
      some(:route(route)) => <Steps route={route}/>
      some(:blocked(gaps)) => <MissingInputs gaps={gaps} goal={goal}/>
    }
    <Avoided/>
  </section>
}

fn headline() -> Text {
  goal = session.goal else ""
  match session.answer {
    none => "No goal yet"
    some(:arrived) => "You've reached {goal}"
    some(:route(route)) => {
      count = route.things.size - session.tray.things.size
      "{count.with_noun("call", "calls")} to {goal}"
    }
    some(:blocked(_)) => "{goal} is out of reach"
  }
}

view Arrival(goal: Str) {
  at = session.tray.choose(goal, []) else return
  kind = session.tray.things[at].type_name

  <p class="outcome held">
    <code>{variable_names(session.tray, session.chosen_names)[at]}</code>
    " is what you need"
    if kind != goal { ", since {kind} stands in for {goal}" }
    "."
  </p>
}

view Steps(route: Tray) {
  live names = variable_names(route, session.chosen_names)
  live first = session.tray.things.size
  live unused = route.unused().map(at => @names[at])

  if not @unused.is_empty() {
    <p class="unused muted">"Doesn't use {@unused.join(", ")}."</p>
  }
  <ol class="things">
    for at, thing in route.things key at {
      if at < @first { continue }
      call = thing.call else continue
      title = route.library.functions[call.function].title()
      <li class="thing reachable">
        <span class="marker">{at - @first + 1}</span>
        <div>
          <ThingSummary tray={route} names={@names} at={at}/>
        </div>
        <button
          class="ghost icon small"
          aria-label="Avoid {title}"
          data-tip="Find a way without this"
          on.click={
            // The second half of a double click lands on the call that has taken this one's place.
            if event.click_count > 1 { return }
            actions.avoid(call.function)
          }
        >
          <Icon name={icons.ban}/>
        </button>
      </li>
    }
  </ol>
  <div class="row actions">
    <button class="primary" on.click={actions.follow_next()}>"Follow the next call"</button>
    <button on.click={actions.follow_all()}>"Follow all"</button>
  </div>
}

view MissingInputs(gaps: [Gap], goal: Str) {
  is_unmade = gaps.any(gap => gap.missing.has(goal))
  which = if session.avoided.is_empty() { "No function" } else { "No function that you allow" }

  <p class="muted">
    if is_unmade {
      "{which} makes one without having one already."
    } else {
      "Supply what's missing, and there's a way."
    }
  </p>
  for at, gap in gaps key at {
    if at > 0 { <p class="or">"or"</p> }
    <div class="outcome gap unreachable">
      <div>
        for name in gap.missing {
          <div class="input-row">
            <p class="missing">"Missing "<TypeLink name={name}/></p>
            if gap.wanted_by(name) is some(title) {
              <p class="wanted">"for "<code>{title}</code></p>
            }
          </div>
        }
      </div>
      <button
        class="small"
        aria-label="Supply {gap.missing.join(" and ")}"
        on.click={actions.start_with(session.tray.given() + gap.missing)}
      >
        "Supply"
      </button>
    </div>
  }
}

view Avoided() {
  for function in session.avoided {
    <p class="avoided">
      <span>"Avoiding " <code>{function.title}</code></span>
      <button
        class="link"
        aria-label="Allow {function.title}"
        on.click={actions.allow(function.signature)}
      >
        "Allow"
      </button>
    </p>
  }
}
