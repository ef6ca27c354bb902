// The things that someone has, and how each was made.
import icons { Icon }
import ../actions
import ../rules/script { chosen_for, clash_of, variable_names }
import ../rules/tray { Call, Thing }
import ../session
import ./code_dialog { CodeButton }
import ./name_dialog { NameButton }
import ./thing_summary { ThingSummary }

pub view TrayPanel() {
  live names = variable_names(session.tray, session.chosen_names)

  <section class="tray" aria-label="Your tray" tabindex="-1">
    <header><h2>"Your tray"</h2><CodeButton/></header>
    if session.tray.things.is_empty() {
      <p class="muted">
        "It's empty. Say what you have, or follow a function that needs no input."
      </p>
    }
    <ul class="things">
      for at, thing in session.tray.things key at {
        <li class="thing held">
          <span class="marker"><Icon name={icons.check}/></span>
          <div>
            <ThingSummary tray={session.tray} names={@names} at={at}/>
            if thing.call is some(call) {
              <ArgumentChoices at={at} call={call} names={@names}/>
            } else {
              <ClashNote thing={thing} shown={@names[at]}/>
            }
          </div>
          <div class="buttons">
            if thing.call is none {
              <NameButton key={thing.type_name} type_name={thing.type_name} shown={@names[at]}/>
            }
            <button
              class="ghost icon small"
              aria-label="Remove {@names[at]}"
              data-tip="Remove, with all that's made from it"
              on.click={
                // The second half of a double click lands on the thing that has moved up.
                if event.click_count > 1 { return }
                actions.remove(at)
              }
            >
              <Icon name={icons.x}/>
            </button>
          </div>
        </li>
      }
    </ul>
  </section>
}

// An edit can start or end a clash, so the reason shows for as long as there is one.
view ClashNote(thing: Thing, shown: Str) {
  name = chosen_for(session.chosen_names, thing) else return

  if name == shown { return }

  clash = clash_of(session.library, name) else return

  <small class="clash" role="status">"“{name}” {clash.words}, so this is {shown}."</small>
}

// Types can't tell which of two images was meant, so wherever there's a choice it's offered.
view ArgumentChoices(at: Int, call: Call, names: [Text]) {
  function = session.library.functions.get(call.function) else return

  for slot, need in function.needs key slot {
    sources = session.tray.sources_for(need.type_name, at)
    if sources.size < 2 { continue }
    label = if need.name.is_empty() { need.type_name } else { need.name }
    <label class="argument">
      {label}
      <select
        aria-label="{label} for {names[at]}"
        value={call.arguments[slot]}
        on.change={actions.pass(at, slot, value)}
      >
        for source in sources { <option value="{source}">{names[source]}</option> }
      </select>
    </label>
  }
}
