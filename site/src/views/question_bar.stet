// Where someone says what they have and what they need.
import widgets/combobox { Option }
import ../actions
import ../rules/lookup { type_options }
import ../session
import ./fields { select_all }

const max_options = 100

pub view QuestionBar() {
  <div class="question">
    <div class="half held">
      <span class="lead" aria-hidden="true">"I have"</span>
      <HaveField/>
    </div>
    <div class="half goal reachable">
      <span class="lead" aria-hidden="true">"and need"</span>
      <NeedField/>
    </div>
  </div>
  <Questions/>
}

// The questions that came with the listing.
view Questions() {
  if session.listing.questions.is_empty() { return }

  <div class="questions" role="group" aria-label="Questions to try">
    <span class="muted">"Try"</span>
    for question in session.listing.questions {
      is_asked = session.goal == question.goal and session.tray.given() == question.have
      <button class="ghost small" aria-pressed={is_asked} on.click={actions.ask(question)}>
        "{question.have.join(", ")} → {question.goal}"
      </button>
    }
  </div>
}

// Shows the goal, except while another is being typed. To leave it blank is to have no goal.
view NeedField() {
  var typed: Text? = none

  fn stop_typing() {
    if @typed is some(text) and text.is_blank() { actions.aim_at(none) }
    @typed = none
  }

  <combobox.Combobox
    aria-label="I need"
    placeholder="Choose a type"
    text={@typed else session.goal else ""}
    options={matching(@typed else "")}
    mode={if (@typed else "").is_blank() { :suggest } else { :auto_highlight }}
    on.input={@typed = value}
    on.pick={
      actions.aim_at(value)
      @typed = none
    }
    on.focus={select_all()}
    on.blur={stop_typing()}
  >
    view row(name) { {name} }
  </combobox.Combobox>
}

view HaveField() {
  var typed = ""

  <combobox.MultiSelect
    aria-label="I have"
    placeholder="Add a type"
    chosen={as_options(session.tray.given())}
    options={as_options(matching(@typed))}
    on.search={@typed = value}
    on.change={actions.start_with(value.map(option => option.value))}
  />
}

fn matching(typed: Str) -> List<Text> {
  var names = type_options(session.library, typed)
  names.truncate(max_options)
  names
}

fn as_options(names: [Text]) -> List<Option> {
  names.map(name => Option { value: name, label: name })
}
