// Where someone says what they have.
import widgets/combobox { Option }
import ../rules/lookup { search_types }
import ../session

const max_options = 100

pub view QuestionBar() {
  <div class="question">
    <div class="half held">
      <span class="lead" aria-hidden="true">"I have"</span>
      <HaveField/>
    </div>
  </div>
}

view HaveField() {
  var typed = ""

  <combobox.MultiSelect
    aria-label="I have"
    placeholder="Add a type"
    chosen={as_options(session.tray.given())}
    options={as_options(matching(@typed))}
    on.search={@typed = value}
    on.change={session.start_with(value.map(option => option.value))}
  />
}

fn matching(typed: Str) -> List<Text> {
  var names = search_types(session.library, typed)
  names.truncate(max_options)
  names
}

fn as_options(names: [Text]) -> List<Option> {
  names.map(name => Option { value: name, label: name })
}
