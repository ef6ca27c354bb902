// Where someone gives a starting thing their own name.
import icons { Icon }
import widgets/dialog
import ../actions
import ../session
import ./fields { select_all }

// `shown` is what the thing of this type is called now.
pub view NameButton(type_name: Str, shown: Str) {
  var is_open = false

  <button
    class="ghost icon small"
    aria-label="Rename {shown}"
    data-tip="Give it your own name"
    on.click={@is_open = true}
  >
    <Icon name={icons.pencil}/>
  </button>
  if @is_open {
    <NameDialog type_name={type_name} on.close={@is_open = false}/>
  }
}

view NameDialog(type_name: Str, on.close) {
  var draft: Text = session.chosen_names.by_type.get(type_name) else ""
  var reason: Text? = none

  fn save() {
    is_saved = actions.rename(type_name, @draft) catch e {
      @reason = e.reason()
      Window.focus("name")
      return
    }

    if is_saved { on.close() }
  }

  <dialog.Dialog class="naming" aria-label="Name your {type_name}" on.close={on.close()}>
    <h2>"Name your {type_name}"</h2>
    <form on.submit={save()}>
      <input
        id="name"
        aria-label="Name"
        aria-describedby="name-hint"
        aria-invalid={@reason is not none}
        autocomplete="off"
        autocapitalize="off"
        spellcheck="false"
        autofocus
        value={edit @draft}
        on.input={@reason = none}
        on.focus={select_all()}
      />
      if @reason is some(reason) { <p class="refusal" role="alert">{reason}</p> }
      <p id="name-hint" class="muted">
        "Up to 40 letters, digits and underscores. Spaces around it are dropped, and a blank brings back the page's own name."
      </p>
      <footer>
        <button type="button" on.click={on.close()}>"Cancel"</button>
        <button class="primary">"Use this name"</button>
      </footer>
    </form>
  </dialog.Dialog>
}
