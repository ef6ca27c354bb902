import icons { Icon }
import extra/code_view
import widgets/dialog
import ../rules/script { script }
import ../session

// Opens the tray's calls, followed by any that are suggested, as code to copy.
pub view CodeButton() {
  var is_open = false

  <button
    class="ghost small"
    disabled={session.sequence.things.all(thing => thing.call is none)}
    on.click={@is_open = true}
  >
    <Icon name={icons.code}/>"As code"
  </button>
  if @is_open {
    <dialog.Dialog class="script" aria-label="As code" on.close={@is_open = false}>
      <h2>"The whole sequence"</h2>
      // It's no real language, but Python's colors suit it.
      <code_view.Code
        text={script(session.sequence, session.chosen_names)}
        title="Calls, in order"
        language="python"
      />
      <footer><button on.click={@is_open = false}>"Close"</button></footer>
    </dialog.Dialog>
  }
}
