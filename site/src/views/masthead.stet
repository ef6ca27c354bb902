import icons { Icon }
import ../history
import ../session
import ../shelf { Shelf }
import ./editor

pub view Masthead() {
  <header class="masthead">
    <h1>"From " <em class="held">"This"</em> " Type to " <em class="reachable">"That"</em></h1>
    <div class="row libraries">
      <select aria-label="Library" value={session.shelf} on.change={session.switch_to(value)}>
        for choice in Shelf.all { <option value={choice.name}>{choice.title}</option> }
      </select>
      <button class="ghost" aria-label="Edit signatures" on.click={editor.open(session.shelf)}>
        <Icon name={icons.pencil}/><span class="wide-only">"Edit signatures"</span>
      </button>
      if session.shelf != :own {
        <button on.click={editor.open(:own)}>
          <Icon name={icons.clipboard_paste}/>"Paste your own"
        </button>
      }
      skipped = session.listing.problems.size
      if skipped > 0 {
        <span class="badge warning">"{skipped.with_noun("line", "lines")} skipped"</span>
      }
    </div>
    <div class="row">
      <button
        class="ghost icon"
        aria-label="Undo"
        data-tip="Undo"
        disabled={not history.can_undo}
        on.click={history.step_back()}
      >
        <Icon name={icons.undo_2}/>
      </button>
      <button
        class="ghost icon"
        aria-label="Redo"
        data-tip="Redo"
        disabled={not history.can_redo}
        on.click={history.step_forward()}
      >
        <Icon name={icons.redo_2}/>
      </button>
    </div>
  </header>
}
