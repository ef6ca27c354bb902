import icons { Icon }
import ../session

pub view Masthead() {
  <header class="masthead">
    <h1>"From " <em class="held">"This"</em> " Type to " <em class="reachable">"That"</em></h1>
    <div class="row">
      <button
        class="ghost icon"
        aria-label="Undo"
        data-tip="Undo"
        disabled={not session.history.can_undo()}
        on.click={session.step_back()}
      >
        <Icon name={icons.undo_2}/>
      </button>
      <button
        class="ghost icon"
        aria-label="Redo"
        data-tip="Redo"
        disabled={not session.history.can_redo()}
        on.click={session.step_forward()}
      >
        <Icon name={icons.redo_2}/>
      </button>
    </div>
  </header>
}
