import site
import widgets/dialog
import widgets/shortcuts { Command }
import widgets/toasts
import widgets/tooltips
import ./damage
import ./history
import ./session
import ./views/damage_notice { DamageNotice }
import ./views/editor { Editor }
import ./views/masthead { Masthead }
import ./views/question_bar { QuestionBar }
import ./views/reference { Reference }
import ./views/route_map { RouteMap }
import ./views/suggestion { Suggestion }
import ./views/tray_panel { TrayPanel }
import ./views/type_index { TypeIndex }

// The site works in any folder.
const config = site.Config { base: "./" }

type Shortcut = search | undo | redo

const commands: List<Command<Shortcut>> = [
  Command { id: :search, label: "Search", keys: "/" },
  Command { id: :undo, label: "Undo", keys: "mod+z" },
  Command { id: :redo, label: "Redo", keys: "mod+shift+z" },
]

fn run_shortcut(shortcut: Shortcut) {
  match shortcut {
    :search => Window.focus("search")
    :undo => history.step_back()
    :redo => history.step_forward()
  }
}

view Page() {
  var listener = shortcuts.Listener()

  <div
    class="page"
    on.keydown={if @listener.press(event, commands) is some(id) { run_shortcut(id) }}
  >
    <div>
      <Masthead/>
      if damage.unread is some(text) { <DamageNotice key={text} text={text}/> }
    </div>
    is_empty = session.library.types.is_empty() and session.library.own_generic_count() == 0
    if is_empty { <Welcome/> } else { <Workbench key={session.shelf}/> }
    <Editor/>
    <dialog.ConfirmDialog/>
    <toasts.ToastList/>
    <tooltips.Tooltips/>
  </div>
}

view Workbench() {
  <main class="workbench">
    <div class="asking"><QuestionBar/><RouteMap/></div>
    <div class="side-panel"><TrayPanel/><Suggestion/></div>
    <div class="book"><TypeIndex/><Reference/></div>
  </main>
}

view Welcome() {
  <main class="welcome">
    <h2>"Bring your own library"</h2>
    <p class="muted">
      "Paste its function signatures, one to a line. Then say what you have and what you need, and see which calls lead there."
    </p>
    <pre>
      "type Bitmap extends Image\nload(name: FileName) -> Bitmap\nImage.shrink() -> Thumbnail"
    </pre>
    <button class="primary" on.click={editor.open(session.shelf)}>"Paste signatures"</button>
  </main>
}
