// Makes each change to the open shelf's workspace a step that can be undone.
import extra/undo
import ./saving
import ./session
import ./shelf { Shelf }
import ./workspace { Workspace }

// A shelf's Undo and Redo, and the workspace that this tab last saved there.
data Past { history: undo.History<Workspace>, latest: Workspace }

var pasts = Map<Shelf, Past>()
pub live can_undo = @pasts.get(session.shelf) is some(past) and past.history.can_undo()
pub live can_redo = @pasts.get(session.shelf) is some(past) and past.history.can_redo()

// Undo mustn't erase what another tab has done.
pub fn drop_stale_pasts() {
  @pasts.retain((shelf, past) => saving.is_saved_on(shelf, past.latest))
}

// `save` puts the history back, unless it refuses the change.
fn take_history() -> undo.History<Workspace> {
  @pasts.swap_remove(session.shelf)?.history else undo.History<Workspace>.new(max_steps: 200)
}

// Makes a change as one step that can be undone. Returns false if `save` refuses it.
pub fn commit(next: Workspace) -> ignorable Bool {
  if next == session.workspace { return true }
  var history = take_history()
  history.record(session.workspace)
  save(next, history)
}

fn save(next: Workspace, take history: undo.History<Workspace>) -> ignorable Bool {
  if not saving.save(session.shelf, next) { return false }
  @pasts[session.shelf] = Past { history, latest: next }
  true
}

pub fn step_back() {
  if not @can_undo { return }
  var history = take_history(), restored = copy session.workspace
  history.undo(edit restored)
  save(restored, history)
}

pub fn step_forward() {
  if not @can_redo { return }
  var history = take_history(), restored = copy session.workspace
  history.redo(edit restored)
  save(restored, history)
}
