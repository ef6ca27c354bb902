// Keeps each shelf's workspace in the browser, where every tab shares it.
import storage
import widgets/toasts
import ./damage
import ./history
import ./shelf { Shelf }
import ./workspace { Workspace }

// Each shelf's workspace, by the shelf's name.
live saved =
  storage.slot("workspaces", Map<Text, Workspace>(), on.outside_change: history.drop_stale_pasts())

pub live is_unreadable = @saved.is_unreadable

pub fn work_on(shelf: Shelf) -> Workspace {
  @saved.value.get(shelf.name) else Workspace(shelf.original())
}

pub fn source_on(shelf: Shelf) -> Text {
  @saved.value.get(shelf.name)?.source else shelf.original()
}

pub fn is_saved_on(shelf: Shelf, work: Workspace) -> Bool { @saved.value.get(shelf.name) == work }

// A tab that was frozen may not have heard of another's work, so it only replaces what it has seen.
// Returns false if it refuses.
pub fn save(shelf: Shelf, next: Workspace) -> Bool {
  name: Text = shelf.name
  seen = copy @saved.value.get(name)
  is_saved = @saved.change(it => {
    if it.get(name) != seen { return false }
    it[name] = next
    true
  })

  if not is_saved {
    toasts.show("Another tab had changed this library. Please try that again.", kind: :warning)
  }

  // The save may have been the first to meet damage that this tab hadn't heard of.
  damage.look_again()
  is_saved
}
