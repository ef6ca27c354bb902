// Notices saved work that can't be read, and keeps its text from being lost.
import json
import ./saving
import ./workspace { Workspace }

// Saved work that couldn't be read, until that's dismissed.
pub var unread: Text? = none

task notice_damage {
  restart on saving.is_unreadable

  look_again()
}

pub fn look_again() { @unread = unread_text() }

// The slot moves such text to "workspaces.unread" at its next save. While it can't save, it doesn't
// see that another tab has saved good work, so that's checked here.
fn unread_text() -> Text? {
  if saving.is_unreadable
      and Storage.get(:local, "workspaces") is some(text)
      and json.try_decode<Map<Text, Workspace>>(text) is none {
    return text
  }

  Storage.get(:local, "workspaces.unread")
}

// The text may be the only copy of a listing, so it's put out of the way and not erased.
pub fn dismiss_unread() {
  text = @unread else return
  for key in ["workspaces", "workspaces.unread"] {
    if Storage.get(:local, key) == text { _ = Storage.set(:local, key, none) }
  }

  _ = Storage.set(:local, "workspaces.old", text)
  look_again()
}
