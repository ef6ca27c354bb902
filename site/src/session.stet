// What the page knows, and every way to change it.
import extra/undo
import ./notation/listing { read_listing }
import ./rules/reach { Reach }
import ./rules/trail { trail_of }
import ./rules/tray { Tray }
import ./shelf { Shelf }
import ./workspace { Workspace }

var current = Workspace(Shelf.imaging.original())
pub var history = undo.History<Workspace>.new(max_steps: 200)

// The source has a live value of its own, so that it's only read again when it has changed.
pub live source = @current.source
pub live listing = read_listing(@source)
pub live library = Frozen.of(@listing.library)
pub live tray = @current.trail.replay(@library)
pub live reach = Reach(@tray)

// Makes a change as one step that can be undone.
fn commit(take next: Workspace) {
  if next == @current { return }
  @history.record(@current)
  @current = next
}

fn keep_tray(next: Tray) { commit(Workspace { ..@current, trail: trail_of(next) }) }

pub fn step_back() { @history.undo(edit @current) }

pub fn step_forward() { @history.redo(edit @current) }

// Whatever was made from a thing that's no longer there goes too.
pub fn start_with(names: [Text]) {
  var changed = trail_of(@tray)
  changed.have = names
  keep_tray(changed.replay(@library))
}

pub fn follow(id: Int) {
  var next = copy @tray
  if next.follow(id) { keep_tray(next) }
}

pub fn pass(at: Int, slot: Int, from: Int) {
  var next = copy @tray
  if next.pass(at, slot, from) { keep_tray(next) }
}

// The starting things come first in the tray, and then one for each step.
pub fn remove(at: Int) {
  given = @tray.given()
  if given.get(at) is some(removed) {
    start_with(given.filter(name => name != removed))
  } else {
    keep_tray(trail_of(@tray).replay(@library, skipped: at - given.size))
  }
}
