// Every change that someone can make to a workspace.
import ./history { commit }
import ./notation/listing { Question }
import ./rules/avoidance
import ./rules/trail { trail_of }
import ./rules/tray { Tray }
import ./session
import ./shelf { Shelf }
import ./workspace { Workspace }

fn keep_tray(next: Tray) { commit(session.workspace.with_trail(trail_of(next))) }

// Whatever was made from a thing that's no longer there goes too.
pub fn start_with(names: [Text]) {
  var changed = trail_of(session.tray)
  changed.have = names
  keep_tray(changed.replay(session.library))
}

pub fn follow(id: Int) {
  var next = copy session.tray
  if not next.follow(id, suggested: session.suggested_calls) { return }

  // Making the planned call by hand is still following the suggestion. After an edit, though, the
  // page may be suggesting another way.
  if session.planned == session.suggested_calls
      and next.things.last()?.call == session.planned.first() {
    follow_next()
  } else {
    keep_tray(next)
  }
}

pub fn pass(at: Int, slot: Int, from: Int) {
  var next = copy session.tray
  if next.pass(at, slot, from) { keep_tray(next) }
}

// The starting things come first in the tray, and then one for each step.
pub fn remove(at: Int) {
  given = session.tray.given()
  if given.get(at) is some(removed) {
    start_with(given.filter(name => name != removed))
  } else {
    keep_tray(trail_of(session.tray).replay(session.library, skipped: at - given.size))
  }
}

// Fails if the name isn't accepted, and returns false if another tab's work holds the change up.
pub fn rename(type_name: Str, typed: Str) -> Bool {
  var next = copy session.workspace
  next.name(type_name, typed)
  commit(next)
}

pub fn ask(question: Question) {
  var next = copy session.workspace
  next.ask(question)
  commit(next)
}

pub fn aim_at(name: Text?) { commit(Workspace { ..session.workspace, goal: name }) }

pub fn follow_next() { follow_suggested(1) }

pub fn follow_all() { follow_suggested(session.suggested.size) }

fn follow_suggested(count: Size) {
  some(:route(route)) = session.answer else return
  var next = copy session.workspace
  next.advance(trail_of(route), trail_of(session.tray).steps.size + count)
  commit(next)
}

pub fn avoid(id: Int) {
  signature = avoidance.avoided_as(session.library.functions[id])
  others = session.workspace.avoided.filter(other => other != signature)
  commit(Workspace { ..session.workspace, avoided: others + [signature] })
}

pub fn allow(signature: Str) {
  commit(Workspace {
    ..session.workspace,
    avoided: avoidance.allowing(session.library, session.workspace.avoided, signature),
  })
}

// Opens a shelf with a new listing. Returns how many things in its tray didn't outlast the change,
// or none if it was refused.
pub fn use_source(chosen: Shelf, text: Str) -> Int? {
  session.switch_to(chosen)
  before = trail_of(session.tray)
  count = session.tray.things.size
  if not commit(session.workspace.revised(text)) { return none }
  count - before.replay(session.library).things.size
}
