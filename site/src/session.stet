// What the page knows, and every way to change it.
import json
import storage
import extra/undo
import widgets/toasts
import ./notation/listing { Question, read_listing }
import ./rules/avoidance
import ./rules/outlook { Outlook, outlook_for }
import ./rules/reach { Reach }
import ./rules/trail { trail_of }
import ./rules/tray { Call, Tray }
import ./shelf { Shelf }
import ./workspace { Workspace }

// Each shelf's workspace, by the shelf's name.
live saved =
  storage.slot("workspaces", Map<Text, Workspace>(), on.outside_change: drop_stale_pasts())

// Saved work that couldn't be read, until that's dismissed.
pub var unread: Text? = none

task notice_damage {
  restart on @saved.is_unreadable

  @unread = unread_text()
}

// The slot moves such text to "workspaces.unread" at its next save. While it can't save, it doesn't
// see that another tab has saved good work, so that's checked here.
fn unread_text() -> Text? {
  if @saved.is_unreadable
      and Storage.get(:local, "workspaces") is some(text)
      and json.try_decode<Map<Text, Workspace>>(text) is none {
    return text
  }

  Storage.get(:local, "workspaces.unread")
}

// The text may be the only copy of a listing, so it's put out of the way and not erased.
pub fn dismiss_unread() {
  text = @unread else return
  for key in ["workspaces", "workspaces.unread"] {
    if Storage.get(:local, key) == text { _ = Storage.set(:local, key, none) }
  }

  _ = Storage.set(:local, "workspaces.old", text)
  @unread = unread_text()
}

// Each tab keeps to its own shelf, and a new tab opens at the one that was chosen last.
live last_shelf = storage.slot<Text>("shelf", "")
pub var shelf = Shelf.from_name(@last_shelf.value) else Shelf.imaging

// A shelf's Undo and Redo, and the workspace that this tab last saved there.
data Past { history: undo.History<Workspace>, latest: Workspace }

var pasts = Map<Shelf, Past>()
pub live can_undo = @pasts.get(@shelf) is some(past) and past.history.can_undo()
pub live can_redo = @pasts.get(@shelf) is some(past) and past.history.can_redo()

// The source has a live value of its own, so that it's only read again when it has changed.
pub live source = source_on(@shelf)
pub live listing = read_listing(@source)
pub live library = Frozen.of(@listing.library)

live opened = (@saved.value.get(@shelf.name) else Workspace(@shelf.original())).opened(@library)
live current = @opened.workspace
pub live tray = @opened.tray
pub live goal = @opened.goal
pub live chosen_names = @current.names

live avoided_signatures = @current.avoided
live avoided_ids = avoidance.avoided_ids(@library, @avoided_signatures)
pub live avoided = avoidance.list_avoided(@library, @avoided_signatures)
pub live reach = Reach(@tray, avoided: @avoided_ids)

// The rest of a suggestion that's being followed.
live promised: List<Call> = if @current.planned_trail() is some(whole) {
  whole.replay(@library).things[@tray.things.size..].filter_map(thing => thing.call)
} else {
  []
}

pub live answer: Outlook? = @goal.map(name => outlook_for(@reach, name, @promised))

// The tray with any suggested calls added, those calls, and the ids of their functions.
pub live sequence = if @answer is some(:route(route)) { route } else { @tray }
live suggested_calls = @sequence.things[@tray.things.size..].filter_map(thing => thing.call)
pub live suggested = @suggested_calls.map(call => call.function)

// Undo mustn't erase what another tab has done.
fn drop_stale_pasts() {
  @pasts.retain((other, past) => @saved.value.get(other.name) == past.latest)
}

// `save` puts the history back, unless it refuses the change.
fn take_history() -> undo.History<Workspace> {
  @pasts.swap_remove(@shelf)?.history else undo.History<Workspace>.new(max_steps: 200)
}

// Makes a change as one step that can be undone. Returns false if `save` refuses it.
fn commit(next: Workspace) -> ignorable Bool {
  if next == @current { return true }
  var history = take_history()
  history.record(@current)
  save(next, history)
}

// A tab that was frozen may not have heard of another's work, so it only replaces what it has seen.
fn save(next: Workspace, take history: undo.History<Workspace>) -> ignorable Bool {
  name: Text = @shelf.name
  seen = copy @saved.value.get(name)
  is_saved = @saved.change(it => {
    if it.get(name) != seen { return false }
    it[name] = next
    true
  })

  if is_saved {
    @pasts[@shelf] = Past { history, latest: next }
  } else {
    toasts.show("Another tab had changed this library. Please try that again.", kind: :warning)
  }

  // The save may have been the first to meet damage that this tab hadn't heard of.
  @unread = unread_text()
  is_saved
}

fn keep_tray(next: Tray) { commit(@current.with_trail(trail_of(next))) }

pub fn step_back() {
  if not @can_undo { return }
  var history = take_history(), restored = copy @current
  history.undo(edit restored)
  save(restored, history)
}

pub fn step_forward() {
  if not @can_redo { return }
  var history = take_history(), restored = copy @current
  history.redo(edit restored)
  save(restored, history)
}

pub fn switch_to(chosen: Shelf) {
  if chosen == @shelf { return }
  @shelf = chosen
  @last_shelf.set(chosen.name)
}

// Whatever was made from a thing that's no longer there goes too.
pub fn start_with(names: [Text]) {
  var changed = trail_of(@tray)
  changed.have = names
  keep_tray(changed.replay(@library))
}

pub fn follow(id: Int) {
  var next = copy @tray
  if not next.follow(id, suggested: @suggested_calls) { return }

  // Making the promised call by hand is still following the suggestion. After an edit, though, the
  // page may be suggesting another way.
  if @promised == @suggested_calls and next.things.last()?.call == @promised.first() {
    follow_next()
  } else {
    keep_tray(next)
  }
}

pub fn pass(at: Int, slot: Int, from: Int) {
  var next = copy @tray
  if next.pass(at, slot, from) { keep_tray(next) }
}

// The starting things come first in the tray, and then one for each step.
pub fn remove(at: Int) {
  given = @tray.given()
  if given.get(at) is some(removed) {
    start_with(given.filter(name => name != removed))
  } else {
    keep_tray(trail_of(@tray).replay(@library, skipped: at - given.size))
  }
}

// Fails if the name isn't accepted, and returns false if `save` refuses the change.
pub fn rename(type_name: Str, typed: Str) -> Bool {
  var next = copy @current
  next.name(type_name, typed)
  commit(next)
}

pub fn ask(question: Question) {
  var next = copy @current
  next.ask(question)
  commit(next)
}

pub fn aim_at(name: Text?) { commit(Workspace { ..@current, goal: name }) }

pub fn follow_next() { follow_suggested(1) }

pub fn follow_all() { follow_suggested(@suggested.size) }

fn follow_suggested(count: Size) {
  some(:route(route)) = @answer else return
  var next = copy @current
  next.advance(trail_of(route), trail_of(@tray).steps.size + count)
  commit(next)
}

pub fn avoid(id: Int) {
  signature = avoidance.avoided_as(@library.functions[id])
  others = @current.avoided.filter(other => other != signature)
  commit(Workspace { ..@current, avoided: others + [signature] })
}

pub fn allow(signature: Str) {
  commit(Workspace {
    ..@current,
    avoided: avoidance.allowing(@library, @current.avoided, signature),
  })
}

pub fn source_on(other: Shelf) -> Text {
  @saved.value.get(other.name)?.source else other.original()
}

// Opens a shelf with a new listing. Returns how many things in its tray didn't outlast the change,
// or none if it was refused.
pub fn use_source(chosen: Shelf, text: Str) -> Int? {
  switch_to(chosen)
  before = trail_of(@tray)
  count = @tray.things.size
  if not commit(@current.revised(text)) { return none }
  count - before.replay(@library).things.size
}
